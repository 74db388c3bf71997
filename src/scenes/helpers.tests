// What the tests of the whole server share. They run the real server on a simulated network, disk
// and clock.
import json
import time
import server/scenarios { Reply, TestClient, as_user }
import ../main

with scenarios

// People.

pub const staff_list = """
  gus 0 token-of-gus-for-tests
  gwen 0 token-of-gwen-for-tests
  mia 1 token-of-mia-for-tests
  max 2 token-of-max-for-tests
  """

pub fn signed_in(name: Str) -> TestClient {
  as_user(name).with_header("authorization", "Bearer token-of-{name}-for-tests")
}

pub fn grower() -> TestClient { signed_in("gus") }
pub fn manager() -> TestClient { signed_in("mia") }

pub fn with_key(client: TestClient, key: Int) -> TestClient {
  client.with_header("idempotency-key", "key-{key}")
}

// Servers to start from.

pub fn with_server(scene: fn()) {
  scenarios.run(main.main, files: [("tokens", staff_list.bytes)], scene)
}

// p1 ─┬─ j1 ── j3 ── b1      The limit is 3, which b1 has reached.
//     └─ j2 ── b2
pub fn with_farm(scene: fn()) {
  with_server(() => {
    expect set_limit(manager(), "oyster", 3).status() == 201
    expect start_culture("p1").status() == 201
    for (source, label) in [("p1", "j1"), ("p1", "j2"), ("j1", "j3")] {
      expect transfer(source, label).status() == 201
    }

    for (source, label) in [("j3", "b1"), ("j2", "b2")] {
      expect transfer(source, label, "block").status() == 201
    }

    scene()
  })
}

// The plate p seeds the jars j12 and j21. The limit is 4.
pub fn with_bare_jars(scene: fn()) {
  with_server(() => {
    expect set_limit(manager(), "oyster", 4).status() == 201 and start_culture("p").status() == 201
    for jar in ["j12", "j21"] { expect transfer("p", jar).status() == 201 }
    scene()
  })
}

// p ─┬─ j12 ── a      The block m is mixed from both jars.
//    └─ j21 ── b
pub fn with_twin_jars(scene: fn()) {
  with_bare_jars(() => {
    for (jar, block) in [("j12", "a"), ("j21", "b")] {
      expect transfer(jar, block, "block").status() == 201
    }

    expect batch(["j12", "j21"], ["m"]).status() == 201
    scene()
  })
}

// Writes.

pub fn set_limit(client: TestClient, strain: Str, limit: Int) -> Reply {
  client.put("/strains/{strain}", json.object().put("generation_limit", limit).finish())
}

pub fn start_culture(label: Str, strain: Str = "oyster", by: TestClient = grower()) -> Reply {
  by.post("/cultures", json.object().put("label", label).put("strain", strain).finish())
}

pub fn transfer(source: Str, label: Str, kind: Str = "jar", by: TestClient = grower()) -> Reply {
  by.post(
    "/transfers",
    json.object().put("source", source).put("label", label).put("kind", kind).finish(),
  )
}

pub fn batch(
  sources: [Text],
  labels: [Text],
  kind: Str = "block",
  by: TestClient = grower(),
) -> Reply {
  body = json.object().put("sources", sources).put("labels", labels).put("kind", kind)
  by.post("/batches", body.finish())
}

pub fn numbered(prefix: Str, count: Size) -> List<Text> {
  List.filled_by(count, i => "{prefix}{i.zero_pad(3)}")
}

pub fn file_report(label: Str, note: Str = "green mold", by: TestClient = grower()) -> Reply {
  by.post("/reports", json.object().put("container", label).put("note", note).finish())
}

// Files a report, and returns its id.
pub fn report(label: Str) -> Text { file_report(label).text_at("id") }

pub fn clear(id: Str, by: TestClient = manager()) -> Reply {
  by.post("/reports/{id}/clear", `{"reason":"retested clean"}`)
}

pub fn move(id: Str, to: Str, by: TestClient = manager()) -> Reply {
  by.post("/reports/{id}/move", json.object().put("container", to).finish())
}

// Reading a reply.

pub fn is_refused(reply: Reply, status: Int, code: Str) -> Bool {
  reply.status() == status and reply.text_at("error") == code
}

pub fn is_batch_refused(reply: Reply, status: Int, code: Str, at_fault: List<Text>) -> Bool {
  is_refused(reply, status, code) and reply.json_at("at_fault") == json.encode(at_fault)
}

pub fn time_at(reply: Reply, path: Str) -> Moment {
  time.parse(reply.text_at(path)) else panic("{path} isn't a time")
}

// One field of each item on a page.
pub fn column(page: Reply, field: Str) -> List<Text> {
  List.filled_by(Size(page.int_at("items.size")), i => page.text_at("items.{i}.{field}"))
}

// Reading the ledger, as a grower.

// Returns the pages of a list from `cursor` on, by following `next`. `path` has a query string.
pub fn pages(path: Str, cursor: Str = "") -> List<Reply> {
  var found: List<Reply> = [grower().get("{path}&cursor={cursor}")]
  while found.last() is some(page) and page.json_at("next") != "null" {
    expect found.size < 100  // A cursor that didn't move on would go round forever.
    found.push(grower().get("{path}&cursor={page.text_at("next")}"))
  }

  found
}

// One field of every item in a list.
pub fn whole_column(path: Str, field: Str, cursor: Str = "") -> List<Text> {
  pages(path, cursor).flat_map(page => column(page, field))
}

pub fn is_on_record(label: Str) -> Bool {
  status = grower().get("/containers/{label}").status()
  expect status == 200 or status == 404
  status == 200
}

pub fn descendants(label: Str) -> List<Text> {
  whole_column("/containers/{label}/descendants?limit=200", "label")
}

// The ids of the reports that a grower is shown as holding a container.
pub fn held_by(label: Str) -> List<Text> {
  shown = grower().get("/containers/{label}")
  ids = List.filled_by(Size(shown.int_at("held_by.size")), i => shown.text_at("held_by.{i}.id"))
  expect shown.json_at("quarantined") == "{not ids.is_empty()}"
  ids
}

// The labels of all the containers that are in quarantine.
pub fn quarantined() -> List<Text> {
  pages("/containers?limit=200").flat_map(page => {
    (labels, flags) = (column(page, "label"), column(page, "quarantined"))
    var held = List<Text>()
    for i, label in labels {
      if flags[i] == "true" { held.push(label) }
    }

    held
  })
}

// Every container's page, and the pages of its descendants.
pub fn every_page() -> List<Text> {
  whole_column("/containers?limit=200", "label").flat_map(label => {
    family = pages("/containers/{label}/descendants?limit=200").map(page => copy page.body)
    family + [grower().get("/containers/{label}").body]
  })
}

pub fn open_ids() -> List<Text> { whole_column("/reports?limit=200", "id") }
pub fn cleared_ids() -> List<Text> { whole_column("/reports?status=cleared&limit=200", "id") }

// The pages of both lists of reports.
pub fn report_lists() -> List<Text> {
  (pages("/reports?") + pages("/reports?status=cleared")).map(page => copy page.body)
}
