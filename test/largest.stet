// Runs the built server on the most that its limits allow: a line of 100 generations, the largest
// batch from the end of it, 100 open reports on every container of the line, and the longest labels
// and notes. Then it kills the server, and checks that the last jar is still held by all 10,100
// reports, that a mixed block is held by its 10,000, and that the lists miss nothing. Last, a
// grower moves a report up from under all of those, and a manager moves it to another block.
import exec
import io
import json { Json }
import settings
import tasks
import web

const generations = 100
const reports_on_each = 100
const blocks = 300
const token: Str = "token-of-mia-for-tests"
const grower_token: Str = "token-of-gus-for-tests"

// JSON takes six bytes for each byte of this note.
const note: Text = "\u{1}".repeat(1000)

data Filed is Json { id: Text }
data Moved is Json { id: Text, note: Text, moved_from: Text }
data Container is Json { label: Text, quarantined: Bool, held_by: List<Filed> = [] }
data Batch is Json { labels: List<Text>, ancestors: List<Text> }
data Page<Item: Owned> { items: List<Item>, next: Text? }
Page<Item: Json> is Json

// Starts the server, and waits until it says that it's ready.
fn start() -> exec.Child {
  program = settings.program("PROGRAM") else panic("PROGRAM isn't set")
  options = exec.Start { output: :pipe, error: :inherit, overrides: exec.any_environment() }
  :started(server) = exec.start(program, options) else panic("the server didn't start")
  if Exec.stream(server, :output)?.next() is none { panic("the server didn't start") }
  server
}

fn label(generation: Int) -> Text { generation.zero_pad(64) }

fn grow_line(api: web.Client) {
  limit = json.object().put("generation_limit", generations).finish()
  _ = api.request("/strains/oyster", web.Request { method: "PUT", body: :json(limit) })
  _ = api.post(
    "/cultures",
    :json(json.object().put("label", label(0)).put("strain", "oyster").finish()),
  )
  for generation in 1..=generations {
    transfer = json.object().put("source", label(generation - 1)).put("label", label(generation))
    _ = api.post("/transfers", :json(transfer.put("kind", "jar").finish()))
  }
}

// Returns the blocks' labels. Each has the most ancestors, so they make the largest pages.
fn seed_blocks(api: web.Client) -> List<Text> {
  tasks.map_index(blocks, i => {
    block = label(1000 + i)
    transfer = json.object().put("source", label(generations - 1)).put("label", block)
    api.post_json<Container>("/transfers", transfer.put("kind", "block").finish()).label
  })
}

// Mixes 20 jars of the line into 200 blocks, which have the most ancestors, and returns their
// labels.
fn mix_blocks(api: web.Client) -> List<Text> {
  sources = List.filled_by(20, i => label(generations - 1 - i))
  labels = List.filled_by(200, i => label(2000 + i))
  body = json.object().put("sources", sources).put("labels", labels).put("kind", "block")
  batch = api.post_json<Batch>("/batches", body.finish())
  if batch.ancestors != List.filled_by(generations, i => label(i)) {
    panic("the ancestors are wrong")
  }

  batch.labels
}

// Returns a list's items, by following `next` through pages of the largest size.
fn whole_list<Item: Json + Owned>(api: web.Client, first_page: Url) -> List<Item> {
  var items = List<Item>(), cursor = ""
  loop {
    page = api.get_json<Page<Item>>("{first_page}&cursor={cursor}")
    items.append(page.items)
    cursor = page.next else return items
  }
}

// Returns the reports' ids.
fn report_everything(api: web.Client) -> List<Text> {
  var ids = List<Text>()
  for generation in 0..=generations {
    report = json.object().put("container", label(generation)).put("note", note).finish()
    ids.append(tasks.map_index(reports_on_each, _ => api.post_json<Filed>("/reports", report).id))
  }

  ids
}

// Reports one mixed block, which has 10,000 holds already, and moves that report to the last of its
// 100 ancestors, and from there to another block. `crowding` is a report on that ancestor, which is
// cleared to make room.
fn move_report(grower: web.Client, manager: web.Client, crowding: Str) {
  (from, above, to) = (label(2000), label(generations - 1), label(2001))
  report = json.object().put("container", from).put("note", note).finish()
  id = grower.post_json<Filed>("/reports", report).id
  _ = manager.post_json<Filed>("/reports/{crowding}/clear", "\{}")
  moved = move(manager, move(grower, id, above), to)

  left = grower.get_json<Container>("/containers/{from}").held_by
  reached = grower.get_json<Container>("/containers/{to}").held_by
  if left.size != generations * reports_on_each - 1 or reached != left + [Filed { id: moved }] {
    panic("the hold didn't move")
  }
}

// Returns the new report's id.
fn move(by: web.Client, id: Str, to: Str) -> Text {
  moved = by.post_json<Moved>("/reports/{id}/move", json.object().put("container", to).finish())
  if moved.note != note or moved.moved_from != id { panic("the moved report is wrong") }
  moved.id
}

fn main() {
  url = settings.url("URL") else panic("URL isn't set")
  api = web.Client { site: web.site(url), auth: web.bearer_from_secret(token, url) }
  io.save("tokens", "mia 1 {token}\ngus 0 {grower_token}\n")
  var server = start()
  grow_line(api)
  descendants = List.filled_by(generations, i => label(i + 1)) + seed_blocks(api) + mix_blocks(api)
  ids = report_everything(api)

  _ = exec.stop(server, :kill, 0s)
  server = start()
  last = api.get_json<Container>("/containers/{label(generations)}")
  if last.held_by.map(hold => copy hold.id).sorted() != ids.sorted() { panic("a hold is missing") }

  mixed = api.get_json<Container>("/containers/{label(2199)}")
  if mixed.held_by.map(hold => copy hold.id).sorted()
      != ids[..generations * reports_on_each].sorted() {
    panic("a mixed block doesn't have each of its holds once")
  }

  family = whole_list<Container>(api, "/containers/{label(0)}/descendants?limit=200")
  if family.map(it => copy it.label) != descendants { panic("a descendant isn't listed once") }
  if not family.all(it => it.quarantined) { panic("a descendant isn't quarantined") }

  listed = whole_list<Filed>(api, "/reports?limit=200").map(it => copy it.id)
  if listed.sorted() != ids.sorted() { panic("a report isn't listed once") }

  grower = web.Client { site: web.site(url), auth: web.bearer_from_secret(grower_token, url) }
  move_report(grower, api, crowding: ids[(generations - 1) * reports_on_each])
  if exec.stop(server, :term, 10s) is not :exited(0) { panic("the server didn't stop cleanly") }
}
