// These tests run the real server on a simulated network, disk and clock.
import tasks
import server/access_test { Customer }
import server/request_search
import server/scenarios { Reply, anonymous, checkpoint, kill, main_host, power_loss, start, wait }
import ./scenes/helpers {
  batch, clear, cleared_ids, column, descendants, every_page, file_report, grower, held_by,
  is_refused, manager, move, numbered, open_ids, quarantined, report, report_lists, set_limit,
  signed_in, start_culture, time_at, transfer, whole_column, with_farm, with_key, with_server,
  with_twin_jars,
}

with scenarios

test "a report is moved in one step, and its holds, both lists and a restart follow it" {
  with_twin_jars(() => {
    (on_j12, on_j21) = move_to_other_jar()
    refuse_bad_moves(on_j12, on_j21)
    own = move_own_report(on_b: move_again_under_key(on_j21))

    for _ in 0..100 { _ = report("j12") }
    expect is_refused(move(own, "j12"), 409, "too_many_reports")
    expect open_ids().has(own) and held_by("b") == [own]

    before = report_lists() + every_page()
    kill()
    start([])
    expect report_lists() + every_page() == before
  })
}

// Returns the ids of the old report and the new one.
fn move_to_other_jar() -> (Text, Text) {
  filed = file_report("j12", "green mold")
  on_j12 = filed.text_at("id")
  expect filed.json_at("moved_from") == "null"

  wait(1h)
  sent = checkpoint().at
  moved = move(on_j12, "j21")
  on_j21 = moved.text_at("id")
  expect moved.status() == 201
    and on_j21 != on_j12
    and grower().get("/reports/{on_j21}").body == moved.body
  expect moved.text_at("container") == "j21" and moved.text_at("note") == "green mold"
  expect moved.text_at("moved_from") == on_j12 and moved.json_at("clearance") == "null"
  expect moved.text_at("filed.by") == "mia"
  expect sent <= time_at(moved, "filed.at").ms() <= checkpoint().at

  cleared = grower().get("/reports/{on_j12}")
  for field in ["container", "note", "filed", "moved_from"] {
    expect cleared.json_at(field) == filed.json_at(field)
  }

  expect cleared.text_at("clearance.reason") == "moved to j21"
  expect cleared.json_at("clearance.recorded") == moved.json_at("filed")
  expect quarantined() == ["b", "j21", "m"]
  expect grower().get("/containers/m").json_at("held_by")
    == `[{"id":"` + on_j21 + `","container":"j21","filed":` + moved.json_at("filed") + `}]`
  expect open_ids() == [on_j21] and cleared_ids() == [on_j12]
  (on_j12, on_j21)
}

fn refuse_bad_moves(on_j12: Str, on_j21: Str) {
  before = report_lists()
  expect is_refused(move("nope", "zz"), 404, "unknown_report")
  expect is_refused(move(on_j12, "zz"), 409, "already_cleared")
  expect is_refused(move(on_j21, "zz"), 404, "unknown_container")
  expect is_refused(move(on_j21, "j21"), 409, "same_container")
  expect move(on_j21, "J12").status() == 400
  expect report_lists() == before
}

// Returns the id of the grower's report on b.
fn move_again_under_key(on_j21: Str) -> Text {
  on_b = report("b")
  by = manager().with_header("idempotency-key", "k")
  moved = move(on_j21, "a", by)
  expect moved.status() == 201
  expect moved.text_at("moved_from") == on_j21 and moved.text_at("note") == "green mold"

  again = move(on_j21, "a", by)
  expect again.status() == 201 and again.body == moved.body
  expect quarantined() == ["a", "b"] and held_by("b") == [on_b]
  expect open_ids() == [moved.text_at("id"), on_b]
  on_b
}

// Returns the new report's id.
fn move_own_report(on_b: Str) -> Text {
  expect is_refused(move(on_b, "j21", signed_in("gwen")), 403, "forbidden")
  expect is_refused(move(on_b, "zz", grower()), 404, "unknown_container")
  moved = move(on_b, "j21", grower())
  expect moved.status() == 201 and moved.text_at("filed.by") == "gus"
  expect quarantined() == ["a", "b", "j21", "m"] and held_by("b") == [moved.text_at("id")]
  moved.text_at("id")
}

test "a move gets the first refusal that applies" {
  with_twin_jars(() => {
    (cleared, on_a) = (report("a"), report("a"))
    expect clear(cleared).status() == 200
    full = List.filled_by(100, _ => report("j21"))
    before = report_lists()

    expect move("nope", "J12").status() == 400
    expect move(on_a, "p", anonymous()).status() == 401
    expect is_refused(move("nope", "zz", grower()), 404, "unknown_report")
    expect is_refused(move(cleared, "zz", signed_in("gwen")), 403, "forbidden")
    expect is_refused(move(cleared, "a", grower()), 409, "already_cleared")
    expect is_refused(move(full[0], "j21", grower()), 409, "same_container")
    expect is_refused(move(on_a, "j21", grower()), 409, "too_many_reports")
    expect report_lists() == before

    // A move makes room on the container that it leaves.
    expect move(full[0], "b").status() == 201 and move(on_a, "j21").status() == 201
    expect held_by("j21").size == 100
  })
}

test "a grower's move never lifts a quarantine, whether it goes sideways or down" {
  to = each("j21", "b", "a", "m")
  with_twin_jars(() => {
    // Neither a cleared report nor one further down would keep j12 held.
    expect clear(report("j12")).status() == 200
    (id, _) = (report("j12"), report("a"))
    before = report_lists() + every_page()
    expect is_refused(move(id, to, grower()), 403, "lifts_quarantine")
    expect report_lists() + every_page() == before
    expect is_refused(transfer("j12", "new"), 409, "quarantined")

    expect move(id, to, signed_in("max")).status() == 201
    expect transfer("j12", "new").status() == 201
  })
}

test "a grower can't move a report off a container, whatever other report holds it" {
  (other_on, other_by) = (each("j12", "p"), each("gus", "gwen", "mia"))
  with_twin_jars(() => {
    id = report("j12")
    expect file_report(other_on, by: signed_in(other_by)).status() == 201
    before = report_lists()
    for to in ["j21", "a", "b", "m"] {
      expect is_refused(move(id, to, grower()), 403, "lifts_quarantine")
    }

    expect report_lists() == before
    expect move(id, "p", grower()).status() == 201
  })
}

test "a grower can't take back a report, and can only move it up, through any source" {
  with_twin_jars(() => {
    (first, gwens) = (report("j12"), file_report("p", by: signed_in("gwen")).text_at("id"))
    expect is_refused(move(first, "j21", grower()), 403, "lifts_quarantine")
    expect clear(gwens).status() == 200
    expect quarantined() == ["a", "j12", "m"]
    expect held_by("j12") == [first] and held_by("m") == [first]
    expect is_refused(transfer("j12", "new"), 409, "quarantined")

    second = report("j12")
    for to in ["j21", "m"] {
      expect is_refused(move(second, to, grower()), 403, "lifts_quarantine")
    }

    expect is_refused(move(second, "p", signed_in("gwen")), 403, "forbidden")
    sideways = move(second, "j21")
    expect sideways.status() == 201 and quarantined() == ["a", "b", "j12", "j21", "m"]

    // j12 is a source of m, but isn't its parent.
    expect grower().get("/containers/m").text_at("parent") == "j21"
    to_jar = move(report("m"), "j12", grower())
    to_plate = move(to_jar.text_at("id"), "p", grower())
    expect to_jar.status() == 201 and to_plate.status() == 201
    expect quarantined() == ["a", "b", "j12", "j21", "m", "p"]
    expect open_ids() == [to_plate.text_at("id"), sideways.text_at("id"), first]
  })
}

test "a grower can't free a container by moving its report up and then away" {
  with_twin_jars(() => {
    on_jar = move(report("m"), "j12", grower()).text_at("id")
    on_plate = move(on_jar, "p", grower()).text_at("id")
    expect is_refused(move(on_plate, "j21", grower()), 403, "lifts_quarantine")
    expect held_by("m") == [on_plate]
  })
}

test "a moved report belongs to whoever moved it, and is cleared like any other" {
  with_twin_jars(() => {
    first = report("a")
    second = move(first, "b").text_at("id")
    expect is_refused(move(second, "j21", grower()), 403, "forbidden")
    expect clear(second).text_at("moved_from") == first and quarantined().is_empty()
  })
}

fn file_report_once(key: Int) -> Reply {
  with_key(grower(), key).post("/reports", `{"container":"j1"}`)
}

// Each run has another fault: a crash, a power loss, a full disk or a failed sync.
test "whatever fails, an acknowledged report holds, and a retry doesn't file it twice" {
  with_farm(() => {
    replies = simulate(() => tasks.map_index(2, key => file_report_once(key)))
    for reply in replies {
      if reply.end is :status(201) { expect held_by("b1").has(reply.text_at("id")) }
    }

    ids = tasks.map_index(2, key => file_report_once(key).text_at("id"))
    expect held_by("b1").sorted() == ids.sorted()
  })
}

// Makes two writes at once under faults, each with its own key. One that was acknowledged with
// `status` has to be saved. Then each is retried, which has to succeed, with the first reply if
// there was one, and has to outlast a power loss. `is_saved` also checks that a write isn't half
// done.
fn expect_safe_writes(status: Int, write: concurrent fn(Int) -> Reply, is_saved: fn(Int) -> Bool) {
  replies = simulate(() => tasks.map_index(2, key => write(key)))
  for key, reply in replies {
    is_acknowledged = reply.end is :status(sent) and sent == status
    expect is_saved(key) or not is_acknowledged

    retry = write(key)
    expect retry.status() == status
    if is_acknowledged { expect retry.body == reply.body }
  }

  power_loss()
  start([])
  expect is_saved(0) and is_saved(1)
}

test "whatever fails, a transfer is saved whole or not at all, and a retry completes it" {
  with_farm(() => {
    expect_safe_writes(
      201,
      key => transfer("j3", "new{key}", by: with_key(grower(), key)),
      key => {
        shown = grower().get("/containers/new{key}")
        is_listed = column(grower().get("/containers/j1/descendants"), "label").has("new{key}")
        expect shown.status() == if is_listed { 200 } else { 404 }
        is_listed and shown.json_at("ancestors") == `["p1","j1","j3"]`
      },
    )

    id = report("j1")
    expect held_by("new0") == [id] and held_by("new1") == [id]
    expect column(grower().get("/containers/j3/descendants"), "label") == ["b1", "new0", "new1"]
  })
}

test "whatever fails, a batch is saved whole or not at all, and a retry completes it" {
  set_time_limit(5m)
  with_farm(() => {
    expect_safe_writes(
      201,
      key => batch(["j3", "j2"], numbered("new{key}-", 40), by: with_key(grower(), key)),
      key => {
        saved =
          whole_column("/containers?limit=200", "label").filter(it => it.starts_with("new{key}"))
        expect saved.is_empty() or saved == numbered("new{key}-", 40)
        for ancestor in ["p1", "j1", "j2", "j3"] {
          expect descendants(ancestor).filter(it => it.starts_with("new{key}")) == saved
        }

        not saved.is_empty()
      },
    )

    _ = report("j2")
    expect quarantined() == (numbered("new0-", 40) + numbered("new1-", 40) + ["b2", "j2"]).sorted()
  })
}

test "whatever fails, an acknowledged culture is kept, and a retry isn't told its label is taken" {
  with_farm(() => {
    expect_safe_writes(
      201,
      key => start_culture("new{key}", by: with_key(grower(), key)),
      key => grower().get("/containers/new{key}").status() == 200,
    )
  })
}

test "whatever fails, a clearance is saved whole or not at all, and frees no other report's hold" {
  with_farm(() => {
    (ids, other) = ([report("p1"), report("j1")], report("j3"))
    expect_safe_writes(
      200,
      key => clear(ids[key], with_key(manager(), key)),
      key => {
        is_cleared = grower().get("/reports/{ids[key]}").json_at("clearance") != "null"
        expect held_by("b1").has(ids[key]) == not is_cleared
        expect column(grower().get("/reports"), "id").has(ids[key]) == not is_cleared
        expect held_by("b1").has(other)
        is_cleared
      },
    )

    expect held_by("b1") == [other] and is_refused(transfer("j3", "new"), 409, "quarantined")
    expect transfer("j1", "new").status() == 201
  })
}

test "whatever fails, a move is saved whole or not at all, and changes no other report" {
  set_time_limit(5m)
  with_twin_jars(() => {
    (ids, other) = ([report("j12"), report("b")], file_report("j12"))
    movers = [manager(), grower()]
    expect_safe_writes(
      201,
      key => move(ids[key], "j21", with_key(movers[key], key)),
      key => {
        is_cleared = grower().get("/reports/{ids[key]}").json_at("clearance") != "null"
        successors = held_by("j21").count(id => {
          grower().get("/reports/{id}").text_at("moved_from") == ids[key]
        })

        expect successors == if is_cleared { 1 } else { 0 }
        expect open_ids().has(ids[key]) == not is_cleared and open_ids().size == 3
        expect grower().get("/reports/{other.text_at("id")}").body == other.body
        is_cleared
      },
    )

    expect held_by("a") == [other.text_at("id")] and cleared_ids() == ids.reversed()
  })
}

test "whatever fails, an acknowledged limit is kept, and transfers are held to it" {
  with_farm(() => {
    expect set_limit(manager(), "shiitake", 3).status() == 201
    (strains, limits) = (["oyster", "shiitake"], [1, 5])
    expect_safe_writes(
      200,
      key => set_limit(with_key(manager(), key), strains[key], limits[key]),
      key => {
        limit = grower().get("/strains").int_at("items.{key}.generation_limit")
        expect limit == 3 or limit == limits[key]
        limit == limits[key]
      },
    )

    expect is_refused(transfer("j1", "new"), 409, "generation_limit")
    expect transfer("p1", "new").status() == 201
  })
}

// Unlike `set_disk_fault(:full)`, this still lets the store write in the room that it has reserved.
fn set_free_space(bytes: Int) {
  main_host().edit_disk(disk => { disk.free_bytes = bytes })
}

test "a grower can report contamination when there's no room for a transfer" {
  (by, note_size) = each((grower(), 1000), (with_key(grower(), 0), 300))
  with_farm(() => {
    set_free_space(0)
    expect transfer("j2", "new").status() == 507
    filed = file_report("j1", "x".repeat(note_size), by)
    expect filed.status() == 201

    set_free_space(1_000_000_000)
    power_loss()
    start([])
    expect held_by("b1") == [filed.text_at("id")]
    expect is_refused(transfer("j3", "new"), 409, "quarantined")
    expect transfer("j2", "new").status() == 201
  })
}

test "on a full disk, a grower's batch leaves nothing, and can be sent again under its key" {
  with_farm(() => {
    by = with_key(grower(), 0)
    set_free_space(0)
    expect batch(["j1", "j2"], ["new0", "new1"], by: by).status() == 507
    expect descendants("j2") == ["b2"]

    set_free_space(1_000_000_000)
    kill()
    start([])
    expect batch(["j1", "j2"], ["new0", "new1"], by: by).status() == 201
    expect is_refused(batch(["j1", "j2"], ["new2"], by: by), 409, "key_reused")
    expect descendants("j2") == ["b2", "new0", "new1"]
  })
}

test "on a full disk, a grower's move changes nothing, and can be sent again under its key" {
  with_twin_jars(() => {
    (id, by) = (report("b"), with_key(grower(), 0))
    before = report_lists()
    set_free_space(0)
    expect move(id, "j21", by).status() == 507 and report_lists() == before

    set_free_space(1_000_000_000)
    kill()
    start([])
    expect report_lists() == before
    moved = move(id, "j21", by)
    expect moved.status() == 201 and is_refused(move(id, "p", by), 409, "key_reused")

    // A late repeat files nothing, even once the new report has been cleared.
    expect clear(moved.text_at("id")).status() == 200
    expect move(id, "j21", by).body == moved.body and open_ids().is_empty()
  })
}

// The store's reserve only takes small changes, and a key is saved with a copy of the reply.
test "on a full disk, a long report that's refused with its key can be sent without it" {
  with_farm(() => {
    set_free_space(0)
    expect transfer("j2", "new").status() == 507
    note = "x".repeat(1000)
    expect file_report("j1", note, with_key(grower(), 0)).status() == 507
    id = file_report("j1", note).text_at("id")
    expect held_by("b1") == [id]
  })
}

test "a late retry gets the first reply, and undoes nothing that came after it" {
  with_farm(() => {
    seeded = transfer("j3", "new", by: with_key(grower(), 0))
    first = report("j1")
    cleared = clear(first, with_key(manager(), 1))
    raised = set_limit(with_key(manager(), 2), "oyster", 9)
    expect [seeded.status(), cleared.status(), raised.status()] == [201, 200, 200]

    second = report("j1")
    expect set_limit(signed_in("max"), "oyster", 2).status() == 200
    wait(23h)
    kill()
    start([])

    expect transfer("j3", "new", by: with_key(grower(), 0)).body == seeded.body
    expect clear(first, with_key(manager(), 1)).body == cleared.body
    expect set_limit(with_key(manager(), 2), "oyster", 9).body == raised.body
    expect held_by("new") == [second]
    expect is_refused(transfer("b2", "newer"), 409, "generation_limit")
  })
}

test "a key only stands for one person's one request, and for a day" {
  with_farm(() => {
    first = file_report("j1", by: with_key(grower(), 0)).text_at("id")
    expect is_refused(file_report("j2", by: with_key(grower(), 0)), 409, "key_reused")
    other = file_report("j1", by: with_key(signed_in("gwen"), 0)).text_at("id")

    wait(25h)
    late = file_report("j1", by: with_key(grower(), 0)).text_at("id")
    expect held_by("j1") == [first, other, late] and held_by("j2").is_empty()
  })
}

test "a transfer that was refused is judged afresh when it's retried" {
  with_farm(() => {
    id = report("j1")
    expect is_refused(transfer("j3", "new", by: with_key(grower(), 0)), 409, "quarantined")
    expect clear(id).status() == 200
    expect transfer("j3", "new", by: with_key(grower(), 0)).status() == 201
  })
}

// The whole farm shares one ledger, so a "customer" here is just one culture's records.
fn set_up_customer(name: Str) -> Customer {
  _ = set_limit(manager(), name, 2)
  _ = start_culture("{name}-plate", name)
  _ = transfer("{name}-plate", "{name}-jar")
  _ = transfer("{name}-jar", "{name}-block", "block")
  _ = batch(["{name}-plate", "{name}-jar"], ["{name}-mix"])
  _ = clear(report("{name}-plate"))
  _ = move(report("{name}-mix"), "{name}-block")
  _ = report("{name}-block")
  Customer {
    people: [manager(), grower()],
    refused: [(grower(), "PUT /strains/*"), (grower(), "POST /reports/:id/clear")],
  }
}

test "every route needs a token, and a grower is refused by the managers' routes" {
  set_time_limit(5m)
  access_test.run(with_server, set_up_customer, [:shared("/*")])
}

test "no sequence of requests breaks a rule, panics or gets a 500" (seed: request_search.Seed) {
  request_search.run(with_server, seed, set_up_customer)
}
