// Moving a report to another container.
import server/scenarios { anonymous, checkpoint, kill, start, wait }
import ./helpers {
  clear, cleared_ids, every_page, file_report, grower, held_by, is_refused, manager, move, open_ids,
  quarantined, report, report_lists, signed_in, time_at, transfer, with_twin_jars,
}

with scenarios

test "a report is moved in one step, and its holds, both lists and a restart follow it" {
  with_twin_jars(() => {
    (on_j12, on_j21) = move_to_other_jar()
    refuse_bad_moves(on_j12, on_j21)
    own = move_own_report(on_b: move_again_under_key(on_j21))

    for _ in 0..100 { _ = report("j12") }
    expect is_refused(move(own, "j12"), 409, "too_many_reports")
    expect open_ids().has(own) and held_by("b") == [own]

    before = report_lists() + every_page()
    kill()
    start([])
    expect report_lists() + every_page() == before
  })
}

// Returns the ids of the old report and the new one.
fn move_to_other_jar() -> (Text, Text) {
  filed = file_report("j12", "green mold")
  on_j12 = filed.text_at("id")
  expect filed.json_at("moved_from") == "null"

  wait(1h)
  sent = checkpoint().at
  moved = move(on_j12, "j21")
  on_j21 = moved.text_at("id")
  expect moved.status() == 201
    and on_j21 != on_j12
    and grower().get("/reports/{on_j21}").body == moved.body
  expect moved.text_at("container") == "j21" and moved.text_at("note") == "green mold"
  expect moved.text_at("moved_from") == on_j12 and moved.json_at("clearance") == "null"
  expect moved.text_at("filed.by") == "mia"
  expect sent <= time_at(moved, "filed.at").ms() <= checkpoint().at

  cleared = grower().get("/reports/{on_j12}")
  for field in ["container", "note", "filed", "moved_from"] {
    expect cleared.json_at(field) == filed.json_at(field)
  }

  expect cleared.text_at("clearance.reason") == "moved to j21"
  expect cleared.json_at("clearance.recorded") == moved.json_at("filed")
  expect quarantined() == ["b", "j21", "m"]
  expect grower().get("/containers/m").json_at("held_by")
    == `[{"id":"` + on_j21 + `","container":"j21","filed":` + moved.json_at("filed") + `}]`
  expect open_ids() == [on_j21] and cleared_ids() == [on_j12]
  (on_j12, on_j21)
}

fn refuse_bad_moves(on_j12: Str, on_j21: Str) {
  before = report_lists()
  expect is_refused(move("nope", "zz"), 404, "unknown_report")
  expect is_refused(move(on_j12, "zz"), 409, "already_cleared")
  expect is_refused(move(on_j21, "zz"), 404, "unknown_container")
  expect is_refused(move(on_j21, "j21"), 409, "same_container")
  expect move(on_j21, "J12").status() == 400
  expect report_lists() == before
}

// Returns the id of the grower's report on b.
fn move_again_under_key(on_j21: Str) -> Text {
  on_b = report("b")
  by = manager().with_header("idempotency-key", "k")
  moved = move(on_j21, "a", by)
  expect moved.status() == 201
  expect moved.text_at("moved_from") == on_j21 and moved.text_at("note") == "green mold"

  again = move(on_j21, "a", by)
  expect again.status() == 201 and again.body == moved.body
  expect quarantined() == ["a", "b"] and held_by("b") == [on_b]
  expect open_ids() == [moved.text_at("id"), on_b]
  on_b
}

// Returns the new report's id.
fn move_own_report(on_b: Str) -> Text {
  expect is_refused(move(on_b, "j21", signed_in("gwen")), 403, "forbidden")
  expect is_refused(move(on_b, "zz", grower()), 404, "unknown_container")
  moved = move(on_b, "j21", grower())
  expect moved.status() == 201 and moved.text_at("filed.by") == "gus"
  expect quarantined() == ["a", "b", "j21", "m"] and held_by("b") == [moved.text_at("id")]
  moved.text_at("id")
}

test "a move gets the first refusal that applies" {
  with_twin_jars(() => {
    (cleared, on_a) = (report("a"), report("a"))
    expect clear(cleared).status() == 200
    full = List.filled_by(100, _ => report("j21"))
    before = report_lists()

    expect move("nope", "J12").status() == 400
    expect move(on_a, "p", anonymous()).status() == 401
    expect is_refused(move("nope", "zz", grower()), 404, "unknown_report")
    expect is_refused(move(cleared, "zz", signed_in("gwen")), 403, "forbidden")
    expect is_refused(move(cleared, "a", grower()), 409, "already_cleared")
    expect is_refused(move(full[0], "j21", grower()), 409, "same_container")
    expect is_refused(move(on_a, "j21", grower()), 409, "too_many_reports")
    expect report_lists() == before

    // A move makes room on the container that it leaves.
    expect move(full[0], "b").status() == 201 and move(on_a, "j21").status() == 201
    expect held_by("j21").size == 100
  })
}

test "a grower's move never lifts a quarantine, whether it goes sideways or down" {
  to = each("j21", "b", "a", "m")
  with_twin_jars(() => {
    // Neither a cleared report nor one further down would keep j12 held.
    expect clear(report("j12")).status() == 200
    (id, _) = (report("j12"), report("a"))
    before = report_lists() + every_page()
    expect is_refused(move(id, to, grower()), 403, "lifts_quarantine")
    expect report_lists() + every_page() == before
    expect is_refused(transfer("j12", "new"), 409, "quarantined")

    expect move(id, to, signed_in("max")).status() == 201
    expect transfer("j12", "new").status() == 201
  })
}

test "a grower can't move a report off a container, whatever other report holds it" {
  (other_on, other_by) = (each("j12", "p"), each("gus", "gwen", "mia"))
  with_twin_jars(() => {
    id = report("j12")
    expect file_report(other_on, by: signed_in(other_by)).status() == 201
    before = report_lists()
    for to in ["j21", "a", "b", "m"] {
      expect is_refused(move(id, to, grower()), 403, "lifts_quarantine")
    }

    expect report_lists() == before
    expect move(id, "p", grower()).status() == 201
  })
}

test "a grower can't take back a report, and can only move it up, through any source" {
  with_twin_jars(() => {
    (first, gwens) = (report("j12"), file_report("p", by: signed_in("gwen")).text_at("id"))
    expect is_refused(move(first, "j21", grower()), 403, "lifts_quarantine")
    expect clear(gwens).status() == 200
    expect quarantined() == ["a", "j12", "m"]
    expect held_by("j12") == [first] and held_by("m") == [first]
    expect is_refused(transfer("j12", "new"), 409, "quarantined")

    second = report("j12")
    for to in ["j21", "m"] {
      expect is_refused(move(second, to, grower()), 403, "lifts_quarantine")
    }

    expect is_refused(move(second, "p", signed_in("gwen")), 403, "forbidden")
    sideways = move(second, "j21")
    expect sideways.status() == 201 and quarantined() == ["a", "b", "j12", "j21", "m"]

    // j12 is a source of m, but isn't its parent.
    expect grower().get("/containers/m").text_at("parent") == "j21"
    to_jar = move(report("m"), "j12", grower())
    to_plate = move(to_jar.text_at("id"), "p", grower())
    expect to_jar.status() == 201 and to_plate.status() == 201
    expect quarantined() == ["a", "b", "j12", "j21", "m", "p"]
    expect open_ids() == [to_plate.text_at("id"), sideways.text_at("id"), first]
  })
}

test "a grower can't free a container by moving its report up and then away" {
  with_twin_jars(() => {
    on_jar = move(report("m"), "j12", grower()).text_at("id")
    on_plate = move(on_jar, "p", grower()).text_at("id")
    expect is_refused(move(on_plate, "j21", grower()), 403, "lifts_quarantine")
    expect held_by("m") == [on_plate]
  })
}

test "a moved report belongs to whoever moved it, and is cleared like any other" {
  with_twin_jars(() => {
    first = report("a")
    second = move(first, "b").text_at("id")
    expect is_refused(move(second, "j21", grower()), 403, "forbidden")
    expect clear(second).text_at("moved_from") == first and quarantined().is_empty()
  })
}
