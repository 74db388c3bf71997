// Filing and clearing reports, and what they hold.
import json
import server/scenarios { anonymous }
import ./helpers {
  clear, file_report, grower, held_by, is_refused, manager, open_ids, quarantined, report,
  start_culture, transfer, with_bare_jars, with_farm,
}

with scenarios

test "a report holds its container and the descendants that were entered earlier" {
  with_farm(() => {
    id = report("j1")
    for label in ["j1", "j3", "b1"] {
      expect held_by(label) == [id]
      expect is_refused(transfer(label, "new"), 409, "quarantined")
    }

    (block, filed) = (grower().get("/containers/b1"), grower().get("/reports/{id}"))
    expect block.text_at("held_by.0.container") == "j1"
    expect block.json_at("held_by.0.filed") == filed.json_at("filed")
    expect filed.body.contains(`"container":"j1","note":"green mold","filed":{"by":"gus"`)
  })
}

test "a report leaves the parent and the sibling branches usable" {
  with_farm(() => {
    _ = report("j1")
    for label in ["p1", "j2", "b2"] {
      expect transfer(label, "from-{label}").status() == 201
      expect held_by(label).is_empty() and held_by("from-{label}").is_empty()
    }
  })
}

test "a grower sees every report that holds a container, from the top of the tree down" {
  with_farm(() => {
    (on_block, on_plate, on_plate_again) = (report("b1"), report("p1"), report("p1"))
    expect held_by("b1") == [on_plate, on_plate_again, on_block]
    expect held_by("b2") == [on_plate, on_plate_again]
  })
}

test "a report needs a known container, and its note is optional and limited" {
  with_farm(() => {
    expect is_refused(file_report("nothing"), 404, "unknown_container")
    expect is_refused(grower().get("/reports/nothing"), 404, "unknown_report")
    expect file_report("j1", "x".repeat(1001)).status() == 400
    expect file_report("j1", "x".repeat(1000)).status() == 201
    expect grower().post("/reports", `{"container":"j1"}`).status() == 201
  })
}

test "a report that came before its container doesn't hold it" {
  with_farm(() => {
    for label in ["p2", "j4"] {
      expect is_refused(file_report(label), 404, "unknown_container")
    }

    expect start_culture("p2").status() == 201 and transfer("p2", "j4").status() == 201
    expect held_by("p2").is_empty() and held_by("j4").is_empty()
    expect grower().get("/reports").int_at("items.size") == 0
  })
}

test "a container has at most 100 open reports of its own" {
  with_farm(() => {
    for _ in 0..100 { _ = report("j1") }
    expect is_refused(file_report("j1"), 409, "too_many_reports")
    expect file_report("j3").status() == 201
    expect grower().get("/containers/b1").int_at("held_by.size") == 101

    expect clear(held_by("j1")[0]).status() == 200
    expect file_report("j1").status() == 201
  })
}

test "only a manager lifts a quarantine, and the report stays on record" {
  with_farm(() => {
    id = report("j1")
    expect clear(id, grower()).status() == 403 and clear(id, anonymous()).status() == 401
    expect held_by("j3") == [id]

    expect clear(id).status() == 200
    expect held_by("j3").is_empty() and transfer("j3", "new").status() == 201

    cleared = grower().get("/reports/{id}")
    expect cleared.text_at("note") == "green mold"
    expect cleared.text_at("clearance.reason") == "retested clean"
    expect cleared.text_at("clearance.recorded.by") == "mia"
    expect is_refused(clear(id), 409, "already_cleared")
    expect is_refused(clear("nothing"), 404, "unknown_report")
  })
}

test "a note and a reason are kept as they were sent, and a reason is optional and limited" {
  with_farm(() => {
    longest = " \"Grün\"\n\\ 🍄".repeat(66) + " the end. "
    expect longest.size == 1000
    id = file_report("j1", longest).text_at("id")
    (path, too_long) = ("/reports/{id}/clear", longest + "!")
    expect manager().post(path, json.object().put("reason", too_long).finish()).status() == 400
    expect held_by("j1") == [id]
    expect manager().post(path, json.object().put("reason", longest).finish()).status() == 200

    shown = grower().get("/reports/{id}")
    expect shown.text_at("note") == longest and shown.text_at("clearance.reason") == longest
    expect manager().post("/reports/{report("j1")}/clear", `{}`).text_at("clearance.reason") == ""
  })
}

test "clearing one report doesn't free what another covers, from above, below or the same place" {
  (first_on, second_on) = each(("p1", "j3"), ("j3", "p1"), ("j1", "j1"))
  with_farm(() => {
    (first, second) = (report(first_on), report(second_on))
    expect clear(first).status() == 200
    expect held_by("j3") == [second] and held_by("b1") == [second]
    expect is_refused(transfer("j3", "new"), 409, "quarantined")

    expect clear(second).status() == 200
    expect held_by("b1").is_empty() and transfer("j3", "new").status() == 201
  })
}

test "a later report also holds what was seeded after a clearance" {
  with_farm(() => {
    _ = clear(report("j1"))
    expect transfer("j1", "new").status() == 201
    again = report("j1")
    expect held_by("new") == [again]
  })
}

test "a report that was filed afresh has a moved_from of null, but not as a hold" {
  with_farm(() => {
    filed = file_report("j1")
    id = filed.text_at("id")
    expect not grower().get("/containers/j1").contains("moved_from")
    for reply in [filed, grower().get("/reports/{id}"), clear(id)] {
      expect reply.json_at("moved_from") == "null"
    }
  })
}

test "a manager may clear their own report, and a reason that reads like a move files nothing" {
  with_bare_jars(() => {
    id = file_report("j12", by: manager()).text_at("id")
    cleared = manager().post("/reports/{id}/clear", `{"reason":"moved to j21"}`)
    expect cleared.status() == 200 and cleared.text_at("clearance.reason") == "moved to j21"
    expect cleared.json_at("moved_from") == "null"
    expect open_ids().is_empty() and quarantined().is_empty()
  })
}

test "a report can't be sent with a moved_from" {
  with_bare_jars(() => {
    id = report("j12")
    expect clear(id).status() == 200
    body = json.object().put("container", "j12").put("moved_from", id).finish()
    refused = grower().post("/reports", body)
    expect is_refused(refused, 400, "unknown_name") and refused.text_at("field") == "moved_from"
    expect open_ids().is_empty()
  })
}
