// Writes during crashes and power losses, and on a disk that fails or is full.
import tasks
import server/scenarios { Reply, kill, main_host, power_loss, start }
import ./helpers {
  batch, clear, cleared_ids, column, descendants, file_report, grower, held_by, is_refused, manager,
  move, numbered, open_ids, quarantined, report, report_lists, set_limit, start_culture, transfer,
  whole_column, with_farm, with_key, with_twin_jars,
}

with scenarios

fn file_report_once(key: Int) -> Reply {
  with_key(grower(), key).post("/reports", `{"container":"j1"}`)
}

// Each run has another fault: a crash, a power loss, a full disk or a failed sync.
test "whatever fails, an acknowledged report holds, and a retry doesn't file it twice" {
  with_farm(() => {
    replies = simulate(() => tasks.map_index(2, key => file_report_once(key)))
    for reply in replies {
      if reply.end is :status(201) { expect held_by("b1").has(reply.text_at("id")) }
    }

    ids = tasks.map_index(2, key => file_report_once(key).text_at("id"))
    expect held_by("b1").sorted() == ids.sorted()
  })
}

// Makes two writes at once under faults, each with its own key. One that was acknowledged with
// `status` has to be saved. Then each is retried, which has to succeed, with the first reply if
// there was one, and has to outlast a power loss. `is_saved` also checks that a write isn't half
// done.
fn expect_safe_writes(status: Int, write: concurrent fn(Int) -> Reply, is_saved: fn(Int) -> Bool) {
  replies = simulate(() => tasks.map_index(2, key => write(key)))
  for key, reply in replies {
    is_acknowledged = reply.end is :status(sent) and sent == status
    expect is_saved(key) or not is_acknowledged

    retry = write(key)
    expect retry.status() == status
    if is_acknowledged { expect retry.body == reply.body }
  }

  power_loss()
  start([])
  expect is_saved(0) and is_saved(1)
}

test "whatever fails, a transfer is saved whole or not at all, and a retry completes it" {
  with_farm(() => {
    expect_safe_writes(
      201,
      key => transfer("j3", "new{key}", by: with_key(grower(), key)),
      key => {
        shown = grower().get("/containers/new{key}")
        is_listed = column(grower().get("/containers/j1/descendants"), "label").has("new{key}")
        expect shown.status() == if is_listed { 200 } else { 404 }
        is_listed and shown.json_at("ancestors") == `["p1","j1","j3"]`
      },
    )

    id = report("j1")
    expect held_by("new0") == [id] and held_by("new1") == [id]
    expect column(grower().get("/containers/j3/descendants"), "label") == ["b1", "new0", "new1"]
  })
}

test "whatever fails, a batch is saved whole or not at all, and a retry completes it" {
  set_time_limit(5m)
  with_farm(() => {
    expect_safe_writes(
      201,
      key => batch(["j3", "j2"], numbered("new{key}-", 40), by: with_key(grower(), key)),
      key => {
        saved =
          whole_column("/containers?limit=200", "label").filter(it => it.starts_with("new{key}"))
        expect saved.is_empty() or saved == numbered("new{key}-", 40)
        for ancestor in ["p1", "j1", "j2", "j3"] {
          expect descendants(ancestor).filter(it => it.starts_with("new{key}")) == saved
        }

        not saved.is_empty()
      },
    )

    _ = report("j2")
    expect quarantined() == (numbered("new0-", 40) + numbered("new1-", 40) + ["b2", "j2"]).sorted()
  })
}

test "whatever fails, an acknowledged culture is kept, and a retry isn't told its label is taken" {
  with_farm(() => {
    expect_safe_writes(
      201,
      key => start_culture("new{key}", by: with_key(grower(), key)),
      key => grower().get("/containers/new{key}").status() == 200,
    )
  })
}

test "whatever fails, a clearance is saved whole or not at all, and frees no other report's hold" {
  with_farm(() => {
    (ids, other) = ([report("p1"), report("j1")], report("j3"))
    expect_safe_writes(
      200,
      key => clear(ids[key], with_key(manager(), key)),
      key => {
        is_cleared = grower().get("/reports/{ids[key]}").json_at("clearance") != "null"
        expect held_by("b1").has(ids[key]) == not is_cleared
        expect column(grower().get("/reports"), "id").has(ids[key]) == not is_cleared
        expect held_by("b1").has(other)
        is_cleared
      },
    )

    expect held_by("b1") == [other] and is_refused(transfer("j3", "new"), 409, "quarantined")
    expect transfer("j1", "new").status() == 201
  })
}

test "whatever fails, a move is saved whole or not at all, and changes no other report" {
  set_time_limit(5m)
  with_twin_jars(() => {
    (ids, other) = ([report("j12"), report("b")], file_report("j12"))
    movers = [manager(), grower()]
    expect_safe_writes(
      201,
      key => move(ids[key], "j21", with_key(movers[key], key)),
      key => {
        is_cleared = grower().get("/reports/{ids[key]}").json_at("clearance") != "null"
        successors = held_by("j21").count(id => {
          grower().get("/reports/{id}").text_at("moved_from") == ids[key]
        })

        expect successors == if is_cleared { 1 } else { 0 }
        expect open_ids().has(ids[key]) == not is_cleared and open_ids().size == 3
        expect grower().get("/reports/{other.text_at("id")}").body == other.body
        is_cleared
      },
    )

    expect held_by("a") == [other.text_at("id")] and cleared_ids() == ids.reversed()
  })
}

test "whatever fails, an acknowledged limit is kept, and transfers are held to it" {
  with_farm(() => {
    expect set_limit(manager(), "shiitake", 3).status() == 201
    (strains, limits) = (["oyster", "shiitake"], [1, 5])
    expect_safe_writes(
      200,
      key => set_limit(with_key(manager(), key), strains[key], limits[key]),
      key => {
        limit = grower().get("/strains").int_at("items.{key}.generation_limit")
        expect limit == 3 or limit == limits[key]
        limit == limits[key]
      },
    )

    expect is_refused(transfer("j1", "new"), 409, "generation_limit")
    expect transfer("p1", "new").status() == 201
  })
}

// Unlike `set_disk_fault(:full)`, this still lets the store write in the room that it has reserved.
fn set_free_space(bytes: Int) {
  main_host().edit_disk(disk => { disk.free_bytes = bytes })
}

test "a grower can report contamination when there's no room for a transfer" {
  (by, note_size) = each((grower(), 1000), (with_key(grower(), 0), 300))
  with_farm(() => {
    set_free_space(0)
    expect transfer("j2", "new").status() == 507
    filed = file_report("j1", "x".repeat(note_size), by)
    expect filed.status() == 201

    set_free_space(1_000_000_000)
    power_loss()
    start([])
    expect held_by("b1") == [filed.text_at("id")]
    expect is_refused(transfer("j3", "new"), 409, "quarantined")
    expect transfer("j2", "new").status() == 201
  })
}

test "on a full disk, a grower's batch leaves nothing, and can be sent again under its key" {
  with_farm(() => {
    by = with_key(grower(), 0)
    set_free_space(0)
    expect batch(["j1", "j2"], ["new0", "new1"], by: by).status() == 507
    expect descendants("j2") == ["b2"]

    set_free_space(1_000_000_000)
    kill()
    start([])
    expect batch(["j1", "j2"], ["new0", "new1"], by: by).status() == 201
    expect is_refused(batch(["j1", "j2"], ["new2"], by: by), 409, "key_reused")
    expect descendants("j2") == ["b2", "new0", "new1"]
  })
}

test "on a full disk, a grower's move changes nothing, and can be sent again under its key" {
  with_twin_jars(() => {
    (id, by) = (report("b"), with_key(grower(), 0))
    before = report_lists()
    set_free_space(0)
    expect move(id, "j21", by).status() == 507 and report_lists() == before

    set_free_space(1_000_000_000)
    kill()
    start([])
    expect report_lists() == before
    moved = move(id, "j21", by)
    expect moved.status() == 201 and is_refused(move(id, "p", by), 409, "key_reused")

    // A late repeat files nothing, even once the new report has been cleared.
    expect clear(moved.text_at("id")).status() == 200
    expect move(id, "j21", by).body == moved.body and open_ids().is_empty()
  })
}

// The store's reserve only takes small changes, and a key is saved with a copy of the reply.
test "on a full disk, a long report that's refused with its key can be sent without it" {
  with_farm(() => {
    set_free_space(0)
    expect transfer("j2", "new").status() == 507
    note = "x".repeat(1000)
    expect file_report("j1", note, with_key(grower(), 0)).status() == 507
    id = file_report("j1", note).text_at("id")
    expect held_by("b1") == [id]
  })
}
