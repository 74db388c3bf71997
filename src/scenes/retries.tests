// Repeating a write under its idempotency key.
import server/scenarios { kill, start, wait }
import ./helpers {
  clear, file_report, grower, held_by, is_refused, manager, report, set_limit, signed_in, transfer,
  with_farm, with_key,
}

with scenarios

test "a late retry gets the first reply, and undoes nothing that came after it" {
  with_farm(() => {
    seeded = transfer("j3", "new", by: with_key(grower(), 0))
    first = report("j1")
    cleared = clear(first, with_key(manager(), 1))
    raised = set_limit(with_key(manager(), 2), "oyster", 9)
    expect [seeded.status(), cleared.status(), raised.status()] == [201, 200, 200]

    second = report("j1")
    expect set_limit(signed_in("max"), "oyster", 2).status() == 200
    wait(23h)
    kill()
    start([])

    expect transfer("j3", "new", by: with_key(grower(), 0)).body == seeded.body
    expect clear(first, with_key(manager(), 1)).body == cleared.body
    expect set_limit(with_key(manager(), 2), "oyster", 9).body == raised.body
    expect held_by("new") == [second]
    expect is_refused(transfer("b2", "newer"), 409, "generation_limit")
  })
}

test "a key only stands for one person's one request, and for a day" {
  with_farm(() => {
    first = file_report("j1", by: with_key(grower(), 0)).text_at("id")
    expect is_refused(file_report("j2", by: with_key(grower(), 0)), 409, "key_reused")
    other = file_report("j1", by: with_key(signed_in("gwen"), 0)).text_at("id")

    wait(25h)
    late = file_report("j1", by: with_key(grower(), 0)).text_at("id")
    expect held_by("j1") == [first, other, late] and held_by("j2").is_empty()
  })
}

test "a transfer that was refused is judged afresh when it's retried" {
  with_farm(() => {
    id = report("j1")
    expect is_refused(transfer("j3", "new", by: with_key(grower(), 0)), 409, "quarantined")
    expect clear(id).status() == 200
    expect transfer("j3", "new", by: with_key(grower(), 0)).status() == 201
  })
}
