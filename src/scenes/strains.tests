// Setting a strain's generation limit.
import server/scenarios { anonymous, kill, start }
import ./helpers {
  batch, grower, held_by, is_batch_refused, manager, quarantined, set_limit, signed_in,
  start_culture, with_bare_jars, with_server,
}

with scenarios

test "a manager creates a strain, and can change its limit after a crash" {
  with_server(() => {
    created = set_limit(manager(), "oyster", 3)
    expect created.status() == 201 and created.text_at("limit_set.by") == "mia"

    kill()
    start([])
    changed = set_limit(manager(), "oyster", 5)
    expect changed.status() == 200 and changed.int_at("generation_limit") == 5
  })
}

test "nobody but a manager sets a limit" {
  with_server(() => {
    expect set_limit(grower(), "oyster", 3).status() == 403
    expect set_limit(signed_in("stranger"), "oyster", 3).status() == 401
    expect set_limit(anonymous(), "oyster", 3).status() == 401
  })
}

test "a limit is from 0 to 100" {
  with_server(() => {
    statuses = [-1, 0, 100, 101].map(limit => set_limit(manager(), "oyster", limit).status())
    expect statuses == [400, 201, 200, 400]
  })
}

test "a manager is told why a strain's name won't do" {
  with_server(() => {
    refused = set_limit(manager(), "Oyster", 3)
    expect refused.status() == 400 and refused.contains("lower-case")
  })
}

test "a limit that's lowered to 0 quarantines nothing, and only allows new cultures" {
  with_bare_jars(() => {
    expect set_limit(manager(), "oyster", 0).status() == 200
    expect quarantined().is_empty() and held_by("j12").is_empty()
    refused = batch(["j21", "p", "j12"], ["m"])
    expect is_batch_refused(refused, 409, "generation_limit", ["j21", "p", "j12"])
    expect start_culture("q").status() == 201
  })
}
