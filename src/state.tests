// These tests break each rule in `State.rules` on purpose. The routes never do, so nothing else
// would notice if a rule were weakened or removed.

const grower_role = 0

// The farm was set up `earlier`. The change that's put to the rules is made as `current` says.
const earlier = Stamp { by: "max", at: Moment.epoch() }
const current = Stamp { by: "mia", at: Moment.epoch() + 1h }

// A plate, a jar from that plate, and a jar from that jar, which is at the limit. A second plate
// has been reported, and so its jar is in quarantine.
fn farm() -> State {
  var state = State {}
  set_limit(edit state, 2, earlier)
  put_container(edit state, "p1", [], recorded: earlier)
  put_container(edit state, "j1", ["p1"], recorded: earlier)
  put_container(edit state, "j2", ["p1", "j1"], recorded: earlier)
  put_container(edit state, "moldy", [], recorded: earlier)
  put_container(edit state, "held", ["moldy"], recorded: earlier)
  state.reports.put("r1", Report { container: "moldy", note: "", filed: earlier })
  state
}

fn set_limit(edit state: State, limit: GenerationLimit, limit_set: Stamp = current) {
  state.strains.put("oyster", Strain { generation_limit: limit, limit_set })
}

fn put_container(
  edit state: State,
  label: Str,
  ancestors: [Text],
  strain: Str = "oyster",
  recorded: Stamp = current,
) {
  state.containers.put(label, Container { strain, kind: :jar, ancestors, recorded })
}

// Returns whether the rules let someone in this role make this edit to the farm.
fn is_allowed(role: Int, make_edit: fn(edit State)) -> Bool {
  before = farm()
  var after = copy before, tx = saved_state.fake_tx(current.by, current.at, role)
  make_edit(edit after)
  saved_state.run_rules(before, after, edit tx)
  tx.broken_rule is none
}

test "only a manager sets a limit, and no strain is removed" {
  expect is_allowed(manager_role, state => set_limit(edit state, 9))
  expect not is_allowed(grower_role, state => set_limit(edit state, 9))
  expect not is_allowed(manager_role, state => state.strains.remove("oyster"))
}

test "a container is never edited or removed" {
  expect not is_allowed(manager_role, state => put_container(edit state, "j2", ["p1"]))
  expect not is_allowed(manager_role, state => state.containers.remove("j2"))
}

test "a new container is within its strain's limit" {
  expect is_allowed(grower_role, state => put_container(edit state, "new", ["p1", "j1"]))
  expect not is_allowed(grower_role, state => put_container(edit state, "new", ["p1", "j1", "j2"]))
  expect not is_allowed(grower_role, state => put_container(edit state, "new", [], "unknown"))
}

test "a container has its parent's strain and ancestors" {
  expect not is_allowed(grower_role, state => put_container(edit state, "new", ["j1"]))
  expect not is_allowed(grower_role, state => put_container(edit state, "new", ["nothing"]))
  expect not is_allowed(grower_role, state => put_container(edit state, "new", ["new"]))
  expect not is_allowed(manager_role, state => {
    state.strains.put("shiitake", Strain { generation_limit: 9, limit_set: current })
    put_container(edit state, "new", ["p1"], "shiitake")
  })
}

test "nothing is drawn from quarantined material" {
  expect not is_allowed(manager_role, state => put_container(edit state, "new", ["moldy"]))
  expect not is_allowed(manager_role, state => put_container(edit state, "new", ["moldy", "held"]))
}

fn put_report(edit state: State, container: Str, filed: Stamp = current) {
  state.reports.put("new", Report { container, note: "", filed })
}

test "a report is about a container that's on record" {
  expect is_allowed(grower_role, state => put_report(edit state, "j1"))
  expect not is_allowed(manager_role, state => put_report(edit state, "nothing"))
}

test "a report is never moved or removed" {
  expect not is_allowed(manager_role, state => state.reports.remove("r1"))
  expect not is_allowed(manager_role, state => {
    _ = state.reports.update("r1", report => { report.container = "held" })
  })
}

fn clear(edit state: State, id: Str, note: Note = "", recorded: Stamp = current) {
  clearance = Clearance { reason: "", recorded }
  state.reports.put(id, Report { container: "moldy", note, filed: earlier, clearance })
}

test "only a manager clears a report, and changes nothing else in it" {
  expect is_allowed(manager_role, state => clear(edit state, "r1"))
  expect not is_allowed(grower_role, state => clear(edit state, "r1"))
  expect not is_allowed(manager_role, state => clear(edit state, "r1", "rewritten"))
  expect not is_allowed(manager_role, state => {
    put_report(edit state, "j1")
    _ = state.reports.update("new", report => {
      report.clearance = Clearance { reason: "never open", recorded: current }
    })
  })
}

test "a clearance is never undone or replaced" {
  var before = farm()
  clear(edit before, "r1", recorded: earlier)
  var after = copy before, tx = saved_state.fake_tx(current.by, current.at, manager_role)
  replacement: Clearance? = each(none, Clearance { reason: "rewritten", recorded: current })
  _ = after.reports.update("r1", report => { report.clearance = replacement })
  saved_state.run_rules(before, after, edit tx)
  expect tx.broken_rule is not none
}

test "nothing is saved in someone else's name, or at another time" {
  stamp = each(
    current,
    earlier,  // as when a new limit keeps the old one's stamp
    Stamp { ..current, by: "gus" },
    Stamp { ..current, by: "" },
    Stamp { ..current, at: current.at - 1ms },
    Stamp { ..current, at: current.at + 1ms },
  )

  is_own = stamp == current
  expect is_allowed(manager_role, state => set_limit(edit state, 9, stamp)) == is_own
  expect is_allowed(manager_role, state => put_report(edit state, "j1", stamp)) == is_own
  expect is_allowed(manager_role, state => clear(edit state, "r1", recorded: stamp)) == is_own
  expect is_allowed(manager_role, state => {
    put_container(edit state, "new", ["p1"], recorded: stamp)
  }) == is_own
}
