// These tests break each rule in `State.rules` on purpose. The routes never do, so nothing else
// would notice if a rule were weakened or removed.
import ./access { grower_role }

// The farm was set up `earlier`. The change that's put to the rules is made as `current` says.
const earlier = Stamp { by: "max", at: Moment.epoch() }
const current = Stamp { by: "mia", at: Moment.epoch() + 1h }

// A plate, a jar from that plate, and a jar from that jar, which is at the limit. A second plate
// has been reported, and so its jar is in quarantine.
fn farm() -> State {
  var state = State {}
  set_limit(edit state, 2, earlier)
  put_container(edit state, "p1", [], recorded: earlier)
  put_container(edit state, "j1", ["p1"], recorded: earlier)
  put_container(edit state, "j2", ["p1", "j1"], recorded: earlier)
  put_container(edit state, "moldy", [], recorded: earlier)
  put_container(edit state, "held", ["moldy"], recorded: earlier)
  state.reports.put("r1", Report { container: "moldy", note: "", filed: earlier })
  state
}

fn set_limit(edit state: State, limit: GenerationLimit, limit_set: Stamp = current) {
  state.strains.put("oyster", Strain { generation_limit: limit, limit_set })
}

fn put_container(
  edit state: State,
  label: Str,
  ancestors: [Text],
  strain: Str = "oyster",
  recorded: Stamp = current,
) {
  kind: Kind = if ancestors.is_empty() { :plate } else { :jar }
  (sources, generation) = (ancestors.last_items(1), ancestors.size)
  state.containers.put(label, Container { strain, kind, sources, generation, ancestors, recorded })
}

// Returns the name of the first rule that refuses this edit by someone in this role, if any does.
// The tests name the rule, so that one can't go missing behind another that refuses the same edit.
fn broken_rule(
  role: Int,
  make_edit: fn(edit State),
  before: State = farm(),
  caller: Str = current.by,
) -> Text? {
  var after = copy before, tx = saved_state.fake_tx(caller, current.at, role)
  make_edit(edit after)
  saved_state.run_rules(before, after, edit tx)
  tx.broken_rule.map(broken => "{broken.text()}")
}

test "only a manager sets a limit, and no strain is removed" {
  rule = "only a manager sets a limit, and no strain is removed"
  expect broken_rule(manager_role, state => set_limit(edit state, 9)) is none
  expect broken_rule(grower_role, state => set_limit(edit state, 9)) == rule
  expect broken_rule(grower_role, state => set_limit(edit state, 9), before: State {}) == rule
  expect broken_rule(manager_role, state => state.strains.remove("oyster")) == rule
}

test "a container is never edited or removed" {
  rule = "a container is never edited or removed"
  expect broken_rule(manager_role, state => put_container(edit state, "j2", ["p1"])) == rule
  expect broken_rule(manager_role, state => state.containers.remove("j2")) == rule
}

// Returns the rule that refuses a new container with these ancestors, even from a manager.
fn refuses_new(ancestors: [Text], strain: Str = "oyster") -> Text? {
  broken_rule(manager_role, state => put_container(edit state, "new", ancestors, strain))
}

test "a new container is within its strain's limit" {
  rule = "a new container is within its strain's limit"
  expect broken_rule(grower_role, state => put_container(edit state, "new", ["p1", "j1"])) is none
  expect refuses_new(["p1", "j1", "j2"]) == rule
  expect refuses_new([], "unknown") == rule
}

test "a container has its sources' strain and ancestors" {
  rule = "a container has its sources' strain and ancestors"
  expect refuses_new(["j1"]) == rule
  expect refuses_new(["nothing"]) == rule
  expect refuses_new(["new"]) == rule
  expect refuses_new(["p1", "held"]) == rule
  expect broken_rule(manager_role, state => {
    state.strains.put("shiitake", Strain { generation_limit: 9, limit_set: current })
    put_container(edit state, "new", ["p1"], "shiitake")
  }) == rule
}

// The farm with a clean second plate and its jar, an enoki plate, and room for a third generation.
fn mixing_farm() -> State {
  var state = farm()
  set_limit(edit state, 3, earlier)
  put_container(edit state, "p2", [], recorded: earlier)
  put_container(edit state, "a1", ["p2"], recorded: earlier)
  put_container(edit state, "e1", [], "enoki", earlier)
  state
}

// Returns the rule that refuses a new oyster block with this place in the family. It's saved
// between two good ones, so that a rule has to look at every row of a change.
fn refuses_mix(
  sources: [Text],
  generation: Size,
  ancestors: [Text],
  before: State = mixing_farm(),
) -> Text? {
  block = Container {
    strain: "oyster",
    kind: :block,
    sources,
    generation,
    ancestors,
    recorded: current,
  }

  broken_rule(grower_role, before: before, make_edit: state => {
    put_container(edit state, "new0", ["p1"])
    state.containers.put("new1", block)
    put_container(edit state, "new2", ["p1"])
  })
}

test "a mix descends from all that its sources do, and from nothing else" {
  rule = "a container has its sources' strain and ancestors"
  expect refuses_mix(["a1", "j2"], 3, ["p1", "p2", "a1", "j1", "j2"]) is none
  expect refuses_mix(["j1", "p1"], 2, ["p1", "j1"]) is none
  expect refuses_mix(["a1", "j1"], 2, ["p1", "j1"]) == rule
  expect refuses_mix(["a1", "j1"], 2, ["p1", "a1", "j1"]) == rule
  expect refuses_mix(["a1", "j1"], 2, ["p1", "p2", "j1"]) == rule
  expect refuses_mix(["j1", "p1"], 2, ["p1", "p2", "j1"]) == rule
  expect refuses_mix([], 0, ["p1"]) == rule
  expect refuses_mix(["j1"], 2, ["j1", "p1"]) == rule
  expect refuses_mix(["j1", "nothing"], 2, ["nothing", "p1", "j1"]) == rule
  expect refuses_mix(["e1", "j1"], 2, ["e1", "p1", "j1"]) == rule
}

test "a container is one generation past its highest source" {
  rule = "a container is one generation past its highest source"
  for wrong in [0, 1, 3] {
    expect refuses_mix(["j1", "p2"], Size(wrong), ["p1", "p2", "j1"]) == rule
  }

  expect refuses_mix([], 1, []) == rule
}

test "sources and ancestors are listed once each, in order" {
  rule = "sources and ancestors are listed once each, in order"
  expect refuses_mix(["j1", "a1"], 2, ["p1", "p2", "a1", "j1"]) == rule
  expect refuses_mix(["j1", "j1"], 2, ["p1", "j1"]) == rule
  expect refuses_mix(["a1", "j1"], 2, ["a1", "j1", "p1", "p2"]) == rule
  expect refuses_mix(["a1", "j1"], 2, ["p2", "p1", "a1", "j1"]) == rule
  expect refuses_mix(["j1", "p1"], 2, ["p1", "p1", "j1"]) == rule
}

test "a mix can't get round a limit or a quarantine" {
  expect refuses_mix(["j2", "p1"], 3, ["p1", "j1", "j2"], farm())
    == "a new container is within its strain's limit"
  expect refuses_mix(["held", "j1"], 2, ["moldy", "p1", "held", "j1"])
    == "nothing is drawn from quarantined material"
}

test "a container has at most 100 ancestors" {
  var before = farm()
  plates = List.filled_by(101, i => "plate{i.zero_pad(3)}")
  for label in plates { put_container(edit before, label, [], recorded: earlier) }
  expect refuses_mix(plates[..100], 1, plates[..100], before) is none
  expect refuses_mix(plates, 1, plates, before) == "a container has at most 100 ancestors"
}

test "only a plate has no parent" {
  kind = each(Kind.all)
  rule: Text? = if kind is :plate { none } else { "only a plate has no parent" }
  orphan = Container {
    strain: "oyster",
    kind,
    sources: [],
    generation: 0,
    ancestors: [],
    recorded: current,
  }

  expect broken_rule(grower_role, state => state.containers.put("new", orphan)) == rule
}

test "nothing is drawn from quarantined material" {
  rule = "nothing is drawn from quarantined material"
  expect refuses_new(["moldy"]) == rule
  expect refuses_new(["moldy", "held"]) == rule
}

fn put_report(edit state: State, container: Str, filed: Stamp = current) {
  state.reports.put("new", Report { container, note: "", filed })
}

test "a report is about a container that's on record" {
  rule = "a report is about a container that's on record"
  expect broken_rule(grower_role, state => put_report(edit state, "j1")) is none
  expect broken_rule(manager_role, state => put_report(edit state, "nothing")) == rule
}

test "a report is never removed, or given another container" {
  rule = "a report only changes by being cleared once"
  expect broken_rule(manager_role, state => state.reports.remove("r1")) == rule
  expect broken_rule(manager_role, state => {
    _ = state.reports.update("r1", report => { report.container = "held" })
  }) == rule
}

fn clear(edit state: State, id: Str, note: Note = "", recorded: Stamp = current) {
  clearance = Clearance { reason: "", recorded }
  state.reports.put(id, Report { container: "moldy", note, filed: earlier, clearance })
}

test "only a manager clears a report, and changes nothing else in it" {
  rule = "a report only changes by being cleared once"
  expect broken_rule(manager_role, state => clear(edit state, "r1")) is none
  expect broken_rule(grower_role, state => clear(edit state, "r1"))
    == "a grower only clears their own report, to move it"
  expect broken_rule(manager_role, state => clear(edit state, "r1", "rewritten")) == rule
  expect broken_rule(manager_role, state => clear(edit state, "never-open")) == rule
}

test "a clearance is never undone or replaced" {
  rule = "a report only changes by being cleared once"
  var before = farm()
  clear(edit before, "r1", recorded: earlier)
  replacement: Clearance? = each(none, Clearance { reason: "rewritten", recorded: current })
  broken = broken_rule(manager_role, before: before, make_edit: state => {
    _ = state.reports.update("r1", report => { report.clearance = replacement })
  })

  expect broken == rule
}

// The farm, where the caller has filed the report "own" on j1.
fn reported_farm() -> State {
  var state = farm()
  filed = Stamp { ..earlier, by: current.by }
  state.reports.put("own", Report { container: "j1", note: "mold", filed })
  state
}

// The two halves of a move.

fn file_moved(edit state: State, from: Str, to: Str, note: Note = "mold", id: Str = "new") {
  state.reports.put(id, Report { container: to, note, filed: current, moved_from: from })
}

fn clear_moved(edit state: State, id: Str, to: Str) {
  clearance = Clearance { reason: Note("moved to {to}"), recorded: current }
  _ = state.reports.update(id, report => { report.clearance = clearance })
}

fn move(edit state: State, id: Str, to: Str, note: Note = "mold") {
  file_moved(edit state, id, to, note)
  clear_moved(edit state, id, to)
}

test "a move replaces one open report, and no other" {
  rule = "a move replaces one open report, and no other"
  before = reported_farm()
  expect broken_rule(manager_role, state => move(edit state, "own", "j2"), before) is none
  expect broken_rule(manager_role, state => file_moved(edit state, "own", "j2"), before) == rule
  expect broken_rule(manager_role, state => move(edit state, "nothing", "j2"), before) == rule
  expect broken_rule(manager_role, state => move(edit state, "own", "j1"), before) == rule
  expect broken_rule(manager_role, state => move(edit state, "own", "j2", "other"), before) == rule

  fault = each(0..4)
  broken = broken_rule(manager_role, before: before, make_edit: state => {
    move(edit state, "own", "j2")
    match fault {
      0 => clear_moved(edit state, "own", "p1")
      1 => clear(edit state, "r1")
      2 => file_moved(edit state, "own", "j2", id: "twice")
      else => state.reports.put("extra", Report { container: "j2", note: "", filed: current })
    }
  })

  expect broken == rule
}

test "a cleared report isn't moved, and a report's moved_from never changes" {
  var before = reported_farm()
  move(edit before, "own", "j2")
  expect broken_rule(manager_role, state => file_moved(edit state, "own", "j2", id: "x"), before)
    == "a move replaces one open report, and no other"
  broken = broken_rule(manager_role, before: before, make_edit: state => {
    _ = state.reports.update("new", report => { report.moved_from = none })
  })

  expect broken == "a report only changes by being cleared once"
}

test "a grower only clears their own report, to move it" {
  rule = "a grower only clears their own report, to move it"
  before = reported_farm()
  expect broken_rule(grower_role, state => move(edit state, "own", "p1"), before) is none
  expect broken_rule(grower_role, state => move(edit state, "r1", "p1", ""), before) == rule
  broken = broken_rule(grower_role, before: before, make_edit: state => {
    put_report(edit state, "p1")
    clear_moved(edit state, "own", "p1")
  })

  expect broken == rule
}

test "only a manager lifts a quarantine" {
  to = each("j2", "held")
  var before = reported_farm()
  expect broken_rule(manager_role, state => move(edit state, "own", to), before) is none
  expect broken_rule(grower_role, state => move(edit state, "own", to), before)
    == "only a manager lifts a quarantine"

  before.reports.put("other", Report { container: each("j1", "p1"), note: "", filed: earlier })
  expect broken_rule(grower_role, state => move(edit state, "own", to), before)
    == "only a manager lifts a quarantine"
}

test "nothing is saved in someone else's name, or at another time" {
  stamp = each(
    current,
    earlier,  // as when a new limit keeps the old one's stamp
    Stamp { ..current, by: "gus" },
    Stamp { ..current, by: "" },
    Stamp { ..current, at: current.at - 1ms },
    Stamp { ..current, at: current.at + 1ms },
  )

  rule: Text? = if stamp == current {
    none
  } else {
    "an entry has the caller's name and the change's time"
  }

  expect broken_rule(manager_role, state => set_limit(edit state, 9, stamp)) == rule
  expect broken_rule(manager_role, state => put_report(edit state, "j1", stamp)) == rule
  expect broken_rule(manager_role, state => clear(edit state, "r1", recorded: stamp)) == rule
  expect broken_rule(manager_role, state => {
    put_container(edit state, "new", ["p1"], recorded: stamp)
  }) == rule
}

test "only someone who is signed in makes an entry" {
  rule = "only someone who is signed in makes an entry"
  nameless = Stamp { ..current, by: "" }
  expect broken_rule(grower_role, state => put_report(edit state, "j1", nameless), caller: "")
    == rule
  broken = broken_rule(grower_role, caller: "", make_edit: state => {
    put_container(edit state, "new", ["p1"], recorded: nameless)
  })

  expect broken == rule

  // The store's own upkeep has no caller, and makes no entry.
  expect broken_rule(grower_role, _ => {}, caller: "") is none
}
