// Which reports hold which containers. Nothing here knows about HTTP.
import ./refusal { Refusal }
import ./state { ancestors_are_inherited, Clearance, Name, Note, Report, Stamp, State }

// The most open reports on one container. It keeps the list of a container's holds small enough to
// send whole. The claims write out 100 on purpose, so that a slip here can't change them too.
const max_open_reports = 100

// Whether the report `id` keeps the container `label` in quarantine. The claims use this.
pub spec fn is_holding(state: State, id: Text, label: Text) -> Bool {
  state.reports.row(id) is some(report)
    and report.clearance is none
    and state.containers.row(label) is some(container)
    and (report.container == label or container.ancestors.has(report.container))
}

// Whether any report does.
pub spec fn is_held(state: State, label: Text) -> Bool {
  any id: Text { is_holding(state, id, label) }
}

// Returns the ids of the reports that hold a container, in the order of its ancestors, and then
// its own.
pub fn holds(state: State, label: Str) -> List<Text> {
  claim every id: Text { result.has(id) == is_holding(state, id, label) }

  container = state.containers.get(label) else return []
  var ids = List<Text>()
  for done, ancestor in container.ancestors {
    invariant every id: Text {
      ids.has(id)
        == (state.reports.row(id) is some(report)
          and report.is_open()
          and container.ancestors[..done].has(report.container))
    }

    ids.append(open_reports(state, ancestor))
  }

  ids + open_reports(state, label)
}

// Returns the ids of the open reports on this very container, oldest first.
fn open_reports(state: State, label: Str) -> List<Text> {
  claim every id: Text {
    result.has(id)
      == (state.reports.row(id) is some(report) and report.is_open() and report.container == label)
  }

  state.reports.all_with_key(it => it.open_on, label).keys()
}

// Unlike `holds`, this takes the same time however many reports there are.
pub fn is_quarantined(state: State, label: Str) -> Bool {
  claim result == is_held(state, label)

  container = state.containers.get(label) else return false
  open_count(state, label) > 0
    or container.ancestors.any(ancestor => open_count(state, ancestor) > 0)
}

fn open_count(state: State, label: Str) -> Int { state.reports.count_by(it => it.open_on, label) }

// Saves a new report under an id that's not in use.
pub fn file_report(edit state: State, id: Str, report: Report) {
  proved require report.is_open()
  claim succeeds
    == (old state.containers.has(report.container)
      and (old state).reports.rows_with(it => it.open_on, report.container).size() < 100)
  claim if succeeds { state.reports.row(id) == some(report) }
  claim if succeeds {
    every label: Text {
      is_holding(state, id, label)
        == (state.containers.row(label) is some(container)
          and (label == report.container or container.ancestors.has(report.container)))
    }
  }

  claim every other: Text, label: Text {
    if other != id {
      is_holding(state, other, label) == is_holding(old state, other, label)
    }
  }

  check_reportable(state, report.container)
  state.reports.insert(id, report)
}

fn check_reportable(state: State, label: Str) {
  if not state.containers.has(label) { fail Refusal.unknown_container }
  if open_count(state, label) >= max_open_reports { fail Refusal.too_many_reports }
}

// Marks an open report as cleared, and returns it.
pub fn clear_report(edit state: State, id: Str, clearance: Clearance) -> Report {
  claim succeeds == (old state.reports.row(id) is some(report) and report.clearance is none)
  claim every label: Text { not is_holding(state, id, label) }
  claim if succeeds {
    state.reports.row(id) == some(result) and result.clearance == some(clearance)
  }

  // No container is freed while another report covers it.
  claim every other: Text, label: Text {
    if other != id {
      is_holding(state, other, label) == is_holding(old state, other, label)
    }
  }

  var report = state.reports.get(id) else fail Refusal.unknown_report
  if not report.is_open() { fail Refusal.already_cleared }

  report.clearance = clearance
  state.reports.put(id, report)
  report
}

// Who is moving a report, and when.
pub data Mover { stamp: Stamp, is_manager: Bool }

// Clears the report `id`, files its note on the container `to` under `new_id`, which isn't in use,
// and returns the new report.
pub fn move_report(edit state: State, id: Str, new_id: Str, to: Name, mover: Mover) -> Report {
  claim succeeds
    == (old state.reports.row(id) is some(report)
      and (mover.is_manager or report.filed.by == mover.stamp.by)
      and report.clearance is none
      and old state.containers.has(to)
      and report.container != to
      and (old state).reports.rows_with(it => it.open_on, to).size() < 100
      and (mover.is_manager or (old state).has_ancestor(report.container, to)))

  // It does both halves or neither, and changes no other report.
  claim if fails { identical(state, old state) }
  claim if succeeds {
    old state.reports.row(id) is some(report)
      and result == Report { container: to, note: report.note, filed: mover.stamp, moved_from: id }
      and state.reports.row(new_id) == some(result)
      and state.reports.row(id) is some(cleared)
      and Report { ..cleared, clearance: none } == report
      and cleared.clearance is some(clearance)
      and clearance.reason == "moved to {to}"
      and clearance.recorded == mover.stamp
  }

  claim every other: Text {
    if other != id and other != new_id { state.reports.row(other) == old state.reports.row(other) }
  }

  was = state.reports.get(id) else fail Refusal.unknown_report
  if not mover.is_manager and was.filed.by != mover.stamp.by { fail Refusal.not_own_report }
  if not was.is_open() { fail Refusal.already_cleared }

  // A report's own container is on record, so this never hides an `unknown_container`.
  if was.container == to { fail Refusal.same_container }
  check_reportable(state, to)

  // Only from an ancestor does the new report hold all that the old one did.
  if not mover.is_manager and not descends_from(state, was.container, to) {
    fail Refusal.lifts_quarantine
  }

  moved = Report { container: to, note: was.note, filed: mover.stamp, moved_from: id }
  file_report(edit state, new_id, moved)
  _ = clear_report(edit state, id, Clearance { reason: "moved to {to}", recorded: mover.stamp })
  moved
}

fn descends_from(state: State, label: Str, ancestor: Str) -> Bool {
  state.containers.read(label, it => it.ancestors.has(ancestor)) == true
}

// `is_holding` trusts each container's list of ancestors. The next three proofs say what it comes
// to in terms of sources, so that a wrong list couldn't hide contamination or spread it.

// A container is held by its own open reports and by whatever holds any of its sources, and by no
// others.
pub proof fn holds_are_inherited(state: State, id: Text, label: Text) {
  require state.is_family()
  claim if state.containers.row(label) is some(container) {
    is_holding(state, id, label)
      == ((state.reports.row(id) is some(report)
          and report.clearance is none
          and report.container == label)
        or any source in container.sources { is_holding(state, id, source) })
  }
}

// No amount of mixing sheds a hold. Whatever holds a container holds all that's made from it.
pub proof fn holds_are_never_shed(state: State, id: Text, ancestor: Text, label: Text) {
  require state.is_family(), is_holding(state, id, ancestor)
  claim if state.has_ancestor(label, ancestor) { is_holding(state, id, label) }

  ancestors_are_inherited(state)
}

// Apart from its own container, a report only holds later generations, so never one of its sources
// or the rest of its batch.
pub proof fn holds_only_reach_down(state: State, id: Text, label: Text) {
  require state.is_family(), is_holding(state, id, label)
  claim state.reports.row(id) is some(report)
    and (report.container == label
      or generation_of(state, report.container) < generation_of(state, label))
}

spec fn generation_of(state: State, label: Text) -> Int {
  state.containers.row(label)?.generation else 0
}
