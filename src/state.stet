// The stored data, and the rules that every change to it follows. Rows are kept in memory, and each
// change is synced to disk before its response is sent.
part state/family, state/invariants

import server/saved_state { Tx }
import server/store
import ./access { manager_role }
import ./quarantine { is_holding }

// A strain's name or a container's label. It has no capitals, so that two containers can't have
// labels that are read aloud alike, and nothing that would need escaping in a URL.
pub type Name = Text where is_name(it), "must be 1 to 64 lower-case letters, digits, - or _"

fn is_name(text: Str) -> Bool {
  1 <= text.size <= 64 and text.bytes.all(byte => byte is 'a'..='z' | '0'..='9' | '-' | '_')
}

// Farms seldom go past ten generations.
pub type GenerationLimit = Int where 0 <= it <= 100

// Who recorded something, and when.
pub data Stamp { by: Text, at: Moment }

pub fn stamp(tx: Tx) -> Stamp { Stamp { by: tx.user_id, at: tx.now } }

pub data Strain { generation_limit: GenerationLimit, limit_set: Stamp }

pub type Kind = plate | jar | block

pub data Container {
  strain: Text,
  kind: Kind,
  // The labels of the containers that it was seeded from, sorted. A culture has none.
  sources: List<Text>,
  generation: Size,
  // The labels of everything that it descends from, by generation and then by label.
  ancestors: List<Text>,
  recorded: Stamp,
}

pub Container is store.Row {
  version = 2
  fn upgrade(take old: ContainerV1) -> Container {
    Container {
      strain: old.strain,
      kind: old.kind,
      sources: old.ancestors.last_items(1),
      generation: old.ancestors.size,
      ancestors: old.ancestors,
      recorded: old.recorded,
    }
  }
}

// A container as it was saved before there were batches, when its ancestors were a single line.
data ContainerV1 { strain: Text, kind: Kind, ancestors: List<Text>, recorded: Stamp }
pub ContainerV1 is store.Row

pub fn Container.parent(self) -> Str? { @ancestors.last() }

// `ancestor` finds everything that descends from a container, by its label.
pub data ContainerIndexes { ancestor: store.Index<Text> }

ContainerIndexes is store.Indexes<Text, Container> {
  fn add_keys(edit self, _label: Text, container: Container) {
    claim every label: Text {
      @ancestor.has(label) == ((old @ancestor).has(label) or container.ancestors.has(label))
    }

    for label in container.ancestors { @ancestor.add(label) }
  }
}

pub type Note = Text where it.size <= 1000

// The record that a report no longer holds anything, because a manager cleared it or someone moved
// it.
pub data Clearance { reason: Note, recorded: Stamp }

// A report of contamination. A quarantine isn't stored, but is worked out from the open reports
// (quarantine.stet), so there's no flag that could fall out of step with them.
pub data Report {
  container: Text,
  note: Note,
  filed: Stamp,
  clearance: Clearance? = none,
  // The id of the report that this one took the place of, if it was filed by a move.
  moved_from: Text? = none,
}

pub fn Report.is_open(self) -> Bool { @clearance is none }

// `open_on` finds the open reports on a container, by its label.
pub data ReportIndexes { open_on: store.Index<Text>, is_open: store.Index<Bool> }

ReportIndexes is store.Indexes<Text, Report> {
  fn add_keys(edit self, _id: Text, report: Report) {
    @is_open.add(report.is_open())
    if report.is_open() { @open_on.add(report.container) }
  }
}

pub type State {
  pub strains: store.Table<Text, Strain> = store.Table(),  // by name
  // by label
  pub containers: store.Table<Text, Container, store.InMemory, ContainerIndexes> = store.Table(),
  pub reports: store.Table<Text, Report, store.InMemory, ReportIndexes> = store.Table(),  // by id
}

pub State is store.Tables

// The next two are for the rules about moves. They share no code with quarantine.stet.

// Whether the report `from` was open, and has been cleared in favor of `new`, which takes its note
// to another container.
fn State.has_replaced(self, before: State, from: Str, new: Report) -> Bool {
  was = before.reports.get(from) else return false
  clearance = @reports.get(from)?.clearance else return false
  was.is_open()
    and clearance.reason == "moved to {new.container}"
    and was.note == new.note
    and was.container != new.container
}

// Whether `new` is on an ancestor of the container that the report `from` was on.
fn State.is_above(self, from: Str, new: Report) -> Bool {
  was = @reports.get(from) else return false
  @containers.read(was.container, it => it.ancestors.has(new.container)) == true
}

// Whether the report `id` holds the container, or a report that was moved from it does.
spec fn State.still_holds(self, id: Text, label: Text) -> Bool {
  is_holding(self, id, label) or any next: Text {
    @reports.row(next) is some(report)
      and report.moved_from == some(id)
      and is_holding(self, next, label)
  }
}

// Whether there's an open report on the container or on one of its ancestors.
spec fn State.has_open_report_over(self, label: Text) -> Bool {
  @containers.row(label) is some(container) and any id: Text {
    @reports.row(id) is some(report)
      and report.clearance is none
      and (report.container == label or container.ancestors.has(report.container))
  }
}

pub const database = saved_state.Database<State>.new()

pub State is saved_state.Stored {
  // This runs after every change. If a rule is broken, nothing is saved.
  fn rules(before: State, after: State, edit tx: Tx) {
    // A new table won't compile until it's listed here.
    State { strains, containers, reports } = after

    managers_set_limits = strains.all_changes(before.strains, (_, _, strain) => {
      strain is not none and tx.role >= manager_role
    })

    kept_limits =
      tx.keeps_rule("only a manager sets a limit, and no strain is removed", managers_set_limits)
    proved require kept_limits

    tree_is_fixed = containers.all_old_rows(before.containers, _ => false)
    kept_tree = tx.keeps_rule("a container is never edited or removed", tree_is_fixed)
    proved require kept_tree

    // A batch's containers are all alike, and `all_new_values` needn't test each of them.
    follows_sources = containers.all_new_values(
      before.containers,
      it => it,
      child => before.has_descent_of_sources(child),
    )

    kept_descent =
      tx.keeps_rule("a container has its sources' strain and ancestors", follows_sources)
    proved require kept_descent

    is_older = containers.all_new_values(
      before.containers,
      it => it,
      child => before.is_next_generation(child),
    )

    kept_age = tx.keeps_rule("a container is one generation past its highest source", is_older)
    proved require kept_age

    in_order =
      containers.all_new_values(before.containers, it => it, child => before.is_in_order(child))

    kept_order = tx.keeps_rule("sources and ancestors are listed once each, in order", in_order)
    proved require kept_order

    few_ancestors =
      containers.all_new_values(before.containers, it => it.ancestors.size, count => count <= 100)

    kept_few = tx.keeps_rule("a container has at most 100 ancestors", few_ancestors)
    proved require kept_few

    // A jar or a block with no parent would have shed its generations and its quarantines.
    starts_on_plate = containers.all_changes(before.containers, (_, _, new) => {
      container = new else return true
      container.kind is :plate or not container.ancestors.is_empty()
    })

    kept_plates = tx.keeps_rule("only a plate has no parent", starts_on_plate)
    proved require kept_plates

    within_limit = containers.all_changes(before.containers, (_, _, new) => {
      container = new else return true
      strain = strains.get(container.strain) else return false
      container.generation <= strain.generation_limit
    })

    kept_generations = tx.keeps_rule("a new container is within its strain's limit", within_limit)
    proved require kept_generations

    drawn_clean = containers.all_new_values(
      before.containers,
      it => it.ancestors,
      ancestors => {
        ancestors.all(label => before.reports.count_by(it => it.open_on, label) == 0)
      },
    )

    kept_clean = tx.keeps_rule("nothing is drawn from quarantined material", drawn_clean)
    proved require kept_clean

    only_cleared = reports.all_changes(before.reports, (_, old_report, new_report) => {
      report = new_report else return false
      was = old_report else return report.is_open()
      was == Report { ..report, clearance: none }
    })

    kept_reports = tx.keeps_rule("a report only changes by being cleared once", only_cleared)
    proved require kept_reports

    moves_are_whole = reports.all_changes(before.reports, (id, old_report, new_report) => {
      report = new_report else return true
      from = report.moved_from else return true
      old_report is not none
        or (after.has_replaced(before, from, report)
          and reports.all_changes(before.reports, (other, _, _) => other == id or other == from))
    })

    kept_moves = tx.keeps_rule("a move replaces one open report, and no other", moves_are_whole)
    proved require kept_moves

    growers_only_move = tx.role >= manager_role
      or reports.all_changes(before.reports, (id, old_report, _) => {
        was = old_report else return true
        was.filed.by == tx.user_id
          and not reports.all_changes(before.reports, (_, _, new) => new?.moved_from != id)
      })

    kept_own = tx.keeps_rule("a grower only clears their own report, to move it", growers_only_move)
    proved require kept_own

    // Other reports don't count, since a manager may clear them without judging this one.
    managers_lift = tx.role >= manager_role
      or reports.all_changes(before.reports, (_, old_report, new_report) => {
        report = new_report else return true
        from = report.moved_from else return true
        old_report is not none or before.is_above(from, report)
      })

    kept_held = tx.keeps_rule("only a manager lifts a quarantine", managers_lift)
    proved require kept_held

    // Otherwise the report would hold whichever container took that label later.
    on_record =
      reports.all_new_values(before.reports, it => it.container, label => containers.has(label))

    kept_on_record = tx.keeps_rule("a report is about a container that's on record", on_record)
    proved require kept_on_record

    // This doesn't call `stamp`, so that a slip there would break the rule too.
    own = Stamp { by: tx.user_id, at: tx.now }
    strains_stamped = strains.all_changes(before.strains, (_, _, new) => {
      strain = new else return true
      strain.limit_set == own
    })

    clearances_stamped = reports.all_changes(before.reports, (_, _, new) => {
      report = new else return true
      clearance = report.clearance else return true
      clearance.recorded == own
    })

    stamped = strains_stamped
      and containers.all_new_values(before.containers, it => it.recorded, it => it == own)
      and reports.all_new_values(before.reports, it => it.filed, it => it == own)
      and clearances_stamped

    kept_stamps = tx.keeps_rule("an entry has the caller's name and the change's time", stamped)
    proved require kept_stamps

    // A public route or a job has no caller, so its entries would be in nobody's name. This rule is
    // only checked, since a proof doesn't know that a signed-in caller's name is never empty.
    has_caller = tx.user_id != ""
    signed = containers.all_changes(before.containers, (_, _, _) => has_caller)
      and reports.all_changes(before.reports, (_, _, _) => has_caller)

    tx.guard_rule("only someone who is signed in makes an entry", signed)

    if not tx.skips_proof {
      proved require after.has_grown_from(before)
      proof growth_keeps_family(before, after)
      proved require if before.is_family() { after.is_family() }
      proved require if before.is_family() and before.is_ordered() { after.is_ordered() }
      proved require if before.has_no_stray_report() { after.has_no_stray_report() }

      proof ancestors_are_inherited(before)

      // Whatever a grower does, each report, or the one that replaced it, holds all that it did.
      proved require if before.is_family() and tx.role < manager_role {
        every id: Text, label: Text {
          if is_holding(before, id, label) { after.still_holds(id, label) }
        }
      }

      // No container comes out of quarantine, whatever a grower does.
      proved require if before.is_family() and tx.role < manager_role {
        every label: Text {
          if before.has_open_report_over(label) { after.has_open_report_over(label) }
        }
      }
    }
  }
}
