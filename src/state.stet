// The stored data. Rows are kept in memory, and each change is synced to disk before its response
// is sent. The rules that every change follows are in state/, with what's proved from them.
part state/family, state/invariants, state/rules

import server/saved_state { Tx }
import server/store
import ./access { manager_role }
import ./quarantine { is_holding }

// A strain's name or a container's label. It has no capitals, so that two containers can't have
// labels that are read aloud alike, and nothing that would need escaping in a URL.
pub type Name = Text where is_name(it), "must be 1 to 64 lower-case letters, digits, - or _"

fn is_name(text: Str) -> Bool {
  1 <= text.size <= 64 and text.bytes.all(byte => byte is 'a'..='z' | '0'..='9' | '-' | '_')
}

// Farms seldom go past ten generations.
pub type GenerationLimit = Int where 0 <= it <= 100

// Who recorded something, and when.
pub data Stamp { by: Text, at: Moment }

pub fn stamp(tx: Tx) -> Stamp { Stamp { by: tx.user_id, at: tx.now } }

pub data Strain { generation_limit: GenerationLimit, limit_set: Stamp }

pub type Kind = plate | jar | block

pub data Container {
  strain: Text,
  kind: Kind,
  // The labels of the containers that it was seeded from, sorted. A culture has none.
  sources: List<Text>,
  generation: Size,
  // The labels of everything that it descends from, by generation and then by label.
  ancestors: List<Text>,
  recorded: Stamp,
}

pub Container is store.Row {
  version = 2
  fn upgrade(take old: ContainerV1) -> Container {
    Container {
      strain: old.strain,
      kind: old.kind,
      sources: old.ancestors.last_items(1),
      generation: old.ancestors.size,
      ancestors: old.ancestors,
      recorded: old.recorded,
    }
  }
}

// A container as it was saved before there were batches, when its ancestors were a single line.
data ContainerV1 { strain: Text, kind: Kind, ancestors: List<Text>, recorded: Stamp }
pub ContainerV1 is store.Row

pub fn Container.parent(self) -> Str? { @ancestors.last() }

// `ancestor` finds everything that descends from a container, by its label.
pub data ContainerIndexes { ancestor: store.Index<Text> }

ContainerIndexes is store.Indexes<Text, Container> {
  fn add_keys(edit self, _label: Text, container: Container) {
    claim every label: Text {
      @ancestor.has(label) == ((old @ancestor).has(label) or container.ancestors.has(label))
    }

    for label in container.ancestors { @ancestor.add(label) }
  }
}

pub type Note = Text where it.size <= 1000

// The record that a report no longer holds anything, because a manager cleared it or someone moved
// it.
pub data Clearance { reason: Note, recorded: Stamp }

// A report of contamination. A quarantine isn't stored, but is worked out from the open reports
// (quarantine.stet), so there's no flag that could fall out of step with them.
pub data Report {
  container: Text,
  note: Note,
  filed: Stamp,
  clearance: Clearance? = none,
  // The id of the report that this one took the place of, if it was filed by a move.
  moved_from: Text? = none,
}

pub fn Report.is_open(self) -> Bool { @clearance is none }

// `open_on` finds the open reports on a container, by its label.
pub data ReportIndexes { open_on: store.Index<Text>, is_open: store.Index<Bool> }

ReportIndexes is store.Indexes<Text, Report> {
  fn add_keys(edit self, _id: Text, report: Report) {
    @is_open.add(report.is_open())
    if report.is_open() { @open_on.add(report.container) }
  }
}

pub type State {
  pub strains: store.Table<Text, Strain> = store.Table(),  // by name
  // by label
  pub containers: store.Table<Text, Container, store.InMemory, ContainerIndexes> = store.Table(),
  pub reports: store.Table<Text, Report, store.InMemory, ReportIndexes> = store.Table(),  // by id
}

pub State is store.Tables

pub const database = saved_state.Database<State>.new()

pub State is saved_state.Stored {
  // This runs after every change. If a rule is broken, nothing is saved.
  fn rules(before: State, after: State, edit tx: Tx) {
    // A new table won't compile until it's listed here.
    State { strains: _, containers: _, reports: _ } = after

    enforce_strain_rules(before, after, edit tx)
    enforce_family_rules(before, after, edit tx)
    enforce_seeding_rules(before, after, edit tx)
    enforce_report_rules(before, after, edit tx)
    enforce_stamp_rules(before, after, edit tx)

    // Every route proves what follows too. It has to stay in this function, which only passes the
    // proofs above on to the routes because it has a `proved require` of its own.
    if not tx.skips_proof {
      proved require after.has_grown_from(before)
      proof growth_keeps_family(before, after)
      proved require if before.is_family() { after.is_family() }
      proved require if before.is_family() and before.is_ordered() { after.is_ordered() }
      proved require if before.has_no_stray_report() { after.has_no_stray_report() }

      proof ancestors_are_inherited(before)

      // Whatever a grower does, each report, or the one that replaced it, holds all that it did. So
      // no container comes out of quarantine.
      proved require if before.is_family() and tx.role < manager_role {
        every id: Text, label: Text {
          if is_holding(before, id, label) { after.still_holds(id, label) }
        }
      }
    }
  }
}
