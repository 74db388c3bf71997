// How the family tree grows. Nothing here knows about HTTP.
import ./quarantine { is_holding }
import ./refusal { Refusal }
import ./state { Container, Kind, Stamp, State }

// Records a plate that descends from nothing on the farm, and so is generation 0.
pub fn start_culture(edit state: State, label: Str, strain: Str, recorded: Stamp) -> Container {
  claim succeeds == (old state.strains.has(strain) and not old state.containers.has(label))
  claim if succeeds {
    state.containers.row(label) == some(result)
      and result.strain == strain
      and result.sources.is_empty()
      and result.generation == 0
      and result.ancestors.is_empty()
  }

  // No report that was filed earlier holds a new culture.
  claim if succeeds and (old state).has_no_stray_report() {
    not any id: Text { is_holding(state, id, label) }
  }

  if not state.strains.has(strain) { fail Refusal.unknown_strain }
  if state.containers.has(label) { fail Refusal.label_taken }

  plate = Container { strain, kind: :plate, sources: [], generation: 0, ancestors: [], recorded }
  state.containers.insert(label, plate)
  plate
}

// Records a new container that was seeded from the one labeled `source`.
pub fn transfer(
  edit state: State,
  source: Str,
  label: Str,
  kind: Kind,
  recorded: Stamp,
) -> Container {
  claim succeeds == (can_seed(old state, source) and not old state.containers.has(label))
  claim if succeeds {
    old state.containers.row(source) is some(parent)
      and state.containers.row(label) == some(result)
      and result.sources == [source]
      and result.generation == parent.generation + 1
      and result.ancestors == parent.ancestors + [source]
      and result.kind == kind
  }

  // Nothing starts out in quarantine, whether by its source or by its label.
  claim if succeeds and (old state).has_no_stray_report() {
    not any id: Text { is_holding(state, id, label) }
  }

  parent = state.containers.get(source) else fail Refusal.unknown_container
  if state.containers.has(label) { fail Refusal.label_taken }
  if quarantine.is_quarantined(state, source) { fail Refusal.quarantined }

  strain = state.strains.get(parent.strain) else panic("a strain is never removed")
  if parent.generation >= strain.generation_limit { fail Refusal.generation_limit }

  child = Container {
    strain: parent.strain,
    kind,
    sources: [source],
    generation: parent.generation + 1,
    ancestors: parent.ancestors + [source],
    recorded,
  }

  state.containers.insert(label, child)
  child
}

spec fn can_seed(state: State, label: Str) -> Bool {
  state.containers.row(label) is some(container)
    and state.strains.row(container.strain) is some(strain)
    and container.generation + 1 <= strain.generation_limit
    and not any id: Text { is_holding(state, id, label) }
}
