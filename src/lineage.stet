// How the family tree grows. Nothing here knows about HTTP.
import ./refusal { Refusal }
import ./state { Container, Stamp, State }

// Records a plate that descends from nothing on the farm, and so is generation 0.
pub fn start_culture(edit state: State, label: Str, strain: Str, recorded: Stamp) -> Container {
  claim succeeds == (old state.strains.has(strain) and not old state.containers.has(label))
  claim if succeeds {
    state.containers.row(label) == some(result)
      and result.strain == strain
      and result.generation() == 0
  }

  if not state.strains.has(strain) { fail Refusal.unknown_strain }
  if state.containers.has(label) { fail Refusal.label_taken }

  plate = Container { strain, kind: :plate, ancestors: [], recorded }
  state.containers.insert(label, plate)
  plate
}
