// How the family tree grows. Nothing here knows about HTTP.
import ./quarantine { is_holding }
import ./refusal { BatchRefusal, Refusal }
import ./state { Container, Kind, Stamp, State }

// With the limit on a container's open reports, this lets its page show every hold.
const max_ancestors = 100

// Records a plate that descends from nothing on the farm, and so is generation 0.
pub fn start_culture(edit state: State, label: Str, strain: Str, recorded: Stamp) -> Container {
  claim succeeds == (old state.strains.has(strain) and not old state.containers.has(label))
  claim if succeeds {
    state.containers.row(label) == some(result)
      and result.strain == strain
      and result.sources.is_empty()
      and result.generation == 0
      and result.ancestors.is_empty()
  }

  // No report that was filed earlier holds a new culture.
  claim if succeeds and (old state).has_no_stray_report() {
    not any id: Text { is_holding(state, id, label) }
  }

  if not state.strains.has(strain) { fail Refusal.unknown_strain }
  if state.containers.has(label) { fail Refusal.label_taken }

  plate = Container { strain, kind: :plate, sources: [], generation: 0, ancestors: [], recorded }
  state.containers.insert(label, plate)
  plate
}

// Records a new container that was seeded from the one labeled `source`.
pub fn transfer(
  edit state: State,
  source: Str,
  label: Str,
  kind: Kind,
  recorded: Stamp,
) -> Container {
  claim succeeds == (can_seed(old state, source) and not old state.containers.has(label))
  claim if succeeds {
    old state.containers.row(source) is some(parent)
      and state.containers.row(label) == some(result)
      and result.sources == [source]
      and result.generation == parent.generation + 1
      and result.ancestors == parent.ancestors + [source]
      and result.kind == kind
  }

  // Nothing starts out in quarantine, whether by its source or by its label.
  claim if succeeds and (old state).has_no_stray_report() {
    not any id: Text { is_holding(state, id, label) }
  }

  record_batch(edit state, [source], [label], kind, recorded) catch refusal { fail refusal.reason }
}

// Records a container under each of `labels`, seeded from all of `sources`, and returns the row
// that they share.
pub fn record_batch(
  edit state: State,
  sources: [Text],
  labels: [Text],
  kind: Kind,
  recorded: Stamp,
) -> Container {
  require not sources.is_empty()

  refuse_any(:unknown_container, sources.filter(it => not state.containers.has(it)))
  refuse_any(:label_taken, labels.filter(it => state.containers.has(it)))

  strain = stored(state, sources[0]).strain
  refuse_any(:mixed_strains, sources.filter(it => stored(state, it).strain != strain))
  refuse_any(:quarantined, sources.filter(it => quarantine.is_quarantined(state, it)))

  limit = (state.strains.get(strain) else panic("a strain is never removed")).generation_limit
  refuse_any(:generation_limit, sources.filter(it => generation(state, it) >= limit))

  ancestors = ancestors_through(state, sources)
  if ancestors.size > max_ancestors { refuse_any(:too_many_ancestors, sources) }

  highest = sources.map(it => generation(state, it)).max() else panic("there's a source")
  child = Container {
    strain,
    kind,
    sources: sources.sorted(),
    generation: highest + 1,
    ancestors,
    recorded,
  }

  for label in labels { state.containers.insert(label, child) }
  child
}

fn refuse_any(reason: Refusal, at_fault: [Text]) {
  if not at_fault.is_empty() { fail BatchRefusal { reason, at_fault } }
}

// Returns the sources and all of their ancestors, once each, by generation and then by label.
fn ancestors_through(state: State, sources: [Text]) -> List<Text> {
  // One source's ancestors are in that order already, and it's a later generation than any of them.
  if sources is [only] { return stored(state, only).ancestors + [only] }

  labels = Set.of(sources.flat_map(it => stored(state, it).ancestors + [it])).keys()
  labels.map(it => (generation(state, it), copy it)).sorted().map(((_, label)) => copy label)
}

fn stored(state: State, label: Str) -> Container {
  state.containers.get(label) else panic("a source is on record")
}

// Unlike `stored`, this doesn't copy the container's ancestors.
fn generation(state: State, label: Str) -> Size {
  state.containers.read(label, it => it.generation) else panic("an ancestor is on record")
}

spec fn can_seed(state: State, label: Str) -> Bool {
  state.containers.row(label) is some(container)
    and state.strains.row(container.strain) is some(strain)
    and container.generation + 1 <= strain.generation_limit
    and not any id: Text { is_holding(state, id, label) }
}
