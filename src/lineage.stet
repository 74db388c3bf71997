// How the family tree grows. Nothing here knows about HTTP.
import ./quarantine { is_held }
import ./refusal { BatchRefusal, Refusal }
import ./state { Container, Kind, Stamp, State }

// With the limit on a container's open reports, this lets its page show every hold. The claims and
// the store's rule write out 100 on purpose, so that a slip here can't change them too.
const max_ancestors = 100

// Records a plate that descends from nothing on the farm, and so is generation 0.
pub fn start_culture(edit state: State, label: Str, strain: Str, recorded: Stamp) -> Container {
  claim succeeds == (old state.strains.has(strain) and not old state.containers.has(label))
  claim if succeeds {
    state.containers.row(label) == some(result)
      and result.strain == strain
      and result.sources.is_empty()
      and result.generation == 0
      and result.ancestors.is_empty()
  }

  // No report that was filed earlier holds a new culture.
  claim if succeeds and (old state).has_no_stray_report() { not is_held(state, label) }

  if not state.strains.has(strain) { fail Refusal.unknown_strain }
  if state.containers.has(label) { fail Refusal.label_taken }

  plate = Container { strain, kind: :plate, sources: [], generation: 0, ancestors: [], recorded }
  state.containers.insert(label, plate)
  plate
}

// Records a new container that was seeded from the one labeled `source`.
pub fn transfer(
  edit state: State,
  source: Str,
  label: Str,
  kind: Kind,
  recorded: Stamp,
) -> Container {
  claim succeeds
    == (can_seed(old state, source)
      and old state.containers.row(source) is some(parent)
      and parent.ancestors.size + 1 <= 100
      and not old state.containers.has(label))
  claim if succeeds {
    old state.containers.row(source) is some(parent)
      and state.containers.row(label) == some(result)
      and result.sources == [source]
      and result.generation == parent.generation + 1
      and result.ancestors == parent.ancestors + [source]
      and result.kind == kind
  }

  // Nothing starts out in quarantine, whether by its source or by its label.
  claim if succeeds and (old state).has_no_stray_report() { not is_held(state, label) }

  record_batch(edit state, [source], [label], kind, recorded) catch refusal { fail refusal.reason }
}

// Records a container under each of `labels`, seeded from all of `sources`, and returns the row
// that they share.
pub fn record_batch(
  edit state: State,
  sources: [Text],
  labels: [Text],
  kind: Kind,
  recorded: Stamp,
) -> Container {
  require not sources.is_empty(), Set.of(sources).size == sources.size
  claim succeeds
    == ((every source in sources { can_seed(old state, source) })
      and have_one_strain(old state, sources)
      and (every label in labels { not old state.containers.has(label) })
      and ancestors_through(old state, sources).size <= 100)

  // It's recorded whole or not at all.
  claim if fails { identical(state, old state) }
  claim if succeeds {
    every label: Text {
      state.containers.row(label)
        == if labels.has(label) { some(result) } else { old state.containers.row(label) }
    }
  }

  claim if succeeds { is_as_asked(result, sources, kind, recorded) }

  // The store's rules ask these of every new container.
  claim if succeeds { (old state).has_place_for(result) }
  claim if succeeds { have_no_open_reports(old state, result.ancestors) }

  // Mixing never makes material younger, or takes it past its own strain's limit.
  claim if succeeds {
    every source in sources {
      old state.containers.row(source) is some(row)
        and state.strains.row(row.strain) is some(strain)
        and row.generation < result.generation <= strain.generation_limit
    }
  }

  // Nothing starts out in quarantine, whether by a source or by its label.
  claim if succeeds and (old state).has_no_stray_report() {
    every label in labels { not is_held(state, label) }
  }

  check_names(state, sources, labels)
  strain = common_strain(state, sources)
  check_usable(state, sources, strain)
  child = child_of(state, sources, strain, kind, recorded)
  if child.ancestors.size > max_ancestors { refuse_any(:too_many_ancestors, sources) }

  // `check_usable` only asked about the sources, and the claims are about every ancestor.
  proof clean_sources_have_no_reports(state, child)

  for label in labels { state.containers.insert(label, child) }
  child
}

fn check_names(state: State, sources: [Text], labels: [Text]) {
  refuse_any(:unknown_container, sources.filter(it => not state.containers.has(it)))
  refuse_any(:label_taken, labels.filter(it => state.containers.has(it)))
}

// Fails unless all of the sources have the first one's strain.
fn common_strain(state: State, sources: [Text]) -> Text {
  strain = stored(state, sources[0]).strain
  refuse_any(:mixed_strains, sources.filter(it => stored(state, it).strain != strain))
  strain
}

fn check_usable(state: State, sources: [Text], strain: Str) {
  refuse_any(:quarantined, sources.filter(it => quarantine.is_quarantined(state, it)))

  limit = (state.strains.get(strain) else panic("a strain is never removed")).generation_limit
  refuse_any(:generation_limit, sources.filter(it => generation(state, it) >= limit))
}

fn refuse_any(reason: Refusal, at_fault: [Text]) {
  if not at_fault.is_empty() { fail BatchRefusal { reason, at_fault } }
}

// Returns the row of a container that's seeded from all of `sources`.
fn child_of(
  state: State,
  sources: [Text],
  take strain: Text,
  kind: Kind,
  recorded: Stamp,
) -> Container {
  proved require not sources.is_empty(), sources.all_distinct(it => it)
  proved require every source in sources { state.containers.row(source)?.strain == strain }
  claim is_as_asked(result, sources, kind, recorded)
  claim state.has_place_for(result)

  Container {
    strain,
    kind,
    sources: by_label(sources),
    generation: highest_generation(state, sources) + 1,
    ancestors: ancestors_through(state, sources),
    recorded,
  }
}

fn by_label(labels: [Text]) -> List<Text> {
  claim is_permutation(result, labels)
  claim every label: Text { result.has(label) == labels.has(label) }
  claim if labels.all_distinct(it => it) {
    every i in 1..result.size { result[i - 1] < result[i] }
  }

  labels.sorted()
}

fn highest_generation(state: State, labels: [Text]) -> Size {
  claim every label in labels {
    state.containers.row(label) is some(row) and row.generation <= result
  }

  claim any label in labels {
    state.containers.row(label) is some(row) and row.generation == result
  }

  labels.map(it => generation(state, it)).max() else panic("a batch has a source")
}

// Returns the sources and all of their ancestors, once each, by generation and then by label.
fn ancestors_through(state: State, sources: [Text]) -> List<Text> {
  claim every label: Text { result.has(label) == state.leads_to(label, sources) }
  claim if sources.size == 1 {
    state.containers.row(sources[0]) is some(only) and result == only.ancestors + [sources[0]]
  } else {
    every i in 1..result.size { state.comes_before(result[i - 1], result[i]) }
  }

  // One source's ancestors are in that order already, and it's a later generation than any of them.
  if sources is [only] { return stored(state, only).ancestors + [only] }

  var found = Set<Text>()
  for done, source in sources {
    invariant every label: Text { found.has(label) == state.leads_to(label, sources[..done]) }

    found.extend(stored(state, source).ancestors)
    found.add(source)
  }

  by_generation(state, found)
}

fn by_generation(state: State, labels: Set<Text>) -> List<Text> {
  claim every label: Text { result.has(label) == labels.has(label) }
  claim every label in result { state.containers.row(label) is not none }
  claim every i in 1..result.size { state.comes_before(result[i - 1], result[i]) }

  var keys = labels.keys().map(it => (generation(state, it), copy it))
  keys.sort()
  keys.map(key => copy key.1)
}

fn stored(state: State, label: Str) -> Container {
  state.containers.get(label) else panic("a source is on record")
}

// Unlike `stored`, this doesn't copy the container's ancestors.
fn generation(state: State, label: Str) -> Size {
  state.containers.read(label, it => it.generation) else panic("an ancestor is on record")
}

spec fn can_seed(state: State, label: Str) -> Bool {
  state.containers.row(label) is some(container)
    and state.strains.row(container.strain) is some(strain)
    and container.generation + 1 <= strain.generation_limit
    and not is_held(state, label)
}

spec fn have_one_strain(state: State, labels: [Text]) -> Bool {
  every a in labels {
    every b in labels {
      state.containers.row(a)?.strain == state.containers.row(b)?.strain
    }
  }
}

spec fn is_as_asked(child: Container, sources: [Text], kind: Kind, recorded: Stamp) -> Bool {
  is_permutation(child.sources, sources) and child.kind == kind and child.recorded == recorded
}

spec fn have_no_open_reports(state: State, labels: [Text]) -> Bool {
  every label in labels { state.reports.count_by(it => it.open_on, label) == 0 }
}

// If nothing holds any of a container's sources, there's no open report on any of its ancestors.
proof fn clean_sources_have_no_reports(state: State, child: Container) {
  require state.inherits(child), every source in child.sources { not is_held(state, source) }
  claim every id: Text {
    if state.reports.row(id) is some(report) and report.clearance is none {
      not child.ancestors.has(report.container)
    }
  }

  // The same, by the index that the store's rule reads.
  claim have_no_open_reports(state, child.ancestors)
}
