// A container's place in the family, as the store's rules check it. This shares no code with
// lineage.stet, which works that place out.
part of state

// Whether it has the strain of each of its sources, and descends from them, from their ancestors
// and from nothing else.
fn State.has_descent_of_sources(self, child: Container) -> Bool {
  claim result == @inherits(child)

  if child.sources is [label] {
    source = @containers.get(label) else return false
    return child.strain == source.strain and child.ancestors == source.ancestors + [label]
  }

  inherits_all = child.sources.all(label => {
    source = @containers.get(label) else return false
    source.strain == child.strain
      and child.ancestors.has(label)
      and source.ancestors.all(ancestor => child.ancestors.has(ancestor))
  })

  inherits_all and child.ancestors.all(ancestor => {
    child.sources.has(ancestor)
      or child.sources.any(
        label => @containers.read(label, it => it.ancestors.has(ancestor)) == true
      )
  })
}

// Whether it's one generation past the highest of its sources, or is generation 0 and has none.
fn State.is_next_generation(self, child: Container) -> Bool {
  claim result == @follows_highest(child)

  if child.sources.is_empty() { return child.generation == 0 }
  child.sources.all(label => @generation(label) is some(it) and it < child.generation)
    and child.sources.any(label => @generation(label) is some(it) and it + 1 == child.generation)
}

// Whether its sources are by label, and its ancestors by generation and then by label, once each.
fn State.is_in_order(self, child: Container) -> Bool {
  claim result == (child.sources.size == 1 or @is_listed_in_order(child))

  // With one source, `has_descent_of_sources` leaves no choice of order.
  if child.sources.size == 1 { return true }

  is_rising(child.sources, (first, second) => first < second)
    and is_rising(child.ancestors, (first, second) => {
      @generation(first) is some(a)
        and @generation(second) is some(b)
        and (a < b or (a == b and first < second))
    })
}

fn is_rising(labels: [Text], is_before: fn(Text, Text) -> Bool) -> Bool {
  for i in 1..labels.size {
    if not is_before(labels[i - 1], labels[i]) { return false }
  }

  true
}

fn State.generation(self, label: Str) -> Size? { @containers.read(label, it => it.generation) }

// The same three, as the claims state them.

pub spec fn State.inherits(self, child: Container) -> Bool {
  (every label in child.sources {
    @containers.row(label) is some(source)
      and source.strain == child.strain
      and if child.sources.size == 1 { child.ancestors == source.ancestors + [label] }
  })
    and every label: Text {
      child.ancestors.has(label) == @leads_to(label, child.sources)
    }
}

pub spec fn State.follows_highest(self, child: Container) -> Bool {
  if child.sources.is_empty() { return child.generation == 0 }
  (every label in child.sources {
    @containers.row(label) is some(source) and source.generation < child.generation
  })
    and any label in child.sources {
      @containers.row(label) is some(source) and source.generation + 1 == child.generation
    }
}

pub spec fn State.is_listed_in_order(self, child: Container) -> Bool {
  (every i in 1..child.sources.size { child.sources[i - 1] < child.sources[i] })
    and every i in 1..child.ancestors.size {
      @comes_before(child.ancestors[i - 1], child.ancestors[i])
    }
}

// All three together. A child of one source copies that source's ancestors, so they're only in
// order if the source's were. `growth_keeps_family` covers that case, as part of `is_ordered`.
pub spec fn State.has_place_for(self, child: Container) -> Bool {
  @inherits(child)
    and @follows_highest(child)
    and (child.sources.size == 1 or @is_listed_in_order(child))
}

pub spec fn State.has_ancestor(self, label: Text, ancestor: Text) -> Bool {
  @containers.row(label) is some(container) and container.ancestors.has(ancestor)
}

// Whether `label` is one of `sources`, or an ancestor of one.
pub spec fn State.leads_to(self, label: Text, sources: [Text]) -> Bool {
  any source in sources { source == label or @has_ancestor(source, label) }
}

// Whether both are on record, and `first` comes earlier, by generation and then by label.
pub spec fn State.comes_before(self, first: Text, second: Text) -> Bool {
  @containers.row(first) is some(a)
    and @containers.row(second) is some(b)
    and (a.generation < b.generation or (a.generation == b.generation and first < second))
}
