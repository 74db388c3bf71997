// What's true of the whole ledger, and the lemmas that show it. Nothing here runs.
part of state

// Whether each container's ancestors are what following its sources would give, and are all of
// earlier generations.
pub spec fn State.is_family(self) -> Bool {
  every label: Text, other: Text {
    if @containers.row(label) is some(child) {
      child.ancestors.has(other) == @leads_to(other, child.sources)
        and if child.ancestors.has(other) {
          @containers.row(other) is some(ancestor) and ancestor.generation < child.generation
        }
    }
  }
}

// Whether every container's lists are in order, including those that were seeded from one source.
pub spec fn State.is_ordered(self) -> Bool {
  every label: Text {
    if @containers.row(label) is some(child) { @is_listed_in_order(child) }
  }
}

// Whether every report is about a container that's on record.
pub spec fn State.has_no_stray_report(self) -> Bool {
  every id: Text {
    if @reports.row(id) is some(report) { @containers.row(report.container) is not none }
  }
}

// All three are true of a new ledger, and `State.rules` proves that every change keeps them true.
pub proof fn starts_well_formed() {
  claim State {}.is_family() and State {}.is_ordered() and State {}.has_no_stray_report()
}

// Whether the report `id` holds the container, or a report that was moved from it does.
spec fn State.still_holds(self, id: Text, label: Text) -> Bool {
  is_holding(self, id, label) or any next: Text {
    @reports.row(next) is some(report)
      and report.moved_from == some(id)
      and is_holding(self, next, label)
  }
}

// Whether the old containers are as they were, and each new one has its place in the family.
spec fn State.has_grown_from(self, before: State) -> Bool {
  every label: Text {
    if before.containers.row(label) is some(was) {
      @containers.row(label) == some(was)
    } else if @containers.row(label) is some(child) {
      before.has_place_for(child)
    }
  }
}

proof fn growth_keeps_family(before: State, after: State) {
  claim if after.has_grown_from(before) and before.is_family() { after.is_family() }
  claim if after.has_grown_from(before) and before.is_family() and before.is_ordered() {
    after.is_ordered()
  }
}

// A container descends from all that its ancestors do.
pub proof fn ancestors_are_inherited(state: State) {
  claim every label: Text, middle: Text, top: Text {
    if state.is_family() and state.has_ancestor(label, middle) and state.has_ancestor(middle, top) {
      state.has_ancestor(label, top)
    }
  } by {
    ancestor_is_inherited(state, label, middle, top)
  }
}

// The same for one container, by induction on its generation.
proof fn ancestor_is_inherited(state: State, label: Text, middle: Text, top: Text) {
  require state.is_family(), state.has_ancestor(label, middle), state.has_ancestor(middle, top)
  claim state.has_ancestor(label, top)
  decreases state.containers.row(label)?.generation else 0

  container = state.containers.row(label) else return
  prove every source in container.sources {
    if state.has_ancestor(source, middle) { state.has_ancestor(source, top) }
  } by {
    ancestor_is_inherited(state, source, middle, top)
  }
}

// The index that lists a container's descendants has all of them, and nothing else.
pub proof fn descendants_are_indexed(state: State, ancestor: Text, label: Text) {
  claim if state.containers.all_with_key(it => it.ancestor, ancestor).keys() returns found {
    found.has(label) == state.has_ancestor(label, ancestor)
  }
}
