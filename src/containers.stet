// The routes for plates, jars and blocks.
import format
import json { Json }
import server/http { Created, Reply, Request, Response }
import server/store
import server/verbs { Verbs }
import ./access { Grower }
import ./lineage
import ./paging { Page, Wanted }
import ./quarantine { is_held, is_holding }
import ./refusal { Refusal }
import ./state { Container, database, Kind, Name, stamp, Stamp, State }

pub fn add_routes(edit router: http.Router<Text>) {
  router.write("POST /cultures", start_culture)
  router.write("POST /transfers", transfer)
  router.write("POST /batches", record_batch)
  router.read("GET /containers", list)
  router.read("GET /containers/:label", show)
  router.read("GET /containers/:label/descendants", list_descendants)
}

data ContainerView is Json { label: Text, fields: format.Flat<ContainerFields> }

// All that's shown of a container but its label. The containers of a new batch share these.
data ContainerFields {
  strain: Text,
  kind: Kind,
  generation: Int,
  parent: Text?,
  sources: List<Text>,
  ancestors: List<Text>,
  recorded: Stamp,
  quarantined: Bool,
}

ContainerFields is Json { writes_null = true }

// Whether `shown` tells the truth about the container that it names.
spec fn is_true_view(state: State, shown: ContainerView) -> Bool {
  fields = shown.fields.value
  state.containers.row(shown.label) is some(container)
    and fields.strain == container.strain
    and fields.kind == container.kind
    and fields.generation == container.generation
    and fields.parent == container.ancestors.last()
    and fields.sources == container.sources
    and fields.ancestors == container.ancestors
    and fields.recorded == container.recorded
    and fields.quarantined == is_held(state, shown.label)
}

fn view(state: State, label: Str, container: Container) -> ContainerView {
  claim result.label == label
  claim if state.containers.row(label) == some(container) { is_true_view(state, result) }

  fields = ContainerFields {
    strain: container.strain,
    kind: container.kind,
    generation: container.generation,
    parent: container.parent(),
    sources: container.sources,
    ancestors: container.ancestors,
    recorded: container.recorded,
    quarantined: quarantine.is_quarantined(state, label),
  }

  ContainerView { label, fields: format.Flat(fields) }
}

data NewCulture is Json { label: Name, strain: Name }

fn start_culture(grower: Grower, request: Request, new: NewCulture) -> Response {
  database.write(request, grower, (state, tx) => {
    plate = lineage.start_culture(edit state, new.label, new.strain, stamp(tx)) catch refusal {
      fail refusal.to_error()
    }

    Created(view(state, new.label, plate)).respond()
  })
}

data NewTransfer is Json { source: Name, label: Name, kind: Kind }

fn transfer(grower: Grower, request: Request, new: NewTransfer) -> Response {
  database.write(request, grower, (state, tx) => {
    child = lineage.transfer(edit state, new.source, new.label, new.kind, stamp(tx)) catch refusal {
      fail refusal.to_error()
    }

    Created(view(state, new.label, child)).respond()
  })
}

type Sources = List<Name>
  where 1 <= it.size <= 20 and is_distinct(it), "must be 1 to 20 different names"

type Labels = List<Name>
  where 1 <= it.size <= 200 and is_distinct(it), "must be 1 to 200 different names"

fn is_distinct(names: [Name]) -> Bool { Set.of(names).size == names.size }

data NewBatch is Json { sources: Sources, labels: Labels, kind: Kind }

data BatchView is Json { labels: List<Text>, shared: format.Flat<ContainerFields> }

fn record_batch(grower: Grower, request: Request, new: NewBatch) -> Response {
  database.write(request, grower, (state, tx) => {
    child = lineage.record_batch(
      edit state,
      new.sources,
      new.labels,
      new.kind,
      stamp(tx),
    ) catch refusal {
      return refusal.respond()
    }

    Created(BatchView { labels: new.labels, shared: view(state, new.labels[0], child).fields })
      .respond()
  })
}

// A report that holds a container. Its note is left out, since a container can have thousands of
// holds, and they all have to fit in one reply.
data Hold { id: Text, container: Text, filed: Stamp }

data ContainerDetails is Json { container: format.Flat<ContainerView>, held_by: List<Hold> }

// Whether `shown` is a container's true page, which has every report that holds it and no others.
spec fn is_true_page(state: State, label: Text, shown: ContainerDetails) -> Bool {
  shown.container.value.label == label
    and is_true_view(state, shown.container.value)
    and every id: Text {
      shown.held_by.any(hold => hold.id == id) == is_holding(state, id, label)
    }
    and every hold in shown.held_by {
      state.reports.row(hold.id) is some(report)
        and hold.container == report.container
        and hold.filed == report.filed
    }
}

fn details(state: State, label: Str) -> ContainerDetails {
  claim succeeds == state.containers.has(label)
  claim if succeeds { is_true_page(state, label, result) }

  // A grower is never told of a quarantine without its cause, or of a hold on a usable container.
  claim if succeeds {
    result.container.value.fields.value.quarantined == not result.held_by.is_empty()
  }

  container = state.containers.get(label) else fail Refusal.unknown_container.to_error()
  held_by = quarantine.holds(state, label).map(id => {
    report = state.reports.get(id) else panic("a hold is a stored report")
    Hold { id, container: report.container, filed: report.filed }
  })

  ContainerDetails { container: format.Flat(view(state, label, container)), held_by }
}

fn show(_: Grower, request: Request, label: Str) -> ContainerDetails {
  claim if succeeds { details(label: label) returned result }

  database.read(request, state => details(state, label))
}

// Each item on a page is true. A proof doesn't suppose that the calls inside `page` return, so the
// claims here and in `descendant_page` have to.
fn container_page(state: State, wanted: Wanted) -> Page<ContainerView> {
  claim if every label: Text {
    if state.containers.row(label) is some(row) { view(state, label, row) returns _ }
  } {
    every shown in result.items { is_true_view(state, shown) }
  }

  claim never uses store.Iter.limit except [store.Iter.page]
  claim paging.is_stores_page<Container, store.ByKey, ContainerView>(wanted, result)

  rows = state.containers.all()
  paging.reply(rows.page(wanted.cursor, wanted.limit, (label, row) => view(state, label, row)))
}

fn list(_: Grower, request: Request, wanted: Wanted) -> Page<ContainerView> {
  claim if succeeds { container_page(wanted: wanted) returned result }

  database.read(request, state => container_page(state, wanted))
}

// A proof doesn't know which rows are on which page. `descendants_are_indexed` in
// state/invariants.stet says that the walk has them all, and the tests follow it to its end.
fn descendant_page(state: State, label: Str, wanted: Wanted) -> Page<ContainerView> {
  claim succeeds == state.containers.has(label)
  claim if succeeds and every found: Text {
    if state.containers.row(found) is some(row) { view(state, found, row) returns _ }
  } {
    every shown in result.items {
      is_true_view(state, shown) and shown.fields.value.ancestors.has(label)
    }
  }

  claim never uses store.Iter.limit except [store.Iter.page]
  claim if succeeds {
    paging.is_stores_page<Container, store.ByIndex<Text>, ContainerView>(wanted, result)
  }

  if not state.containers.has(label) { fail Refusal.unknown_container.to_error() }
  rows = state.containers.all_with_key(it => it.ancestor, label)
  paging.reply(rows.page(wanted.cursor, wanted.limit, (found, row) => view(state, found, row)))
}

fn list_descendants(
  _: Grower,
  request: Request,
  label: Str,
  wanted: Wanted,
) -> Page<ContainerView> {
  claim if succeeds {
    descendant_page(label: label, wanted: wanted) returned result
  }

  database.read(request, state => descendant_page(state, label, wanted))
}
