// The routes for plates, jars and blocks.
import format
import json { Json }
import server/http { Created, Reply, Request, Response }
import server/verbs { Verbs }
import ./access { Grower }
import ./lineage
import ./paging { Page, Wanted }
import ./quarantine
import ./refusal { Refusal }
import ./state { Container, database, Kind, Name, stamp, Stamp, State }

pub fn add_routes(edit router: http.Router<Text>) {
  router.write("POST /cultures", start_culture)
  router.write("POST /transfers", transfer)
  router.read("GET /containers", list)
  router.read("GET /containers/:label", show)
  router.read("GET /containers/:label/descendants", list_descendants)
}

data ContainerView {
  label: Text,
  strain: Text,
  kind: Kind,
  generation: Int,
  parent: Text?,
  ancestors: List<Text>,
  recorded: Stamp,
  quarantined: Bool,
}

ContainerView is Json { writes_null = true }

fn view(state: State, label: Str, container: Container) -> ContainerView {
  ContainerView {
    label,
    strain: container.strain,
    kind: container.kind,
    generation: container.generation(),
    parent: container.parent(),
    ancestors: container.ancestors,
    recorded: container.recorded,
    quarantined: quarantine.is_quarantined(state, label),
  }
}

data NewCulture is Json { label: Name, strain: Name }

fn start_culture(grower: Grower, request: Request, new: NewCulture) -> Response {
  database.write(request, grower, (state, tx) => {
    plate = lineage.start_culture(edit state, new.label, new.strain, stamp(tx)) catch refusal {
      fail refusal.to_error()
    }

    Created(view(state, new.label, plate)).respond()
  })
}

data NewTransfer is Json { source: Name, label: Name, kind: Kind }

fn transfer(grower: Grower, request: Request, new: NewTransfer) -> Response {
  database.write(request, grower, (state, tx) => {
    child = lineage.transfer(edit state, new.source, new.label, new.kind, stamp(tx)) catch refusal {
      fail refusal.to_error()
    }

    Created(view(state, new.label, child)).respond()
  })
}

// A report that holds a container. Its note is left out, since a container can have thousands of
// holds, and they all have to fit in one reply.
data Hold { id: Text, container: Text, filed: Stamp }

data ContainerDetails is Json { container: format.Flat<ContainerView>, held_by: List<Hold> }

fn show(_: Grower, request: Request, label: Str) -> ContainerDetails {
  database.read(request, state => {
    container = state.containers.get(label) else fail Refusal.unknown_container.to_error()
    held_by = quarantine.holds(state, label).map(id => {
      report = state.reports.get(id) else panic("a hold is a stored report")
      Hold { id, container: report.container, filed: report.filed }
    })

    ContainerDetails { container: format.Flat(view(state, label, container)), held_by }
  })
}

fn list(_: Grower, request: Request, wanted: Wanted) -> Page<ContainerView> {
  database.read(request, state => {
    rows = state.containers.all()
    paging.reply(rows.page(wanted.cursor, wanted.limit, (label, row) => view(state, label, row)))
  })
}

fn list_descendants(
  _: Grower,
  request: Request,
  label: Str,
  wanted: Wanted,
) -> Page<ContainerView> {
  database.read(request, state => {
    if not state.containers.has(label) { fail Refusal.unknown_container.to_error() }
    rows = state.containers.all_with_key(it => it.ancestor, label)
    paging.reply(rows.page(wanted.cursor, wanted.limit, (found, row) => view(state, found, row)))
  })
}
