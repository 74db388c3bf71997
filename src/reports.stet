// The routes for reports of contamination.
import json { Json }
import server/http { Created, Reply, Request, Response }
import server/store
import server/verbs { Verbs }
import ./access { Grower, is_manager, Manager }
import ./paging { Page, Wanted }
import ./quarantine
import ./refusal { Refusal }
import ./state { Clearance, database, Name, Note, Report, stamp, Stamp }

pub fn add_routes(edit router: http.Router<Text>) {
  router.write("POST /reports", file_report)
  router.read("GET /reports", list)
  router.read("GET /reports/:id", show)
  router.write("POST /reports/:id/clear", clear_report)
  router.write("POST /reports/:id/move", move_report)
}

data ReportView {
  id: Text,
  container: Text,
  note: Text,
  filed: Stamp,
  clearance: Clearance?,
  moved_from: Text?,
}

ReportView is Json { writes_null = true }

fn view(id: Str, report: Report) -> ReportView {
  ReportView {
    id,
    container: report.container,
    note: report.note,
    filed: report.filed,
    clearance: report.clearance,
    moved_from: report.moved_from,
  }
}

data NewReport is Json { container: Name, note: Note = "" }

fn file_report(grower: Grower, request: Request, new: NewReport) -> Response {
  database.write(request, grower, (state, tx) => {
    // If a full disk or memory turned a report away, its container would go on looking clean.
    tx.allow_when_full()
    id = tx.new_id()
    report = Report { container: new.container, note: new.note, filed: stamp(tx) }
    quarantine.file_report(edit state, id, report) catch refusal { fail refusal.to_error() }
    Created(view(id, report)).respond()
  })
}

type Status = open | cleared
data Filter is http.Query { status: Status = :open }

fn list(_: Grower, request: Request, filter: Filter, wanted: Wanted) -> Page<ReportView> {
  claim never uses store.Iter.limit except [store.Iter.page]
  claim if succeeds {
    paging.is_stores_page<Report, store.ByIndex<Text>, ReportView>(wanted, result)
  }

  database.read(request, state => {
    rows = state.reports.all_with_key(it => it.is_open, filter.status is :open).reversed()
    paging.reply(rows.page(wanted.cursor, wanted.limit, (id, report) => view(id, report)))
  })
}

fn show(_: Grower, request: Request, id: Str) -> ReportView {
  database.read(request, state => {
    view(id, state.reports.get(id) else fail Refusal.unknown_report.to_error())
  })
}

data NewClearance is Json { reason: Note = "" }

fn clear_report(manager: Manager, request: Request, id: Str, new: NewClearance) -> Response {
  access.check_manager_write(request, manager.id, manager.role)
  database.write(request, manager, (state, tx) => {
    clearance = Clearance { reason: new.reason, recorded: stamp(tx) }
    report = quarantine.clear_report(edit state, id, clearance) catch refusal {
      fail refusal.to_error()
    }

    http.json_of(200, view(id, report))
  })
}

data NewPlace is Json { container: Name }

// The role is tested twice, since the tokens file has to be checked before the write begins. Inside
// the write, the store's rules read `tx.role`, and a proof can't tell that it's the caller's role.
fn move_report(caller: Grower, request: Request, id: Str, new: NewPlace) -> Response {
  if is_manager(caller.role) { access.check_manager_write(request, caller.id, caller.role) }
  database.write(request, caller, (state, tx) => {
    new_id = tx.new_id()
    mover = quarantine.Mover { stamp: stamp(tx), is_manager: is_manager(tx.role) }
    report = quarantine.move_report(edit state, id, new_id, new.container, mover) catch refusal {
      fail refusal.to_error()
    }

    Created(view(new_id, report)).respond()
  })
}
