// The routes for reports of contamination.
import json { Json }
import server/http { Created, Reply, Request, Response }
import server/verbs { Verbs }
import ./access { Grower }
import ./quarantine
import ./refusal { Refusal }
import ./state { database, Name, Note, Report, stamp, Stamp }

pub fn add_routes(edit router: http.Router<Text>) {
  router.write("POST /reports", file_report)
  router.read("GET /reports/:id", show)
}

pub data ReportView is Json { id: Text, container: Text, note: Text, filed: Stamp }

pub fn view(id: Str, report: Report) -> ReportView {
  ReportView { id, container: report.container, note: report.note, filed: report.filed }
}

data NewReport is Json { container: Name, note: Note = "" }

fn file_report(grower: Grower, request: Request, new: NewReport) -> Response {
  database.write(request, grower, (state, tx) => {
    id = tx.new_id()
    report = Report { container: new.container, note: new.note, filed: stamp(tx) }
    quarantine.file_report(edit state, id, report) catch refusal { fail refusal.to_error() }
    Created(view(id, report)).respond()
  })
}

fn show(_: Grower, request: Request, id: Str) -> ReportView {
  database.read(request, state => {
    view(id, state.reports.get(id) else fail Refusal.unknown_report.to_error())
  })
}
