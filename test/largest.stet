// Runs the built server on the most that its limits allow: a line of 100 generations, with 100 open
// reports on every container, and the longest labels and notes. Then it kills the server, and
// checks that the last jar is still held by all 10,100 reports.
import exec
import io
import json { Json }
import settings
import tasks
import web

const generations = 100
const reports_on_each = 100
const token: Str = "token-of-mia-for-tests"

data Filed is Json { id: Text }
data Container is Json { generation: Int, quarantined: Bool, held_by: List<Filed> = [] }
data Containers is Json { items: List<Container> }
data Reports is Json { items: List<Filed> }

// Starts the server, and waits until it says that it's ready.
fn start() -> exec.Child {
  program = settings.program("PROGRAM") else panic("PROGRAM isn't set")
  options = exec.Start { output: :pipe, error: :inherit, overrides: exec.any_environment() }
  :started(server) = exec.start(program, options) else panic("the server didn't start")
  if Exec.stream(server, :output)?.next() is none { panic("the server didn't start") }
  server
}

fn label(generation: Int) -> Text { generation.zero_pad(64) }

fn grow_line(api: web.Client) {
  limit = json.object().put("generation_limit", generations).finish()
  _ = api.request("/strains/oyster", web.Request { method: "PUT", body: :json(limit) })
  _ = api.post(
    "/cultures",
    :json(json.object().put("label", label(0)).put("strain", "oyster").finish()),
  )
  for generation in 1..=generations {
    transfer = json.object().put("source", label(generation - 1)).put("label", label(generation))
    _ = api.post("/transfers", :json(transfer.put("kind", "jar").finish()))
  }
}

// Returns the reports' ids. JSON takes six bytes for each byte of this note.
fn report_everything(api: web.Client) -> List<Text> {
  note = "\u{1}".repeat(1000)
  var ids = List<Text>()
  for generation in 0..=generations {
    report = json.object().put("container", label(generation)).put("note", note).finish()
    ids.append(tasks.map_index(reports_on_each, _ => api.post_json<Filed>("/reports", report).id))
  }

  ids
}

fn main() {
  url = settings.url("URL") else panic("URL isn't set")
  api = web.Client { site: web.site(url), auth: web.bearer_from_secret(token, url) }
  io.save("tokens", "mia 1 {token}\n")
  var server = start()
  grow_line(api)
  ids = report_everything(api)

  _ = exec.stop(server, :kill, 0s)
  server = start()
  last = api.get_json<Container>("/containers/{label(generations)}")
  if last.held_by.map(hold => copy hold.id).sorted() != ids.sorted() { panic("a hold is missing") }

  line = api.get_json<Containers>("/containers/{label(0)}/descendants?limit=200").items
  if line.count(it => it.quarantined) != generations { panic("a descendant isn't quarantined") }
  if api.get_json<Reports>("/reports?limit=200").items.is_empty() { panic("no report is listed") }
  if exec.stop(server, :term, 10s) is not :exited(0) { panic("the server didn't stop cleanly") }
}
