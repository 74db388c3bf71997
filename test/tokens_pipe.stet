// Restarts the built server with a named pipe as its tokens file, which a simulated disk can't
// have. The list is only written once, and a manager has to be able to go on working from it.
import exec
import file_details
import io
import json { Json }
import settings
import tasks
import web

const staff_list = """
  mia 1 token-of-mia-for-tests
  max 1 token-of-max-for-tests
  gus 0 token-of-gus-for-tests
  gwen 0 token-of-gwen-for-tests
  """

const manager_token: Str = "token-of-mia-for-tests"

data Filed is Json { id: Text }
data Container is Json { quarantined: Bool }

fn start() -> exec.Child {
  program = settings.program("PROGRAM") else panic("PROGRAM isn't set")
  options = exec.Start { output: :pipe, error: :inherit, overrides: exec.any_environment() }
  :started(server) = exec.start(program, options) else panic("the server didn't start")
  server
}

fn wait_until_ready(server: exec.Child) {
  if Exec.stream(server, :output)?.next() is none { panic("the server didn't start") }
}

// A pipe can't be opened for writing until the server has opened it for reading.
fn send_staff_list() {
  for _ in 0..600 {
    if Exec.open_stream("tokens", :writes) is :ok(pipe) {
      if Net.write(pipe, staff_list) is not :sent { panic("the server didn't read the pipe") }
      return
    }

    _ = tasks.sleep(100ms)
  }

  panic("the server didn't open the pipe")
}

// Returns the report's id.
fn report_plate(api: web.Client) -> Text {
  limit = web.Request { method: "PUT", body: :json(`{"generation_limit":4}`) }
  _ = api.request("/strains/oyster", limit)
  _ = api.post("/cultures", :json(`{"label":"p","strain":"oyster"}`))
  api.post_json<Filed>("/reports", `{"container":"p"}`).id
}

fn is_plate_held(api: web.Client) -> Bool { api.get_json<Container>("/containers/p").quarantined }

fn main() {
  url = settings.url("URL") else panic("URL isn't set")
  api = web.Client { site: web.site(url), auth: web.bearer_from_secret(manager_token, url) }
  io.save("tokens", staff_list)
  var server = start()
  wait_until_ready(server)
  id = report_plate(api)
  _ = exec.stop(server, :kill, 0s)

  io.remove("tokens")
  file_details.make_pipe("tokens", 0o600)
  server = start()
  send_staff_list()
  wait_until_ready(server)

  // By now, a file that had nothing more to read would count as broken.
  _ = tasks.sleep(5s)
  if not is_plate_held(api) { panic("the report was lost") }
  _ = api.post_json<Filed>("/reports/{id}/clear", `{}`)
  if is_plate_held(api) { panic("the report wasn't cleared") }
  if exec.stop(server, :term, 10s) is not :exited(0) { panic("the server didn't stop cleanly") }
}
