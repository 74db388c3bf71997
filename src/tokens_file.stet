// The tokens file, which is broken while it can't be read, has a bad line or lists nobody. Callers
// then sign in from the last good list, but that may have a manager who has since been removed.
import error
import io
import settings
import system
import tasks
import server/config
import server/http
import server/repeats

const check_interval = 1s
const grower_role = 0

// A pipe can only be read once, so a list that came from one at the start never changes or breaks.
pub type Source { path: Path, began_as_pipe: Bool }

pub fn Source.new(path: Path) -> Source { Source { path, began_as_pipe: is_pipe(path) } }

fn is_pipe(path: Path) -> Bool { io.stat(path)?.kind is some(:pipe) }

// Returns none if the file is broken. `reload_tokens` logs why, and any warning about its tokens,
// which this would repeat every second.
fn Source.good_list(self) -> config.Tokens? {
  with Log = NoLog {} {
    // Reading a pipe would wait for a writer.
    if is_pipe(@path) { return none }
    tokens = config.tokens_from_file(@path)
    if tokens.names().is_empty() { none } else { some(tokens) }
  } catch _ {
    none
  }
}

data NoLog {}

NoLog is Log {
  fn line(self, _line: LogLine) {}
  fn record(self, _record: system.LogRecord) {}
  forward is_enabled
}

// Keeps the list that callers sign in from up to date, until it's canceled.
pub fn follow() {
  file = settings.Given<Source>.get()
  if file.began_as_pipe { return config.reload_tokens(file.path, check_interval) }

  // `reload_tokens` can take a minute to see a mend that keeps the file's size and time, but it
  // always reads the file as it starts.
  while not tasks.is_canceled() {
    _ = tasks.race(
      () => config.reload_tokens(file.path, check_interval),
      () => file.wait_for_mend(),
    )
  }
}

// Waits until the file has been broken and is good again, or until it's canceled.
fn Source.wait_for_mend(self) {
  var was_broken = false
  while tasks.sleep(check_interval) is :woke {
    is_broken = @good_list() is none
    if was_broken and not is_broken { return }
    was_broken = is_broken
  }
}

// Fails unless the file is good, and still has this manager. Call it once a request has been found
// well formed, and before the write, so that it comes ahead of a repeated key's reply too.
pub fn confirm_manager(request: http.Request, name: Str, role: Int) {
  // A key is optional, but one that's malformed is bad input, which comes first.
  repeats.require_key(request) catch e {
    if e.code != "key_required" { fail e }
  }

  file = settings.Given<Source>.get()
  if file.began_as_pipe { return }

  listed = file.good_list() else fail error.with_client_message(
    error.unavailable("the tokens file is broken", code: "bad_tokens_file"),
    "managers can't do that until the tokens file is mended",
  )

  // Signing in takes a moment to catch up with a mended file. These are the refusals it will give.
  if not listed.has(name) { fail error.new(401, "sign in to do this", code: "bad_key") }
  if listed.names_with(grower_role).has(name) and not listed.names_with(role).has(name) {
    fail error.forbidden("this isn't allowed")
  }
}
