// The tokens file, which is broken while it can't be read, has a bad line or lists nobody. Callers
// then sign in from the last good list, but that may have a manager who has since been removed.
import error
import io
import settings
import system
import tasks
import server/config

const check_interval = 1s

// A pipe can only be read once, so a list that came from one at the start never changes or breaks.
pub type TokensFile { path: Path, began_as_pipe: Bool }

pub fn TokensFile.new(path: Path) -> TokensFile {
  TokensFile { path, began_as_pipe: is_pipe(path) }
}

fn is_pipe(path: Path) -> Bool { io.stat(path)?.kind is some(:pipe) }

// Reads the file now, and fails with 503 if it's broken. Returns none if there's nothing to read,
// because the list came from a pipe.
pub fn read_again() -> config.Tokens? {
  file = settings.Given<TokensFile>.get()
  if file.began_as_pipe { return none }

  listed = file.good_list() else fail error.with_client_message(
    error.unavailable("the tokens file is broken", code: "bad_tokens_file"),
    "managers can't do that until the tokens file is mended",
  )

  listed
}

// Returns none if the file is broken. `reload_tokens` logs why, and any warning about its tokens,
// which this would repeat every second.
fn TokensFile.good_list(self) -> config.Tokens? {
  with Log = NoLog {} {
    // Reading a pipe would wait for a writer.
    if is_pipe(@path) { return none }
    tokens = config.tokens_from_file(@path)
    if tokens.names().is_empty() { none } else { some(tokens) }
  } catch _ {
    none
  }
}

data NoLog {}

NoLog is Log {
  fn line(self, _line: LogLine) {}
  fn record(self, _record: system.LogRecord) {}
  forward is_enabled
}

// Keeps the list that callers sign in from up to date, until it's canceled.
pub fn follow() {
  file = settings.Given<TokensFile>.get()
  if file.began_as_pipe { return config.reload_tokens(file.path, check_interval) }

  // `reload_tokens` can take a minute to see a mend that keeps the file's size and time, but it
  // always reads the file as it starts.
  while not tasks.is_canceled() {
    _ = tasks.race(
      () => config.reload_tokens(file.path, check_interval),
      () => file.wait_for_mend(),
    )
  }
}

// Waits until the file has been broken and is good again, or until it's canceled.
fn TokensFile.wait_for_mend(self) {
  var was_broken = false
  while tasks.sleep(check_interval) is :woke {
    is_broken = @good_list() is none
    if was_broken and not is_broken { return }
    was_broken = is_broken
  }
}
