// Who is calling. Everyone on the farm sees the same ledger, and the roles differ only in what
// they may change.
import error
import server/auth
import server/config
import server/http
import server/repeats
import ./tokens_file

// The roles in the tokens file. Any higher one is a lab manager's too.
pub const grower_role = 0
pub const manager_role = 1

pub fn is_manager(role: Int) -> Bool { role >= manager_role }

// Anyone who has a token, including a manager.
pub type Grower = http.SignedIn<Text>
pub type Manager = http.Staff<Text>

pub fn sign_in(request: http.SignInRequest) -> auth.SignIn<Text> {
  auth.by_token(request.bearer(), config.LiveTokens.tokens().value)
}

// Gives the last refusals before a manager sets a limit, or clears or moves a report. Call it once
// the rest of the request has been found well formed, and before `database.write`, so that it comes
// ahead of a repeated key's reply too.
pub fn check_manager_write(request: http.Request, name: Str, role: Int) {
  // The write would refuse such a key too, but bad input has to come before a broken tokens file.
  refuse_malformed_key(request)
  confirm_manager(name, role)
}

// An idempotency key is optional here. The library only checks a key's form as part of requiring
// one, so this passes on each of its refusals but that one.
fn refuse_malformed_key(request: http.Request) {
  repeats.require_key(request) catch error.Error { code: "key_required", .. } {}
}

// Fails unless the tokens file is good, and still has the manager who signed in with this name and
// role. Signing in lags the file by a second or two, and these are the refusals that it will give.
fn confirm_manager(name: Str, role: Int) {
  listed = tokens_file.read_again() else return
  if not listed.has(name) { fail error.new(401, "sign in to do this", code: "bad_key") }
  if is_demoted(listed, name, role) { fail error.forbidden("this isn't allowed") }
}

// A list can only be searched for an exact role, and neither test is enough alone. A manager may
// have a grower's token too, or may have changed to another of the managers' roles.
fn is_demoted(listed: config.Tokens, name: Str, signed_in_role: Int) -> Bool {
  is_grower_now = listed.names_with(grower_role).has(name)
  is_grower_now and not listed.names_with(signed_in_role).has(name)
}
