// Who is calling. Everyone on the farm sees the same ledger, and the roles differ only in what
// they may change.
import server/auth
import server/config
import server/http

// In the tokens file, a grower has role 0, and a lab manager has this role or a higher one.
pub const manager_role = 1

// Anyone who has a token, including a manager.
pub type Grower = http.SignedIn<Text>
pub type Manager = http.Staff<Text>

pub fn sign_in(request: http.SignInRequest) -> auth.SignIn<Text> {
  auth.by_token(request.bearer(), config.LiveTokens.tokens().value)
}
