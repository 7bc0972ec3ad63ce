// Who may do what. Each role may also do all that the lower ones may.
import error
import server/auth
import server/config
import server/http
import server/verbs

const developer_role = 0
const runner_role = 1
pub const maintainer_role = 2

pub type Developer = http.SignedIn<Text>
pub type Runner = verbs.HasRole<Text, runner_role>
pub type Maintainer = http.Staff<Text>

// A `Maintainer` only has the role that the server was configured to ask for. A change calls this
// too, so that its proof doesn't depend on that setting.
pub fn check_maintainer(role: Int) {
  if role < maintainer_role { fail error.forbidden() }
}

pub type Tokens { developers: config.Tokens, runners: config.Tokens, maintainers: config.Tokens }

pub fn Tokens.from_settings() -> Tokens {
  Tokens {
    developers: config.tokens_from_env("DEVELOPER_TOKENS"),
    runners: config.tokens_from_env("RUNNER_TOKENS"),
    maintainers: config.tokens_from_env("MAINTAINER_TOKENS"),
  }
}

pub fn Tokens.sign_in(self, request: http.SignInRequest) -> auth.SignIn<Text> {
  if auth.verify_token(request.bearer(), @maintainers) is some(proof) {
    return auth.by_proof(proof, maintainer_role)
  }

  if auth.verify_token(request.bearer(), @runners) is some(proof) {
    return auth.by_proof(proof, runner_role)
  }

  auth.by_proof(auth.verify_token(request.bearer(), @developers), developer_role)
}
