// Who may do what. Anyone with a token may read. A route that writes takes a Builder or a Manager.
import error
import settings
import server/auth
import server/config { Tokens }
import server/http { SignedIn }
import server/verbs { NoDatabase }

// The roles aren't ranked: a release manager can't upload, and a build machine can't unpin.
pub const developer_role = 0
pub const builder_role = 1
pub const manager_role = 2

pub type Keyring { developers: Tokens, builders: Tokens, managers: Tokens }

pub fn Keyring.from_settings() -> Keyring {
  developers = config.tokens_from_env("DEVELOPER_TOKENS")
  builders = config.tokens_from_env("BUILDER_TOKENS")
  managers = config.tokens_from_env("MANAGER_TOKENS")
  if builders.overlaps(developers) {
    fail settings.invalid("BUILDER_TOKENS", "it shares a token with another role")
  }

  if managers.overlaps(developers) or managers.overlaps(builders) {
    fail settings.invalid("MANAGER_TOKENS", "it shares a token with another role")
  }

  Keyring { developers, builders, managers }
}

pub fn Keyring.sign_in(self, request: http.SignInRequest) -> auth.SignIn<Text> {
  token = request.bearer()
  if auth.verify_token(token, @builders) is some(proof) {
    return auth.by_proof(proof, builder_role)
  }

  if auth.verify_token(token, @managers) is some(proof) {
    return auth.by_proof(proof, manager_role)
  }

  auth.by_proof(auth.verify_token(token, @developers), developer_role)
}

pub check Builder { pub readonly caller: SignedIn<Text> }

pub Builder is verbs.Caller<Text> {
  checks = ["builder"]

  fn admit(take by: SignedIn<Text>, _given: (), edit _tx: NoDatabase) -> Builder {
    if by.role != builder_role { fail error.forbidden("Only a build machine may do this.") }
    Builder { caller: by }
  }
}

pub check Manager { pub readonly caller: SignedIn<Text> }

pub Manager is verbs.Caller<Text> {
  checks = ["manager"]

  fn admit(take by: SignedIn<Text>, _given: (), edit _tx: NoDatabase) -> Manager {
    if by.role != manager_role { fail error.forbidden("Only a release manager may do this.") }
    Manager { caller: by }
  }
}
