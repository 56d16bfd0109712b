// Who may do what. Anyone with a token may read. A route that writes takes a Builder, an Uploader
// or a Manager, each of which also refuses a query that the route wouldn't heed.
import error
import settings
import url
import server/auth
import server/config { Tokens }
import server/http { SignedIn }
import server/verbs { NoDatabase }
import ./builds { News }
import ./headroom { Headroom }
import ./state { State }

// The roles aren't ranked: a release manager can't upload, and a build machine can't unpin.
pub const developer_role = 0
pub const builder_role = 1
pub const manager_role = 2

pub type Keyring { developers: Tokens, builders: Tokens, managers: Tokens }

pub fn Keyring.from_settings() -> Keyring {
  developers = config.tokens_from_env("DEVELOPER_TOKENS")
  builders = config.tokens_from_env("BUILDER_TOKENS")
  managers = config.tokens_from_env("MANAGER_TOKENS")
  if builders.overlaps(developers) {
    fail settings.invalid("BUILDER_TOKENS", "it shares a token with another role")
  }

  if managers.overlaps(developers) or managers.overlaps(builders) {
    fail settings.invalid("MANAGER_TOKENS", "it shares a token with another role")
  }

  Keyring { developers, builders, managers }
}

pub fn Keyring.sign_in(self, request: http.SignInRequest) -> auth.SignIn<Text> {
  token = request.bearer()
  if auth.verify_token(token, @builders) is some(proof) {
    return auth.by_proof(proof, builder_role)
  }

  if auth.verify_token(token, @managers) is some(proof) {
    return auth.by_proof(proof, manager_role)
  }

  auth.by_proof(auth.verify_token(token, @developers), developer_role)
}

data Asked { request: http.Request }

// A caller who sends a parameter such as `dry_run` is counting on it, so a write can't ignore one.
fn Asked.check_query(self, taken: [Str]) {
  query = @request.target().cut('?').1 else return
  if not url.parse_query(query).all(param => taken.has(param.name)) {
    fail error.bad_request("This route doesn't take that query.", code: "unknown_parameter")
  }
}

pub check Builder { pub readonly caller: SignedIn<Text>, headroom: Headroom }

fn Builder.of(take by: SignedIn<Text>, asked: Asked, parameters: [Str]) -> Builder {
  if by.role != builder_role { fail error.forbidden("Only a build machine may do this.") }
  asked.check_query(parameters)
  Builder { caller: by, headroom: Headroom.now() }
}

// Ends a build's change, and returns its status. If memory is too short for what's new, it fails
// with 507, so that nothing is saved. A repeat needs no room.
pub fn Builder.accept_if_room(self, state: State, news: News) -> u16 {
  if news is :repeat { return 200 }
  @headroom.check(state)
  201
}

pub Builder is verbs.Caller<Text> {
  checks = ["builder"]

  fn admit(take by: SignedIn<Text>, asked: Asked, edit _tx: NoDatabase) -> Builder {
    Builder.of(by, asked, [])
  }
}

// A builder who may also send a `kind`.
pub check Uploader { pub readonly builder: Builder }

pub Uploader is verbs.Caller<Text> {
  checks = ["builder"]

  fn admit(take by: SignedIn<Text>, asked: Asked, edit _tx: NoDatabase) -> Uploader {
    Uploader { builder: Builder.of(by, asked, ["kind"]) }
  }
}

pub check Manager { pub readonly caller: SignedIn<Text> }

pub Manager is verbs.Caller<Text> {
  checks = ["manager"]

  fn admit(take by: SignedIn<Text>, asked: Asked, edit _tx: NoDatabase) -> Manager {
    if by.role != manager_role { fail error.forbidden("Only a release manager may do this.") }
    asked.check_query([])
    Manager { caller: by }
  }
}
