// The routes for setting branch rules.
import error
import json { Json }
import server/http { Request, Response, SignedIn, WithSlashes }
import server/verbs { Verbs }
import ../access { Manager }
import ../branch_rules { BranchRule, KeepSeconds, Pattern, Retention }
import ../state { database }
import ./paging { Listing, Wanted }

pub fn add_routes(edit router: http.Router<Text>) {
  router.write("PUT /rules/:pattern*", put)
  router.write("DELETE /rules/:pattern*", remove)
  router.read("GET /rules", list)
}

data SentRule is Json { keep_seconds: KeepSeconds, keep_sets: Size = 1 }

fn put(by: Manager, request: Request, pattern: WithSlashes, sent: SentRule) -> Response {
  key = error.check_field(
    "pattern",
    Pattern.of(pattern.text),
    "must be a branch, or a prefix and a star",
  )
  retention = Retention { keep_seconds: sent.keep_seconds, keep_sets: sent.keep_sets }
  database.write(request, by.caller, (state, _) => {
    status: u16 = if state.retention.has(key) { 200 } else { 201 }
    state.retention.put(key, retention)
    http.json_of(status, retention.for_pattern(key))
  })
}

fn remove(by: Manager, request: Request, pattern: WithSlashes) -> Response {
  key = error.found(Pattern.of(pattern.text))
  database.write(request, by.caller, (state, _) => {
    if not state.retention.has(key) { fail error.not_found("No rule has this pattern.") }
    state.retention.remove(key)
    http.empty(204)
  })
}

fn list(_: SignedIn<Text>, request: Request, wanted: Wanted) -> Listing<BranchRule> {
  database.read(request, state => {
    wanted.page_of(state.retention.all(), (pattern, retention) => retention.for_pattern(pattern))
  })
}
