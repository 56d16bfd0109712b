// The routes for finding a passing set.
import error
import json { Json }
import server/http { Request, SignedIn, WithSlashes }
import server/verbs { Verbs }
import ../labels { RunId, RunNumber }
import ../plans { Commit }
import ../sets as passing_sets
import ../state { database, State }
import ./paths
import ./tracing
import ./views { ArtifactView }

pub fn add_routes(edit router: http.Router<Text>) {
  router.read("GET /branches/:branch*/latest", show_latest)
  router.with(tracing.options, group => group.read("GET /branches/:branch*/runs/:run/set", show))
}

data SetView is Json {
  run: RunId,
  commit: Commit,
  completed_at: Moment,
  artifacts: List<ArtifactView>,
  blocked_by: List<RunId>,
  skipped_sets: Size? = none,  // only for the latest
}

fn show_latest(_: SignedIn<Text>, request: Request, branch: WithSlashes) -> SetView {
  name = paths.branch(branch)
  database.read(request, state => {
    number = passing_sets.latest(state, name)
      else fail error.not_found("No run of this branch has passed and isn't blocked.")
    run = RunId { branch: name, number }
    SetView { ..set_view(state, run), skipped_sets: passing_sets.count_all_newer(state, run) }
  })
}

fn show(_: SignedIn<Text>, request: Request, branch: WithSlashes, run: RunNumber) -> SetView {
  id = paths.run(branch, run)
  database.read(request, state => set_view(state, id))
}

fn set_view(state: State, run: RunId) -> SetView {
  commit = state.plan_of(run).commit
  set = state.sets.get(run.key()) else fail error.not_found("This run hasn't passed.")
  artifacts = set.members.map(label => views.artifact(state, label))
  if artifacts.any(artifact => artifact.expired_at is not none) {
    fail error.new(410, "The set of run {run.number} has expired.", code: "expired")
  }

  blocked_by = views.blocked_by(state, run)
  SetView { run, commit, completed_at: set.completed_at, artifacts, blocked_by }
}
