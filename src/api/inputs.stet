// The routes for recording what a run was built from.
import json { Json }
import server/http { Request, Response, SignedIn, WithSlashes }
import server/verbs { Verbs }
import ../access { Builder }
import ../builds
import ../labels { Label, RunId, RunNumber }
import ../state { database, State }
import ./paging { Listing, Wanted }
import ./paths
import ./tracing
import ./views { ArtifactView }

pub fn add_routes(edit router: http.Router<Text>) {
  router.with(tracing.options, group => {
    // allow(mass-assignment): a Label only names an artifact, and the sender gives all of it.
    group.write("POST /branches/:branch*/runs/:run/inputs", add)
  })

  router.read("GET /branches/:branch*/runs/:run/inputs", list)
}

fn add(
  by: Builder,
  request: Request,
  branch: WithSlashes,
  run: RunNumber,
  input: Label,
) -> Response {
  id = paths.run(branch, run)
  database.write(request, by.caller, (state, tx) => {
    news = builds.add_input(edit state, id, input, tx.now) catch builds.InputRefusal(why) {
      return refuse(state, input, why)
    }

    http.json_of(by.accept_if_room(state, news), views.artifact(state, input))
  })
}

data Blocked is Json { error: Text, message: Text, blocked_by: List<RunId> }

pub fn refuse(state: State, input: Label, why: builds.InputRefusal) -> Response {
  match why {
    :blocked => http.json(409, json.encode(Blocked {
      error: "blocked",
      message: "The run that made this input is withdrawn, or was built from a run that is.",
      blocked_by: views.blocked_by(state, input.run),
    }))
    :missing(found) => {
      message = "This run is pinned, and some of what this input was built from has expired. To accept it, a manager can pin the run again with allow_missing."
      views.refuse_missing(message, found)
    }
  }
}

fn list(
  _: SignedIn<Text>,
  request: Request,
  branch: WithSlashes,
  run: RunNumber,
  wanted: Wanted,
) -> Listing<ArtifactView> {
  id = paths.run(branch, run)
  database.read(request, state => {
    state.check_declared(id)
    wanted.page_of(state.inputs.all().under(id), ((_, input), _) => views.artifact(state, input))
  })
}
