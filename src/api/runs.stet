// The routes for declaring runs and following their progress.
import json { Json }
import server/http { Request, Response, WithSlashes }
import server/verbs { Verbs }
import ../access { Builder }
import ../builds
import ../labels { RunNumber }
import ../plans { Commit, Job, Plan }
import ../state { database }
import ./paths

pub fn add_routes(edit router: http.Router<Text>) {
  router.write("PUT /branches/:branch*/runs/:run", declare)
}

data SentPlan is Json { commit: Commit, jobs: List<Job> }

fn declare(
  by: Builder,
  request: Request,
  branch: WithSlashes,
  run: RunNumber,
  sent: SentPlan,
) -> Response {
  id = paths.run(branch, run)
  plan = Plan { commit: sent.commit, jobs: sent.jobs }
  database.write(request, by.caller, (state, _) => {
    http.json_of(builds.declare(edit state, id, plan).status, id)
  })
}
