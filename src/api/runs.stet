// The routes for declaring runs and following their progress.
import json { Json }
import server/http { Request, Response, SignedIn, WithSlashes }
import server/verbs { Verbs }
import ../access { Builder }
import ../builds
import ../labels { AttemptNumber, JobId, Name, RunId, RunNumber }
import ../plans { Commit, Job, Plan }
import ../progress { JobStatus }
import ../state { database, Outcome, State }
import ./paging { Listing, Wanted }
import ./paths
import ./tracing
import ./views

// The largest plan has 7,000 names of 255 bytes, and JSON may escape each byte as six.
const max_plan_bytes = 12_000_000

pub fn add_routes(edit router: http.Router<Text>) {
  router.with(http.Options { max_body: max_plan_bytes }, group => {
    group.write("PUT /branches/:branch*/runs/:run", declare)
  })

  router.read("GET /branches/:branch*/runs", list)
  router.with(tracing.options, group => group.read("GET /branches/:branch*/runs/:run", show))
  router.write("PUT /branches/:branch*/runs/:run/jobs/:job*/:platform*/attempts/:attempt", report)
}

data SentPlan is Json { commit: Commit, jobs: List<Job> }

fn declare(
  by: Builder,
  request: Request,
  branch: WithSlashes,
  run: RunNumber,
  sent: SentPlan,
) -> Response {
  id = paths.run(branch, run)
  plan = Plan { commit: sent.commit, jobs: sent.jobs }
  database.write(request, by.caller, (state, _) => {
    news = builds.declare(edit state, id, plan)
    http.json_of(by.accept_if_room(state, news), run_view(state, id))
  })
}

data RunSummary is Json {
  run: RunId,
  commit: Commit,
  has_set: Bool,
  is_pinned: Bool,
  is_blocked: Bool,
}

// Lists a branch's runs, newest first.
fn list(
  _: SignedIn<Text>,
  request: Request,
  branch: WithSlashes,
  wanted: Wanted,
) -> Listing<RunSummary> {
  (oldest, newest) = (paths.run(branch, 0), paths.run(branch, Int.max_value()))
  database.read(request, state => {
    rows = state.runs.all().from(oldest).through(newest).reversed()
    wanted.page_of(rows, (run, plan) => RunSummary {
      run,
      commit: plan.commit,
      has_set: state.sets.has(run.key()),
      is_pinned: state.pins.has(run),
      is_blocked: state.blocked.has(run),
    })
  })
}

fn show(_: SignedIn<Text>, request: Request, branch: WithSlashes, run: RunNumber) -> RunView {
  id = paths.run(branch, run)
  database.read(request, state => RunView {
    ..run_view(state, id),
    blocked_by: views.blocked_by(state, id),
  })
}

data Report is Json { outcome: Outcome }

fn report(
  by: Builder,
  request: Request,
  branch: WithSlashes,
  run: RunNumber,
  job: WithSlashes,
  platform: WithSlashes,
  attempt: AttemptNumber,
  sent: Report,
) -> Response {
  id = paths.job(branch, run, job, platform)
  database.write(request, by.caller, (state, tx) => {
    news = builds.report(edit state, id, attempt, sent.outcome, tx.now)
    http.json_of(by.accept_if_room(state, news), sent)
  })
}

data JobView {
  name: Name,
  platform: Name,
  outputs: List<Name>,
  attempt: AttemptNumber?,
  status: JobStatus,
}

data RunView is Json {
  run: RunId,
  commit: Commit,
  has_set: Bool,
  jobs: List<JobView>,

  // Finding these can take long, so the reply to a declaration leaves them out.
  blocked_by: List<RunId>? = none,
}

fn run_view(state: State, run: RunId) -> RunView {
  plan = state.plan_of(run)
  jobs = plan.jobs.map(job => JobView {
    name: job.name,
    platform: job.platform,
    outputs: job.outputs,
    attempt: progress.last_attempt(state, job.id_in(run)),
    status: progress.status(state, run, job),
  })

  RunView { run, commit: plan.commit, has_set: state.sets.has(run.key()), jobs }
}
