// The routes for uploading, copying and downloading artifacts.
import json { Json }
import server/attachments
import server/http { Request, Response, SignedIn, WithSlashes }
import server/rules
import server/verbs { Verbs }
import ../access { Builder, Uploader }
import ../builds
import ../labels { AttemptNumber, Label, RunNumber }
import ../state { database, Kind, State }
import ./digests { Promised }
import ./inputs
import ./paths
import ./tracing
import ./views

const max_artifact_bytes = 4 << 30

pub fn add_routes(edit router: http.Router<Text>) {
  // An upload may complete a set, as a result may. Other writes get 1 s for that without asking.
  router.with(http.Options { max_body: max_artifact_bytes, stream_body: true, cpu: 1s }, group => {
    group.write_stream(
      "PUT /branches/:branch*/runs/:run/jobs/:job*/:platform*/attempts/:attempt/files/:name*",
      upload,
    )
  })

  router.with(tracing.options, group => {
    // allow(mass-assignment): a Label only names an artifact, and the sender gives all of it.
    group.write(
      "PUT /branches/:branch*/runs/:run/jobs/:job*/:platform*/attempts/:attempt/files/:name*/copy",
      copy_file,
    )
  })

  router.stream(
    "GET /branches/:branch*/runs/:run/jobs/:job*/:platform*/attempts/:attempt/files/:name*",
    download,
  )
}

data UploadQuery is http.Query { kind: Kind }

fn upload(
  by: Uploader,
  edit out: http.Stream,
  request: Request,
  branch: WithSlashes,
  run: RunNumber,
  job: WithSlashes,
  platform: WithSlashes,
  attempt: AttemptNumber,
  name: WithSlashes,
  query: UploadQuery,
) {
  label = paths.artifact(branch, run, job, platform, attempt, name)
  promised = Promised.of(request)
  caller = rules.caller(by.builder.caller)
  attachments.receive(
    request,
    // A repeat under an idempotency key would get the first reply, with its digest unchecked.
    if promised.is_empty() { caller } else { caller.ignore_idempotency_key() },
    database.upload_folder(),
    max_artifact_bytes,
    edit out,
    database,
    // This runs before the body is read, so a wrong label doesn't cost a whole upload.
    (state, _) => {
      builds.check_job(state, label.job_id())

      // An upload waits while its owner's expired files are being deleted. With each run as an
      // owner, a large sweep doesn't hold up new runs.
      "{run} {label.run.branch}"
    },
    (state, tx, file) => {
      promised.check(file)
      news = builds.add_artifact(edit state, label, query.kind, file, tx.now)
      accept_file(by.builder, state, label, news)
    },
  )
}

data CopyRequest is Json { from: Label }

fn copy_file(
  by: Builder,
  request: Request,
  branch: WithSlashes,
  run: RunNumber,
  job: WithSlashes,
  platform: WithSlashes,
  attempt: AttemptNumber,
  name: WithSlashes,
  sent: CopyRequest,
) -> Response {
  label = paths.artifact(branch, run, job, platform, attempt, name)
  database.write(request, by.caller, (state, tx) => {
    news = builds.copy_artifact(
      edit state,
      label,
      sent.from,
      tx.now,
    ) catch builds.InputRefusal(why) {
      return inputs.refuse(state, sent.from, why)
    }

    accept_file(by, state, label, news)
  })
}

// Ends an upload's or a copy's change, none of which is saved if this fails.
fn accept_file(by: Builder, state: State, label: Label, news: builds.News) -> Response {
  builds.check_file_count(state, label.run)
  http.json_of(by.accept_if_room(state, news), views.artifact(state, label))
}

fn download(
  _: SignedIn<Text>,
  edit out: http.Stream,
  request: Request,
  branch: WithSlashes,
  run: RunNumber,
  job: WithSlashes,
  platform: WithSlashes,
  attempt: AttemptNumber,
  name: WithSlashes,
) {
  label = paths.artifact(branch, run, job, platform, attempt, name)
  file = database.read(request, state => state.artifact_at(label).file())
  attachments.send(
    request,
    database.upload_folder(),
    file,
    "application/octet-stream",
    label.name,
    edit out,
  )
}
