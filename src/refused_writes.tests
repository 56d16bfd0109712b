// Writes that have to be refused, and change nothing. The steps go in order, on one server.
import server/scenarios { Reply }
import ./clients { builder, developer, make_due, manager, with_server }
import ./scene_runs { File, Run, refusal }

const trial1 = Run("trial", 1)
const trial2 = Run("trial", 2)
const sums1 = Run("sums", 1)

const of_good = "sha-256=:dw5gdiTWiSZcpsRIhNCAfZsFTSPEc8EGxyvp3gi3N2w=:"
const of_bad = "sha-256=:LwXUtonScMr7AihfNfRIZvfcii02ij+dESQ3PuqzH7E=:"

fn upload_with_digest(file: File, contents: Str, digest: Str) -> Reply {
  file.upload_with_header(contents, "content-digest", digest)
}

fn there_is_no_dry_run() {
  for run in [trial1, trial2] { run.pass() }
  expect trial2.pin().status() == 201
  make_due("trial", sets: 0)

  expect manager().post("/sweep?dry_run=true", "").status() == 400
  expect manager().post("/sweep", `{"dry_run": true}`).status() == 400
  expect developer().post("/sweep?dry_run=true", "").status() == 403
  expect trial1.app().is_intact() and trial1.app().why() == "due: "
  expect manager().delete("{trial2.path()}/pin?dry_run=true").status() == 400
  expect trial2.get("/pin").status() == 200

  expect manager().post("/sweep", `{}`).status() == 200
  expect trial1.app().download().status() == 410
  expect manager().post("/sweep", "").status() == 200
  expect developer().get("/pins?other=1").status() == 200
}

fn a_refused_file_leaves_no_trace() {
  sums1.declare()
  from = "\{\"from\":{trial2.app().label()}}"
  expect builder().put("{sums1.app().path()}/copy?kind=log", from).status() == 400
  expect sums1.app().upload("good", "package&dry_run=true").status() == 400
  expect refusal(upload_with_digest(sums1.app(), "bad", of_good)) == "400 digest_differs"
  expect upload_with_digest(sums1.app(), "good", "sha-256=nonsense").status() == 400

  expect sums1.artifact_count() == 0 and sums1.input_count() == 0
  expect sums1.job_status() == "waiting"
}

fn a_digest_is_checked_even_on_a_repeat() {
  for status in [201, 200] {
    expect upload_with_digest(sums1.app(), "good", of_good).status() == status
  }

  expect sums1.app().upload("good").status() == 200
  expect refusal(upload_with_digest(sums1.app(), "good", of_bad)) == "400 digest_differs"
  expect refusal(upload_with_digest(sums1.app(), "bad", of_bad)) == "409 artifact_differs"

  extra = sums1.file("extra")
  expect refusal(upload_with_digest(extra, "bad", "sha-512=:AAAA:, {of_good}"))
    == "400 digest_differs"
  expect upload_with_digest(extra, "bad", "sha-512=:AAAA:").status() == 201
}

test "a write that asks for what can't be done is refused" with scenarios {
  with_server(() => {
    there_is_no_dry_run()
    a_refused_file_leaves_no_trace()
    a_digest_is_checked_even_on_a_repeat()
  })
}
