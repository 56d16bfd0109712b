// Writes that have to be refused, and change nothing. The steps go in order, on one server.
import server/scenarios { Reply, kill, start, wait }
import ./clients {
  builder, copy_file, developer, manager, put_file, put_with_digest, run_sweep, why, with_server,
}
import ./one_job { Run }

const trial1 = Run("trial", 1)
const trial2 = Run("trial", 2)
const sums1 = Run("sums", 1)

const of_good = "sha-256=:dw5gdiTWiSZcpsRIhNCAfZsFTSPEc8EGxyvp3gi3N2w=:"
const of_bad = "sha-256=:LwXUtonScMr7AihfNfRIZvfcii02ij+dESQ3PuqzH7E=:"

fn refusal(reply: Reply) -> Text { "{reply.status()} {reply.text_at("error")}" }

fn there_is_no_dry_run() {
  for run in [trial1, trial2] { run.pass() }
  expect trial2.pin(`{}`).status() == 201
  expect manager().put("/rules/trial", `{"keep_seconds":1,"keep_sets":0}`).status() == 201
  wait(2s)

  expect manager().post("/sweep?dry_run=true", "").status() == 400
  expect manager().post("/sweep", `{"dry_run": true}`).status() == 400
  expect developer().post("/sweep?dry_run=true", "").status() == 403
  expect developer().get(trial1.app()).body == trial1.path() and why(trial1.app()) == "due: "
  expect manager().delete("{trial2.path()}/pin?dry_run=true").status() == 400
  expect trial2.get_pin().status() == 200

  expect manager().post("/sweep", `{}`).status() == 200
  expect developer().get(trial1.app()).status() == 410
  expect manager().post("/sweep", "").status() == 200
  expect developer().get("/pins?other=1").status() == 200
}

fn a_refused_file_leaves_no_trace() {
  sums1.declare()
  from = "\{\"from\":{trial2.app_label()}}"
  expect builder().put("{sums1.app()}/copy?kind=log", from).status() == 400
  expect put_file(sums1.app(), "good", "package&dry_run=true").status() == 400
  expect refusal(put_with_digest(sums1.app(), "bad", of_good)) == "400 digest_differs"
  expect put_with_digest(sums1.app(), "good", "sha-256=nonsense").status() == 400

  for list in ["artifacts", "inputs"] {
    expect developer().get("{sums1.path()}/{list}").int_at("items.size") == 0
  }

  expect developer().get(sums1.path()).text_at("jobs.0.status") == "waiting"
}

fn a_digest_is_checked_even_on_a_repeat() {
  for status in [201, 200] {
    expect put_with_digest(sums1.app(), "good", of_good).status() == status
  }

  expect put_file(sums1.app(), "good").status() == 200
  expect refusal(put_with_digest(sums1.app(), "good", of_bad)) == "400 digest_differs"
  expect refusal(put_with_digest(sums1.app(), "bad", of_bad)) == "409 artifact_differs"

  extra = "{sums1.attempt()}/files/extra"
  expect refusal(put_with_digest(extra, "bad", "sha-512=:AAAA:, {of_good}")) == "400 digest_differs"
  expect put_with_digest(extra, "bad", "sha-512=:AAAA:").status() == 201
}

fn a_source_can_lose_what_it_had() {
  (base1, mid1, parts1, final1) = (Run("base", 1), Run("mid", 1), Run("parts", 1), Run("final", 1))
  for run in [base1, mid1, parts1] { run.pass() }
  expect put_file("{parts1.attempt()}/files/doc", "text").status() == 201
  expect mid1.take_app_of(base1).status() == 201
  final1.declare()
  expect final1.pin(`{}`).status() == 201 and final1.copy_app_of(parts1).status() == 201

  expect manager().put("/rules/base", `{"keep_seconds":1,"keep_sets":0}`).status() == 201
  wait(2s)
  expect run_sweep() == 1 and parts1.take_app_of(mid1).status() == 201

  doc = parts1.app_label().replace(`"app"`, `"doc"`)
  for _ in 0..2 {
    refused = copy_file("{final1.attempt()}/files/doc", doc)
    expect refusal(refused) == "409 already_expired"
    expect refused.json_at("missing") == "[{base1.app_label()}]"
    expect final1.copy_app_of(parts1).status() == 200
    kill()
    start([])
  }
}

test "a write that asks for what can't be done is refused" with scenarios {
  with_server(() => {
    there_is_no_dry_run()
    a_refused_file_leaves_no_trace()
    a_digest_is_checked_even_on_a_repeat()
    a_source_can_lose_what_it_had()
  })
}
