// A nightly's files are copied into stable runs, and outlast it. The steps go in order, on one
// server.
import server/scenarios { anonymous, kill, start, wait }
import ./clients { builder, developer, make_due, manager, run_sweep, with_server }
import ./scene_runs { Run, latest_of, refusal }

const nightly1 = Run("nightly", 1)
const stable1 = Run("stable", 1)
const stable2 = Run("stable", 2)

fn a_nightly_passes() {
  nightly1.declare()
  expect nightly1.app().upload("one").status() == 201
  expect nightly1.file("build.log").upload("fine", "log").status() == 201
  expect nightly1.attempt().report("passed").status() == 201
}

// Returns the copy's `uploaded_at`.
fn a_copy_completes_a_set() -> Text {
  stable1.declare()
  expect stable1.attempt().report("passed").status() == 201
  expect stable1.get("/set").status() == 404

  copied = stable1.copy_app_of(nightly1)
  expect copied.status() == 201 and copied.json_at("label") == stable1.app().label()
  expect copied.text_at("kind") == "package" and copied.int_at("size") == 3
  expect copied.text_at("sha256") == nightly1.app().explanation().text_at("artifact.sha256")
  latest = latest_of("stable")
  expect latest.int_at("run.number") == 1
  expect developer().get(latest.text_at("artifacts.0.url")).body == "one"
  copied.text_at("uploaded_at")
}

fn it_can_be_repeated_but_not_replaced(uploaded_at: Str) {
  wait(1s)
  again = stable1.copy_app_of(nightly1)
  expect again.status() == 200 and again.text_at("uploaded_at") == uploaded_at
  expect stable1.app().upload("one").status() == 200
  other = stable1.app().copy_from(nightly1.file("build.log"))
  expect refusal(other) == "409 artifact_differs"
  expect stable1.app().download().body == "one"
}

fn a_copy_starts_its_attempt() {
  set = stable1.get("/set").body
  log = stable1.attempt(number: 2).file("origin.log")
  copied = log.copy_from(nightly1.file("build.log"))
  expect copied.status() == 201 and copied.text_at("kind") == "log"
  expect log.download().body == "fine"
  run = stable1.get()
  expect run.int_at("jobs.0.attempt") == 2 and run.text_at("jobs.0.status") == "running"
  expect stable1.get("/set").body == set
}

fn bad_copies_are_refused() {
  (extra, source) = (stable1.file("extra"), nightly1.app())
  expect [developer(), manager(), anonymous()].map(by => extra.copy_from(source, by).status())
    == [403, 403, 401]
  expect builder().put("{extra.path()}/copy", `{}`).status() == 400
  expect extra.copy_from(nightly1.file("nope")).status() == 404
  expect Run("stable", 9).copy_app_of(nightly1).status() == 404
  expect stable1.attempt(job: "sign").file("extra").copy_from(source).status() == 404
  expect stable1.artifact_count() == 2
}

fn the_copy_outlasts_its_source() {
  make_due("nightly", sets: 0)
  expect run_sweep() == 2 and nightly1.app().why() == "expired: "
  kill()
  start([])
  expect stable1.app().download().body == "one" and stable1.app().why() == "kept: no_rule"
  expect stable1.copy_app_of(nightly1).status() == 200

  stable2.declare()
  expect stable2.copy_app_of(nightly1).status() == 410 and stable2.artifact_count() == 0
  expect stable2.job_status() == "waiting"
}

fn a_copy_of_a_copy_outlasts_both() {
  expect stable2.copy_app_of(stable1).status() == 201
  expect stable2.attempt().report("passed").status() == 201
  expect latest_of("stable").int_at("run.number") == 2
  make_due("stable", sets: 1)
  expect run_sweep() == 2 and stable1.app().why() == "expired: "
  expect stable2.app().download().body == "one"
  expect stable1.copy_app_of(stable2).status() == 410
}

test "a nightly's package is shipped as it is, without being sent again" with scenarios {
  with_server(() => {
    a_nightly_passes()
    uploaded_at = a_copy_completes_a_set()
    it_can_be_repeated_but_not_replaced(uploaded_at)
    a_copy_starts_its_attempt()
    bad_copies_are_refused()
    the_copy_outlasts_its_source()
    a_copy_of_a_copy_outlasts_both()
  })
}
