// A nightly's files are copied into stable runs, and outlast it. The steps go in order, on one
// server.
import server/scenarios { anonymous, kill, start, wait }
import ./clients {
  builder, copy_file, developer, finish, manager, put_file, run_sweep, why, with_server,
}
import ./one_job { Run, latest_of }

const nightly1 = Run("nightly", 1)
const stable1 = Run("stable", 1)
const stable2 = Run("stable", 2)

fn nightly_label(name: Str) -> Text { nightly1.app_label().replace(`"app"`, "\"{name}\"") }

fn artifact_count(run: Run) -> Int {
  developer().get("{run.path()}/artifacts").int_at("items.size")
}

fn a_nightly_passes() {
  nightly1.declare()
  expect put_file(nightly1.app(), "one").status() == 201
  expect put_file("{nightly1.attempt()}/files/build.log", "fine", "log").status() == 201
  expect finish(nightly1.attempt(), "passed").status() == 201
}

// Returns the copy's `uploaded_at`.
fn a_copy_completes_a_set() -> Text {
  stable1.declare()
  expect finish(stable1.attempt(), "passed").status() == 201
  expect developer().get("{stable1.path()}/set").status() == 404

  copied = stable1.copy_app_of(nightly1)
  expect copied.status() == 201 and copied.json_at("label") == stable1.app_label()
  expect copied.text_at("kind") == "package" and copied.int_at("size") == 3
  expect copied.text_at("sha256")
    == developer().get("{nightly1.app()}/why").text_at("artifact.sha256")
  latest = latest_of("stable")
  expect latest.int_at("run.number") == 1
  expect developer().get(latest.text_at("artifacts.0.url")).body == "one"
  copied.text_at("uploaded_at")
}

fn it_can_be_repeated_but_not_replaced(uploaded_at: Str) {
  wait(1s)
  again = stable1.copy_app_of(nightly1)
  expect again.status() == 200 and again.text_at("uploaded_at") == uploaded_at
  expect put_file(stable1.app(), "one").status() == 200
  other = copy_file(stable1.app(), nightly_label("build.log"))
  expect other.status() == 409 and other.text_at("error") == "artifact_differs"
  expect developer().get(stable1.app()).body == "one"
}

fn a_copy_starts_its_attempt() {
  set = developer().get("{stable1.path()}/set").body
  log = "{stable1.path()}/jobs/build/linux/attempts/2/files/origin.log"
  copied = copy_file(log, nightly_label("build.log"))
  expect copied.status() == 201 and copied.text_at("kind") == "log"
  expect developer().get(log).body == "fine"
  run = developer().get(stable1.path())
  expect run.int_at("jobs.0.attempt") == 2 and run.text_at("jobs.0.status") == "running"
  expect developer().get("{stable1.path()}/set").body == set
}

fn bad_copies_are_refused() {
  (extra, label) = ("{stable1.attempt()}/files/extra", nightly1.app_label())
  expect [developer(), manager(), anonymous()].map(by => copy_file(extra, label, by).status())
    == [403, 403, 401]
  expect builder().put("{extra}/copy", `{}`).status() == 400
  expect copy_file(extra, nightly_label("nope")).status() == 404
  expect Run("stable", 9).copy_app_of(nightly1).status() == 404
  expect copy_file(extra.replace("build", "sign"), label).status() == 404
  expect artifact_count(stable1) == 2
}

fn the_copy_outlasts_its_source() {
  expect manager().put("/rules/nightly", `{"keep_seconds":1,"keep_sets":0}`).status() == 201
  wait(2s)
  expect run_sweep() == 2 and why(nightly1.app()) == "expired: "
  kill()
  start([])
  expect developer().get(stable1.app()).body == "one" and why(stable1.app()) == "kept: no_rule"
  expect stable1.copy_app_of(nightly1).status() == 200

  stable2.declare()
  expect stable2.copy_app_of(nightly1).status() == 410 and artifact_count(stable2) == 0
  expect developer().get(stable2.path()).text_at("jobs.0.status") == "waiting"
}

fn a_copy_of_a_copy_outlasts_both() {
  expect stable2.copy_app_of(stable1).status() == 201
  expect finish(stable2.attempt(), "passed").status() == 201
  expect latest_of("stable").int_at("run.number") == 2
  expect manager().put("/rules/stable", `{"keep_seconds":1,"keep_sets":1}`).status() == 201
  wait(2s)
  expect run_sweep() == 2 and why(stable1.app()) == "expired: "
  expect developer().get(stable2.app()).body == "one"
  expect stable1.copy_app_of(stable2).status() == 410
}

test "a nightly's package is shipped as it is, without being sent again" with scenarios {
  with_server(() => {
    a_nightly_passes()
    uploaded_at = a_copy_completes_a_set()
    it_can_be_repeated_but_not_replaced(uploaded_at)
    a_copy_starts_its_attempt()
    bad_copies_are_refused()
    the_copy_outlasts_its_source()
    a_copy_of_a_copy_outlasts_both()
  })
}
