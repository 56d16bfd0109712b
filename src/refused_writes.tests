// Writes that have to be refused, and change nothing. The steps go in order, on one server.
import server/scenarios { wait }
import ./clients { builder, developer, manager, put_file, why, with_server }
import ./one_job { Run }

const trial1 = Run("trial", 1)
const trial2 = Run("trial", 2)
const sums1 = Run("sums", 1)

fn there_is_no_dry_run() {
  for run in [trial1, trial2] { run.pass() }
  expect trial2.pin(`{}`).status() == 201
  expect manager().put("/rules/trial", `{"keep_seconds":1,"keep_sets":0}`).status() == 201
  wait(2s)

  expect manager().post("/sweep?dry_run=true", "").status() == 400
  expect manager().post("/sweep", `{"dry_run": true}`).status() == 400
  expect developer().post("/sweep?dry_run=true", "").status() == 403
  expect developer().get(trial1.app()).body == trial1.path() and why(trial1.app()) == "due: "
  expect manager().delete("{trial2.path()}/pin?dry_run=true").status() == 400
  expect trial2.get_pin().status() == 200

  expect manager().post("/sweep", `{}`).status() == 200
  expect developer().get(trial1.app()).status() == 410
  expect manager().post("/sweep", "").status() == 200
  expect developer().get("/pins?other=1").status() == 200
}

fn a_refused_file_leaves_no_trace() {
  sums1.declare()
  from = "\{\"from\":{trial2.app_label()}}"
  expect builder().put("{sums1.app()}/copy?kind=log", from).status() == 400
  expect put_file(sums1.app(), "good", "package&dry_run=true").status() == 400

  for list in ["artifacts", "inputs"] {
    expect developer().get("{sums1.path()}/{list}").int_at("items.size") == 0
  }

  expect developer().get(sums1.path()).text_at("jobs.0.status") == "waiting"
}

test "a write that asks for what can't be done is refused" with scenarios {
  with_server(() => {
    there_is_no_dry_run()
    a_refused_file_leaves_no_trace()
  })
}
