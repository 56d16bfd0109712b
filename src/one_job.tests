// Runs on any branch, for scenes. Each has one job, with the output "app".
import json
import server/scenarios { Reply }
import ./clients { builder, copy_file, developer, finish, manager, put_file }

const plan = `{"commit":"abc","jobs":[{"name":"build","platform":"linux","outputs":["app"]}]}`

pub data Run is json.Json { branch: Text, number: Int }

pub fn Run.new(branch: Str, number: Int) -> Run { Run { branch, number } }
pub fn Run.path(self) -> Text { "/branches/{@branch}/runs/{@number}" }
pub fn Run.attempt(self) -> Text { "{@path()}/jobs/build/linux/attempts/1" }
pub fn Run.app(self) -> Text { "{@attempt()}/files/app" }

pub fn Run.app_label(self) -> Text {
  json.object()
    .put("run", self)
    .put("job", "build")
    .put("platform", "linux")
    .put("attempt", 1)
    .put("name", "app")
    .finish()
}

pub fn Run.pin(self, body: Str) -> Reply { manager().put("{@path()}/pin", body) }
pub fn Run.get_pin(self) -> Reply { developer().get("{@path()}/pin") }

pub fn Run.withdraw(self, reason: Str = "bad") -> Reply {
  manager().put("{@path()}/withdrawal", json.object().put("reason", reason).finish())
}

pub fn Run.reinstate(self) -> Reply { manager().delete("{@path()}/withdrawal") }

pub fn Run.take_app_of(self, maker: Run) -> Reply {
  builder().post("{@path()}/inputs", maker.app_label())
}

pub fn Run.copy_app_of(self, maker: Run) -> Reply { copy_file(@app(), maker.app_label()) }

pub fn Run.declare(self) { expect builder().put(@path(), plan).status() == 201 }

pub fn Run.pass(self, built_from: [Run] = []) {
  @declare()
  for maker in built_from { expect @take_app_of(maker).status() == 201 }
  @build()
}

pub fn Run.build(self) {
  expect put_file(@app(), @path()).status() == 201
  expect finish(@attempt(), "passed").status() == 201
}

pub fn Run.dependents(self, query: Str = "") -> Reply {
  developer().get("{@path()}/dependents{query}")
}

data Item { run: Run }
data Page is json.Json { items: List<Item> }

pub fn listed_runs(reply: Reply) -> List<Run> {
  json.decode<Page>(reply.body).items.map(item => item.run)
}

data Blocked is json.Json { blocked_by: List<Run> }

pub fn blocked_by(reply: Reply) -> List<Run> { json.decode<Blocked>(reply.body).blocked_by }

pub fn Run.blockers(self) -> List<Run> { blocked_by(developer().get(@path())) }

pub fn latest_of(branch: Str) -> Reply { developer().get("/branches/{branch}/latest") }

// The number of the branch's latest run, and how many sets it skipped.
pub fn latest_and_skipped(branch: Str) -> (Int, Int) {
  reply = latest_of(branch)
  expect blocked_by(reply).is_empty()
  (reply.int_at("run.number"), reply.int_at("skipped_sets"))
}
