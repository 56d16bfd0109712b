// Runs, attempts and files, as scenes speak of them. A method that returns a Reply leaves the scene
// to judge it, and one that returns nothing expects to succeed.
import json { Json }
import server/scenarios { Reply, TestClient }
import ./clients { builder, copy_file, developer, finish, manager, put_file }

pub data PlannedJob {
  name: Text = "build",
  platform: Text = "linux",
  outputs: List<Text> = ["app"],
}

// Unless a scene gives it others, a run has one job, which makes "app" on Linux.
pub data Run { branch: Text, number: Int, jobs: List<PlannedJob> = [PlannedJob {}] }
pub Run is Json { skip jobs }

pub data Attempt { run: Run, job: Text, platform: Text, number: Int }

// As JSON, it's an artifact's label.
pub data File is Json { run: Run, job: Text, platform: Text, attempt: Int, name: Text }

pub fn Run.new(branch: Str, number: Int, take jobs: List<PlannedJob> = [PlannedJob {}]) -> Run {
  Run { branch, number, jobs }
}

// A run of the branch main, which has to make "app" on two platforms.
pub fn main_run(number: Int) -> Run {
  Run("main", number, [PlannedJob {}, PlannedJob { platform: "mac" }])
}

pub fn Run.path(self) -> Text { "/branches/{@branch.percent_encode()}/runs/{@number}" }

pub fn Run.attempt(self, platform: Str = "linux", number: Int = 1, job: Str = "build") -> Attempt {
  Attempt { run: self, job, platform, number }
}

pub fn Run.file(self, name: Str) -> File { @attempt().file(name) }
pub fn Run.app(self, platform: Str = "linux") -> File { @attempt(platform).file("app") }

data Plan is Json { commit: Text, jobs: List<PlannedJob> }

pub fn Run.plan(self) -> Text { json.encode(Plan { commit: "abc", jobs: @jobs }) }
pub fn Run.send_plan(self) -> Reply { builder().put(@path(), @plan()) }
pub fn Run.declare(self) { expect @send_plan().status() == 201 }

pub fn Run.take_input(self, file: File) -> Reply {
  builder().post("{@path()}/inputs", file.label())
}

pub fn Run.take_app_of(self, maker: Run) -> Reply { @take_input(maker.app()) }
pub fn Run.copy_app_of(self, maker: Run) -> Reply { @app().copy_from(maker.app()) }

pub fn Run.pass(self, built_from: [Run] = [], contents: Str? = none) {
  @declare()
  for maker in built_from { expect @take_app_of(maker).status() == 201 }
  @build(contents)
}

// Each job passes at its first attempt.
pub fn Run.build(self, contents: Str? = none) {
  for job in @jobs {
    @attempt(job.platform, job: job.name).build("passed", contents)
  }
}

pub fn Run.pin(self, body: Str = `{}`) -> Reply { manager().put("{@path()}/pin", body) }
pub fn Run.unpin(self) -> Reply { manager().delete("{@path()}/pin") }

pub fn Run.withdraw(self, reason: Str = "bad") -> Reply {
  manager().put("{@path()}/withdrawal", json.object().put("reason", reason).finish())
}

pub fn Run.reinstate(self) -> Reply { manager().delete("{@path()}/withdrawal") }

// Reads the run, or a part of it such as "/set" or "/inputs?limit=1".
pub fn Run.get(self, part: Str = "") -> Reply { developer().get(@path() + part) }

pub fn Run.input_count(self) -> Int { @get("/inputs").int_at("items.size") }
pub fn Run.artifact_count(self) -> Int { @get("/artifacts").int_at("items.size") }
pub fn Run.job_status(self, index: Int = 0) -> Text { @get().text_at("jobs.{index}.status") }
pub fn Run.blockers(self) -> List<Run> { blocked_by(@get()) }

pub fn Attempt.path(self) -> Text {
  "{@run.path()}/jobs/{@job.percent_encode()}/{@platform.percent_encode()}/attempts/{@number}"
}

pub fn Attempt.file(self, name: Str) -> File {
  File { run: @run, job: @job, platform: @platform, attempt: @number, name }
}

pub fn Attempt.report(self, outcome: Str) -> Reply { finish(@path(), outcome) }

// Uploads "app", and reports the result.
pub fn Attempt.build(self, outcome: Str, contents: Str? = none) {
  app = @file("app")
  expect app.upload(contents else app.origin()).status() == 201
  expect @report(outcome).status() == 201
}

pub fn File.path(self) -> Text {
  "{@run.attempt(@platform, @attempt, @job).path()}/files/{@name.percent_encode()}"
}

pub fn File.label(self) -> Text { json.encode(self) }

// What a build puts in the file unless it's told otherwise, as in "main 7 linux 1".
pub fn File.origin(self) -> Text { "{@run.branch} {@run.number} {@platform} {@attempt}" }

pub fn File.upload(self, contents: Str, kind: Str = "package") -> Reply {
  put_file(@path(), contents, kind)
}

pub fn File.upload_with_header(self, contents: Str, name: Str, value: Str) -> Reply {
  builder().with_header(name, value).call_with_bytes("PUT", "{@path()}?kind=package", contents)
}

pub fn File.copy_from(self, source: File, by: TestClient = builder()) -> Reply {
  copy_file(@path(), source.label(), by)
}

pub fn File.download(self) -> Reply { developer().get(@path()) }

// Whether it downloads with what a build put in it.
pub fn File.is_intact(self) -> Bool { @download().body == @origin() }

pub fn File.explanation(self) -> Reply { developer().get("{@path()}/why") }

// Its status and the reasons for that, as in "kept: pinned recent".
pub fn File.why(self) -> Text {
  reply = @explanation()
  reasons = List.filled_by(reply.int_at("reasons.size"), i => reply.text_at("reasons.{i}.reason"))
  "{reply.text_at("status")}: {reasons.join(" ")}"
}

pub fn latest_of(branch: Str) -> Reply { developer().get("/branches/{branch}/latest") }

// The number of the branch's latest run, and how many sets it skipped.
pub fn latest_and_skipped(branch: Str) -> (Int, Int) {
  reply = latest_of(branch)
  expect blocked_by(reply).is_empty()
  (reply.int_at("run.number"), reply.int_at("skipped_sets"))
}

// A reply's status and error, as in "409 blocked".
pub fn refusal(reply: Reply) -> Text { "{reply.status()} {reply.text_at("error")}" }

data Item { run: Run }
data Page is Json { items: List<Item> }

pub fn listed_runs(reply: Reply) -> List<Run> {
  json.decode<Page>(reply.body).items.map(item => item.run)
}

data Blocked is Json { blocked_by: List<Run> }

pub fn blocked_by(reply: Reply) -> List<Run> { json.decode<Blocked>(reply.body).blocked_by }

// Whether the reply lists just these as missing, in this order, and has this count.
pub fn says_missing(reply: Reply, listed: [File], count: Int? = none) -> Bool {
  reply.json_at("missing") == "[{listed.map(file => file.label()).join(",")}]"
    and reply.int_at("missing_count") == (count else listed.size)
}
