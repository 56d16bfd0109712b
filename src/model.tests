// Runs random histories on the server and on a plain model, which is written from the words of
// SPEC.md and NOTES.md, and calls none of the server's code.
import json { Json }
import random
import server/scenarios { day, kill, move_clock, start }
import ./clients { builder, developer, finish, manager, put_file, run_sweep, set_rule, with_server }

data Run is Json { branch: Text, number: Int }
data Job is Json { name: Text, platform: Text, outputs: List<Text> }
data Plan is Json { commit: Text, jobs: List<Job> }
data Attempt { run: Run, job: Text, platform: Text, number: Int }
data File is Json { run: Run, job: Text, platform: Text, attempt: Int, name: Text }
data Rule { days: Int, sets: Int }

const branches: List<Text> = ["main", "main2"]
const runs_per_branch = 3
const file_names: List<Text> = ["app", "docs", "log"]

const linux = Job { name: "build", platform: "linux", outputs: ["app"] }
const mac = Job { ..linux, platform: "mac" }
const lint = Job { name: "lint", platform: "linux", outputs: [] }

const job_lists: List<List<Job>> = [
  [linux],
  [linux, mac],
  [lint, Job { ..linux, outputs: ["docs", "app"] }],
  [mac, Job { ..lint, outputs: ["docs"] }, linux],
]

fn Run.path(self) -> Text { "/branches/{@branch}/runs/{@number}" }
fn Attempt.path(self) -> Text { "{@run.path()}/jobs/{@job}/{@platform}/attempts/{@number}" }
fn File.path(self) -> Text { "{@made_by().path()}/files/{@name}" }

fn File.made_by(self) -> Attempt {
  Attempt { run: @run, job: @job, platform: @platform, number: @attempt }
}

fn Attempt.file(self, name: Str) -> File {
  File { run: @run, job: @job, platform: @platform, attempt: @number, name }
}

fn Job.attempt(self, run: Run, number: Int) -> Attempt {
  Attempt { run, job: @name, platform: @platform, number }
}

type Model {
  today: Int = 0,
  plans: Map<Run, Plan> = Map(),
  files: List<File> = [],
  expired: List<File> = [],
  outcomes: Map<Attempt, Text> = Map(),
  active_on: Map<Run, Int> = Map(),
  sets: Map<Run, List<File>> = Map(),
  inputs: List<(Run, File)> = [],
  pins: List<Run> = [],
  rules: Map<Text, Rule> = Map(),
}

fn Model.is_planned(self, attempt: Attempt) -> Bool {
  plan = @plans.get(attempt.run) else return false
  plan.jobs.any(job => job.name == attempt.job and job.platform == attempt.platform)
}

fn Model.last_attempt(self, run: Run, job: Job) -> Attempt? {
  attempts = @outcomes.keys().filter(attempt => attempt == job.attempt(run, attempt.number))
  attempts.max_by(attempt => attempt.number)
}

fn Model.status(self, run: Run, job: Job) -> Text {
  last = @last_attempt(run, job) else return "waiting"
  has_outputs =
    job.outputs.all(name => @files.has(last.file(name)) and not @expired.has(last.file(name)))
  if @outcomes[last] == "passed" and not has_outputs { "missing_output" } else { @outcomes[last] }
}

fn Model.note_set(edit self, run: Run) {
  if @sets.has(run) { return }
  var set = List<File>()
  for job in @plans[run].jobs {
    if @status(run, job) != "passed" { return }
    last = @last_attempt(run, job) else panic("a job that passed has an attempt")
    set.extend(job.outputs.map(name => last.file(name)))
  }

  @sets[run] = set
}

fn Model.note_activity(edit self, run: Run) {
  @active_on[run] = @today
  @note_set(run)
}

// All that these runs made or were built from.
fn Model.covered_by(self, roots: [Run]) -> List<File> {
  var used = List<File>()
  for _ in @inputs {
    for (run, file) in @inputs {
      if roots.has(run) or used.any(other => other.run == run) { used.push_unique(file) }
    }
  }

  @files.filter(file => roots.has(file.run) or used.has(file))
}

fn Model.due(self) -> List<File> {
  protected = @covered_by(@pins)
  @files.filter(file => {
    run = file.run
    rule = @rules.get(run.branch) else @rules.get("ma*") else return false
    newer = @sets.keys().count(other => other.branch == run.branch and other.number > run.number)
    is_in_kept_set = newer < rule.sets and @sets.get(run) is some(set) and set.has(file)
    is_recent = @today < @active_on[run] + rule.days
    not (@expired.has(file) or protected.has(file) or is_in_kept_set or is_recent)
  })
}

fn Model.declare(edit self, run: Run, jobs: List<Job>) {
  plan = Plan { commit: "abc", jobs }
  expected = if not @plans.has(run) { 201 } else if @plans[run] == plan { 200 } else { 409 }
  expect builder().put(run.path(), json.encode(plan)).status() == expected
  if expected == 201 { @plans[run] = plan }
}

fn Model.upload(edit self, file: File) {
  status = put_file(file.path(), file.path()).status()
  if not @is_planned(file.made_by()) {
    expect status == 404
    return
  }

  expect status == if @expired.has(file) { 410 } else if @files.has(file) { 200 } else { 201 }
  if status != 201 { return }
  @files.push(file)
  if not @outcomes.has(file.made_by()) { @outcomes[file.made_by()] = "running" }
  @note_activity(file.run)
}

fn Model.report(edit self, attempt: Attempt, outcome: Str) {
  expected = match @outcomes.get(attempt) {
    _ if not @is_planned(attempt) => 404
    some(earlier) if earlier == outcome => 200
    none | some("running") => 201
    else => 409
  }

  expect finish(attempt.path(), outcome).status() == expected
  if expected != 201 { return }
  @outcomes[attempt] = outcome
  @note_activity(attempt.run)
}

// Runs each of the run's jobs that hasn't passed, or all of them, as CI would.
fn Model.rerun(edit self, edit rng: random.Rng, run: Run) {
  runs_all = rng.below(3) == 0
  jobs = @plans[run].jobs.filter(job => runs_all or @status(run, job) != "passed")
  attempts = jobs.map(job => job.attempt(run, 1 + (@last_attempt(run, job)?.number else 0)))
  if runs_all {
    for attempt in attempts { @report(attempt, "running") }
  }

  for i, attempt in attempts {
    for name in jobs[i].outputs { @upload(attempt.file(name)) }
    @report(attempt, if rng.below(4) == 0 { "failed" } else { "passed" })
  }
}

fn Model.add_input(edit self, run: Run, file: File) {
  expected = if not @plans.has(run) or not @files.has(file) {
    404
  } else if @inputs.has((run, file)) {
    200
  } else if @expired.has(file) {
    410
  } else {
    201
  }

  expect builder().post("{run.path()}/inputs", json.encode(file)).status() == expected
  if expected == 201 { @inputs.push((run, file)) }
}

fn Model.toggle_pin(edit self, run: Run) {
  if @pins.has(run) {
    expect manager().delete("{run.path()}/pin").status() == 204
    @pins.retain(other => other != run)
    return
  }

  pinned = manager().put("{run.path()}/pin", `{"allow_missing":true}`)
  expect pinned.int_at("missing_count") == @covered_by([run]).count(file => @expired.has(file))
  @pins.push(run)
}

fn Model.sweep(edit self) {
  due = @due()
  for file in @files {
    status = if @expired.has(file) { "expired" } else if due.has(file) { "due" } else { "kept" }
    expect developer().get("{file.path()}/why").text_at("status") == status
  }

  expect run_sweep() == due.size
  @expired.extend(due)
}

fn Model.check_set(self, path: Str, run: Run?) {
  reply = developer().get(path)
  match if run is some(known) { @sets.get(known) } else { none } {
    none => expect reply.status() == 404
    some(set) if set.any(file => @expired.has(file)) => expect reply.status() == 410
    some(set) => {
      expect reply.int_at("artifacts.size") == set.size
      for i, file in set { expect reply.text_at("artifacts.{i}.url") == file.path() }
    }
  }
}

data JobShown { attempt: Int?, status: Text }
data RunShown is Json { has_set: Bool, jobs: List<JobShown> }

fn Model.check_run(self, run: Run) {
  newest = @sets.keys().filter(other => other.branch == run.branch).max_by(other => other.number)
  @check_set("/branches/{run.branch}/latest", newest)
  @check_set("{run.path()}/set", run)
  jobs = @plans[run].jobs.map(job => JobShown {
    attempt: @last_attempt(run, job)?.number,
    status: @status(run, job),
  })

  expect json.decode<RunShown>(developer().get(run.path()).body)
    == RunShown { has_set: @sets.has(run), jobs }
}

fn pick<T: Copy>(edit rng: random.Rng, choices: [T]) -> T { choices[rng.below(choices.size)] }

fn Model.take_step(edit self, edit rng: random.Rng) {
  run = Run { branch: pick(edit rng, branches), number: rng.below(runs_per_branch) }
  attempt = pick(edit rng, [linux, mac, lint]).attempt(run, 1 + rng.below(3))
  file = attempt.file(pick(edit rng, file_names))
  if not @plans.has(run) {
    @upload(file)
    @add_input(run, @files.last() else file)
    @declare(run, pick(edit rng, job_lists))
  }

  match rng.below(20) {
    0..=3 => @rerun(edit rng, run)
    4 => @declare(run, pick(edit rng, job_lists))
    5..=6 => @upload(file)
    7..=8 => @report(attempt, pick(edit rng, ["running", "passed", "failed"]))
    9..=11 => @add_input(run, pick(edit rng, @files + [file]))
    12..=13 => @toggle_pin(if @pins.size >= 2 { @pins[0] } else { run })
    14 => {
      pattern: Text = if rng.below(2) == 0 { "ma*" } else { run.branch }
      rule = Rule { days: 1 + rng.below(2), sets: rng.below(3) }
      set_rule(pattern, rule.days, rule.sets)
      @rules[pattern] = rule
    }
    15..=16 => {
      move_clock(day)
      @today += 1
    }
    17..=18 => @sweep()
    else => {
      kill()
      start([])
    }
  }

  @check_run(run)
}

test "the server agrees with a plain model" (seed: u64) with scenarios {
  set_time_limit(120s)
  with_server(() => {
    var model = Model {}, rng = random.new(seed)
    for _ in 0..100 { model.take_step(edit rng) }
    for file in model.files {
      reply = developer().get(file.path())
      expect if model.expired.has(file) { reply.status() == 410 } else { reply.body == file.path() }
    }
  })
}
