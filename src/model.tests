// Runs random histories on the server and on a plain model, which is written from the words of
// SPEC.md and NOTES.md, and calls none of the server's code.
import json { Json }
import random
import server/scenarios { Reply, day, kill, move_clock, start }
import ./clients {
  builder, copy_file, developer, finish, manager, put_file, run_sweep, set_rule, with_full_disk,
  with_server,
}

data Run is Json { branch: Text, number: Int }
data Job is Json { name: Text, platform: Text, outputs: List<Text> }
data Plan is Json { commit: Text, jobs: List<Job> }
data Attempt { run: Run, job: Text, platform: Text, number: Int }
data File is Json { run: Run, job: Text, platform: Text, attempt: Int, name: Text }
data Rule { pattern: Text, keep_seconds: Int, keep_sets: Int }
data Contents { bytes: Text, kind: Text }
data Pin { note: Text, allow_missing: Bool }

const branches: List<Text> = ["main", "main2"]
const patterns: List<Text> = ["*", "ma*", "main*", "main", "main2", "main2*", "mai"]
const runs_per_branch = 3
const file_names: List<Text> = ["app", "docs", "log"]

const linux = Job { name: "build", platform: "linux", outputs: ["app"] }
const mac = Job { ..linux, platform: "mac" }
const lint = Job { name: "lint", platform: "linux", outputs: [] }

const job_lists: List<List<Job>> = [
  [linux],
  [linux, mac],
  [lint, Job { ..linux, outputs: ["docs", "app"] }],
  [mac, Job { ..lint, outputs: ["docs"] }, linux],
]

fn Run.path(self) -> Text { "/branches/{@branch}/runs/{@number}" }
fn Attempt.path(self) -> Text { "{@run.path()}/jobs/{@job}/{@platform}/attempts/{@number}" }
fn File.path(self) -> Text { "{@made_by().path()}/files/{@name}" }

fn File.made_by(self) -> Attempt {
  Attempt { run: @run, job: @job, platform: @platform, number: @attempt }
}

fn Attempt.file(self, name: Str) -> File {
  File { run: @run, job: @job, platform: @platform, attempt: @number, name }
}

fn Job.attempt(self, run: Run, number: Int) -> Attempt {
  Attempt { run, job: @name, platform: @platform, number }
}

type Model {
  began: Moment,
  today: Int = 0,
  plans: Map<Run, Plan> = Map(),
  files: List<File> = [],
  contents: Map<File, Contents> = Map(),
  expired: Map<File, Rule> = Map(),  // with the rule that each went by
  outcomes: Map<Attempt, Text> = Map(),
  active_on: Map<Run, Int> = Map(),
  sets: Map<Run, List<File>> = Map(),
  inputs: List<(Run, File)> = [],
  pins: Map<Run, Pin> = Map(),
  rules: Map<Text, Rule> = Map(),
  withdrawn: Set<Run> = Set(),
}

fn Model.is_planned(self, attempt: Attempt) -> Bool {
  plan = @plans.get(attempt.run) else return false
  plan.jobs.any(job => job.name == attempt.job and job.platform == attempt.platform)
}

fn Model.last_attempt(self, run: Run, job: Job) -> Attempt? {
  attempts = @outcomes.keys().filter(attempt => attempt == job.attempt(run, attempt.number))
  attempts.max_by(attempt => attempt.number)
}

fn Model.status(self, run: Run, job: Job) -> Text {
  last = @last_attempt(run, job) else return "waiting"
  has_outputs =
    job.outputs.all(name => @files.has(last.file(name)) and not @expired.has(last.file(name)))
  if @outcomes[last] == "passed" and not has_outputs { "missing_output" } else { @outcomes[last] }
}

fn Model.note_set(edit self, run: Run) {
  if @sets.has(run) { return }
  var set = List<File>()
  for job in @plans[run].jobs {
    if @status(run, job) != "passed" { return }
    last = @last_attempt(run, job) else panic("a job that passed has an attempt")
    set.extend(job.outputs.map(name => last.file(name)))
  }

  @sets[run] = set
}

fn Model.note_activity(edit self, run: Run) {
  @active_on[run] = max(@today, @active_on.get(run) else @today)
  @note_set(run)
}

// All that these runs were built from, with the length of the shortest chain to each.
fn Model.sources_of(self, roots: [Run]) -> Map<File, Int> {
  var sources = Map<File, Int>()
  for length in 1..=@plans.size {
    users = roots + sources.keys().map(file => file.run)
    for (run, file) in @inputs {
      if users.has(run) and not sources.has(file) { sources[file] = length }
    }
  }

  sources
}

fn in_order(runs: [Run]) -> List<Run> { runs.sorted_by(run => (run.branch[..], run.number)) }

fn Model.was_built_from(self, run: Run, maker: Run) -> Bool {
  @sources_of([run]).keys().any(file => file.run == maker)
}

fn Model.blocked_by(self, run: Run) -> List<Run> {
  in_order(@withdrawn.keys().filter(bad => bad == run or @was_built_from(run, bad)))
}

fn Model.is_blocked(self, run: Run) -> Bool { not @blocked_by(run).is_empty() }

data Blocked is Json { blocked_by: List<Run> }

fn Model.check_blocked_by(self, reply: Reply, run: Run) {
  expect json.decode<Blocked>(reply.body).blocked_by == @blocked_by(run)
}

fn Model.newer_with_sets(self, run: Run) -> List<Run> {
  @sets.keys().filter(other => other.branch == run.branch and other.number > run.number)
}

fn Model.latest(self, branch: Str) -> Run? {
  runs = @sets.keys().filter(run => run.branch == branch and not @is_blocked(run))
  runs.max_by(run => run.number)
}

fn Model.rule_of(self, branch: Str) -> Rule? {
  if @rules.get(branch) is some(own) { return own }
  for size in reverse 0..branch.size + 1 {
    if @rules.get("{branch[..size]}*") is some(rule) { return rule }
  }

  none
}

data Reason {
  reason: Text,
  by: Text? = none,
  note: Text? = none,
  pinned_run: Run? = none,
  used_by: Run? = none,
  newer_sets: Int? = none,
  until: Moment? = none,
}

data Listed { label: File }

data Why is Json {
  artifact: Listed,
  status: Text,
  summary: Text,
  reasons: List<Reason>,
  rule: Rule?,
  chain: List<File>?,
}

data Whys is Json { items: List<Why> }

// Several chains may be as short, so `check_chain` judges the details of "built_into_pin".
fn Model.reasons(self, file: File) -> List<Reason> {
  if @expired.has(file) { return [] }
  var reasons = List<Reason>()
  if @pins.get(file.run) is some(pin) {
    reasons.push(Reason { reason: "pinned", by: "rita", note: pin.note })
  }

  if @sources_of(@pins.keys()).has(file) { reasons.push(Reason { reason: "built_into_pin" }) }
  rule = @rule_of(file.run.branch) else return reasons + [Reason { reason: "no_rule" }]

  newer_sets = @newer_with_sets(file.run).count(run => not @is_blocked(run))
  if newer_sets < rule.keep_sets and @sets.get(file.run) is some(set) and set.has(file) {
    reasons.push(Reason { reason: "newest_sets", newer_sets })
  }

  last_day = @active_on[file.run] + rule.keep_seconds / 86_400
  if @today < last_day {
    reasons.push(Reason { reason: "recent", until: @began + day * last_day })
  }

  reasons
}

fn Model.is_due(self, file: File) -> Bool { not @expired.has(file) and @reasons(file).is_empty() }

fn Model.check_why(self, why: Why) {
  file = why.artifact.label
  expect why.status
    == if @expired.has(file) { "expired" } else if @is_due(file) { "due" } else { "kept" }
  expect why.rule == (@expired.get(file) else @rule_of(file.run.branch))

  // Requests take a little time, and the model only counts days.
  reasons = why.reasons.map(said => Reason {
    ..said,
    pinned_run: none,
    used_by: none,
    until: said.until.map(until => @began + day * (until - @began).ms().floor_div(day.ms())),
  })

  expect reasons == @reasons(file)
  is_kept_as_set = reasons.any(said => said.reason == "newest_sets")
  expect why.summary.contains("latest") == (is_kept_as_set and @latest(file.run.branch) == file.run)
}

fn Model.check_chain(self, why: Why) {
  file = why.artifact.label
  chain = why.chain else panic("one artifact's explanation has a chain")
  expect chain.size == (@sources_of(@pins.keys()).get(file) else 0)
  if chain.is_empty() { return }
  expect chain.last() == file and @pins.keys().any(run => @inputs.has((run, chain[0])))
  for i in 1..chain.size { expect @inputs.has((chain[i - 1].run, chain[i])) }

  said = why.reasons.first_where(said => said.reason == "built_into_pin") else return
  expect said.pinned_run is some(run) and @pins.has(run) and @inputs.has((run, chain[0]))
  expect said.used_by
    == if chain.size > 1 { some(chain[chain.size - 2].run) } else { said.pinned_run }
}

fn Model.check_explanations(self) {
  for run in @plans.keys() {
    listed = json.decode<Whys>(developer().get("{run.path()}/artifacts?limit=1000").body).items
    expect Set.of(listed.map(why => why.artifact.label))
      == Set.of(@files.filter(file => file.run == run))
    for why in listed { @check_why(why) }
  }

  for file in @files {
    why = json.decode<Why>(developer().get("{file.path()}/why").body)
    expect why.artifact.label == file
    @check_why(why)
    @check_chain(why)
  }
}

fn Model.declare(edit self, run: Run, jobs: List<Job>) {
  plan = Plan { commit: "abc", jobs }
  expected = if not @plans.has(run) { 201 } else if @plans[run] == plan { 200 } else { 409 }
  expect builder().put(run.path(), json.encode(plan)).status() == expected
  if expected == 201 { @plans[run] = plan }
}

fn Model.upload(edit self, file: File) {
  sent = Contents { bytes: file.path(), kind: if file.name == "log" { "log" } else { "package" } }
  expected = if @is_planned(file.made_by()) { @status_if_taken(file, sent) else 201 } else { 404 }
  expect put_file(file.path(), sent.bytes, sent.kind).status() == expected
  if expected == 201 { @save(file, sent) }
}

fn Model.status_if_taken(self, file: File, sent: Contents) -> Int? {
  held = try @contents.get(file)
  if @expired.has(file) { 410 } else if held == sent { 200 } else { 409 }
}

fn Model.save(edit self, file: File, contents: Contents) {
  @files.push(file)
  @contents[file] = contents
  if not @outcomes.has(file.made_by()) { @outcomes[file.made_by()] = "running" }
  @note_activity(file.run)
}

fn Model.copy_to(edit self, file: File, source: File) {
  is_new_input = source.run != file.run and not @inputs.has((file.run, source))
  expected = if not @is_planned(file.made_by()) or not @files.has(source) {
    404
  } else if @status_if_taken(file, @contents[source]) is some(status) {
    status
  } else if @expired.has(source) {
    410
  } else if is_new_input {
    @status_of_input(file.run, source)
  } else {
    201
  }

  reply = copy_file(file.path(), json.encode(source))
  expect reply.status() == expected
  if expected == 409 and not @files.has(file) { @check_refused_input(reply, source) }
  if expected != 201 { return }
  expect reply.text_at("kind") == @contents[source].kind
  if is_new_input { @inputs.push((file.run, source)) }
  @save(file, @contents[source])
}

fn Model.report(edit self, attempt: Attempt, outcome: Str) {
  expected = match @outcomes.get(attempt) {
    _ if not @is_planned(attempt) => 404
    some(earlier) if earlier == outcome => 200
    none | some("running") => 201
    else => 409
  }

  expect finish(attempt.path(), outcome).status() == expected
  if expected != 201 { return }
  @outcomes[attempt] = outcome
  @note_activity(attempt.run)
}

// Runs each of the run's jobs that hasn't passed, or all of them, as CI would.
fn Model.rerun(edit self, edit rng: random.Rng, run: Run) {
  runs_all = rng.below(3) == 0
  jobs = @plans[run].jobs.filter(job => runs_all or @status(run, job) != "passed")
  attempts = jobs.map(job => job.attempt(run, 1 + (@last_attempt(run, job)?.number else 0)))
  if runs_all {
    for attempt in attempts { @report(attempt, "running") }
  }

  for i, attempt in attempts {
    for name in jobs[i].outputs { @upload(attempt.file(name)) }
    @report(attempt, if rng.below(4) == 0 { "failed" } else { "passed" })
  }
}

fn Model.expired_sources(self, run: Run) -> List<File> {
  @sources_of([run]).keys().filter(source => @expired.has(source))
}

fn Model.status_of_input(self, run: Run, file: File) -> Int {
  if not @plans.has(run) or not @files.has(file) {
    404
  } else if @inputs.has((run, file)) {
    200
  } else if @expired.has(file) {
    410
  } else if @is_blocked(file.run) {
    409
  } else if @pins.get(run)?.allow_missing == false and not @expired_sources(file.run).is_empty() {
    409
  } else {
    201
  }
}

fn Model.check_refused_input(self, reply: Reply, file: File) {
  if @is_blocked(file.run) {
    @check_blocked_by(reply, file.run)
  } else {
    check_missing(reply, @expired_sources(file.run))
  }
}

fn Model.add_input(edit self, run: Run, file: File) {
  expected = @status_of_input(run, file)
  reply = builder().post("{run.path()}/inputs", json.encode(file))
  expect reply.status() == expected
  if expected == 409 { @check_refused_input(reply, file) }
  if expected == 201 { @inputs.push((run, file)) }
}

data Missing is Json { missing_count: Int, missing: List<File> }

fn check_missing(reply: Reply, gone: [File]) {
  said = json.decode<Missing>(reply.body)
  expect said.missing_count == gone.size and Set.of(said.missing) == Set.of(gone)
}

fn Model.missing_from(self, run: Run) -> List<File> {
  sources = @sources_of([run])
  @expired.keys().filter(file => file.run == run or sources.has(file))
}

fn Model.pin(edit self, run: Run, note: Str, allow_missing: Bool) {
  gone = @missing_from(run)
  expected = if not (gone.is_empty() or allow_missing) {
    409
  } else if @pins.has(run) {
    200
  } else {
    201
  }

  sent = json.object().put("note", note).put("allow_missing", allow_missing).finish()
  reply = manager().put("{run.path()}/pin", sent)
  expect reply.status() == expected
  check_missing(reply, gone)
  if expected == 409 { return }
  @check_blocked_by(reply, run)
  @pins[run] = Pin { note, allow_missing }
}

data PinShown is Json { pin: Pin }

fn Model.check_pin(self, run: Run) {
  reply = developer().get("{run.path()}/pin")
  expect reply.status() == if @pins.has(run) { 200 } else { 404 }
  pin = @pins.get(run) else return
  expect json.decode<PinShown>(reply.body).pin == pin
  check_missing(reply, @missing_from(run))
  @check_blocked_by(reply, run)
}

fn Model.unpin(edit self, run: Run) {
  expected = if @pins.swap_remove(run) is none { 404 } else { 204 }
  expect manager().delete("{run.path()}/pin").status() == expected
}

fn Model.withdraw(edit self, run: Run) {
  expected = if @withdrawn.has(run) { 200 } else { 201 }
  expect manager().put("{run.path()}/withdrawal", `{"reason":"bad"}`).status() == expected
  @withdrawn.add(run)
}

fn Model.reinstate(edit self, run: Run) {
  expected = if @withdrawn.has(run) { 204 } else { 404 }
  expect manager().delete("{run.path()}/withdrawal").status() == expected
  _ = @withdrawn.swap_remove(run)
}

data Item { run: Run, is_pinned: Bool?, is_blocked: Bool? }
data Items is Json { items: List<Item> }

fn items_at(path: Str) -> List<Item> { json.decode<Items>(developer().get(path).body).items }

fn Model.check_lists(self, run: Run) {
  expect items_at("/withdrawals").map(item => item.run) == in_order(@withdrawn.keys())
  users = @plans.keys().filter(other => other != run and @was_built_from(other, run))
  expect items_at("{run.path()}/dependents").map(item => (item.run, item.is_pinned))
    == in_order(users).map(user => (user, some(@pins.has(user))))
  for branch in branches {
    for item in items_at("/branches/{branch}/runs") {
      expect item.is_blocked == @is_blocked(item.run)
    }
  }
}

fn Model.put_rule(edit self, pattern: Str, days: Int, sets: Int) {
  set_rule(pattern, days, sets)
  @rules[pattern] = Rule { pattern, keep_seconds: days * 86_400, keep_sets: sets }
}

fn Model.remove_rule(edit self, pattern: Str) {
  expected = if @rules.swap_remove(pattern) is none { 404 } else { 204 }
  expect manager().delete("/rules/{pattern}").status() == expected
}

fn Model.sweep(edit self) {
  @check_explanations()
  due = @files.filter(file => @is_due(file))
  expect run_sweep() == due.size
  for file in due {
    @expired[file] = @rule_of(file.run.branch) else panic("what's due has a rule")
  }
}

fn Model.check_set(self, reply: Reply, run: Run?) {
  match if run is some(known) { @sets.get(known) } else { none } {
    none => expect reply.status() == 404
    some(set) if set.any(file => @expired.has(file)) => expect reply.status() == 410
    some(set) => {
      expect reply.int_at("artifacts.size") == set.size
      for i, file in set { expect reply.text_at("artifacts.{i}.url") == file.path() }
      @check_blocked_by(reply, set[0].run)
    }
  }
}

data JobShown { attempt: Int?, status: Text }
data RunShown is Json { has_set: Bool, jobs: List<JobShown>, blocked_by: List<Run> }

fn Model.check_run(self, run: Run) {
  latest = developer().get("/branches/{run.branch}/latest")
  @check_set(latest, @latest(run.branch))
  if latest.status() == 200 and @latest(run.branch) is some(found) {
    expect latest.int_at("skipped_sets") == @newer_with_sets(found).size
  }

  @check_set(developer().get("{run.path()}/set"), run)
  jobs = @plans[run].jobs.map(job => JobShown {
    attempt: @last_attempt(run, job)?.number,
    status: @status(run, job),
  })

  expect json.decode<RunShown>(developer().get(run.path()).body)
    == RunShown { has_set: @sets.has(run), jobs, blocked_by: @blocked_by(run) }
}

fn pick<T: Copy>(edit rng: random.Rng, choices: [T]) -> T { choices[rng.below(choices.size)] }

// One of the things that a release manager can do. Each has the same result on a full disk.
fn Model.manage(edit self, edit rng: random.Rng, run: Run) {
  match rng.below(12) {
    0..=2 => @pin(run, note: "note {rng.below(9)}", allow_missing: rng.below(2) == 0)
    3..=4 => @unpin(pick(edit rng, @pins.keys() + [run]))
    5..=7 => @put_rule(pick(edit rng, patterns), days: 1 + rng.below(2), sets: rng.below(3))
    8 => @remove_rule(pick(edit rng, @rules.keys() + ["*"]))
    else => @sweep()
  }
}

// This comes on top of a step's other work, and leaves most runs unblocked most of the time.
fn Model.withdraw_or_reinstate(edit self, edit rng: random.Rng, run: Run) {
  if rng.below(4) > @withdrawn.size {
    @withdraw(run)
  } else {
    @reinstate(pick(edit rng, @withdrawn.keys() + [run]))
  }
}

// This too comes on top of a step's other work. It's mostly aimed at a planned job.
fn Model.copy_something(edit self, edit rng: random.Rng, file: File) {
  planned = pick(edit rng, @plans[file.run].jobs).attempt(file.run, file.attempt).file(file.name)
  source = pick(edit rng, @files + [file])
  target = pick(edit rng, [planned, planned, planned, file, pick(edit rng, @files + [file])])
  @copy_to(target, source)
}

fn Model.take_step(edit self, edit rng: random.Rng) {
  run = Run { branch: pick(edit rng, branches), number: rng.below(runs_per_branch) }
  attempt = pick(edit rng, [linux, mac, lint]).attempt(run, 1 + rng.below(3))
  file = attempt.file(pick(edit rng, file_names))
  if not @plans.has(run) {
    @upload(file)
    @add_input(run, @files.last() else file)
    @declare(run, pick(edit rng, job_lists))
  }

  match rng.below(32) {
    0..=4 => @rerun(edit rng, run)
    5 => @declare(run, pick(edit rng, job_lists))
    6..=7 => @upload(file)
    8..=9 => @report(attempt, pick(edit rng, ["running", "passed", "failed"]))
    10..=14 => @add_input(run, pick(edit rng, @files + [file]))
    15..=24 => @manage(edit rng, run)
    25..=26 => with_full_disk(() => @manage(edit rng, run))
    27..=30 => {
      days = pick(edit rng, [1, 1, 1, 2, -2])
      move_clock(day * days)
      @today += days
    }
    else => {
      kill()
      start([])
    }
  }

  match rng.below(20) {
    0..=3 => @withdraw_or_reinstate(edit rng, run)
    4 => with_full_disk(() => @withdraw_or_reinstate(edit rng, run))
    5..=8 => @copy_something(edit rng, file)
    else => {}
  }

  @check_run(run)
  @check_pin(run)
  @check_lists(run)
}

test "the server agrees with a plain model" (seed: u64) with scenarios {
  set_time_limit(120s)
  with_server(() => {
    var model = Model { began: Clock.now() }, rng = random.new(seed)
    for _ in 0..100 { model.take_step(edit rng) }
    model.check_explanations()
    for file in model.files {
      reply = developer().get(file.path())
      expect if model.expired.has(file) {
        reply.status() == 410
      } else {
        reply.body == model.contents[file].bytes
      }
    }
  })
}
