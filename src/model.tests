// Runs random histories on the server and on a plain model, which is written from the words of
// SPEC.md and NOTES.md, and calls none of the server's code.
import json
import random
import server/scenarios { day, kill, move_clock, start }
import ./clients {
  builder, developer, finish, manager, put_file, run_sweep, set_rule, two_platforms, with_server,
}

data Run { branch: Text, number: Int }
data Attempt { run: Run, platform: Text, number: Int }
data File { attempt: Attempt, name: Text }
data Rule { days: Int, sets: Int }

const platforms: List<Text> = ["linux", "mac"]
const branches: List<Text> = ["main", "main2"]
const runs_per_branch = 3

fn Run.path(self) -> Text { "/branches/{@branch}/runs/{@number}" }
fn Attempt.path(self) -> Text { "{@run.path()}/jobs/build/{@platform}/attempts/{@number}" }
fn File.path(self) -> Text { "{@attempt.path()}/files/{@name}" }

fn File.label(self) -> Text {
  json
    .object()
    .object(
      "run",
      json.object().put("branch", @attempt.run.branch).put("number", @attempt.run.number),
    )
    .put("job", "build")
    .put("platform", @attempt.platform)
    .put("attempt", @attempt.number)
    .put("name", @name)
    .finish()
}

type Model {
  today: Int = 0,
  files: List<File> = [],
  expired: List<File> = [],
  outcomes: Map<Attempt, Text> = Map(),
  active_on: Map<Run, Int> = Map(),
  sets: Map<Run, List<File>> = Map(),
  inputs: List<(Run, File)> = [],
  pins: List<Run> = [],
  rules: Map<Text, Rule> = Map(),
}

fn Model.note_activity(edit self, run: Run) {
  @active_on[run] = @today
  var set = List<File>()
  for platform in platforms {
    attempts =
      @outcomes.keys().filter(attempt => attempt.run == run and attempt.platform == platform)
    last = attempts.max_by(attempt => attempt.number) else return
    app = File { attempt: last, name: "app" }
    if @outcomes[last] != "passed" or not @files.has(app) or @expired.has(app) { return }
    set.push(app)
  }

  if not @sets.has(run) { @sets[run] = set }
}

// All that these runs made or were built from.
fn Model.covered_by(self, roots: [Run]) -> List<File> {
  var used = List<File>()
  for _ in @inputs {
    for (run, file) in @inputs {
      if roots.has(run) or used.any(other => other.attempt.run == run) { used.push_unique(file) }
    }
  }

  @files.filter(file => roots.has(file.attempt.run) or used.has(file))
}

fn Model.due(self) -> List<File> {
  protected = @covered_by(@pins)
  @files.filter(file => {
    run = file.attempt.run
    rule = @rules.get(run.branch) else @rules.get("ma*") else return false
    newer = @sets.keys().count(other => other.branch == run.branch and other.number > run.number)
    is_in_kept_set = newer < rule.sets and @sets.get(run) is some(set) and set.has(file)
    is_recent = @today < @active_on[run] + rule.days
    not (@expired.has(file) or protected.has(file) or is_in_kept_set or is_recent)
  })
}

fn Model.upload(edit self, file: File) {
  expected = if @expired.has(file) { 410 } else if @files.has(file) { 200 } else { 201 }
  expect put_file(file.path(), file.path()).status() == expected
  if expected != 201 { return }
  @files.push(file)
  if not @outcomes.has(file.attempt) { @outcomes[file.attempt] = "running" }
  @note_activity(file.attempt.run)
}

fn Model.report(edit self, attempt: Attempt, outcome: Str) {
  earlier = @outcomes.get(attempt) else "running"
  expected = if earlier == "running" { 201 } else if earlier == outcome { 200 } else { 409 }
  expect finish(attempt.path(), outcome).status() == expected
  if expected != 201 { return }
  @outcomes[attempt] = outcome
  @note_activity(attempt.run)
}

fn Model.add_input(edit self, run: Run, file: File) {
  expected = if @inputs.has((run, file)) { 200 } else if @expired.has(file) { 410 } else { 201 }
  expect builder().post("{run.path()}/inputs", file.label()).status() == expected
  if expected == 201 { @inputs.push((run, file)) }
}

fn Model.toggle_pin(edit self, run: Run) {
  if @pins.has(run) {
    expect manager().delete("{run.path()}/pin").status() == 204
    @pins.retain(other => other != run)
    return
  }

  pinned = manager().put("{run.path()}/pin", `{"allow_missing":true}`)
  expect pinned.int_at("missing_count") == @covered_by([run]).count(file => @expired.has(file))
  @pins.push(run)
}

fn Model.sweep(edit self) {
  due = @due()
  for file in @files {
    status = if @expired.has(file) { "expired" } else if due.has(file) { "due" } else { "kept" }
    expect developer().get("{file.path()}/why").text_at("status") == status
  }

  expect run_sweep() == due.size
  @expired.extend(due)
}

fn Model.check_latest(self, branch: Str) {
  reply = developer().get("/branches/{branch}/latest")
  newest = @sets.keys().filter(run => run.branch == branch).max_by(run => run.number)
  match newest.map(run => @sets[run]) {
    none => expect reply.status() == 404
    some(set) if set.any(file => @expired.has(file)) => expect reply.status() == 410
    some(set) => {
      expect reply.int_at("artifacts.size") == set.size
      for i, file in set { expect reply.text_at("artifacts.{i}.url") == file.path() }
    }
  }
}

fn Model.take_step(edit self, edit rng: random.Rng) {
  run = Run { branch: branches[rng.below(2)], number: rng.below(runs_per_branch) }
  attempt = Attempt { run, platform: platforms[rng.below(2)], number: 1 + rng.below(3) }
  match rng.below(20) {
    0..=5 => {
      @upload(File { attempt, name: "app" })
      @report(attempt, if rng.below(4) == 0 { "failed" } else { "passed" })
    }
    6..=7 => @upload(File { attempt, name: ["app", "log"][rng.below(2)] })
    8 => @report(attempt, "passed")
    9..=11 => if not @files.is_empty() { @add_input(run, @files[rng.below(@files.size)]) }
    12..=13 => @toggle_pin(if @pins.size >= 2 { @pins[0] } else { run })
    14 => {
      pattern: Text = if rng.below(2) == 0 { "ma*" } else { run.branch }
      rule = Rule { days: 1 + rng.below(2), sets: rng.below(3) }
      set_rule(pattern, rule.days, rule.sets)
      @rules[pattern] = rule
    }
    15..=16 => {
      move_clock(day)
      @today += 1
    }
    17..=18 => @sweep()
    else => {
      kill()
      start([])
    }
  }

  @check_latest(run.branch)
}

test "the server agrees with a plain model" (seed: u64) with scenarios {
  set_time_limit(120s)
  with_server(() => {
    for branch in branches {
      for number in 0..runs_per_branch {
        expect builder().put(Run { branch, number }.path(), two_platforms).status() == 201
      }
    }

    var model = Model {}, rng = random.new(seed)
    for _ in 0..100 { model.take_step(edit rng) }
    for file in model.files {
      reply = developer().get(file.path())
      expect if model.expired.has(file) { reply.status() == 410 } else { reply.body == file.path() }
    }
  })
}
