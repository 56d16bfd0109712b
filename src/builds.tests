import runtime
import server/attachments { fake_file }
import ./branch_rules { Retention }
import ./plans { Job }
import ./state { Pin }
import ./expiry { expire_due }

fn job(number: Size) -> JobId {
  JobId { run: RunId { branch: "main", number }, name: "build", platform: "linux" }
}

fn file(number: Size, index: Int) -> Label { job(number).label(1, "{index}") }

test "a run may store 100,000 files, counting its copies and not what has expired" {
  set_time_limit(120s)
  var state = State {}
  plan = Plan { commit: "abc", jobs: [Job { name: "build", platform: "linux", outputs: ["0"] }] }
  for number in 1..=2 { _ = declare(edit state, job(number).run, plan) }
  (full, now) = (job(1).run, Moment.epoch())
  _ = add_artifact(edit state, file(1, 0), :package, fake_file("app"), now)
  for index in 1..100_000 {
    _ = copy_artifact(edit state, file(1, index), file(1, 0), now)
  }

  _ = copy_artifact(edit state, file(2, 0), file(1, 0), now)
  check_file_count(state, full)

  _ = copy_artifact(edit state, file(1, 100_000), file(2, 0), now)
  expect check_file_count(state, full) fails error.Error { status: 507, .. }
  check_file_count(state, job(2).run)

  state.retention.insert("*", Retention { keep_seconds: 1, keep_sets: 0 })
  expect expire_due(edit state, [file(1, 0)], now + 1h) == 1
  check_file_count(state, full)
}

type Step = declare | upload | copy_part | take_input | report

// `allow_missing` is none if the release isn't pinned. No run uses another's log.
data History { allow_missing: Bool?, keeps_logs: Bool }

// The work that a step of a release takes, after this many nightlies that each copied from the
// last.
fn work_of(step: Step, history: History, nightlies: Size) -> Int {
  var state = State {}
  plan = Plan { commit: "abc", jobs: [Job { name: "build", platform: "linux", outputs: ["0"] }] }
  (release, now) = (job(nightlies + 1), Moment.epoch())
  for number in 0..=release.run.number { _ = declare(edit state, job(number).run, plan) }
  for index in 0..2 {
    _ = add_artifact(edit state, file(0, index), :package, fake_file("part"), now)
    for number in 1..=nightlies {
      _ = copy_artifact(edit state, file(number, index), file(number - 1, index), now)
    }
  }

  logs = List.filled_by(nightlies, number => job(number).label(1, "log"))
  for log in logs {
    _ = add_artifact(edit state, log, :log, fake_file("log"), now)
  }

  state.retention.insert("*", Retention { keep_seconds: 1, keep_sets: 0 })
  if not history.keeps_logs { expect expire_due(edit state, logs, now + 1h) == nightlies }

  if history.allow_missing is some(allow_missing) {
    pin = Pin { by: "rita", at: now, note: "", allow_missing }
    state.pins.insert(release.run, pin)
  }

  (target, source) = (release.label(1, "0"), file(nightlies, 0))
  began = steps_so_far()
  news = match step {
    :declare => declare(edit state, job(nightlies + 2).run, plan)
    :upload => add_artifact(edit state, target, :package, fake_file("app"), now)
    :copy_part => copy_artifact(edit state, target, source, now)
    :take_input => add_input(edit state, release.run, source, now)
    :report => report(edit state, release, 1, :passed, now)
  }

  expect news is :first
  steps_so_far() - began
}

fn steps_so_far() -> Int {
  runtime.read(:test_steps) else panic("a test's steps are counted")
}

// Other writers wait for each of these, and a release has thousands.
test "a build's step takes about as much work after many nightlies as after few" {
  history = History {
    allow_missing: each(none, some(false), some(true)),
    keeps_logs: each(true, false),
  }

  step = each(Step.all)
  expect work_of(step, history, 200) < 3 * work_of(step, history, 10)
}
