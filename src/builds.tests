import runtime
import server/attachments { fake_file }
import ./expiry { expire_due }
import ./labels { Name }
import ./samples { app, file, job, keep_one_second, plan, run }
import ./state { Pin }

test "a run may store 100,000 files, counting its copies and not what has expired" {
  set_time_limit(120s)
  var state = State {}
  for number in 1..=2 { _ = declare(edit state, run(number), plan) }
  (full, now) = (run(1), Moment.epoch())
  _ = add_artifact(edit state, app(1), :package, fake_file("app"), now)
  for index in 1..100_000 {
    _ = copy_artifact(edit state, file(1, "{index}"), app(1), now)
  }

  _ = copy_artifact(edit state, app(2), app(1), now)
  check_file_count(state, full)

  _ = copy_artifact(edit state, file(1, "100000"), app(2), now)
  expect check_file_count(state, full) fails error.Error { status: 507, .. }
  check_file_count(state, run(2))

  state.retention.insert("*", keep_one_second)
  expect expire_due(edit state, [app(1)], now + 1h) == 1
  check_file_count(state, full)
}

type Step = declare | upload | copy_part | take_input | report

// `allow_missing` is none if the release isn't pinned. No run uses another's log.
data History { allow_missing: Bool?, keeps_logs: Bool }

// The work that a step of a release takes, after this many nightlies that each copied from the
// last.
fn work_of(step: Step, history: History, nightlies: Size) -> Int {
  var state = State {}
  (release, now) = (job(nightlies + 1), Moment.epoch())
  for number in 0..=release.run.number { _ = declare(edit state, run(number), plan) }
  parts: List<Name> = ["app", "docs"]
  for name in parts {
    _ = add_artifact(edit state, file(0, name), :package, fake_file("part"), now)
    for number in 1..=nightlies {
      _ = copy_artifact(edit state, file(number, name), file(number - 1, name), now)
    }
  }

  logs = List.filled_by(nightlies, number => file(number, "log"))
  for log in logs {
    _ = add_artifact(edit state, log, :log, fake_file("log"), now)
  }

  state.retention.insert("*", keep_one_second)
  if not history.keeps_logs { expect expire_due(edit state, logs, now + 1h) == nightlies }

  if history.allow_missing is some(allow_missing) {
    pin = Pin { by: "rita", at: now, note: "", allow_missing }
    state.pins.insert(release.run, pin)
  }

  (target, source) = (release.label(1, "app"), app(nightlies))
  began = steps_so_far()
  news = match step {
    :declare => declare(edit state, run(nightlies + 2), plan)
    :upload => add_artifact(edit state, target, :package, fake_file("app"), now)
    :copy_part => copy_artifact(edit state, target, source, now)
    :take_input => add_input(edit state, release.run, source, now)
    :report => report(edit state, release, 1, :passed, now)
  }

  expect news is :first
  steps_so_far() - began
}

fn steps_so_far() -> Int {
  runtime.read(:test_steps) else panic("a test's steps are counted")
}

// Other writers wait for each of these, and a release has thousands.
test "a build's step takes about as much work after many nightlies as after few" {
  history = History {
    allow_missing: each(none, some(false), some(true)),
    keeps_logs: each(true, false),
  }

  step = each(Step.all)
  expect work_of(step, history, 200) < 3 * work_of(step, history, 10)
}
