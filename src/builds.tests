import server/attachments { fake_file }
import ./branch_rules { Retention }
import ./plans { Job }
import ./sweep

fn job(number: Size) -> JobId {
  JobId { run: RunId { branch: "main", number }, name: "build", platform: "linux" }
}

fn file(number: Size, index: Int) -> Label { job(number).label(1, "{index}") }

test "a run may store 100,000 files, counting its copies and not what has expired" {
  set_time_limit(120s)
  var state = State {}
  plan = Plan { commit: "abc", jobs: [Job { name: "build", platform: "linux", outputs: ["0"] }] }
  for number in 1..=2 { _ = declare(edit state, job(number).run, plan) }
  (full, now) = (job(1).run, Moment.epoch())
  _ = add_artifact(edit state, file(1, 0), :package, fake_file("app"), now)
  for index in 1..100_000 {
    _ = copy_artifact(edit state, file(1, index), file(1, 0), now)
  }

  _ = copy_artifact(edit state, file(2, 0), file(1, 0), now)
  check_file_count(state, full)

  _ = copy_artifact(edit state, file(1, 100_000), file(2, 0), now)
  expect check_file_count(state, full) fails error.Error { status: 507, .. }
  check_file_count(state, job(2).run)

  state.retention.insert("*", Retention { keep_seconds: 1, keep_sets: 0 })
  expect sweep.expire_due(edit state, [file(1, 0)], now + 1h) == 1
  check_file_count(state, full)
}
