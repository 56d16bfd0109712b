import server/scenarios { anonymous, kill, start }
import ../clients {
  attempt_path, builder, declare_run, developer, finish, manager, put_file, two_platforms,
  with_server,
}

with scenarios

const run = "/branches/main/runs/1"

test "a run is declared once, and its plan survives a crash" {
  with_server(() => {
    expect builder().put(run, two_platforms).status() == 201
    kill()
    start([])
    expect builder().put(run, two_platforms).status() == 200
    expect builder().put(run, two_platforms.replace("mac", "bsd")).text_at("error")
      == "plan_differs"
  })
}

test "a branch's name may have slashes" {
  with_server(() => {
    declared = builder().put("/branches/release%2F1.0/runs/1", two_platforms)
    expect declared.text_at("run.branch") == "release/1.0"
    expect builder().put("/branches/a%20b/runs/1", two_platforms).status() == 404
  })
}

test "a flawed plan is refused" {
  with_server(() => {
    refused = builder().put(run, two_platforms.replace("mac", "linux"))
    expect refused.status() == 400 and refused.text_at("error") == "repeated_job"
  })
}

test "only a build machine declares a run" {
  with_server(() => {
    expect anonymous().put(run, two_platforms).status() == 401
    expect developer().put(run, two_platforms).status() == 403
    expect manager().put(run, two_platforms).status() == 403
  })
}

fn linux_status() -> Text { developer().get(run).text_at("jobs.0.status") }

test "a job's highest attempt decides its status, whichever ends last" {
  with_server(() => {
    declare_run(1)
    expect linux_status() == "waiting"
    expect put_file(attempt_path(1, "linux", 1) + "/files/app", "one").status() == 201
    expect linux_status() == "running"
    expect finish(attempt_path(1, "linux", 2), "failed").status() == 201
    expect finish(attempt_path(1, "linux", 1), "passed").status() == 201
    expect linux_status() == "failed"

    // Attempt 1's file doesn't stand in for the one that attempt 10 has yet to send.
    expect finish(attempt_path(1, "linux", 10), "passed").status() == 201
    expect linux_status() == "missing_output"
    expect put_file(attempt_path(1, "linux", 10) + "/files/app", "ten").status() == 201
    expect linux_status() == "passed" and developer().get(run).int_at("jobs.0.attempt") == 10
    expect developer().get(run).text_at("jobs.1.status") == "waiting"
  })
}

test "a result can be repeated, but not changed" {
  with_server(() => {
    attempt = attempt_path(1, "linux", 1)
    expect finish(attempt, "failed").status() == 404
    declare_run(1)
    expect finish(attempt, "running").status() == 201
    expect finish(attempt, "failed").status() == 201
    expect finish(attempt, "failed").status() == 200
    expect finish(attempt, "passed").text_at("error") == "attempt_ended"
    expect finish(attempt, "running").text_at("error") == "attempt_ended"
    expect developer().put(attempt, `{"outcome":"failed"}`).status() == 403
  })
}

test "a branch's runs are listed newest first, without other branches'" {
  with_server(() => {
    for number in [2, 10, 0] { declare_run(number) }
    for other in ["mai", "main2"] {
      expect builder().put("/branches/{other}/runs/5", two_platforms).status() == 201
    }

    first = developer().get("/branches/main/runs?limit=2")
    expect [0, 1].map(i => first.int_at("items.{i}.run.number")) == [10, 2]
    rest = developer().get("/branches/main/runs?from={first.text_at("next")}")
    expect rest.int_at("items.size") == 1 and rest.int_at("items.0.run.number") == 0
  })
}
