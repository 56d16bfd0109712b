import tasks
import server/scenarios
import ../clients {
  attempt_path, build, builder, declare_run, developer, finish, pass_run, put_file, two_platforms,
  with_server,
}

with scenarios

const latest = "/branches/main/latest"

// Downloads each file of a set.
fn contents(set_path: Str) -> List<Text> {
  set = developer().get(set_path)
  List.filled_by(
    set.int_at("artifacts.size"),
    i => developer().get(set.text_at("artifacts.{i}.url")).body,
  )
}

test "a rerun's new outputs are combined with the earlier successes" {
  with_server(() => {
    declare_run(1)
    build(1, "linux", 1, "passed")
    build(1, "mac", 1, "failed")
    expect developer().get(latest).status() == 404
    expect developer().get("/branches/main/runs/1/set").status() == 404
    expect not developer().get("/branches/main/runs/1").contains(`"has_set":true`)

    expect put_file(attempt_path(1, "mac", 2) + "/files/log", "extra", "log").status() == 201
    build(1, "mac", 2, "passed")
    expect contents(latest) == ["run 1 linux 1", "run 1 mac 2"]
    expect developer().get("/branches/main/runs/1").contains(`"has_set":true`)
  })
}

test "a rerun of jobs that had passed waits for each one that was reported as running" {
  with_server(() => {
    declare_run(1)
    build(1, "linux", 1, "passed")
    build(1, "mac", 1, "failed")
    for platform in ["linux", "mac"] {
      expect finish(attempt_path(1, platform, 2), "running").status() == 201
    }

    build(1, "mac", 2, "passed")
    expect developer().get(latest).status() == 404
    build(1, "linux", 2, "passed")
    expect contents(latest) == ["run 1 linux 2", "run 1 mac 2"]
  })
}

test "a rerun that wasn't reported in time doesn't get into the set" {
  with_server(() => {
    declare_run(1)
    build(1, "linux", 1, "passed")
    build(1, "mac", 1, "failed")
    for platform in ["mac", "linux"] { build(1, platform, 2, "passed") }
    expect contents(latest) == ["run 1 linux 1", "run 1 mac 2"]
  })
}

test "a job without outputs has to pass too, and adds nothing to the set" {
  with_server(() => {
    plan = two_platforms.replace(`"jobs":[`, `"jobs":[{"name":"lint","platform":"linux"},`)
    expect builder().put("/branches/main/runs/1", plan).status() == 201
    for platform in ["linux", "mac"] { build(1, platform, 1, "passed") }
    lint = "/branches/main/runs/1/jobs/lint/linux/attempts"
    expect put_file("{lint}/1/files/app", "from the lint").status() == 201
    expect finish("{lint}/1", "failed").status() == 201
    expect developer().get(latest).status() == 404
    expect finish("{lint}/2", "passed").status() == 201
    expect contents(latest) == ["run 1 linux 1", "run 1 mac 1"]
  })
}

test "two half-passing runs don't make a set" {
  with_server(() => {
    for run in 1..=2 { declare_run(run) }
    build(1, "linux", 1, "passed")
    build(2, "mac", 1, "passed")
    expect developer().get(latest).status() == 404
  })
}

test "a set is complete once its last file arrives, even after the result" {
  with_server(() => {
    declare_run(1)
    build(1, "linux", 1, "passed")
    expect finish(attempt_path(1, "mac", 1), "passed").status() == 201
    expect developer().get(latest).status() == 404
    expect put_file(attempt_path(1, "mac", 1) + "/files/app", "late").status() == 201
    expect contents(latest) == ["run 1 linux 1", "late"]
  })
}

test "a slow older run doesn't displace a newer one, and nor does a newer one that failed" {
  with_server(() => {
    pass_run(10)
    pass_run(9)
    declare_run(11)
    build(11, "linux", 1, "failed")
    expect developer().get(latest).int_at("run.number") == 10
    expect contents("/branches/main/runs/9/set") == ["run 9 linux 1", "run 9 mac 1"]
    expect developer().get("/branches/mai/latest").status() == 404
  })
}

test "later attempts neither change a set nor remove it" {
  with_server(() => {
    pass_run(1)
    build(1, "linux", 2, "passed")
    build(1, "mac", 2, "failed")
    expect contents(latest) == ["run 1 linux 1", "run 1 mac 1"]
  })
}

test "jobs of two runs that end together leave both complete, and the newer one latest" {
  with_server(() => {
    for run in 1..=2 { declare_run(run) }
    _ = simulate(
      only: [],
      () => tasks.map_index(4, i => build(1 + i / 2, ["linux", "mac"][i % 2], 1, "passed")),
    )
    expect contents(latest) == ["run 2 linux 1", "run 2 mac 1"]
    expect contents("/branches/main/runs/1/set") == ["run 1 linux 1", "run 1 mac 1"]
  })
}
