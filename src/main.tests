// Tests of the whole server: races, failures, and requests that are generated for every route.
import tasks
import server/access_test { Customer }
import server/request_search
import server/scenarios { Reply, day, move_clock }
import ./clients {
  add_input, app_label, app_path, attempt_path, builder, copy_file, declare_run, developer, finish,
  manager, pass_run, pin_run, put_file, race_sweep, run_sweep, set_rule, two_platforms, why,
  with_server,
}

with scenarios

// Runs 1 and 2 are due to expire, and 2 was built from 1.
fn set_up_due_runs() {
  set_rule("*", days: 1, sets: 0)
  for run in 1..=2 { pass_run(run) }
  expect add_input(2, app_label(1, "linux")).status() == 201
  move_clock(day * 2)
}

fn download_statuses() -> List<Int> { [1, 2].map(run => developer().get(app_path(run)).status()) }

test "a pin that races a sweep either protects everything, or is refused" {
  with_server(() => {
    set_up_due_runs()
    (pinned, _) = race_sweep(() => manager().put("/branches/main/runs/2/pin", `{}`).status())

    expect (pinned, download_statuses()) is (201, [200, 200]) | (409, [410, 410])
  })
}

test "a pinned run's input that races a sweep is either protected with its sources, or refused" {
  with_server(() => {
    set_up_due_runs()
    declare_run(3)
    pin_run(3)
    (added, _) = race_sweep(() => add_input(3, app_label(2, "linux")).status())
    expect (added, download_statuses()) is (201, [200, 200]) | (410, [410, 410])
  })
}

test "a pinned run's input that races a sweep of just its source either saves that, or is refused" {
  with_server(() => {
    set_up_due_runs()
    set_rule("*", days: 1, sets: 1)
    declare_run(3)
    pin_run(3)
    (added, _) = race_sweep(() => add_input(3, app_label(2, "linux")).status())
    expect (added, download_statuses()) is (201, [200, 200]) | (409, [410, 200])
    expect developer().get("/branches/main/runs/3/pin").int_at("missing_count") == 0
  })
}

test "a pin, an input and a sweep at once never leave a pin that lacks something" {
  with_server(() => {
    set_up_due_runs()
    set_rule("*", days: 1, sets: 1)
    declare_run(3)
    ((pinned, added), _) = race_sweep(
      () => tasks.all(
        () => manager().put("/branches/main/runs/3/pin", `{}`).status(),
        () => add_input(3, app_label(2, "linux")).status(),
      )
    )

    source = developer().get(app_path(1)).status()
    expect (pinned, added, source) is (201, 201, 200) | (201, 409, 410) | (409, 201, 410)
  })
}

test "an upload or a longer rule that races a sweep either saves the run's files, or comes after" {
  with_server(() => {
    set_up_due_runs()
    is_upload = each(true, false)
    _ = race_sweep(() => {
      if is_upload {
        expect put_file(app_path(1) + ".log", "late", "log").status() == 201
      } else {
        set_rule("main", days: 9, sets: 0)
      }
    })

    // Run 1's two files go together, and nothing is left due or kept for another reason.
    mac = attempt_path(1, "mac", 1) + "/files/app"
    expect why(app_path(1)) is "kept: recent" | "expired: " and why(mac) == why(app_path(1))
    if is_upload { expect why(app_path(1) + ".log") == "kept: recent" }
  })
}

test "two sweeps at once expire each artifact once" {
  with_server(() => {
    set_up_due_runs()
    expect simulate(only: [], () => tasks.map_index(2, _ => run_sweep())).sum() == 4
  })
}

test "whatever fails during a sweep, what's pinned is kept and the next sweep expires the rest" {
  with_server(() => {
    set_up_due_runs()
    pin_run(2)
    _ = simulate(() => manager().post("/sweep", ""))
    _ = run_sweep()
    expect [1, 2].all(run => developer().get(app_path(run)).body == "run {run} linux 1")
    expect developer().get(attempt_path(1, "mac", 1) + "/files/app").status() == 410
  })
}

fn send_build(platform: Str) -> (Reply, Reply) {
  attempt = attempt_path(1, platform, 1)
  (put_file("{attempt}/files/app", "for {platform}"), finish(attempt, "passed"))
}

test "whatever fails, an acknowledged upload is kept, and retries complete the set" {
  set_time_limit(120s)
  with_server(() => {
    declare_run(1)
    _ = send_build("mac")
    (uploaded, _) = simulate(() => send_build("linux"))
    if uploaded.end is :status(201) { expect developer().get(app_path(1)).body == "for linux" }

    (upload, report) = send_build("linux")
    expect upload.status() is 200 | 201 and report.status() is 200 | 201
    latest = developer().get("/branches/main/latest")
    expect developer().get(latest.text_at("artifacts.0.url")).body == "for linux"
  })
}

// Everyone with a token sees everything, so a "customer" is only a branch. This sends each route a
// request that works, for the generated ones to start from.
fn set_up_team(branch: Str) -> Customer {
  run = "/branches/{branch}/runs/1"
  expect builder().put(run, two_platforms).status() == 201
  for platform in ["linux", "mac"] {
    attempt = "{run}/jobs/build/{platform}/attempts/1"
    saved = put_file("{attempt}/files/app", "contents")
    expect builder().post("{run}/inputs", saved.json_at("label")).status() == 201
    expect copy_file("{attempt}/files/app.old", saved.json_at("label")).status() == 201
    expect finish(attempt, "passed").status() == 201
    for path in ["{attempt}/files/app", "{attempt}/files/app/why"] {
      expect developer().get(path).status() == 200
    }
  }

  expect finish("{run}/jobs/build/mac/attempts/2", "failed").status() == 201
  expect manager().put("{run}/pin", `{}`).status() == 201
  for path in ["{run}/pin", "{run}/dependents"] { expect developer().get(path).status() == 200 }
  set_rule(branch, days: 1, sets: 0)
  expect manager().post("/sweep", `{}`).status() == 200

  bad_run = "/branches/{branch}/runs/2"
  expect builder().put(bad_run, two_platforms).status() == 201
  expect manager().put("{bad_run}/withdrawal", `{"reason":"bad"}`).status() == 201

  managed = "/branches/:branch*/runs/:run/pin /branches/:branch*/runs/:run/withdrawal"
  Customer {
    people: [manager(), builder(), developer()],
    refused: [
      (developer(), "POST PUT DELETE /*"),
      (builder(), "POST PUT DELETE /rules/* /sweep {managed}"),
      (manager(), "POST PUT DELETE /branches/* except {managed}"),
    ],
  }
}

test "each route refuses the roles that it isn't for" {
  set_time_limit(5m)
  access_test.run(with_server, set_up_team, [:shared("/*")])
}

test "no sequence of requests breaks a rule" (seed: request_search.Seed) {
  request_search.run(with_server, seed, set_up_team)
}
