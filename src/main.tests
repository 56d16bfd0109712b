// Tests of the whole server: races, failures, and requests that are generated for every route.
import tasks
import server/access_test { Customer }
import server/request_search
import server/scenarios { Reply, day, move_clock }
import ./clients { builder, developer, manager, race_sweep, run_sweep, set_rule, with_server }
import ./scene_runs { Run, latest_of, main_run }

with scenarios

const main1 = main_run(1)
const main2 = main_run(2)
const main3 = main_run(3)

// Runs 1 and 2 are due to expire, and 2 was built from 1.
fn set_up_due_runs() {
  set_rule("*", days: 1, sets: 0)
  for number in 1..=2 { main_run(number).pass() }
  expect main2.take_app_of(main1).status() == 201
  move_clock(day * 2)
}

fn download_statuses() -> List<Int> {
  [1, 2].map(number => main_run(number).app().download().status())
}

test "a pin that races a sweep either protects everything, or is refused" {
  with_server(() => {
    set_up_due_runs()
    (pinned, _) = race_sweep(() => main2.pin().status())

    expect (pinned, download_statuses()) is (201, [200, 200]) | (409, [410, 410])
  })
}

test "a pinned run's input that races a sweep is either protected with its sources, or refused" {
  with_server(() => {
    set_up_due_runs()
    main3.declare()
    expect main3.pin().status() == 201
    (added, _) = race_sweep(() => main3.take_app_of(main2).status())
    expect (added, download_statuses()) is (201, [200, 200]) | (410, [410, 410])
  })
}

test "a pinned run's input that races a sweep of just its source either saves that, or is refused" {
  with_server(() => {
    set_up_due_runs()
    set_rule("*", days: 1, sets: 1)
    main3.declare()
    expect main3.pin().status() == 201
    (added, _) = race_sweep(() => main3.take_app_of(main2).status())
    expect (added, download_statuses()) is (201, [200, 200]) | (409, [410, 200])
    expect main3.get("/pin").int_at("missing_count") == 0
  })
}

test "a pin, an input and a sweep at once never leave a pin that lacks something" {
  with_server(() => {
    set_up_due_runs()
    set_rule("*", days: 1, sets: 1)
    main3.declare()
    ((pinned, added), _) = race_sweep(
      () => tasks.all(() => main3.pin().status(), () => main3.take_app_of(main2).status())
    )

    source = main1.app().download().status()
    expect (pinned, added, source) is (201, 201, 200) | (201, 409, 410) | (409, 201, 410)
  })
}

test "an upload or a longer rule that races a sweep either saves the run's files, or comes after" {
  with_server(() => {
    set_up_due_runs()
    is_upload = each(true, false)
    _ = race_sweep(() => {
      if is_upload {
        expect main1.file("app.log").upload("late", "log").status() == 201
      } else {
        set_rule("main", days: 9, sets: 0)
      }
    })

    // Run 1's two files go together, and nothing is left due or kept for another reason.
    mac = main1.app("mac")
    expect main1.app().why() is "kept: recent" | "expired: " and mac.why() == main1.app().why()
    if is_upload { expect main1.file("app.log").why() == "kept: recent" }
  })
}

test "two sweeps at once expire each artifact once" {
  with_server(() => {
    set_up_due_runs()
    expect simulate(only: [], () => tasks.map_index(2, _ => run_sweep())).sum() == 4
  })
}

test "whatever fails during a sweep, what's pinned is kept and the next sweep expires the rest" {
  with_server(() => {
    set_up_due_runs()
    expect main2.pin().status() == 201
    _ = simulate(() => manager().post("/sweep", ""))
    _ = run_sweep()
    expect [1, 2].all(number => main_run(number).app().is_intact())
    expect main1.app("mac").download().status() == 410
  })
}

fn send_build(platform: Str) -> (Reply, Reply) {
  (main1.app(platform).upload("for {platform}"), main1.attempt(platform).report("passed"))
}

test "whatever fails, an acknowledged upload is kept, and retries complete the set" {
  set_time_limit(120s)
  with_server(() => {
    main1.declare()
    _ = send_build("mac")
    (uploaded, _) = simulate(() => send_build("linux"))
    if uploaded.end is :status(201) { expect main1.app().download().body == "for linux" }

    (upload, report) = send_build("linux")
    expect upload.status() is 200 | 201 and report.status() is 200 | 201
    latest = latest_of("main")
    expect developer().get(latest.text_at("artifacts.0.url")).body == "for linux"
  })
}

// Everyone with a token sees everything, so a "customer" is only a branch. This sends each route a
// request that works, for the generated ones to start from.
fn set_up_team(branch: Str) -> Customer {
  run = Run(branch, 1, main1.jobs)
  run.declare()
  for platform in ["linux", "mac"] {
    (attempt, app) = (run.attempt(platform), run.app(platform))
    expect app.upload("contents").status() == 201 and run.take_input(app).status() == 201
    expect attempt.file("app.old").copy_from(app).status() == 201
    expect attempt.report("passed").status() == 201
    expect app.download().status() == 200 and app.explanation().status() == 200
  }

  expect run.attempt("mac", 2).report("failed").status() == 201
  expect run.pin().status() == 201
  for part in ["/pin", "/dependents"] { expect run.get(part).status() == 200 }
  set_rule(branch, days: 1, sets: 0)
  expect manager().post("/sweep", `{}`).status() == 200

  bad_run = Run { ..run, number: 2 }
  bad_run.declare()
  expect bad_run.withdraw().status() == 201

  managed = "/branches/:branch*/runs/:run/pin /branches/:branch*/runs/:run/withdrawal"
  Customer {
    people: [manager(), builder(), developer()],
    refused: [
      (developer(), "POST PUT DELETE /*"),
      (builder(), "POST PUT DELETE /rules/* /sweep {managed}"),
      (manager(), "POST PUT DELETE /branches/* except {managed}"),
    ],
  }
}

test "each route refuses the roles that it isn't for" {
  set_time_limit(5m)
  access_test.run(with_server, set_up_team, [:shared("/*")])
}

test "no sequence of requests breaks a rule" (seed: request_search.Seed) {
  request_search.run(with_server, seed, set_up_team)
}
