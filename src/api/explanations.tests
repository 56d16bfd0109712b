import server/scenarios { day, move_clock }
import ../clients {
  add_input, app_label, app_path, attempt_path, build, declare_run, developer, finish, pass_run,
  pin_run, put_file, set_rule, why, with_server,
}

with scenarios

test "without a rule, everything is kept" {
  with_server(() => {
    pass_run(1)
    set_rule("other", days: 1, sets: 0)
    move_clock(day * 1000)
    expect why(app_path(1)) == "kept: no_rule"
    expect developer().get(app_path(2) + "/why").status() == 404
  })
}

test "a run's artifacts age together, from its last activity" {
  with_server(() => {
    set_rule("*", days: 7, sets: 0)
    declare_run(1)
    build(1, "linux", 1, "passed")
    move_clock(day * 6)
    expect finish(attempt_path(1, "mac", 1), "failed").status() == 201
    move_clock(day * 7 - 1m)
    expect why(app_path(1)) == "kept: recent"
    expect developer()
      .get(app_path(1) + "/why")
      .text_at("reasons.0.until")
      .starts_with("2027-03-14T09:00")

    // A repeat isn't activity.
    expect finish(attempt_path(1, "mac", 1), "failed").status() == 200
    move_clock(2m)
    expect why(app_path(1)) == "due: "
  })
}

test "the newest sets are kept by run number, without their runs' other files" {
  with_server(() => {
    set_rule("main", days: 1, sets: 2)
    for run in [3, 2, 1] { pass_run(run) }
    log = attempt_path(3, "linux", 1) + "/files/log"
    expect put_file(log, "text", "log").status() == 201
    move_clock(day * 2)
    expect [3, 2, 1].map(run => why(app_path(run)))
      == ["kept: newest_sets", "kept: newest_sets", "due: "]

    listed = developer().get("/branches/main/runs/3/artifacts")
    expect listed.int_at("items.size") == 3
    expect listed.text_at("items.0.summary") == "It's in its branch's latest passing set."
    expect listed.text_at("items.1.artifact.url") == log
      and listed.text_at("items.1.status") == "due"
  })
}

test "an explanation gives every reason, and the chain from the pinned run" {
  with_server(() => {
    set_rule("*", days: 1, sets: 1)
    for run in 1..=3 { pass_run(run) }
    for run in 2..=3 {
      expect add_input(run, app_label(run - 1, "linux")).status() == 201
    }

    pin_run(3)
    expect why(app_path(3)) == "kept: pinned newest_sets recent"

    move_clock(day * 2)
    first = developer().get(app_path(1) + "/why")
    expect first.text_at("summary")
      == "The pinned run 3 of main was built from it, by way of run 2 of main."
    expect first.json_at("chain") == "[{app_label(2, "linux")},{app_label(1, "linux")}]"
    expect why(attempt_path(1, "mac", 1) + "/files/app") == "due: "
  })
}
