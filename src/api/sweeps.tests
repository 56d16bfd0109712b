import json
import server/scenarios { becomes_true, count_files_containing, day, kill, move_clock, start, wait }
import ../clients {
  add_input, app_label, app_path, build, builder, copy_file, declare_run, developer, manager,
  pass_run, pin_run, put_file, run_sweep, set_rule, why, with_server, with_sweeps_every,
}

with scenarios

test "a sweep deletes what's due, and remembers the rule that it went by" {
  with_server(() => {
    set_rule("ma*", days: 1, sets: 1)
    for run in 1..=2 { pass_run(run) }
    expect run_sweep() == 0 and count_files_containing("run 1 linux 1") == 1

    move_clock(day * 2)
    expect builder().post("/sweep", "").status() == 403
    expect run_sweep() == 2 and run_sweep() == 0
    expect becomes_true(1m, () => count_files_containing("run 1 linux 1") == 0)
    expect developer().get(app_path(2)).body == "run 2 linux 1"
    expect developer().get(app_path(1)).status() == 410
    expect developer().get("/branches/main/runs/1/set").status() == 410
    expect put_file(app_path(1), "run 1 linux 1").status() == 410

    expect manager().delete("/rules/ma*").status() == 204
    expect why(app_path(1)) == "expired: "
    explanation = developer().get(app_path(1) + "/why")
    expect explanation.text_at("rule.pattern") == "ma*"
    expect explanation.text_at("artifact.expired_at").starts_with("2027-03-03")
  })
}

test "a sweep takes no body but an empty object" (sample: json.Sample, text: Text) {
  with_server(() => {
    set_rule("*", days: 1, sets: 0)
    pass_run(1)
    move_clock(day * 2)
    for body in [json.encode(sample.tree()), text, "[]", "null", " ", `{}{}`, `{"a":null}`] {
      if body == "" or body.words().list().join("") == `{}` { continue }
      expect manager().post("/sweep", body).status() == 400
      expect builder().post("/sweep", body).status() == 403
    }

    expect manager().post("/sweep", each("", `{}`, "\{ }\n")).int_at("expired") == 2
  })
}

test "expiring a file leaves another artifact that has the same bytes" {
  with_server(() => {
    set_rule("*", days: 1, sets: 0)
    for run in 1..=2 {
      declare_run(run)
      expect put_file(app_path(run), "same bytes").status() == 201
    }

    // What a repeat sent is thrown away, and that mustn't take the first copy with it.
    expect put_file(app_path(2), "same bytes").status() == 200
    pin_run(2)
    move_clock(day * 2)
    expect run_sweep() == 1
    expect becomes_true(1m, () => count_files_containing("same bytes") == 1)
    wait(day)
    expect developer().get(app_path(2)).body == "same bytes"
  })
}

test "a sweep goes on from the middle of a run, past the files that it keeps" {
  with_server(() => {
    set_rule("*", days: 1, sets: 1)
    pass_run(1)
    for i in 0..1_300 {
      expect copy_file("{app_path(1)}{i}", app_label(1, "linux")).status() == 201
    }

    move_clock(day * 2)
    expect run_sweep() == 1_300 and why(app_path(1)) == "kept: newest_sets"
  })
}

test "all that a pinned run was built from is kept, until it's unpinned" {
  with_server(() => {
    set_rule("*", days: 1, sets: 0)
    for run in 1..=4 { pass_run(run) }
    pin_run(4)
    for run in reverse 2..5 {
      expect add_input(run, app_label(run - 1, "linux")).status() == 201
    }

    move_clock(day * 2)
    expect run_sweep() == 3  // Nothing used the Mac builds of runs 1 to 3.
    for run in 1..=4 { expect developer().get(app_path(run)).status() == 200 }

    expect manager().delete("/branches/main/runs/4/pin").status() == 204
    expect run_sweep() == 5
  })
}

test "when the latest set expires, an older pinned one doesn't take its place" {
  with_server(() => {
    set_rule("*", days: 1, sets: 0)
    for run in 1..=2 { pass_run(run) }
    pin_run(1)
    move_clock(day * 2)
    expect run_sweep() == 2
    expect developer().get("/branches/main/latest").status() == 410
  })
}

test "an earlier success that has expired has to be built again" {
  with_server(() => {
    set_rule("*", days: 1, sets: 1)
    declare_run(1)
    build(1, "linux", 1, "passed")
    move_clock(day * 2)
    expect run_sweep() == 1

    build(1, "mac", 2, "passed")
    expect developer().get("/branches/main/latest").status() == 404
    expect developer().get("/branches/main/runs/1").text_at("jobs.0.status") == "missing_output"
    build(1, "linux", 3, "passed")
    expect developer().get("/branches/main/latest").int_at("artifacts.0.label.attempt") == 3
  })
}

test "an upload or a result after the clock is set back doesn't shorten a run's life" {
  with_server(() => {
    set_rule("*", days: 2, sets: 0)
    declare_run(1)
    build(1, "linux", 1, "passed")
    move_clock(day * -10)
    build(1, "mac", 1, "passed")
    kill()
    start([])
    expect run_sweep() == 0

    move_clock(day * 12 - 1m)
    expect run_sweep() == 0 and why(app_path(1)) == "kept: recent"
    move_clock(2m)
    expect run_sweep() == 2
  })
}

test "setting the clock back reprieves what was due, but not what has expired" {
  with_server(() => {
    set_rule("*", days: 1, sets: 1)
    for run in 1..=2 { pass_run(run) }
    move_clock(day * 2)
    expect run_sweep() == 2
    pass_run(3)
    expect why(app_path(2)) == "due: "

    move_clock(day * -2)
    expect run_sweep() == 0 and why(app_path(2)) == "kept: recent"
    expect why(app_path(1)) == "expired: " and developer().get(app_path(1)).status() == 410
  })
}

test "a sweep runs by itself every hour, and after a long stop" {
  with_sweeps_every("", () => {
    set_rule("*", days: 1, sets: 1)
    for run in 1..=2 { pass_run(run) }
    wait(day + 1h, jumps: 30)
    expect becomes_true(1m, () => why(app_path(1)) == "expired: ")

    pass_run(3)
    expect why(app_path(2)) == "due: "
    kill()
    move_clock(3h)
    start([])
    expect becomes_true(1m, () => why(app_path(2)) == "expired: ")
    expect why(app_path(3)) == "kept: newest_sets recent"
  })
}

test "sweeps go on by themselves after a clock that was far ahead is put right" {
  with_sweeps_every("", () => {
    move_clock(day * 3650)
    wait(1m)
    move_clock(day * -3650)
    set_rule("*", days: 1, sets: 0)
    pass_run(1)
    wait(day + 2h, jumps: 30)
    expect becomes_true(1m, () => why(app_path(1)) == "expired: ")
  })
}
