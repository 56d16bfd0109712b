import json
import server/scenarios { becomes_true, count_files_containing, day, kill, move_clock, start, wait }
import ../clients { builder, manager, run_sweep, set_rule, with_server, with_sweeps_every }
import ../scene_runs { latest_of, main_run }

with scenarios

const main1 = main_run(1)
const main2 = main_run(2)
const main3 = main_run(3)

test "a sweep deletes what's due, and remembers the rule that it went by" {
  with_server(() => {
    set_rule("ma*", days: 1, sets: 1)
    for number in 1..=2 { main_run(number).pass() }
    expect run_sweep() == 0 and count_files_containing(main1.app().origin()) == 1

    move_clock(day * 2)
    expect builder().post("/sweep", "").status() == 403
    expect run_sweep() == 2 and run_sweep() == 0
    expect becomes_true(1m, () => count_files_containing(main1.app().origin()) == 0)
    expect main2.app().is_intact()
    expect main1.app().download().status() == 410
    expect main1.get("/set").status() == 410
    expect main1.app().upload(main1.app().origin()).status() == 410

    expect manager().delete("/rules/ma*").status() == 204
    expect main1.app().why() == "expired: "
    explanation = main1.app().explanation()
    expect explanation.text_at("rule.pattern") == "ma*"
    expect explanation.text_at("artifact.expired_at").starts_with("2027-03-03")
  })
}

test "a sweep takes no body but an empty object" (sample: json.Sample, text: Text) {
  with_server(() => {
    set_rule("*", days: 1, sets: 0)
    main1.pass()
    move_clock(day * 2)
    for body in [json.encode(sample.tree()), text, "[]", "null", " ", `{}{}`, `{"a":null}`] {
      if body == "" or body.words().list().join("") == `{}` { continue }
      expect manager().post("/sweep", body).status() == 400
      expect builder().post("/sweep", body).status() == 403
    }

    expect manager().post("/sweep", each("", `{}`, "\{ }\n")).int_at("expired") == 2
  })
}

test "expiring a file leaves another artifact that has the same bytes" {
  with_server(() => {
    set_rule("*", days: 1, sets: 0)
    for number in 1..=2 {
      main_run(number).declare()
      expect main_run(number).app().upload("same bytes").status() == 201
    }

    // What a repeat sent is thrown away, and that mustn't take the first copy with it.
    expect main2.app().upload("same bytes").status() == 200
    expect main2.pin().status() == 201
    move_clock(day * 2)
    expect run_sweep() == 1
    expect becomes_true(1m, () => count_files_containing("same bytes") == 1)
    wait(day)
    expect main2.app().download().body == "same bytes"
  })
}

test "a sweep goes on from the middle of a run, past the files that it keeps" {
  with_server(() => {
    set_rule("*", days: 1, sets: 1)
    main1.pass()
    for i in 0..1_300 {
      expect main1.file("app{i}").copy_from(main1.app()).status() == 201
    }

    move_clock(day * 2)
    expect run_sweep() == 1_300 and main1.app().why() == "kept: newest_sets"
  })
}

test "all that a pinned run was built from is kept, until it's unpinned" {
  with_server(() => {
    set_rule("*", days: 1, sets: 0)
    for number in 1..=4 { main_run(number).pass() }
    expect main_run(4).pin().status() == 201
    for number in reverse 2..5 {
      expect main_run(number).take_app_of(main_run(number - 1)).status() == 201
    }

    move_clock(day * 2)
    expect run_sweep() == 3  // Nothing used the Mac builds of runs 1 to 3.
    for number in 1..=4 { expect main_run(number).app().download().status() == 200 }

    expect main_run(4).unpin().status() == 204
    expect run_sweep() == 5
  })
}

test "when the latest set expires, an older pinned one doesn't take its place" {
  with_server(() => {
    set_rule("*", days: 1, sets: 0)
    for number in 1..=2 { main_run(number).pass() }
    expect main1.pin().status() == 201
    move_clock(day * 2)
    expect run_sweep() == 2
    expect latest_of("main").status() == 410
  })
}

test "an earlier success that has expired has to be built again" {
  with_server(() => {
    set_rule("*", days: 1, sets: 1)
    main1.declare()
    main1.attempt().build("passed")
    move_clock(day * 2)
    expect run_sweep() == 1

    main1.attempt("mac", 2).build("passed")
    expect latest_of("main").status() == 404
    expect main1.job_status() == "missing_output"
    main1.attempt("linux", 3).build("passed")
    expect latest_of("main").int_at("artifacts.0.label.attempt") == 3
  })
}

test "an upload or a result after the clock is set back doesn't shorten a run's life" {
  with_server(() => {
    set_rule("*", days: 2, sets: 0)
    main1.declare()
    main1.attempt().build("passed")
    move_clock(day * -10)
    main1.attempt("mac").build("passed")
    kill()
    start([])
    expect run_sweep() == 0

    move_clock(day * 12 - 1m)
    expect run_sweep() == 0 and main1.app().why() == "kept: recent"
    move_clock(2m)
    expect run_sweep() == 2
  })
}

test "setting the clock back reprieves what was due, but not what has expired" {
  with_server(() => {
    set_rule("*", days: 1, sets: 1)
    for number in 1..=2 { main_run(number).pass() }
    move_clock(day * 2)
    expect run_sweep() == 2
    main3.pass()
    expect main2.app().why() == "due: "

    move_clock(day * -2)
    expect run_sweep() == 0 and main2.app().why() == "kept: recent"
    expect main1.app().why() == "expired: " and main1.app().download().status() == 410
  })
}

test "a sweep runs by itself every hour, and after a long stop" {
  with_sweeps_every("", () => {
    set_rule("*", days: 1, sets: 1)
    for number in 1..=2 { main_run(number).pass() }
    wait(day + 1h, jumps: 30)
    expect becomes_true(1m, () => main1.app().why() == "expired: ")

    main3.pass()
    expect main2.app().why() == "due: "
    kill()
    move_clock(3h)
    start([])
    expect becomes_true(1m, () => main2.app().why() == "expired: ")
    expect main3.app().why() == "kept: newest_sets recent"
  })
}

test "sweeps go on by themselves after a clock that was far ahead is put right" {
  with_sweeps_every("", () => {
    move_clock(day * 3650)
    wait(1m)
    move_clock(day * -3650)
    set_rule("*", days: 1, sets: 0)
    main1.pass()
    wait(day + 2h, jumps: 30)
    expect becomes_true(1m, () => main1.app().why() == "expired: ")
  })
}
