import server/scenarios { day, move_clock }
import ../clients { set_rule, with_server }
import ../scene_runs { main_run }

with scenarios

const main1 = main_run(1)
const main2 = main_run(2)
const main3 = main_run(3)

test "without a rule, everything is kept" {
  with_server(() => {
    main1.pass()
    set_rule("other", days: 1, sets: 0)
    move_clock(day * 1000)
    expect main1.app().why() == "kept: no_rule"
    expect main2.app().explanation().status() == 404
  })
}

test "a run's artifacts age together, from its last activity" {
  with_server(() => {
    set_rule("*", days: 7, sets: 0)
    main1.declare()
    main1.attempt().build("passed")
    move_clock(day * 6)
    expect main1.attempt("mac").report("failed").status() == 201
    move_clock(day * 7 - 1m)
    expect main1.app().why() == "kept: recent"
    expect main1.app().explanation().text_at("reasons.0.until").starts_with("2027-03-14T09:00")

    // A repeat isn't activity.
    expect main1.attempt("mac").report("failed").status() == 200
    move_clock(2m)
    expect main1.app().why() == "due: "
  })
}

test "the newest sets are kept by run number, without their runs' other files" {
  with_server(() => {
    set_rule("main", days: 1, sets: 2)
    for number in [3, 2, 1] { main_run(number).pass() }
    log = main3.file("log")
    expect log.upload("text", "log").status() == 201
    move_clock(day * 2)
    expect [3, 2, 1].map(number => main_run(number).app().why())
      == ["kept: newest_sets", "kept: newest_sets", "due: "]

    listed = main3.get("/artifacts")
    expect listed.int_at("items.size") == 3
    expect listed.text_at("items.0.summary") == "It's in its branch's latest passing set."
    expect listed.text_at("items.1.artifact.url") == log.path()
      and listed.text_at("items.1.status") == "due"
  })
}

test "an explanation gives every reason, and the chain from the pinned run" {
  with_server(() => {
    set_rule("*", days: 1, sets: 1)
    for number in 1..=3 { main_run(number).pass() }
    for number in 2..=3 {
      expect main_run(number).take_app_of(main_run(number - 1)).status() == 201
    }

    expect main3.pin().status() == 201
    expect main3.app().why() == "kept: pinned newest_sets recent"

    move_clock(day * 2)
    first = main1.app().explanation()
    expect first.text_at("summary")
      == "The pinned run 3 of main was built from it, by way of run 2 of main."
    expect first.json_at("chain") == "[{main2.app().label()},{main1.app().label()}]"
    expect main1.app("mac").why() == "due: "
  })
}
