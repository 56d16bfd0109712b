import server/scenarios { day, move_clock }
import ../clients { manager, run_sweep, set_rule, with_server }
import ../scene_runs { main_run }

with scenarios

const main1 = main_run(1)
const main2 = main_run(2)
const main3 = main_run(3)

test "a run's inputs are recorded once each, and listed in pages" {
  with_server(() => {
    main1.pass()
    main2.declare()
    expect main2.take_app_of(main1).status() == 201
    expect main2.take_app_of(main1).status() == 200
    expect main2.take_input(main1.app("mac")).status() == 201

    first = main2.get("/inputs?limit=1")
    expect first.int_at("items.size") == 1 and first.json_at("items.0.label") == main1.app().label()
    second = main2.get("/inputs?from={first.text_at("next")}")
    expect second.int_at("items.size") == 1
      and second.json_at("items.0.label") == main1.app("mac").label()
  })
}

test "an input needs a declared run, an uploaded artifact and a build machine's token" {
  with_server(() => {
    main1.pass()
    expect main2.take_app_of(main1).status() == 404
    expect main2.get("/inputs").status() == 404
    main2.declare()
    expect main2.take_input(main1.app("bsd")).status() == 404
    expect manager().post("{main2.path()}/inputs", main1.app().label()).status() == 403
    expect main2.input_count() == 0
  })
}

test "a refused input counts all that's missing, and lists the first 100" {
  with_server(() => {
    set_rule("*", days: 1, sets: 1)
    main1.declare()
    main2.pass()
    for i in 0..101 {
      file = main1.file("app-{i}")
      expect file.upload("text").status() == 201 and main2.take_input(file).status() == 201
    }

    move_clock(day * 2)
    expect run_sweep() == 101
    main3.declare()
    expect main3.pin().status() == 201
    refused = main3.take_app_of(main2)
    expect refused.int_at("missing_count") == 101 and refused.int_at("missing.size") == 100
    expect refused.json_at("missing") == main2.pin().json_at("missing")
  })
}

test "an unknown or expired input is refused as that, even if its sources have expired too" {
  with_server(() => {
    set_rule("*", days: 1, sets: 0)
    for number in 1..=3 { main_run(number).pass() }
    expect main2.take_app_of(main1).status() == 201
    expect main3.pin().status() == 201
    move_clock(day * 2)
    expect run_sweep() == 4
    expect main3.take_input(main2.app("bsd")).status() == 404
    expect main3.take_app_of(main2).status() == 410
  })
}
