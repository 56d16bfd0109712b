import server/scenarios { day, move_clock }
import ../clients {
  add_input, app_label, app_path, declare_run, developer, manager, pass_run, pin_run, put_file,
  run_sweep, set_rule, with_server,
}

with scenarios

const inputs = "/branches/main/runs/2/inputs"

test "a run's inputs are recorded once each, and listed in pages" {
  with_server(() => {
    pass_run(1)
    declare_run(2)
    expect add_input(2, app_label(1, "linux")).status() == 201
    expect add_input(2, app_label(1, "linux")).status() == 200
    expect add_input(2, app_label(1, "mac")).status() == 201

    first = developer().get("{inputs}?limit=1")
    expect first.int_at("items.size") == 1
      and first.json_at("items.0.label") == app_label(1, "linux")
    second = developer().get("{inputs}?from={first.text_at("next")}")
    expect second.int_at("items.size") == 1
      and second.json_at("items.0.label") == app_label(1, "mac")
  })
}

test "an input needs a declared run, an uploaded artifact and a build machine's token" {
  with_server(() => {
    pass_run(1)
    expect add_input(2, app_label(1, "linux")).status() == 404
    expect developer().get(inputs).status() == 404
    declare_run(2)
    expect add_input(2, app_label(1, "bsd")).status() == 404
    expect manager().post(inputs, app_label(1, "linux")).status() == 403
    expect developer().get(inputs).int_at("items.size") == 0
  })
}

test "a refused input counts all that's missing, and lists the first 100" {
  with_server(() => {
    set_rule("*", days: 1, sets: 1)
    declare_run(1)
    pass_run(2)
    for i in 0..101 {
      expect add_input(2, put_file("{app_path(1)}-{i}", "text").json_at("label")).status() == 201
    }

    move_clock(day * 2)
    expect run_sweep() == 101
    declare_run(3)
    pin_run(3)
    refused = add_input(3, app_label(2, "linux"))
    expect refused.int_at("missing_count") == 101 and refused.int_at("missing.size") == 100
    expect refused.json_at("missing")
      == manager().put("/branches/main/runs/2/pin", `{}`).json_at("missing")
  })
}

test "an unknown or expired input is refused as that, even if its sources have expired too" {
  with_server(() => {
    set_rule("*", days: 1, sets: 0)
    for run in 1..=3 { pass_run(run) }
    expect add_input(2, app_label(1, "linux")).status() == 201
    pin_run(3)
    move_clock(day * 2)
    expect run_sweep() == 4
    expect add_input(3, app_label(2, "bsd")).status() == 404
    expect add_input(3, app_label(2, "linux")).status() == 410
  })
}
