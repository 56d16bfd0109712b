import server/scenarios
import ../clients { add_input, app_label, declare_run, developer, manager, pass_run, with_server }

with scenarios

const inputs = "/branches/main/runs/2/inputs"

test "a run's inputs are recorded once each, and listed in pages" {
  with_server(() => {
    pass_run(1)
    declare_run(2)
    expect add_input(2, app_label(1, "linux")).status() == 201
    expect add_input(2, app_label(1, "linux")).status() == 200
    expect add_input(2, app_label(1, "mac")).status() == 201

    first = developer().get("{inputs}?limit=1")
    expect first.int_at("items.size") == 1
      and first.json_at("items.0.label") == app_label(1, "linux")
    second = developer().get("{inputs}?from={first.text_at("next")}")
    expect second.int_at("items.size") == 1
      and second.json_at("items.0.label") == app_label(1, "mac")
  })
}

test "an input needs a declared run, an uploaded artifact and a build machine's token" {
  with_server(() => {
    pass_run(1)
    expect add_input(2, app_label(1, "linux")).status() == 404
    expect developer().get(inputs).status() == 404
    declare_run(2)
    expect add_input(2, app_label(1, "bsd")).status() == 404
    expect manager().post(inputs, app_label(1, "linux")).status() == 403
    expect developer().get(inputs).int_at("items.size") == 0
  })
}
