import server/scenarios { anonymous, kill, start }
import ../clients { builder, developer, manager, two_platforms, with_server }

with scenarios

const run = "/branches/main/runs/1"

test "a run is declared once, and its plan survives a crash" {
  with_server(() => {
    expect builder().put(run, two_platforms).status() == 201
    kill()
    start([])
    expect builder().put(run, two_platforms).status() == 200
    expect builder().put(run, two_platforms.replace("mac", "bsd")).text_at("error")
      == "plan_differs"
  })
}

test "a branch's name may have slashes" {
  with_server(() => {
    declared = builder().put("/branches/release%2F1.0/runs/1", two_platforms)
    expect declared.text_at("branch") == "release/1.0"
    expect builder().put("/branches/a%20b/runs/1", two_platforms).status() == 404
  })
}

test "a flawed plan is refused" {
  with_server(() => {
    refused = builder().put(run, two_platforms.replace("mac", "linux"))
    expect refused.status() == 400 and refused.text_at("error") == "repeated_job"
  })
}

test "only a build machine declares a run" {
  with_server(() => {
    expect anonymous().put(run, two_platforms).status() == 401
    expect developer().put(run, two_platforms).status() == 403
    expect manager().put(run, two_platforms).status() == 403
  })
}
