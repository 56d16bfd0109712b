import server/scenarios
import ./clients { with_server }
import ./scene_runs { Run, refusal }

test "when memory is short, what's new from a build is refused, and a repeat isn't" with scenarios {
  with_server(() => {
    (lib1, lib2, app1) = (Run("lib", 1), Run("lib", 2), Run("app", 1))
    for run in [lib1, lib2] { run.pass() }
    app1.declare()
    expect app1.copy_app_of(lib1).status() == 201
    runtime.simulate_memory_shortage(true)

    refused = [
      Run("main", 1).send_plan(),
      app1.file("app.log").upload("text", "log"),
      app1.take_app_of(lib2),
      app1.attempt().report("passed"),
    ]

    expect refused.all(reply => refusal(reply) == "507 memory")
    repeats = [app1.copy_app_of(lib1), app1.take_app_of(lib1), lib1.attempt().report("passed")]
    expect repeats.all(reply => reply.status() == 200)
  })
}
