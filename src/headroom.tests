import server/scenarios
import ./clients { builder, finish, put_file, two_platforms, with_server }
import ./one_job { Run }

test "when memory is short, what's new from a build is refused, and a repeat isn't" with scenarios {
  with_server(() => {
    (lib1, lib2, app1) = (Run("lib", 1), Run("lib", 2), Run("app", 1))
    for run in [lib1, lib2] { run.pass() }
    app1.declare()
    expect app1.copy_app_of(lib1).status() == 201
    runtime.simulate_memory_shortage(true)

    refused = [
      builder().put("/branches/main/runs/1", two_platforms),
      put_file("{app1.app()}.log", "text", "log"),
      app1.take_app_of(lib2),
      finish(app1.attempt(), "passed"),
    ]

    expect refused.all(reply => reply.status() == 507 and reply.text_at("error") == "memory")
    repeats = [app1.copy_app_of(lib1), app1.take_app_of(lib1), finish(lib1.attempt(), "passed")]
    expect repeats.all(reply => reply.status() == 200)
  })
}
