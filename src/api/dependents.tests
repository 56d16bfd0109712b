import server/scenarios { anonymous, kill, start }
import ../clients { builder, developer, manager, with_server }
import ../scene_runs { Run, listed_runs }

with scenarios

const lib1 = Run("lib", 1)

test "dependents come once each, by branch and then number, however they were reached" {
  with_server(() => {
    (web2, web10, app7, web_x) = (Run("web", 2), Run("web", 10), Run("app", 7), Run("web-x", 1))
    lib1.pass()
    Run("lib", 2).pass()
    web_x.pass(built_from: [lib1])
    web10.pass(built_from: [lib1])
    web2.pass(built_from: [lib1, Run("lib", 2)])
    app7.pass(built_from: [web2, web10])
    expect app7.pin().status() == 201

    reply = lib1.get("/dependents")
    expect listed_runs(reply) == [app7, web2, web10, web_x] and not reply.contains(`"next"`)
    expect reply.json_at("items.0")
      == `{"run":{"branch":"app","number":7},"commit":"abc","is_pinned":true}`
    expect reply.json_at("items.1.is_pinned") == "false"
    expect listed_runs(web2.get("/dependents")) == [app7]
      and listed_runs(app7.get("/dependents")).is_empty()
  })
}

test "any artifact makes a dependent, and a run isn't its own" {
  with_server(() => {
    lib2 = Run("lib", 2)
    lib1.declare()
    log = lib1.file("log")
    expect log.upload("text", "log").status() == 201
    lib2.pass()
    for user in [lib1, lib2] { expect user.take_input(log).status() == 201 }

    expect lib1.take_app_of(lib2).status() == 201
    expect listed_runs(lib1.get("/dependents")) == [lib2]
      and listed_runs(lib2.get("/dependents")) == [lib1]
  })
}

test "a page of dependents goes on where the last ended, whatever came in between" {
  with_server(() => {
    lib1.pass()
    for number in [2, 4, 6] { Run("web", number).pass(built_from: [lib1]) }
    first = lib1.get("/dependents?limit=2")
    expect listed_runs(first) == [Run("web", 2), Run("web", 4)]

    for number in [1, 5] { Run("web", number).pass(built_from: [lib1]) }
    kill()
    start([])
    rest = lib1.get("/dependents?limit=2&from={first.text_at("next")}")
    expect listed_runs(rest) == [Run("web", 5), Run("web", 6)] and not rest.contains(`"next"`)
    expect listed_runs(lib1.get("/dependents?limit=1&from=nonsense")) == [Run("web", 1)]
    expect lib1.get("/dependents?limit=0").status() == 400
  })
}

test "anyone with a token can list a declared run's dependents" {
  with_server(() => {
    path = "{lib1.path()}/dependents"
    expect developer().get(path).status() == 404
    lib1.declare()
    for reader in [developer(), builder(), manager()] {
      expect reader.get(path).int_at("items.size") == 0
    }

    expect anonymous().get(path).status() == 401
  })
}
