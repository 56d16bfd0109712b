import server/scenarios { anonymous, day, kill, move_clock, start }
import ../clients { builder, developer, manager, set_rule, with_full_disk, with_server }
import ../scene_runs { Run, listed_runs }

with scenarios

const core1 = Run("core", 1)

test "a declared run can be withdrawn, withdrawn again and reinstated" {
  with_server(() => {
    expect core1.withdraw().status() == 404 and core1.reinstate().status() == 404
    core1.declare()
    first = core1.withdraw("crashes")
    expect first.status() == 201 and first.json_at("run") == `{"branch":"core","number":1}`
    expect first.text_at("by") == "rita" and first.text_at("reason") == "crashes"
    expect first.text_at("at").starts_with("2027-03-01")

    move_clock(day)
    again = core1.withdraw("leaks a key")
    expect again.status() == 200 and again.text_at("reason") == "leaks a key"
    expect again.text_at("at").starts_with("2027-03-02")
    kill()
    start([])
    expect developer().get("/withdrawals").json_at("items") == "[{again.body}]"

    expect core1.reinstate().status() == 204
    expect core1.reinstate().status() == 404
    expect developer().get("/withdrawals").int_at("items.size") == 0
  })
}

test "a reason has 1 to 1,000 bytes" {
  with_server(() => {
    core1.declare()
    expect manager().put("{core1.path()}/withdrawal", `{}`).status() == 400
    for reason in ["", "é".repeat(500) + "x"] { expect core1.withdraw(reason).status() == 400 }
    expect core1.withdraw("é".repeat(500)).status() == 201 and core1.withdraw("x").status() == 200
  })
}

test "only a release manager withdraws or reinstates, and anyone with a token reads the list" {
  with_server(() => {
    core1.declare()
    expect core1.withdraw().status() == 201
    path = "{core1.path()}/withdrawal"
    for other in [builder(), developer()] {
      expect other.put(path, `{"reason":"x"}`).status() == 403
      expect other.delete(path).status() == 403
      expect listed_runs(other.get("/withdrawals")) == [core1]
    }

    expect anonymous().get("/withdrawals").status() == 401
  })
}

test "withdrawals are listed in pages, by branch and then number" {
  with_server(() => {
    runs = [Run("app", 11), Run("core", 2), Run("core", 10)]
    for run in runs.reversed() {
      run.declare()
      expect run.withdraw().status() == 201
    }

    first = developer().get("/withdrawals?limit=2")
    rest = developer().get("/withdrawals?from={first.text_at("next")}")
    expect listed_runs(first).size == 2 and listed_runs(first) + listed_runs(rest) == runs
  })
}

test "withdrawing and reinstating work on a full disk, and aren't activity" {
  with_server(() => {
    set_rule("*", days: 1, sets: 0)
    core1.pass()
    move_clock(day * 2)
    with_full_disk(() => {
      expect core1.withdraw().status() == 201 and core1.app().why() == "due: "
      expect core1.reinstate().status() == 204 and core1.app().why() == "due: "
    })
  })
}
