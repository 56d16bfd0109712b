import tasks
import server/scenarios { day, kill, move_clock, start }
import ./clients { developer, race_sweep, run_sweep, set_rule, with_full_disk, with_server }
import ./scene_runs { Run, blocked_by, latest_and_skipped, latest_of, listed_runs, refusal }

with scenarios

const core1 = Run("core", 1)
const core2 = Run("core", 2)
const web1 = Run("web", 1)
const ship1 = Run("ship", 1)

fn pass_chain() {
  core1.pass()
  web1.pass(built_from: [core1])
  ship1.pass(built_from: [web1])
}

test "a withdrawal blocks what was built from the run, and not what it was built from" {
  with_server(() => {
    pass_chain()
    expect web1.withdraw().status() == 201
    expect core1.blockers().is_empty() and web1.blockers() == [web1] and ship1.blockers() == [web1]
    for (branch, shown) in [("core", "false"), ("web", "true"), ("ship", "true")] {
      expect developer().get("/branches/{branch}/runs").json_at("items.0.is_blocked") == shown
    }

    expect blocked_by(ship1.get("/set")) == [web1]
    expect blocked_by(ship1.pin()) == [web1] and blocked_by(ship1.get("/pin")) == [web1]
    expect ship1.app().is_intact()

    expect web1.reinstate().status() == 204
    expect ship1.blockers().is_empty() and blocked_by(ship1.get("/pin")).is_empty()
  })
}

test "a run stays blocked until each withdrawal that reaches it is gone" {
  with_server(() => {
    pass_chain()
    for run in [web1, core1] { expect run.withdraw().status() == 201 }
    expect ship1.blockers() == [core1, web1]

    (first, second) = each((core1, web1), (web1, core1))
    expect first.reinstate().status() == 204
    expect web1.blockers() == [second] and ship1.blockers() == [second]
    expect second.reinstate().status() == 204
    expect [core1, web1, ship1].all(run => run.blockers().is_empty())
  })
}

test "a cycle doesn't keep itself blocked" {
  with_server(() => {
    pass_chain()
    for maker in [web1, ship1] { expect web1.take_app_of(maker).status() == 201 }
    for run in [ship1, core1] { expect run.withdraw().status() == 201 }
    expect web1.blockers() == [core1, ship1] and ship1.blockers() == [core1, ship1]
    expect ship1.reinstate().status() == 204 and ship1.blockers() == [core1]
    expect core1.reinstate().status() == 204
    expect developer().get("/branches/web/runs").json_at("items.0.is_blocked") == "false"
  })
}

test "an expired artifact blocks too" {
  with_server(() => {
    pass_chain()
    set_rule("*", days: 1, sets: 0)
    move_clock(day * 2)
    expect run_sweep() == 3 and core1.withdraw().status() == 201 and ship1.blockers() == [core1]
  })
}

test "blocked_by has the first 100, in order" {
  with_server(() => {
    runs = List.filled_by(101, number => Run("core", number))
    for run in runs { run.pass() }
    web1.pass(built_from: runs.reversed())
    for run in runs + [web1] { expect run.withdraw().status() == 201 }
    expect web1.blockers() == runs[..100]
  })
}

test "blocks are the same after a restart, even on a full disk" {
  with_server(() => {
    pass_chain()
    with_full_disk(() => {
      expect web1.withdraw().status() == 201
      kill()
      start([])
      expect core1.blockers().is_empty() and ship1.blockers() == [web1]
      expect latest_and_skipped("core") == (1, 0) and latest_of("ship").status() == 404
    })
  })
}

test "no run takes a new input from a blocked run, but a blocked run takes others" {
  with_server(() => {
    pass_chain()
    expect web1.withdraw().status() == 201
    for (user, maker) in [(core1, web1), (core1, ship1), (web1, web1), (web1, ship1)] {
      refused = user.take_app_of(maker)
      expect refusal(refused) == "409 blocked"
      expect blocked_by(refused) == [web1]
    }

    expect core1.input_count() == 0
    expect ship1.take_app_of(web1).status() == 200 and ship1.take_app_of(core1).status() == 201
    expect core1.take_input(web1.file("other")).status() == 404
  })
}

test "an input that races a withdrawal is refused, or else its run is blocked too" {
  with_server(() => {
    core1.pass()
    web1.pass(built_from: [core1])
    ship1.pass()
    (added, withdrawn) = simulate(
      only: [],
      () => tasks.all(() => ship1.take_app_of(web1).status(), () => core1.withdraw().status()),
    )

    inputs = ship1.input_count()
    expect (withdrawn, added, inputs, ship1.blockers().size) is (201, 201, 1, 1) | (201, 409, 0, 0)
  })
}

test "latest skips blocked sets, and counts only those" {
  with_server(() => {
    pass_chain()
    Run("web", 0).pass()
    Run("web", 2).declare()
    Run("web", 3).pass(built_from: [web1])
    expect latest_and_skipped("web") == (3, 0)
    expect core1.withdraw().status() == 201
    expect latest_and_skipped("web") == (0, 2) and latest_of("core").status() == 404
    expect core1.reinstate().status() == 204 and latest_and_skipped("web") == (3, 0)
  })
}

test "blocked sets are kept, but don't push out older ones" {
  with_server(() => {
    set_rule("core", days: 1, sets: 2)
    runs = List.filled_by(5, number => Run("core", number))
    for run in runs { run.pass() }
    for number in [0, 2, 4] { expect runs[number].withdraw().status() == 201 }
    move_clock(day * 2)

    whys = runs[1..].map(run => run.app().explanation())
    expect whys.map(said => said.int_at("reasons.0.newer_sets")) == [1, 1, 0, 0]
    expect whys.map(said => said.text_at("summary").contains("latest"))
      == [false, false, true, false]
    expect run_sweep() == 1 and runs[0].app().why() == "expired: "
  })
}

test "a withdrawal that races a sweep either saves the set that it falls back on, or comes after" {
  with_server(() => {
    set_rule("core", days: 1, sets: 1)
    for run in [core1, core2] { run.pass() }
    move_clock(day * 2)
    (_, expired) = race_sweep(() => core2.withdraw())
    expect (expired, latest_of("core").status()) is (0, 200) | (1, 410)
    expect core2.app().why() == "kept: newest_sets"
  })
}

test "a run that passes as its source is withdrawn doesn't become latest" {
  with_server(() => {
    core1.pass()
    web1.declare()
    expect web1.take_app_of(core1).status() == 201
    _ = simulate(only: [], () => tasks.all(() => web1.build(), () => core1.withdraw()))
    expect latest_of("web").status() == 404
    expect core1.reinstate().status() == 204 and latest_and_skipped("web") == (1, 0)
  })
}

test "whatever fails, the blocks agree with the withdrawals that were saved" {
  set_time_limit(120s)
  with_server(() => {
    pass_chain()
    was_withdrawn = each(false, true)
    if was_withdrawn { expect web1.withdraw().status() == 201 }
    reply = simulate(() => if was_withdrawn { web1.reinstate() } else { web1.withdraw() })

    withdrawn = listed_runs(developer().get("/withdrawals"))
    if reply.end is :status(201 | 204) { expect withdrawn.is_empty() == was_withdrawn }
    expect ship1.blockers() == withdrawn and latest_and_skipped("core") == (1, 0)
    expect latest_of("ship").status() == if withdrawn.is_empty() { 200 } else { 404 }
  })
}
