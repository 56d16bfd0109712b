// Bad builds that are withdrawn after others have used them. The steps go in order, on one server.
import server/scenarios { Reply, kill, start, wait }
import ./clients { builder, developer, make_due, run_sweep, with_server }
import ./scene_runs { Run, blocked_by, latest_and_skipped, latest_of, listed_runs, refusal }

const core1 = Run("core", 1)
const core2 = Run("core", 2)
const core3 = Run("core", 3)
const core4 = Run("core", 4)
const web1 = Run("web", 1)
const web2 = Run("web", 2)
const web3 = Run("web", 3)
const ship1 = Run("ship", 1)

fn expect_blocked(reply: Reply, blocker: Run) {
  expect refusal(reply) == "409 blocked"
  expect blocked_by(reply) == [blocker]
}

fn a_release_is_built_from_core() {
  for run in [core1, core3] { run.pass() }
  core2.declare()
  web1.pass(built_from: [core1])
  web2.pass(built_from: [core3])
  ship1.declare()
  expect ship1.pin().status() == 201 and ship1.take_app_of(web2).status() == 201
  ship1.build()
}

fn a_manager_looks_and_withdraws() {
  dependents = core3.get("/dependents")
  expect listed_runs(dependents) == [ship1, web2]
  expect [0, 1].map(i => dependents.json_at("items.{i}.is_pinned")) == ["true", "false"]
  first = core3.get("/dependents?limit=1")
  second = core3.get("/dependents?limit=1&from={first.text_at("next")}")
  expect listed_runs(first) == [ship1] and listed_runs(second) == [web2]
  expect not second.contains(`"next"`)

  for other in [builder(), developer()] {
    expect other.put("{core3.path()}/withdrawal", `{"reason":"crashes"}`).status() == 403
  }

  expect core3.withdraw("").status() == 400 and Run("core", 9).withdraw().status() == 404
  expect core3.withdraw("crashes").status() == 201 and core3.withdraw("leaks a key").status() == 200
  listed = developer().get("/withdrawals")
  expect listed_runs(listed) == [core3] and listed.text_at("items.0.reason") == "leaks a key"
}

fn latest_falls_back() {
  expect latest_and_skipped("core") == (1, 1) and latest_and_skipped("web") == (1, 1)
  expect latest_of("ship").status() == 404
  for reply in [web2.get("/set"), ship1.get("/pin")] {
    expect reply.status() == 200 and blocked_by(reply) == [core3]
  }

  runs = developer().get("/branches/web/runs")
  expect listed_runs(runs) == [web2, web1]
  expect [0, 1].map(i => runs.json_at("items.{i}.is_blocked")) == ["true", "false"]
  expect core3.app().is_intact()
}

fn new_inputs_are_refused() {
  web3.declare()
  for maker in [core3, ship1] { expect_blocked(web3.take_app_of(maker), core3) }
  expect web3.input_count() == 0
  expect web2.take_app_of(core3).status() == 200
}

fn a_withdrawn_run_still_passes() {
  core2.build()
  expect latest_and_skipped("core") == (2, 1)
  core4.declare()
  expect core4.withdraw().status() == 201
  core4.build()
  expect core4.get("/set").status() == 200
  expect latest_and_skipped("core") == (2, 2)
}

fn the_fallback_is_kept() {
  make_due("core", sets: 1)
  expect run_sweep() == 1 and core1.app().why() == "expired: "
  expect [core2, core3, core4].map(run => run.app().why())
    == ["kept: newest_sets", "kept: built_into_pin newest_sets", "kept: newest_sets"]
  for run in [core2, core3, core4] {
    said = run.app().explanation()
    expect said.int_at("reasons.{said.int_at("reasons.size") - 1}.newer_sets") == 0
    expect said.text_at("summary").contains("latest") == (run == core2)
  }
}

fn a_reinstated_set_pushes_older_ones_out() {
  expect core2.withdraw().status() == 201 and latest_of("core").status() == 410
  expect core4.reinstate().status() == 204
  expect core4.reinstate().status() == 404
  expect latest_and_skipped("core") == (4, 0)
  expect run_sweep() == 1 and core2.app().why() == "expired: "
  expect core3.app().why() == "kept: built_into_pin"
}

fn each_withdrawal_blocks_on_its_own() {
  expect web2.withdraw().status() == 201
  kill()
  start([])
  expect ship1.blockers() == [core3, web2]
  expect core3.reinstate().status() == 204
  expect ship1.blockers() == [web2] and latest_of("ship").status() == 404
  expect web2.reinstate().status() == 204
  expect latest_and_skipped("web") == (2, 0) and latest_and_skipped("ship") == (1, 0)
}

fn refusals_come_in_order() {
  expect core1.withdraw().status() == 201 and web1.blockers() == [core1]
  expect web3.take_app_of(core1).status() == 410
  expect_blocked(ship1.take_app_of(web1), core1)
  expect core1.reinstate().status() == 204
  expect refusal(ship1.take_app_of(web1)) == "409 already_expired"
}

fn a_cycle_is_blocked_and_freed() {
  (loop1, loop2) = (Run("loop", 1), Run("loop", 2))
  for run in [loop1, loop2] { run.pass() }
  expect loop1.take_app_of(loop2).status() == 201 and loop2.take_app_of(loop1).status() == 201
  expect listed_runs(loop1.get("/dependents")) == [loop2]
  expect loop1.withdraw().status() == 201
  expect loop1.blockers() == [loop1] and loop2.blockers() == [loop1]
  expect loop1.reinstate().status() == 204
  expect loop1.blockers().is_empty() and loop2.blockers().is_empty()
  expect latest_and_skipped("loop") == (2, 0)
}

test "a bad build is withdrawn, with all that was built from it" with scenarios {
  with_server(() => {
    a_release_is_built_from_core()
    a_manager_looks_and_withdraws()
    latest_falls_back()
    new_inputs_are_refused()
    a_withdrawn_run_still_passes()
    the_fallback_is_kept()
    a_reinstated_set_pushes_older_ones_out()
    each_withdrawal_blocks_on_its_own()
    refusals_come_in_order()
    a_cycle_is_blocked_and_freed()
  })
}
