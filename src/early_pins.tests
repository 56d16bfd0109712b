// Releases that are pinned before they're built. The steps go in order, on one server.
import server/scenarios { Reply, kill, start, wait }
import ./clients { developer, make_due, run_sweep, with_server }
import ./scene_runs { Run, says_missing }

const lib1 = Run("lib", 1)
const lib2 = Run("lib", 2)
const main1 = Run("main", 1)
const rel1 = Run("rel", 1)
const rel2 = Run("rel", 2)

fn expect_misses_lib1(reply: Reply, status: Int) {
  expect reply.status() == status
  expect says_missing(reply, [lib1.app()])
  if status == 409 { expect reply.text_at("error") == "already_expired" }
}

fn main_outlives_its_library() {
  lib1.pass()
  main1.pass(built_from: [lib1])
  lib2.pass()
  expect lib2.file("log").upload("text", "log").status() == 201
  make_due("lib", sets: 1)
  expect run_sweep() == 2
}

fn a_pinned_run_refuses_main() {
  rel1.declare()
  pinned = rel1.pin()
  expect pinned.status() == 201 and pinned.json_at("pin.allow_missing") == "false"

  refused = rel1.take_app_of(main1)
  expect_misses_lib1(refused, 409)
  expect refused.text_at("message").contains("a manager can pin the run again with allow_missing")
  expect rel1.input_count() == 0
  expect rel1.get("/pin").int_at("missing_count") == 0
}

fn a_manager_allows_it() {
  expect rel1.pin(`{"allow_missing":true,"note":"known"}`).status() == 200
  expect rel1.take_app_of(main1).status() == 201
  expect_misses_lib1(rel1.get("/pin"), 200)

  expect_misses_lib1(rel1.pin(), 409)
  pins = developer().get("/pins")
  expect pins.text_at("items.0.note") == "known" and pins.json_at("items.0.allow_missing") == "true"
}

fn an_indirect_source_counts() {
  pkg1 = Run("pkg", 1)
  pkg1.pass(built_from: [main1])
  expect pkg1.get("/pin").status() == 404

  rel2.declare()
  expect rel2.pin().status() == 201
  expect_misses_lib1(rel2.take_app_of(pkg1), 409)
  expect rel2.take_app_of(lib1).status() == 410
}

fn an_unused_log_does_not_count() { expect rel2.take_app_of(lib2).status() == 201 }

fn a_pin_comes_to_lack_something() {
  tool1 = Run("tool", 1)
  tool1.pass()
  expect rel2.take_app_of(tool1).status() == 201
  expect tool1.take_app_of(main1).status() == 201

  expect_misses_lib1(rel2.get("/pin"), 200)
  expect rel2.get("/pin").json_at("pin.allow_missing") == "false"
  expect rel2.take_app_of(tool1).status() == 200

  // What the pin lacks already is nothing against an input with no missing source.
  tool2 = Run("tool", 2)
  tool2.pass(built_from: [lib2])
  expect rel2.take_app_of(tool2).status() == 201
}

fn the_refusal_lasts_as_long_as_the_pin() {
  kill()
  start([])
  expect_misses_lib1(rel2.take_app_of(main1), 409)
  expect rel2.unpin().status() == 204
  expect rel2.take_app_of(main1).status() == 201
}

fn a_pin_saves_what_is_due() {
  lib3 = Run("lib", 3)
  lib3.pass()
  Run("lib", 4).pass()
  wait(2s)
  expect lib3.app().why() == "due: "

  pinned = lib3.pin()
  expect pinned.status() == 201 and pinned.int_at("missing_count") == 0
  expect lib3.app().is_intact()
  expect run_sweep() == 1  // That's lib 2's app, now that rel 2 isn't pinned.
  expect lib3.app().is_intact()
}

test "a release that's pinned before it's built is checked as it takes inputs" with scenarios {
  with_server(() => {
    main_outlives_its_library()
    a_pinned_run_refuses_main()
    a_manager_allows_it()
    an_indirect_source_counts()
    an_unused_log_does_not_count()
    a_pin_comes_to_lack_something()
    the_refusal_lasts_as_long_as_the_pin()
    a_pin_saves_what_is_due()
  })
}
