// These break each rule in `State.rules` on purpose. The routes never do, so nothing else would
// notice if a rule were weakened.
import server/attachments { fake_file }
import ./access { builder_role, developer_role }
import ./blocking
import ./builds
import ./expiry { expire_due }
import ./samples { app, file, job, keep_one_second, plan, run }

const now = Moment.epoch() + 1h
const withdrawal = Withdrawal { by: "rita", at: Moment.epoch(), reason: "bad" }

// Runs 1 to 3 have passed, and are all past their rule's time. Run 3 is pinned, and was built from
// run 2. Run 4 has only been declared, and is withdrawn.
fn history() -> State {
  var state = State {}
  for number in 1..=4 { _ = builds.declare(edit state, run(number), plan) }
  for number in 1..=3 {
    _ = builds.add_artifact(edit state, app(number), :package, fake_file("app"), Moment.epoch())
    _ = builds.report(edit state, job(number), 1, :passed, Moment.epoch())
  }

  _ = builds.add_input(edit state, run(3), app(2), Moment.epoch())
  state.pins.insert(run(3), Pin { by: "rita", at: Moment.epoch(), note: "", allow_missing: false })
  blocking.withdraw(edit state, run(4), withdrawal)
  state.retention.insert("*", keep_one_second)
  state
}

// The first rule that this edit breaks when it's made with this role, or "".
fn broken_by(role: Int, make_edit: fn(edit State) fails error.Error) -> Text {
  before = history()
  var after = copy before, tx = saved_state.fake_tx("someone", now, role: role)
  make_edit(edit after)
  saved_state.run_rules(before, after, edit tx)
  tx.broken_rule.map(broken => "{broken.text()}") else ""
}

fn broken(make_edit: fn(edit State) fails error.Error) -> Text {
  broken_by(builder_role, make_edit)
}

fn upload(edit state: State, label: Label, at: Moment) {
  _ = builds.add_artifact(edit state, label, :log, fake_file("text"), at)
}

fn expire(edit state: State, label: Label) {
  expiry = Expiry { at: now, rule: keep_one_second.for_pattern("*"), idle_since: Moment.epoch() }
  _ = state.artifacts.update(label, artifact => { artifact.contents = :expired(expiry) })
}

test "what a build reported is final" {
  expect broken(state => state.runs.remove(run(4))) == "a run's plan never changes"
  expect broken(state => state.attempts.put((job(1), 1), :failed))
    == "an attempt's result never changes"
  expect broken(state => state.sets.remove(run(3).key())) == "a set is never changed or removed"
  expect broken(state => state.inputs.remove((run(3), app(2))))
    == "what a run was built from is never forgotten"

  is_final = "an artifact never changes, except to expire"
  expect broken(state => state.artifacts.remove(app(1))) == is_final
  expect broken(state => {
    _ = state.artifacts.update(app(1), artifact => {
      artifact.contents = :stored(fake_file("other"))
    })
  }) == is_final
}

test "a flawed plan, or a set with another run's file, isn't saved" {
  expect broken(state => state.runs.insert(run(5), Plan { ..plan, jobs: [] }))
    == "a run's plan has no flaw"
  borrowed = PassingSet { members: [app(3)], completed_at: now }
  expect broken(state => state.sets.insert(run(4).key(), borrowed))
    == "a set is saved only as its run's jobs made it"
}

test "an input has to be stored, and its run declared" {
  is_real = "a new input is a stored artifact, for a declared run"
  expect broken(state => state.inputs.insert((run(4), app(1)), now)) == ""
  expect broken(state => state.inputs.insert((run(5), app(1)), now)) == is_real
  expect broken(state => state.inputs.insert((run(4), app(4)), now)) == is_real
  expect broken(state => {
    expire(edit state, app(1))
    state.inputs.insert((run(3), app(1)), now)
  }) == is_real
}

test "a new input isn't from a run that's blocked before or after the change" {
  is_unblocked = "a new input isn't from a blocked run"
  expect broken(state => {
    upload(edit state, app(4), now)
    state.inputs.insert((run(1), app(4)), now)
    blocking.reinstate(edit state, run(4))
  }) == is_unblocked

  expect broken(state => {
    state.inputs.insert((run(1), app(3)), now)
    blocking.withdraw(edit state, run(2), withdrawal)
  }) == is_unblocked
}

test "a run's activity is as late as each upload and result" {
  moves_on = "a run's activity only moves forward, to now"
  expect broken(state => state.activity.put(run(1), now)) == ""
  expect broken(state => state.activity.remove(run(1))) == moves_on
  expect broken(state => state.activity.put(run(1), now + each(-2h, -1ms, 1ms))) == moves_on
  expect broken(state => state.attempts.put((job(1), 2), :failed))
    == "an attempt's start or result is activity"

  log = file(1, "log")
  is_stored_now = "a new artifact is stored now, as activity"
  expect broken(state => upload(edit state, log, now)) == ""
  expect broken(state => upload(edit state, log, Moment.epoch())) == is_stored_now
  expect broken(state => {
    upload(edit state, log, now)
    state.activity.put(run(1), Moment.epoch())
  }) == is_stored_now

  expect broken(state => {
    upload(edit state, log, now)
    expire(edit state, log)
  }) == is_stored_now
}

test "a run's activity doesn't follow a clock that's set back" {
  before = history()
  earlier = Moment.epoch() - 1h
  var after = copy before, tx = saved_state.fake_tx("ci", earlier, role: builder_role)
  after.activity.put(run(1), earlier)
  saved_state.run_rules(before, after, edit tx)
  expect tx.broken_rule.map(broken => "{broken.text()}")
    == "a run's activity only moves forward, to now"
}

test "an artifact expires only when nothing keeps it" {
  expect broken(state => expire(edit state, app(1))) == ""
  expect broken(state => expire(edit state, app(each(2, 3))))
    == "an artifact expires only when nothing keeps it"
}

test "each role changes only its own tables" {
  declare = broken_by(manager_role, state => state.runs.insert(run(5), plan))
  expect declare == "only a build machine records a build"
  expect broken_by(manager_role, state => state.pins.remove(run(3))) == ""
  expect broken(state => state.pins.remove(run(3))) == "only a release manager decides what's kept"
  expect broken(state => state.retention.remove("*"))
    == "only a release manager decides what's kept"
}

test "nobody but a release manager withdraws or reinstates a run" {
  role = each(developer_role, builder_role, manager_role)
  expected = if role == manager_role {
    ""
  } else {
    "only a release manager withdraws or reinstates a run"
  }

  expect broken_by(role, state => blocking.withdraw(edit state, run(1), withdrawal)) == expected
  expect broken_by(role, state => blocking.reinstate(edit state, run(4))) == expected
}

test "nobody but a build machine touches any of a build's tables" {
  (role, only_builders) =
    (each(developer_role, manager_role), "only a build machine records a build")
  expect broken_by(role, state => state.activity.put(run(1), now)) == only_builders
  expect broken_by(role, state => state.inputs.insert((run(4), app(1)), now)) == only_builders
  expect broken_by(role, state => upload(edit state, file(1, "log"), now)) == only_builders
  expect broken_by(role, state => { _ = builds.report(edit state, job(4), 1, :failed, now) })
    == only_builders
}

test "a sweep's candidates are judged again, and at the very moment that they're due" {
  var state = history()
  candidates = [app(1), app(2), app(3)]
  expect expire_due(edit state, candidates, Moment.epoch() + 999ms) == 0
  expect expire_due(edit state, candidates, Moment.epoch() + 1s) == 1
  expect expire_due(edit state, candidates, now) == 0
}
