// The rules that every change is checked against as the server runs. A change that breaks one saves
// nothing. Each `keeps_rule` is also proved of every route and job, and a `guard_rule` is only
// checked. The functions are inline so that each change's proof sees their `proved require` lines.
import server/saved_state { Tx }
import ./access { builder_role, manager_role }
import ./keeping
import ./labels { RunId }
import ./sets { assemble }
import ./state { Artifact, State }

pub inline fn of_plans(before: State, after: State, edit tx: Tx) {
  are_final = after.runs.all_old_rows(before.runs, _ => false)
  kept_final = tx.keeps_rule("a run's plan never changes", are_final)
  proved require kept_final

  are_sound = after.runs.all_changes(before.runs, (_, _, plan) => {
    plan is some(saved) and saved.flaw() is none
  })

  kept_sound = tx.keeps_rule("a run's plan has no flaw", are_sound)
  proved require kept_sound
}

pub inline fn of_results(before: State, after: State, edit tx: Tx) {
  are_final = after.attempts.all_changes(before.attempts, (_, earlier, later) => {
    later is not none and earlier is none | some(:running)
  })

  kept_final = tx.keeps_rule("an attempt's result never changes", are_final)
  proved require kept_final
}

pub inline fn of_artifacts(before: State, after: State, edit tx: Tx) {
  are_final = after.artifacts.all_changes(before.artifacts, (_, earlier, later) => {
    was = earlier else return true
    later is some(saved)
      and was.contents is :stored(_)
      and saved.contents is :expired(_)
      and Artifact { ..saved, contents: was.contents } == was
  })

  kept_final = tx.keeps_rule("an artifact never changes, except to expire", are_final)
  proved require kept_final

  only_due_expire = keeping.expired_only_when_due(before, after, tx.now)
  tx.guard_rule("an artifact expires only when nothing keeps it", only_due_expire)
}

// A run's idle time is measured from its activity, so that mustn't be early.
pub inline fn of_activity(before: State, after: State, edit tx: Tx) {
  moves_on = after.activity.all_changes(before.activity, (_, earlier, later) => {
    later == tx.now and (earlier else tx.now) <= tx.now
  })

  kept_moving = tx.keeps_rule("a run's activity only moves forward, to now", moves_on)
  proved require kept_moving

  has_uploads = after.artifacts.all_changes(before.artifacts, (label, earlier, later) => {
    earlier is not none
      or (later is some(saved)
        and saved.contents is :stored(_)
        and saved.uploaded_at == tx.now
        and was_active_since(after, label.run, tx.now))
  })

  kept_uploads = tx.keeps_rule("a new artifact is stored now, as activity", has_uploads)
  proved require kept_uploads

  has_results = after.attempts.all_changes(before.attempts, ((job, _), _, _) => {
    was_active_since(after, job.run, tx.now)
  })

  kept_results = tx.keeps_rule("an attempt's start or result is activity", has_results)
  proved require kept_results
}

fn was_active_since(state: State, run: RunId, since: Moment) -> Bool {
  state.activity.get(run) is some(last) and last >= since
}

// Withdrawing a run blocks its set, but leaves that as it was.
pub inline fn of_sets(before: State, after: State, edit tx: Tx) {
  are_final = after.sets.all_old_rows(before.sets, _ => false)
  kept_final = tx.keeps_rule("a set is never changed or removed", are_final)
  proved require kept_final

  are_assembled = after.sets.all_changes(before.sets, ((branch, number), _, set) => {
    run = RunId { branch, number }
    after.runs.get(run) is some(plan)
      and set is some(saved)
      and assemble(after, run, plan) == saved.members
  })

  kept_assembled = tx.keeps_rule("a set is saved only as its run's jobs made it", are_assembled)
  proved require kept_assembled
}

pub inline fn of_inputs(before: State, after: State, edit tx: Tx) {
  are_final = after.inputs.all_old_rows(before.inputs, _ => false)
  kept_final = tx.keeps_rule("what a run was built from is never forgotten", are_final)
  proved require kept_final

  are_real = after.inputs.all_changes(before.inputs, ((run, input), _, _) => {
    after.runs.has(run) and after.is_stored(input)
  })

  kept_real = tx.keeps_rule("a new input is a stored artifact, for a declared run", are_real)
  proved require kept_real

  are_unblocked = after.inputs.all_changes(before.inputs, ((_, input), _, _) => {
    not before.blocked.has(input.run) and not after.blocked.has(input.run)
  })

  kept_unblocked = tx.keeps_rule("a new input isn't from a blocked run", are_unblocked)
  proved require kept_unblocked
}

pub inline fn of_roles(before: State, after: State, edit tx: Tx) {
  // This names every field, so that a new one doesn't compile until it's decided who may change it.
  State {
    runs,
    activity,
    attempts,
    artifacts,
    sets,
    inputs,
    pins,
    retention,
    withdrawals,
    debt: _,
    blocked: _,
    unblocked_sets: _,
    unblocked_without_sets: _,
    with_missing_sources: _,
  } = after

  is_build_unchanged = runs.all_changes(before.runs, (_, _, _) => false)
    and activity.all_changes(before.activity, (_, _, _) => false)
    and attempts.all_changes(before.attempts, (_, _, _) => false)
    and artifacts.all_changes(before.artifacts, (_, earlier, _) => earlier is not none)
    and sets.all_changes(before.sets, (_, _, _) => false)
    and inputs.all_changes(before.inputs, (_, _, _) => false)
  tx.guard_rule(
    "only a build machine records a build",
    tx.role == builder_role or is_build_unchanged,
  )

  is_policy_unchanged = pins.all_changes(before.pins, (_, _, _) => false)
    and retention.all_changes(before.retention, (_, _, _) => false)
  tx.guard_rule(
    "only a release manager decides what's kept",
    tx.role == manager_role or is_policy_unchanged,
  )

  tx.guard_rule(
    "only a release manager withdraws or reinstates a run",
    tx.role == manager_role or withdrawals.all_changes(before.withdrawals, (_, _, _) => false),
  )
}
