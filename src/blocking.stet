// Withdraws and reinstates runs, and keeps track of which runs that blocks. No new input is taken
// from a blocked run, so nothing else changes which those are.
part blocking_lemmas

import error
import ./dependents
import ./labels { Branch, Label, RunId, RunNumber }
import ./lineage
import ./state { State, Withdrawal }
import ./terms

pub fn withdraw(edit state: State, run: RunId, withdrawal: Withdrawal) {
  claim succeeds == (old state).runs.has(run)
  claim if succeeds { state.withdrawals.row(run) == withdrawal }
  claim state.withdrawals.differs_only_at((old state).withdrawals, run)
  claim changes_only_blocks(old state, state)
  claim if terms.has_true_blocks(old state) { terms.has_true_blocks(state) }

  // It never makes a file expire sooner.
  claim every label: Label, now: Moment {
    if terms.is_due(state, label, now) { terms.is_due(old state, label, now) }
  }

  state.check_declared(run)
  proof true_blocks_are_settled(state)
  state.withdrawals.put(run, withdrawal)
  spread(edit state, [run])
  prove every other: RunId {
    terms.newer_sets(state, other) <= terms.newer_sets(old state, other)
  }
}

pub fn reinstate(edit state: State, run: RunId) {
  claim succeeds == (old state).withdrawals.has(run)
  claim not state.withdrawals.has(run)
  claim state.withdrawals.differs_only_at((old state).withdrawals, run)
  claim changes_only_blocks(old state, state)
  claim if terms.has_true_blocks(old state) { terms.has_true_blocks(state) }

  if not state.withdrawals.has(run) { fail error.not_found("This run isn't withdrawn.") }
  proof true_blocks_are_settled(state)
  state.withdrawals.remove(run)

  // Runs in a cycle would keep each other blocked, so free them all, and then see which of them
  // another withdrawal reaches.
  affected = dependents.of(state, run).keys() + [run]
  free(edit state, affected)
  still_blocked = affected.filter(other => is_directly_blocked(state, other))
  prove if terms.has_true_blocks(old state) { is_settled_but_for(state, still_blocked) } by {
    prove every other: RunId {
      if state.blocked.has(other) { terms.is_blocked(state, other) }
    }

    users_are_blocked(state)
    prove every other in still_blocked { terms.is_blocked(state, other) }
  }

  spread(edit state, still_blocked)
}

fn free(edit state: State, runs: [RunId]) {
  claim every run: RunId {
    state.blocked.has(run) == ((old state).blocked.has(run) and not runs.has(run))
  }

  claim if lists_unblocked_sets(old state) { lists_unblocked_sets(state) }
  claim changes_only_blocks(old state, state)
    and identical(state.withdrawals, (old state).withdrawals)

  for run in runs { move_run(edit state, run, place_if_unblocked(state, run)) }
}

fn is_directly_blocked(state: State, run: RunId) -> Bool {
  claim result
    == (state.withdrawals.has(run) or any input: Label {
      state.inputs.has((run, input)) and state.blocked.has(input.run)
    })

  if state.withdrawals.has(run) { return true }
  for row in state.inputs.all().under(run) {
    invariant every input: Label {
      if state.inputs.has((run, input)) and state.blocked.has(input.run) {
        _rest.rows_left().get((run, input)) is not none
      }
    }

    if state.blocked.has(row.key().1.run) { return true }
  }

  false
}

// Blocks these runs and their dependents. It stops at a run that's blocked already.
fn spread(edit state: State, from: [RunId]) {
  claim if is_settled_but_for(old state, from) { terms.has_true_blocks(state) }
  claim every key: (Branch, RunNumber) {
    if state.unblocked_sets.has(key) { (old state).unblocked_sets.has(key) }
  }

  claim changes_only_blocks(old state, state)
    and identical(state.withdrawals, (old state).withdrawals)

  // A set holds a run only once, however many of its inputs lead here.
  var pending = Set.of(from)
  while not pending.is_empty() {
    invariant if is_settled_but_for(old state, from) { is_settled_but_for(state, pending.keys()) }

    run = copy pending.key_at(pending.size - 1)
    pending.swap_remove(run)
    if state.blocked.has(run) { continue }
    move_run(edit state, run, :blocked)
    users = dependents.users_of(state, run)
    prove if terms.is_blocked(state, run) {
      every user in users { terms.is_blocked(state, user) }
    } by {
      users_are_blocked(state)
    }

    pending.add_all(users)
  }

  proof settled_blocks_are_true(state)
}

// Call this when a run is declared, or gets its set.
pub fn note_run(edit state: State, run: RunId) {
  claim every other: RunId { state.blocked.has(other) == (old state).blocked.has(other) }
  claim if terms.has_true_blocks(old state) { terms.has_true_blocks(state) }

  if not state.blocked.has(run) { move_run(edit state, run, place_if_unblocked(state, run)) }
}

// Which of the State's three tables a run is in.
type Place = blocked | unblocked_sets | unblocked_without_sets

fn place_if_unblocked(state: State, run: RunId) -> Place {
  if state.sets.has(run.key()) { :unblocked_sets } else { :unblocked_without_sets }
}

// Puts the run in one table, and takes it out of the other two.
fn move_run(edit state: State, run: RunId, to: Place) {
  if to is :blocked { state.blocked.put(run, ()) } else { state.blocked.remove(run) }
  if to is :unblocked_sets {
    state.unblocked_sets.put(run.key(), ())
  } else {
    state.unblocked_sets.remove(run.key())
  }

  if to is :unblocked_without_sets {
    state.unblocked_without_sets.put(run, ())
  } else {
    state.unblocked_without_sets.remove(run)
  }
}

// Fills the tables that aren't saved. The server does this before it takes any request.
pub fn rebuild(edit state: State) {
  claim terms.has_true_blocks(state)
  claim changes_only_blocks(old state, state)
    and identical(state.withdrawals, (old state).withdrawals)

  state.blocked.clear()
  state.unblocked_sets.clear()
  state.unblocked_without_sets.clear()
  for run in state.runs.all().keys() {
    if not state.sets.has(run.key()) { move_run(edit state, run, :unblocked_without_sets) }
  }

  keys = state.sets.all().keys()
  for done, (branch, number) in keys {
    invariant every other: RunId { not state.blocked.has(other) }
    invariant every other: (Branch, RunNumber) {
      state.unblocked_sets.has(other) == keys[..done].has(other)
    }

    move_run(edit state, RunId { branch, number }, :unblocked_sets)
  }

  spread(edit state, state.withdrawals.all().keys())
}

// The withdrawn runs that block this one, in order. Only a blocked run's inputs are followed.
pub fn blockers(state: State, run: RunId) -> List<RunId> {
  claim if terms.has_true_blocks(state) {
    every other: RunId { result.has(other) == terms.blocks(state, other, run) }
  }

  claim result.all_distinct(other => other) and result.is_sorted()

  prove every other: RunId {
    if terms.blocks(state, other, run) { terms.is_blocked(state, run) }
  }

  if not state.blocked.has(run) { return [] }
  traced = lineage.trace_from(state, [run])
  proof lineage.has_just_the_sources(traced, state, other => other == run)
  traced.reached.keys().filter(source => state.withdrawals.has(source)).sorted()
}
