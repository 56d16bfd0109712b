// Withdraws and reinstates runs, and keeps track of which runs that blocks. No new input is taken
// from a blocked run, so nothing else changes which those are.
import error
import ./dependents
import ./labels { RunId }
import ./lineage
import ./state { State, Withdrawal }

pub fn withdraw(edit state: State, run: RunId, withdrawal: Withdrawal) {
  state.check_declared(run)
  state.withdrawals.put(run, withdrawal)
  spread(edit state, [run])
}

pub fn reinstate(edit state: State, run: RunId) {
  if not state.withdrawals.has(run) { fail error.not_found("This run isn't withdrawn.") }
  state.withdrawals.remove(run)

  // Runs in a cycle would keep each other blocked, so free them all, and then see which of them
  // another withdrawal reaches.
  affected = dependents.of(state, run).keys() + [run]
  for other in affected {
    state.blocked.remove(other)
    note_set(edit state, other)
  }

  still_blocked = affected.filter(other => is_directly_blocked(state, other))
  spread(edit state, still_blocked)
}

fn is_directly_blocked(state: State, run: RunId) -> Bool {
  state.withdrawals.has(run)
    or state.inputs.all().under(run).keys().any(key => state.blocked.has(key.1.run))
}

// Blocks these runs and their dependents. It stops at a run that's blocked already.
fn spread(edit state: State, take from: List<RunId>) {
  var pending = from
  while pending.pop() is some(run) {
    if state.blocked.has(run) { continue }
    state.blocked.insert(run, ())
    state.unblocked_sets.remove(run.key())
    pending.append(dependents.users_of(state, run))
  }
}

// Call this when a run gets its set, or stops being blocked.
pub fn note_set(edit state: State, run: RunId) {
  if state.sets.has(run.key()) and not state.blocked.has(run) {
    state.unblocked_sets.put(run.key(), ())
  }
}

// Fills the tables that aren't saved. The server does this before it takes any request.
pub fn rebuild(edit state: State) {
  state.blocked.clear()
  state.unblocked_sets.clear()
  for key in state.sets.all().keys() { state.unblocked_sets.put(key, ()) }
  spread(edit state, state.withdrawals.all().keys())
}

// The withdrawn runs that block this one, in order. Only a blocked run's inputs are followed.
pub fn blockers(state: State, run: RunId) -> List<RunId> {
  if not state.blocked.has(run) { return [] }
  var sources = Set.of([run])
  for input, _ in lineage.trace_from(state, [run]).inputs { sources.add(input.run) }
  sources.keys().filter(source => state.withdrawals.has(source)).sorted()
}
