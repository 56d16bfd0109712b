// Keeps track of the runs that have a gap, which is an expired artifact that they were built from,
// however indirectly. Neither an input nor an expiry is ever undone, so a gap never closes.
import ./dependents
import ./labels { Label, RunId }
import ./lineage
import ./state { State }
import ./terms

// Call this when a run takes an input.
pub fn note_input(edit state: State, run: RunId, input: Label) {
  if state.with_gaps.has(input.run) { spread(edit state, run) }
}

// Call this when an artifact expires.
pub fn note_expiry(edit state: State, label: Label) {
  for user in dependents.users_of_artifact(state, label) { spread(edit state, user) }
}

// Fills the table, which isn't saved. The server does this before it takes any request.
pub fn rebuild(edit state: State) {
  inputs = copy state.inputs
  for row in inputs.all() {
    (user, input) = row.key()
    if not state.with_gaps.has(user) and not state.is_stored(input) { spread(edit state, user) }
  }
}

// Lists this run and its dependents. It stops at a run that's listed already.
fn spread(edit state: State, from: RunId) {
  if state.with_gaps.has(from) { return }
  state.with_gaps.insert(from, ())
  var pending: List<RunId> = [from]
  while pending.pop() is some(run) {
    for user in dependents.users_of(state, run) {
      if state.with_gaps.has(user) { continue }
      state.with_gaps.insert(user, ())
      pending.push(user)
    }
  }
}
