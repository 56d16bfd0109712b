// Keeps track of which runs have a missing source, so that most inputs needn't ask missing.stet to
// look for one. Neither an input nor an expiry is ever undone, so a run is never taken off the
// list.
import ./dependents
import ./labels { Label, RunId }
import ./lineage { Way }
import ./state { State }
import ./terms

// Call this when a run takes an input.
pub fn note_input(edit state: State, run: RunId, input: Label) {
  claim only_lists_more(old state, state)
  claim if (old state).with_missing_sources.has(input.run) { state.with_missing_sources.has(run) }

  if state.with_missing_sources.has(input.run) { spread(edit state, run) }
}

// Call this when an artifact expires.
pub fn note_expiry(edit state: State, label: Label) {
  claim only_lists_more(old state, state)
  claim every user: RunId {
    if state.inputs.has((user, label)) { state.with_missing_sources.has(user) }
  }

  users = dependents.users_of_artifact(state, label)
  for user in users { spread(edit state, user) }
}

// Fills the table, which isn't saved. The server does this before it takes any request.
pub fn rebuild(edit state: State) {
  claim identical(state, State { ..old state, with_missing_sources: state.with_missing_sources })
  claim terms.tracks_missing_sources(state)

  state.with_missing_sources.clear()
  spec emptied = state
  inputs = copy state.inputs
  for row in inputs.all() {
    invariant only_lists_more(emptied, state)
    invariant every key: (RunId, Label) {
      if inputs.has(key) and _rest.rows_left().get(key) is none and not state.is_stored(key.1) {
        state.with_missing_sources.has(key.0)
      }
    }

    (user, input) = row.key()
    if not state.is_stored(input) { spread(edit state, user) }
  }
}

// Lists this run and its dependents. It stops at a run that's listed already.
fn spread(edit state: State, from: RunId) {
  claim only_lists_more(old state, state) and state.with_missing_sources.has(from)

  if state.with_missing_sources.has(from) { return }
  state.with_missing_sources.insert(from, ())
  var pending: List<RunId> = [from]
  while pending.pop() is some(run) {
    invariant lists_more_but_for(old state, state, pending) and state.with_missing_sources.has(from)

    users = dependents.users_of(state, run).into_list()
    for done, user in users {
      invariant lists_more_but_for(old state, state, pending + [run])
        and state.with_missing_sources.has(from)
      invariant every i in 0..done { state.with_missing_sources.has(users[i]) }

      if state.with_missing_sources.has(user) { continue }
      state.with_missing_sources.insert(user, ())
      pending.push(user)
    }
  }
}

// Whether the only change is that more runs are listed, along with each run that used theirs.
pub spec fn only_lists_more(before: State, after: State) -> Bool {
  lists_more_but_for(before, after, [])
}

// The same, except that the users of the pending runs may be still to come.
spec fn lists_more_but_for(before: State, after: State, pending: [RunId]) -> Bool {
  identical(after, State { ..before, with_missing_sources: after.with_missing_sources })
    and (every run: RunId {
      if before.with_missing_sources.has(run) { after.with_missing_sources.has(run) }
    })
    and every user: RunId, input: Label {
      if after.inputs.has((user, input)) and after.with_missing_sources.has(input.run) {
        after.with_missing_sources.has(user)
          or before.with_missing_sources.has(input.run)
          or pending.has(input.run)
      }
    }
}

pub proof fn unlisted_run_misses_no_source(state: State, run: RunId) {
  claim if terms.tracks_missing_sources(state) and not state.with_missing_sources.has(run) {
    terms.misses_no_source(state, run)
  }

  prove every way: Way, label: Label {
    if terms.tracks_missing_sources(state)
        and lineage.was_built_from(state, run, way.between, label)
        and not state.is_stored(label) {
      state.with_missing_sources.has(run)
    }
  } by {
    root_is_listed(state, run, way.between, label)
  }
}

proof fn root_is_listed(state: State, root: RunId, between: [Label], label: Label) {
  require terms.tracks_missing_sources(state), lineage.was_built_from(state, root, between, label)
  require not state.is_stored(label) or state.with_missing_sources.has(label.run)
  claim state.with_missing_sources.has(root)

  if between.last() is some(last) {
    root_is_listed(state, root, between[..between.size - 1], last)
  }
}
