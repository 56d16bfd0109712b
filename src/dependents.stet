// Follows inputs the other way from lineage.stet: from a run to those that were built from it.
import ./labels { Label, RunId }
import ./lineage
import ./state { State }
import ./terms

// The runs that took one of this run's artifacts as an input.
pub fn users_of(state: State, maker: RunId) -> Set<RunId> {
  claim every user: RunId, input: Label {
    if input.run == maker and state.inputs.has((user, input)) { result.has(user) }
  }

  claim every user in result {
    any input: Label { input.run == maker and state.inputs.has((user, input)) }
  }

  var users = Set<RunId>()
  for row in state.inputs.all_by(it => it.used).under(maker) {
    invariant every user: RunId, input: Label {
      if input.run == maker and state.inputs.has((user, input)) {
        users.has(user) or _rest.rows_left().get((user, input)) is not none
      }
    }

    invariant every user in users {
      any input: Label { input.run == maker and state.inputs.has((user, input)) }
    }

    (user, used) = row.key()
    prove used.run == maker and state.inputs.has((user, used))
    users.add(user)
  }

  users
}

// The runs that took this artifact as an input.
pub fn users_of_artifact(state: State, label: Label) -> List<RunId> {
  claim every user: RunId { result.has(user) == state.inputs.has((user, label)) }

  var users = List<RunId>()
  for row in state.inputs.all_with_key(it => it.used, label.key()) {
    invariant every user: RunId {
      users.has(user)
        == (state.inputs.has((user, label)) and _rest.rows_left().get((user, label)) is none)
    }

    users.push(row.key().0)
  }

  users
}

// Every other run that was built from this one's artifacts, however indirectly.
pub fn of(state: State, source: RunId) -> Set<RunId> {
  claim every run: RunId {
    result.has(run) == (run != source and terms.is_dependent(state, run, source))
  }

  proof lineage.sources_pass_on(state)
  var found = users_of(state, source), next: Size = 0
  while next < found.size {
    invariant every run in found { terms.is_dependent(state, run, source) }
    invariant every user: RunId, input: Label {
      if state.inputs.has((user, input))
          and (input.run == source or (found.position(input.run) is some(at) and at < next)) {
        found.has(user)
      }
    }

    found.add_all(users_of(state, found.key_at(next)))
    next += 1
  }

  proof lineage.reaches_every_dependent(state, run => run == source or found.has(run))
  found.swap_remove(source)
  found
}
