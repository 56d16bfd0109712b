// Follows inputs the other way from lineage.stet: from a run to those that were built from it.
import ./labels { RunId }
import ./state { State }

// The runs that took one of this run's artifacts as an input. A run comes once for each.
pub fn users_of(state: State, maker: RunId) -> List<RunId> {
  state.inputs.all_with_key(it => it.maker, maker).keys().map(key => key.0)
}

// Every other run that was built from this one's artifacts, however indirectly.
pub fn of(state: State, source: RunId) -> Set<RunId> {
  var found = Set<RunId>(), pending = users_of(state, source)
  while pending.pop() is some(run) {
    if run == source or found.has(run) { continue }
    found.add(run)
    pending.append(users_of(state, run))
  }

  found
}
