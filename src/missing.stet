// Finds what's missing. A run's sources are the artifacts that it was built from, however
// indirectly, and one that has expired is missing. A pin also misses its run's own artifacts that
// have expired.
import ./labels { Label, RunId }
import ./lineage { Lineage }
import ./state { State }
import ./terms

const max_listed = 100

// There may be too many to hold, so they're counted, and only the first few are listed.
pub type Missing {
  pub readonly first: List<Label>,
  pub readonly count: Size,
  counted: ProofOnly<List<Label>>,
}
  claim @count == @counted.size and @counted.all_distinct(label => label)

pub fn Missing.is_empty(self) -> Bool { @first.is_empty() }

// The expired artifacts that this run made or was built from.
pub fn for_pin(state: State, run: RunId) -> Missing {
  claim result.has_just(state, run, has_own: true)

  find(state, run, has_own: true)
}

// The expired artifacts that this run was built from. Its own count only if a cycle leads to them.
pub fn sources_of(state: State, run: RunId) -> Missing {
  claim result.has_just(state, run, has_own: false)
  claim result.is_empty() == terms.misses_no_source(state, run)

  find(state, run, has_own: false)
}

spec fn is_missing(state: State, run: RunId, has_own: Bool, label: Label) -> Bool {
  not state.is_stored(label)
    and ((has_own and label.run == run and state.artifacts.has(label))
      or lineage.is_source(state, run, label))
}

// Whether it counts each missing artifact and nothing else, and lists as many as it may.
spec fn Missing.has_just(self, state: State, run: RunId, has_own: Bool) -> Bool {
  is_listing(@first, state, run, has_own) and every label: Label {
    if @counted.has(label) {
      is_missing(state, run, has_own, label)
    } else {
      not (state.artifacts.has(label) and is_missing(state, run, has_own, label))
    }
  }
}

spec fn is_listing(first: [Label], state: State, run: RunId, has_own: Bool) -> Bool {
  is_part_of_listing(first, state, run, has_own) and every label: Label {
    if is_missing(state, run, has_own, label) { first.has(label) or first.size == max_listed }
  }
}

spec fn is_part_of_listing(first: [Label], state: State, run: RunId, has_own: Bool) -> Bool {
  first.size <= max_listed
    and first.all_distinct(label => label)
    and every label in first { is_missing(state, run, has_own, label) }
}

fn find(state: State, run: RunId, has_own: Bool) -> Missing {
  claim result.has_just(state, run, has_own)

  traced = lineage.trace_from(state, [run])
  proof lineage.has_just_the_sources(traced, state, other => other == run)
  first = list_first(state, run, has_own, traced)
  if first.size < max_listed {
    return Missing { first, count: first.size, counted: proof_only(first) }
  }

  // Several runs may have used one artifact, so these are counted by the runs that made them.
  var count: Size = 0
  spec var counted = List<Label>()
  for at in 0..traced.reached.size {
    invariant count == counted.size and counted.all_distinct(label => label)
    invariant every label: Label {
      counted.has(label)
        == (state.artifacts.has(label)
          and is_missing(state, run, has_own, label)
          and traced.reached.position(label.run) is some(i)
          and i < at)
    }

    maker = traced.reached.key_at(at)
    spec earlier = counted
    for row in state.artifacts.all_with_key(it => it.run, maker) {
      invariant count == counted.size and counted.all_distinct(label => label)
      invariant every label: Label {
        counted.has(label)
          == (earlier.has(label)
            or (label.run == maker
              and state.artifacts.has(label)
              and is_missing(state, run, has_own, label)
              and _rest.rows_left().get(label) is none))
      }

      label = row.key()
      if state.is_stored(label) { continue }
      if (has_own and maker == run) or traced.use_of(state, label) is not none {
        count += 1
        spec counted += [label]
      }
    }
  }

  Missing { first, count, counted: proof_only(counted) }
}

// The run's own come first, and then the nearest inputs.
fn list_first(state: State, run: RunId, has_own: Bool, traced: Lineage) -> List<Label> {
  proved require traced.is_of(state, other => other == run)
  claim is_listing(result, state, run, has_own)

  proof lineage.has_just_the_sources(traced, state, other => other == run)
  var first = List<Label>()
  if has_own {
    for row in state.artifacts.all_with_key(it => it.run, run) {
      invariant is_part_of_listing(first, state, run, has_own) and first.size < max_listed
      invariant every label: Label {
        if label.run == run and state.artifacts.has(label) and not state.is_stored(label) {
          first.has(label) or _rest.rows_left().get(label) is not none
        }
      }

      if not state.is_stored(row.key()) { first.push_unique(row.key()) }
      if first.size == max_listed { return first }
    }
  }

  spec own = first
  for at in 0..traced.reached.size {
    invariant is_part_of_listing(first, state, run, has_own) and first.size < max_listed
    invariant every label in own { first.has(label) }
    invariant every i in 0..at, label: Label {
      if state.inputs.has((traced.reached.key_at(i), label)) {
        state.is_stored(label) or first.has(label)
      }
    }

    user = traced.reached.key_at(at)
    prove every label: Label {
      if state.inputs.has((user, label)) { lineage.is_source(state, run, label) }
    } by {
      prove traced.reached.get(user) == traced.reached.value_at(at)
    }

    spec earlier = first
    for row in state.inputs.all().under(user) {
      invariant is_part_of_listing(first, state, run, has_own) and first.size < max_listed
      invariant every label in earlier { first.has(label) }
      invariant every label: Label {
        if state.inputs.has((user, label)) and not state.is_stored(label) {
          first.has(label) or _rest.rows_left().get((user, label)) is not none
        }
      }

      input = row.key().1
      if not state.is_stored(input) { first.push_unique(input) }
      if first.size == max_listed { return first }
    }
  }

  first
}
