// Finds what's missing. A run's sources are the artifacts that it was built from, however
// indirectly, and one that has expired is missing. A pin also misses its run's own artifacts that
// have expired.
import ./labels { Label, RunId }
import ./lineage { Lineage }
import ./state { State }
import ./terms

const max_listed = 100

// There may be too many to hold, so they're counted, and only the first few are listed.
pub type Missing {
  pub readonly first: List<Label> = [],
  pub readonly count: Size = 0,
  counted: ProofOnly<List<Label>> = proof_only([]),
}
  claim @count == @counted.size and @counted.all_distinct(label => label)
  claim @first.size == min(@count, max_listed) and @first.all_distinct(label => label)
  claim every label in @first { @counted.has(label) }
  claim if @count <= max_listed { @first == @counted }

pub fn Missing.is_empty(self) -> Bool { @count == 0 }

fn Missing.is_list_full(self) -> Bool { @count >= max_listed }

fn Missing.add(edit self, label: Label) {
  proved require not @counted.has(label)
  claim @counted == old @counted + [label]

  if not @is_list_full() { @first.push(label) }
  @count += 1
  @counted = proof_only(@counted + [label])
}

// The run's own expired artifacts, and then its missing sources, nearest first.
pub fn for_pin(state: State, run: RunId) -> Missing {
  claim result.has_just(state, label => is_missing_from_pin(state, run, label))
  claim if terms.has_record_of_every_input(state) {
    every label: Label {
      result.counted.has(label) == is_missing_from_pin(state, run, label)
    }
  }

  traced = trace_sources(state, run)
  var found = list_own(state, run)
  found.list_sources(state, run, traced)
  found.add_unlisted(state, traced, pinned: run)
  found
}

// The run's missing sources, nearest first. Its own artifacts count only if a cycle leads to them.
pub fn sources_of(state: State, run: RunId) -> Missing {
  claim result.has_just(state, label => is_missing_source(state, run, label))
  claim if terms.has_record_of_every_input(state) {
    every label: Label {
      result.counted.has(label) == is_missing_source(state, run, label)
    }
  }

  claim result.is_empty() == terms.misses_no_source(state, run)

  traced = trace_sources(state, run)
  var found = Missing {}
  found.list_sources(state, run, traced)
  found.add_unlisted(state, traced, pinned: none)
  found
}

fn trace_sources(state: State, run: RunId) -> Lineage {
  claim result.is_of(state, other => other == run) and result.reached.has(run)
  claim every label: Label {
    lineage.is_source(state, run, label) == result.has_user_of(state, label)
  }

  claim every label: Label {
    if lineage.is_source(state, run, label) { result.reached.has(label.run) }
  }

  traced = lineage.trace_from(state, [run])
  proof lineage.has_just_the_sources(traced, state, other => other == run)
  traced
}

spec fn is_own_and_expired(state: State, run: RunId, label: Label) -> Bool {
  label.run == run and state.artifacts.has(label) and not state.is_stored(label)
}

spec fn is_missing_source(state: State, run: RunId, label: Label) -> Bool {
  lineage.is_source(state, run, label) and not state.is_stored(label)
}

spec fn is_missing_from_pin(state: State, run: RunId, label: Label) -> Bool {
  is_own_and_expired(state, run, label) or is_missing_source(state, run, label)
}

// What holds even of data that some other program wrote: it counts each missing artifact and
// nothing else, except that past a full list, it skips an input that has no record.
spec fn Missing.has_just(self, state: State, is_missing: fn(Label) -> Bool) -> Bool {
  every label: Label {
    if @counted.has(label) {
      is_missing(label)
    } else {
      not is_missing(label) or (@is_list_full() and not state.artifacts.has(label))
    }
  }
}

// This and `list_sources` stop once the list is full. Until then, it shows what's been added.
fn list_own(state: State, run: RunId) -> Missing {
  claim result.count <= max_listed
  claim every label: Label {
    if result.counted.has(label) {
      is_own_and_expired(state, run, label)
    } else {
      result.is_list_full() or not is_own_and_expired(state, run, label)
    }
  }

  var found = Missing {}
  for row in state.artifacts.all_with_key(it => it.run, run) {
    invariant not found.is_list_full()
    invariant every label: Label {
      found.counted.has(label)
        == (is_own_and_expired(state, run, label) and _rest.rows_left().get(label) is none)
    }

    if not state.is_stored(row.key()) { found.add(row.key()) }
    if found.is_list_full() { return found }
  }

  found
}

fn Missing.list_sources(edit self, state: State, run: RunId, traced: Lineage) {
  proved require @count <= max_listed and traced.is_of(state, other => other == run)
  claim @count <= max_listed and @adds_only_sources(old self, state, run)
  claim every label: Label {
    if is_missing_source(state, run, label) { @counted.has(label) or @is_list_full() }
  }

  if @is_list_full() { return }
  proof lineage.has_just_the_sources(traced, state, other => other == run)
  for at in 0..traced.reached.size {
    // It has added only missing sources, and all of those that the runs so far used.
    invariant not @is_list_full() and @adds_only_sources(old self, state, run)
    invariant every i in 0..at, label: Label {
      if state.inputs.has((traced.reached.key_at(i), label)) {
        state.is_stored(label) or @counted.has(label)
      }
    }

    user = traced.reached.key_at(at)
    prove every label: Label {
      if state.inputs.has((user, label)) { lineage.is_source(state, run, label) }
    }

    @list_inputs(state, user)
    if @is_list_full() { return }
  }
}

spec fn Missing.adds_only_sources(self, before: Missing, state: State, run: RunId) -> Bool {
  @count >= before.count and every label: Label {
    if before.counted.has(label) {
      @counted.has(label)
    } else {
      not @counted.has(label) or is_missing_source(state, run, label)
    }
  }
}

fn Missing.list_inputs(edit self, state: State, user: RunId) {
  proved require not @is_list_full()
  claim old @count <= @count <= max_listed
  claim every label: Label {
    is_lost = state.inputs.has((user, label)) and not state.is_stored(label)
    if @counted.has(label) {
      (old @counted).has(label) or is_lost
    } else {
      not (old @counted).has(label) and (@is_list_full() or not is_lost)
    }
  }

  for row in state.inputs.all().under(user) {
    invariant old @count <= @count < max_listed
    invariant every label: Label {
      @counted.has(label)
        == ((old @counted).has(label)
          or (state.inputs.has((user, label))
            and not state.is_stored(label)
            and _rest.rows_left().get((user, label)) is none))
    }

    input = row.key().1
    if not state.is_stored(input) and not @first.has(input) { @add(input) }
    if @is_list_full() { return }
  }
}

// Adds what the list had no room for: the other missing sources, and any pinned run's other expired
// artifacts. Several runs may have used one, so to meet each just once, this goes by the runs that
// made them.
fn Missing.add_unlisted(edit self, state: State, traced: Lineage, pinned: RunId?) {
  proved require @count <= max_listed
  claim @count >= old @count
  claim every label: Label {
    @counted.has(label)
      == ((old @counted).has(label)
        or ((old self).is_list_full()
          and traced.reached.has(label.run)
          and is_own_and_expired(state, label.run, label)
          and (pinned == label.run or traced.has_user_of(state, label))))
  }

  if not @is_list_full() { return }
  listed = Set.of(@first)
  for at in 0..traced.reached.size {
    invariant every label: Label {
      @counted.has(label)
        == (listed.has(label)
          or (traced.reached.position(label.run) is some(i)
            and i < at
            and is_own_and_expired(state, label.run, label)
            and (pinned == label.run or traced.has_user_of(state, label))))
    }

    maker = traced.reached.key_at(at)
    spec earlier = @counted
    prove traced.reached.position(maker) == at

    for row in state.artifacts.all_with_key(it => it.run, maker) {
      invariant every label: Label {
        @counted.has(label)
          == (earlier.has(label)
            or (is_own_and_expired(state, maker, label)
              and (pinned == label.run or traced.has_user_of(state, label))
              and _rest.rows_left().get(label) is none))
      }

      // There may be very many, and reading the row is much quicker than looking it up again.
      if row.read(artifact => artifact.contents is :stored(_)) { continue }
      label = row.key()
      prove label.run == maker
      if listed.has(label) { continue }
      if pinned == maker or traced.is_used(state, label) { @add(label) }
    }
  }
}
