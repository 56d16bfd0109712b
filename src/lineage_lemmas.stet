// The lemmas about what runs were built from.
part of lineage

proof fn shows_source(state: State, root: RunId, way: Way, label: Label) {
  require was_built_from(state, root, way.between, label)
  claim is_source(state, root, label)
}

proof fn extends(state: State, root: RunId, link: Label, label: Label) {
  require is_source(state, root, link), state.inputs.has((link.run, label))
  claim is_source(state, root, label)

  prove every way: Way {
    if was_built_from(state, root, way.between, link) { is_source(state, root, label) }
  } by {
    shows_source(state, root, Way { between: way.between + [link] }, label)
  }
}

proof fn steps_are_sources(state: State) {
  claim every root: RunId, label: Label {
    if state.inputs.has((root, label)) { is_source(state, root, label) }
  } by {
    shows_source(state, root, Way { between: [] }, label)
  }

  claim every root: RunId, link: Label, label: Label {
    if is_source(state, root, link) and state.inputs.has((link.run, label)) {
      is_source(state, root, label)
    }
  } by {
    extends(state, root, link, label)
  }
}

// The inputs of a lineage's runs are just what its roots were built from.
pub proof fn has_just_the_sources(lineage: Lineage, state: State, is_root: fn(RunId) -> Bool) {
  require lineage.is_of(state, is_root)
  claim every root: RunId, label: Label {
    if is_root(root) and is_source(state, root, label) {
      any user: RunId {
        lineage.reached.has(user) and state.inputs.has((user, label))
      }
    }
  }

  claim every user: RunId, label: Label {
    if lineage.reached.get(user) is some(visit) and state.inputs.has((user, label)) {
      root = lineage.reached.key_at(visit.root)
      is_root(root) and is_real(state, Use { by: user, root }, label)
    }
  }

  steps_are_sources(state)
  prove every root: RunId, way: Way, label: Label {
    if is_root(root) and was_built_from(state, root, way.between, label) {
      any user: RunId {
        lineage.reached.has(user) and state.inputs.has((user, label))
      }
    }
  } by {
    misses_nothing(lineage, state, root, way.between, label)
  }
}

proof fn misses_nothing(
  lineage: Lineage,
  state: State,
  root: RunId,
  between: [Label],
  label: Label,
) {
  require lineage.has_followed(state, lineage.reached.size), lineage.reached.has(root)
  claim if was_built_from(state, root, between, label) {
    any user: RunId {
      lineage.reached.has(user) and state.inputs.has((user, label))
    }
  }

  if between.last() is some(last) {
    misses_nothing(lineage, state, root, between[..between.size - 1], last)
  }
}

// Recording an input gives the run that made it no new source, except the input itself in a cycle.
pub proof fn input_keeps_its_sources(before: State, after: State, run: RunId, input: Label) {
  require after.inputs.differs_only_at(before.inputs, (run, input))
  claim every label: Label {
    if is_source(after, input.run, label) { label == input or is_source(before, input.run, label) }
  }

  prove every way: Way, label: Label {
    if was_built_from(after, input.run, way.between, label) {
      label == input or is_source(before, input.run, label)
    }
  } by {
    had_a_way(before, after, run, input, way.between, label)
  }
}

proof fn had_a_way(
  before: State,
  after: State,
  run: RunId,
  input: Label,
  between: [Label],
  label: Label,
) {
  require after.inputs.differs_only_at(before.inputs, (run, input))
  require was_built_from(after, input.run, between, label)
  claim label == input or is_source(before, input.run, label)

  if label == input { return }
  if between.last() is some(last) and last != input {
    had_a_way(before, after, run, input, between[..between.size - 1], last)
    extends(before, input.run, last, label)
  } else {
    shows_source(before, input.run, Way { between: [] }, label)
  }
}

// A run was built from each of its inputs, and from all that those were built from.
pub proof fn sources_pass_on(state: State) {
  claim every user: RunId, input: Label {
    if state.inputs.has((user, input)) { is_source(state, user, input) }
  } by {
    shows_source(state, user, Way { between: [] }, input)
  }

  claim every user: RunId, input: Label, label: Label {
    if state.inputs.has((user, input)) and is_source(state, input.run, label) {
      is_source(state, user, label)
    }
  }

  prove every user: RunId, input: Label, way: Way, label: Label {
    if state.inputs.has((user, input)) and was_built_from(state, input.run, way.between, label) {
      is_source(state, user, label)
    }
  } by {
    passes_on(state, user, input, way.between, label)
  }
}

proof fn passes_on(state: State, user: RunId, input: Label, between: [Label], label: Label) {
  require state.inputs.has((user, input)), was_built_from(state, input.run, between, label)
  claim is_source(state, user, label)

  if between.last() is some(last) {
    passes_on(state, user, input, between[..between.size - 1], last)
    extends(state, user, last, label)
  } else {
    shows_source(state, user, Way { between: [] }, input)
    extends(state, user, input, label)
  }
}

pub spec fn has_its_users(state: State, is_member: fn(RunId) -> Bool) -> Bool {
  every user: RunId, input: Label {
    if state.inputs.has((user, input)) and is_member(input.run) { is_member(user) }
  }
}

// A group that has each run that used a member's artifacts has all that were built from them.
pub proof fn reaches_every_dependent(state: State, is_member: fn(RunId) -> Bool) {
  require has_its_users(state, is_member)
  claim every root: RunId, label: Label {
    if is_source(state, root, label) and is_member(label.run) { is_member(root) }
  }

  prove every root: RunId, way: Way, label: Label {
    if was_built_from(state, root, way.between, label) and is_member(label.run) { is_member(root) }
  } by {
    reaches_root(state, is_member, root, way.between, label)
  }
}

proof fn reaches_root(
  state: State,
  is_member: fn(RunId) -> Bool,
  root: RunId,
  between: [Label],
  label: Label,
) {
  require has_its_users(state, is_member)
  claim if was_built_from(state, root, between, label) and is_member(label.run) { is_member(root) }

  if between.last() is some(last) {
    reaches_root(state, is_member, root, between[..between.size - 1], last)
  }
}

// More inputs take no source away.
pub proof fn no_source_is_lost(before: State, after: State) {
  require has_inputs_of(after, before)
  claim every root: RunId, label: Label {
    if is_source(before, root, label) { is_source(after, root, label) }
  }

  prove every root: RunId, way: Way, label: Label {
    if was_built_from(before, root, way.between, label) { is_source(after, root, label) }
  } by {
    keeps_way(before, after, root, way.between, label)
  }
}

pub spec fn has_inputs_of(after: State, before: State) -> Bool {
  every key: (RunId, Label) {
    if before.inputs.has(key) { after.inputs.has(key) }
  }
}

proof fn keeps_way(before: State, after: State, root: RunId, between: [Label], label: Label) {
  require has_inputs_of(after, before), was_built_from(before, root, between, label)
  claim was_built_from(after, root, between, label)

  if between.last() is some(last) {
    keeps_way(before, after, root, between[..between.size - 1], last)
  }
}
