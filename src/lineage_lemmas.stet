// The lemmas about what runs were built from.
part of lineage

proof fn shows_source(state: State, root: RunId, way: Way, label: Label) {
  require was_built_from(state, root, way.between, label)
  claim is_source(state, root, label)
}

proof fn extends(state: State, root: RunId, link: Label, label: Label) {
  require is_source(state, root, link), state.inputs.has((link.run, label))
  claim is_source(state, root, label)

  prove every way: Way {
    if was_built_from(state, root, way.between, link) { is_source(state, root, label) }
  } by {
    shows_source(state, root, Way { between: way.between + [link] }, label)
  }
}

proof fn misses_nothing(
  lineage: Lineage,
  state: State,
  root: RunId,
  between: [Label],
  label: Label,
) {
  require lineage.is_closed(state), lineage.reached.has(root)
  claim if was_built_from(state, root, between, label) {
    lineage.inputs.has(label) and lineage.reached.has(label.run)
  }

  if between.last() is some(last) {
    misses_nothing(lineage, state, root, between[..between.size - 1], last)
  }
}

// Recording an input gives the run that made it no new source, except the input itself in a cycle.
pub proof fn input_keeps_its_sources(before: State, after: State, run: RunId, input: Label) {
  require after.inputs.differs_only_at(before.inputs, (run, input))
  claim every label: Label {
    if is_source(after, input.run, label) { label == input or is_source(before, input.run, label) }
  }

  prove every way: Way, label: Label {
    if was_built_from(after, input.run, way.between, label) {
      label == input or is_source(before, input.run, label)
    }
  } by {
    had_a_way(before, after, run, input, way.between, label)
  }
}

proof fn had_a_way(
  before: State,
  after: State,
  run: RunId,
  input: Label,
  between: [Label],
  label: Label,
) {
  require after.inputs.differs_only_at(before.inputs, (run, input))
  require was_built_from(after, input.run, between, label)
  claim label == input or is_source(before, input.run, label)

  if label == input { return }
  if between.last() is some(last) and last != input {
    had_a_way(before, after, run, input, between[..between.size - 1], last)
    extends(before, input.run, last, label)
  } else {
    shows_source(before, input.run, Way { between: [] }, label)
  }
}
