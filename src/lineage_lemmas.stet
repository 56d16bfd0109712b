// The lemmas for `trace_from`.
part of lineage

proof fn shows_source(state: State, root: RunId, way: Way, label: Label) {
  require was_built_from(state, root, way.between, label)
  claim is_source(state, root, label)
}

proof fn extends(state: State, root: RunId, link: Label, label: Label) {
  require is_source(state, root, link), state.inputs.has((link.run, label))
  claim is_source(state, root, label)

  prove every way: Way {
    if was_built_from(state, root, way.between, link) { is_source(state, root, label) }
  } by {
    shows_source(state, root, Way { between: way.between + [link] }, label)
  }
}

proof fn misses_nothing(
  lineage: Lineage,
  state: State,
  root: RunId,
  between: [Label],
  label: Label,
) {
  require lineage.is_closed(state), lineage.reached.has(root)
  claim if was_built_from(state, root, between, label) {
    lineage.inputs.has(label) and lineage.reached.has(label.run)
  }

  if between.last() is some(last) {
    misses_nothing(lineage, state, root, between[..between.size - 1], last)
  }
}
