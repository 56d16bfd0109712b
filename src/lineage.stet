// Follows what runs were built from. An input is an artifact of some run, whose own inputs count
// too, and so on. Runs may use each other's artifacts, or their own, so there can be cycles.
import ./labels { Label, RunId }
import ./state { State }

// The run `by` took an artifact as an input. It's `root`, or `root` was built from its artifacts.
pub data Use { by: RunId, root: RunId }

// All that some runs, the roots, were built from.
pub type Lineage {
  pub readonly inputs: Map<Label, Use> = Map(),

  // Each run that was reached, and the input that led to it. That's none for a root.
  reached: Map<RunId, Label?> = Map(),
}

// Whether `root` was built from the artifact `label`, through these others in between. The root
// used the first of them, and the run that made each one used the next.
pub spec fn was_built_from(state: State, root: RunId, between: [Label], label: Label) -> Bool {
  last = between.last() else return state.inputs.has((root, label))
  state.inputs.has((last.run, label))
    and was_built_from(state, root, between[..between.size - 1], last)
}

pub fn trace_from(state: State, roots: [RunId]) -> Lineage {
  claim every root in roots { result.has_reached(root) }
  claim result.is_closed(state)

  var lineage = Lineage {}, queue = List<Use>(), next = 0
  for done, root in roots {
    invariant every i in 0..done { lineage.reached.has(roots[i]) }

    lineage.reached[root] = none
    queue.push(Use { by: root, root })
  }

  // Going breadth first makes each chain a shortest one.
  while next < queue.size {
    invariant every run: RunId {
      if lineage.reached.has(run) {
        any use in queue { use.by == run }
      }
    }

    invariant every i in 0..next { lineage.has_followed(state, queue[i].by) }

    current = copy queue[next]
    found = lineage.follow(state, current)
    queue.append(found)
    next += 1
  }

  lineage
}

// Adds one run's inputs, and returns the runs that those reach for the first time.
fn Lineage.follow(edit self, state: State, use: Use) -> List<Use> {
  claim @has_followed(state, use.by)
  claim every label: Label {
    if (old @inputs).has(label) { @inputs.has(label) }
  }

  claim every run: RunId {
    if (old @reached).has(run) { @reached.has(run) }
  }

  claim every run: RunId {
    if @reached.has(run) {
      (old @reached).has(run) or any other in result { other.by == run }
    }
  }

  var found = List<Use>()
  keys = state.inputs.all().under(use.by).keys()
  for done, key in keys {
    invariant every i in 0..done { @inputs.has(keys[i].1) and @reached.has(keys[i].1.run) }

    input = key.1
    if not @inputs.has(input) { @inputs[input] = use }
    if not @reached.has(input.run) {
      @reached[input.run] = input
      found.push(Use { by: input.run, root: use.root })
    }
  }

  found
}

pub spec fn Lineage.has_reached(self, run: RunId) -> Bool { @reached.has(run) }

spec fn Lineage.has_followed(self, state: State, run: RunId) -> Bool {
  every input: Label {
    if state.inputs.has((run, input)) { @inputs.has(input) and @reached.has(input.run) }
  }
}

pub spec fn Lineage.is_closed(self, state: State) -> Bool {
  every run: RunId {
    if @reached.has(run) { @has_followed(state, run) }
  }
}

pub proof fn misses_nothing(
  lineage: Lineage,
  state: State,
  root: RunId,
  between: [Label],
  label: Label,
) {
  require lineage.is_closed(state), lineage.has_reached(root)
  claim if was_built_from(state, root, between, label) {
    lineage.inputs.has(label) and lineage.has_reached(label.run)
  }

  if between.last() is some(last) {
    misses_nothing(lineage, state, root, between[..between.size - 1], last)
  }
}

// The inputs that lead from a root to this artifact. The root used the first, and the run that made
// each one used the next. It's empty if the roots weren't built from the artifact.
pub fn Lineage.chain_to(self, label: Label) -> List<Label> {
  var chain = List<Label>(), link: Label? = label
  while link is some(input) and @inputs.get(input) is some(use) {
    chain.push(input)
    link = @reached.get(use.by) else panic("a run that used an input was reached")
  }

  chain.reversed()
}
