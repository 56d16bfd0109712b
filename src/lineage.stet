// Follows what runs were built from. An input is an artifact of some run, whose own inputs count
// too, and so on. Runs may use each other's artifacts, or their own, so there can be cycles.
part lineage_lemmas

import ./labels { Label, RunId }
import ./state { State }

// The run `by` took an artifact as an input. It's `root`, or `root` was built from its artifacts.
pub data Use { by: RunId, root: RunId }

// All that some runs, the roots, were built from.
pub type Lineage {
  pub readonly inputs: Map<Label, Use> = Map(),

  // Each run that was reached, and the input that led to it. That's none for a root.
  reached: Map<RunId, Label?> = Map(),
}
  claim every label: Label {
    if @inputs.get(label) is some(use) {
      @reached.has(label.run) and is_linked(@inputs, @reached, use)
    }
  }

// Whether the run `use.by` is its root, or was reached by an input that has the same root.
spec fn is_linked(inputs: Map<Label, Use>, reached: Map<RunId, Label?>, use: Use) -> Bool {
  way_in = reached.get(use.by) else return false
  link = way_in else return use.by == use.root
  link.run == use.by and inputs.get(link) is some(earlier) and earlier.root == use.root
}

// Whether `root` was built from the artifact `label`, through these others in between. The root
// used the first of them, and the run that made each one used the next.
pub spec fn was_built_from(state: State, root: RunId, between: [Label], label: Label) -> Bool {
  last = between.last() else return state.inputs.has((root, label))
  state.inputs.has((last.run, label))
    and was_built_from(state, root, between[..between.size - 1], last)
}

// Unlike a list in code, it may be of any length.
pub spec data Way { between: List<Label> }

// Whether `root` was built from the artifact, however indirectly.
pub spec fn is_source(state: State, root: RunId, label: Label) -> Bool {
  any way: Way { was_built_from(state, root, way.between, label) }
}

// Whether `use.by` recorded this input, and `use.root` is that run or was built from it.
pub spec fn is_real(state: State, use: Use, label: Label) -> Bool {
  state.inputs.has((use.by, label))
    and is_source(state, use.root, label)
    and (use.by == use.root
      or any link: Label { link.run == use.by and is_source(state, use.root, link) })
}

pub fn trace_from(state: State, roots: [RunId]) -> Lineage {
  // It misses nothing, and holds nothing else.
  claim every root: RunId, label: Label {
    if roots.has(root) and is_source(state, root, label) { result.inputs.has(label) }
  }

  claim result.is_sound(state, roots)

  var lineage = Lineage {}, queue = List<Use>(), next = 0
  for done, root in roots {
    invariant every i in 0..done { lineage.reached.has(roots[i]) }

    lineage.reached[root] = none
    queue.push(Use { by: root, root })
  }

  // Going breadth first makes each chain a shortest one.
  while next < queue.size {
    invariant every run: RunId {
      if lineage.reached.has(run) {
        any use in queue { use.by == run }
      }
    }

    invariant every i in 0..next { lineage.has_followed(state, queue[i].by) }
    invariant lineage.is_sound(state, roots)
    invariant every use in queue {
      roots.has(use.root) and is_linked(lineage.inputs, lineage.reached, use)
    }

    current = copy queue[next]
    prove every label: Label {
      if state.inputs.has((current.by, label)) { is_source(state, current.root, label) }
    } by {
      if lineage.reached.get(current.by) is some(some(link)) {
        extends(state, current.root, link, label)
      } else {
        shows_source(state, current.root, Way { between: [] }, label)
      }
    }

    found = lineage.follow(state, current)
    queue.append(found)
    next += 1
  }

  prove every root: RunId, way: Way, label: Label {
    if roots.has(root) and was_built_from(state, root, way.between, label) {
      lineage.inputs.has(label)
    }
  } by {
    misses_nothing(lineage, state, root, way.between, label)
  }

  lineage
}

// Adds one run's inputs, and returns the runs that those reach for the first time.
fn Lineage.follow(edit self, state: State, use: Use) -> List<Use> {
  proved require is_linked(@inputs, @reached, use)
  claim @has_followed(state, use.by)
  claim every label: Label {
    if (old @inputs).has(label) {
      @inputs.get(label) == (old @inputs).get(label)
    } else if @inputs.has(label) {
      @inputs.get(label) == use and state.inputs.has((use.by, label))
    }
  }

  claim every run: RunId {
    if (old @reached).has(run) { @reached.get(run) == (old @reached).get(run) }
  }

  claim every other in result {
    other.root == use.root and is_linked(@inputs, @reached, other)
  }

  claim every run: RunId {
    if @reached.has(run) {
      (old @reached).has(run) or any other in result { other.by == run }
    }
  }

  var found = List<Use>()
  keys = state.inputs.all().under(use.by).keys()
  prove every key in keys { state.inputs.has(key) }
  prove every key in keys { key.0 == use.by }
  for done, key in keys {
    invariant every i in 0..done { @inputs.has(keys[i].1) and @reached.has(keys[i].1.run) }
    invariant every run: RunId {
      if (old @reached).has(run) { @reached.get(run) == (old @reached).get(run) }
    }

    invariant every label: Label {
      if (old @inputs).has(label) {
        @inputs.get(label) == (old @inputs).get(label)
      } else if @inputs.has(label) {
        @inputs.get(label) == use and @reached.has(label.run) and state.inputs.has((use.by, label))
      }
    }

    invariant every other in found {
      other.root == use.root
        and @reached.get(other.by) is some(some(link))
        and link.run == other.by
        and @inputs.get(link) == use
    }

    input = key.1
    if not @inputs.has(input) { @inputs[input] = use }
    if not @reached.has(input.run) {
      @reached[input.run] = input
      found.push(Use { by: input.run, root: use.root })
    }
  }

  found
}

pub spec fn Lineage.is_sound(self, state: State, roots: [RunId]) -> Bool {
  every label: Label {
    if @inputs.get(label) is some(use) { roots.has(use.root) and is_real(state, use, label) }
  }
}

spec fn Lineage.has_followed(self, state: State, run: RunId) -> Bool {
  every input: Label {
    if state.inputs.has((run, input)) { @inputs.has(input) and @reached.has(input.run) }
  }
}

spec fn Lineage.is_closed(self, state: State) -> Bool {
  every run: RunId {
    if @reached.has(run) { @has_followed(state, run) }
  }
}

// The inputs that lead from a root to this artifact. The root used the first, and the run that made
// each one used the next. It's empty if the roots weren't built from the artifact.
pub fn Lineage.chain_to(self, label: Label) -> List<Label> {
  claim result.is_empty() == not @inputs.has(label)
  claim if @inputs.get(label) is some(use) {
    result.last() == label
      and @inputs.get(result[0]) == Use { by: use.root, root: use.root }
      and every i in 1..result.size {
        @inputs.get(result[i]) == Use { by: result[i - 1].run, root: use.root }
      }
  }

  var chain = List<Label>(), link: Label? = label
  while link is some(input) and @inputs.get(input) is some(use) {
    invariant if chain.last() is some(last) {
      chain[0] == label
        and @inputs.get(label) is some(first)
        and @inputs.get(last) is some(latest)
        and latest.root == first.root
        and @reached.get(latest.by) == some(link)
        and every i in 1..chain.size {
          @inputs.get(chain[i - 1]) == Use { by: chain[i].run, root: first.root }
        }
    } else {
      link == label
    }

    chain.push(input)
    link = @reached.get(use.by) else panic("a run that used an input was reached")
  }

  chain.reversed()
}
