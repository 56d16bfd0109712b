// Follows what runs were built from. An input is an artifact of some run, whose own inputs count
// too, and so on. Runs may use each other's artifacts, or their own, so there can be cycles.
import ./labels { Label, RunId }
import ./state { State }

// The run `by` took an artifact as an input. It's `root`, or `root` was built from its artifacts.
pub data Use { by: RunId, root: RunId }

// All that some runs, the roots, were built from.
pub type Lineage {
  pub readonly inputs: Map<Label, Use> = Map(),

  // Each run that was reached, and the input that led to it. That's none for a root.
  reached: Map<RunId, Label?> = Map(),
}

pub fn trace_from(state: State, roots: [RunId]) -> Lineage {
  var lineage = Lineage {}, queue = List<Use>(), next = 0
  for root in roots {
    lineage.reached[root] = none
    queue.push(Use { by: root, root })
  }

  // Going breadth first makes each chain a shortest one.
  while next < queue.size {
    current = copy queue[next]
    for (_, input) in state.inputs.all().under(current.by).keys() {
      if not lineage.inputs.has(input) { lineage.inputs[input] = current }
      if not lineage.reached.has(input.run) {
        lineage.reached[input.run] = input
        queue.push(Use { by: input.run, root: current.root })
      }
    }

    next += 1
  }

  lineage
}

// The inputs that lead from a root to this artifact. The root used the first, and the run that made
// each one used the next. It's empty if the roots weren't built from the artifact.
pub fn Lineage.chain_to(self, label: Label) -> List<Label> {
  var chain = List<Label>(), link: Label? = label
  while link is some(input) and @inputs.get(input) is some(use) {
    chain.push(input)
    link = @reached.get(use.by) else panic("a run that used an input was reached")
  }

  chain.reversed()
}
