import ./samples { app, run }

data Traced { state: State, lineage: Lineage }

// In each pair, the first run was built from the second's app.
fn traced(uses: [(Size, Size)], roots: [Size]) -> Traced {
  var state = State {}
  for (user, maker) in uses { state.inputs.put((run(user), app(maker)), Moment.epoch()) }
  Traced { state, lineage: trace_from(state, roots.map(run)) }
}

fn Traced.use_of(self, number: Size) -> Use? { @lineage.use_of(@state, app(number)) }

fn Traced.chain_to(self, number: Size) -> List<Label> {
  @lineage.chain_to(@state, app(number), @use_of(number) else return [])
}

test "inputs are followed to any depth, but not to the runs that used a root" {
  found = traced([(5, 4), (4, 3), (3, 2), (2, 1)], [4])
  expect [5, 4, 3, 2, 1].filter(number => found.use_of(number) is not none) == [3, 2, 1]
  expect found.chain_to(1) == [app(3), app(2), app(1)]
  expect found.use_of(1) == Use { by: run(2), root: run(4) }
  expect found.chain_to(4).is_empty()
}

test "a cycle ends" {
  found = traced([(1, 2), (2, 1), (2, 2)], [1])
  expect found.chain_to(2) == [app(2)] and found.chain_to(1) == [app(2), app(1)]
}

test "the chain is from the nearest root" {
  found = traced([(9, 8), (8, 1), (7, 1)], [9, 7])
  expect found.chain_to(1) == [app(1)] and found.use_of(1)?.root == run(7)
}
