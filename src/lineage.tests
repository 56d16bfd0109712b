fn run(number: Size) -> RunId { RunId { branch: "main", number } }

fn app(number: Size) -> Label {
  Label { run: run(number), job: "build", platform: "linux", attempt: 1, name: "app" }
}

// In each pair, the first run was built from the second's app.
fn traced(uses: [(Size, Size)], roots: [Size]) -> Lineage {
  var state = State {}
  for (user, maker) in uses { state.inputs.put((run(user), app(maker)), Moment.epoch()) }
  trace_from(state, roots.map(run))
}

test "inputs are followed to any depth, but not to the runs that used a root" {
  lineage = traced([(5, 4), (4, 3), (3, 2), (2, 1)], [4])
  expect lineage.inputs.keys() == [app(3), app(2), app(1)]
  expect lineage.chain_to(app(1)) == [app(3), app(2), app(1)]
  expect lineage.inputs.get(app(1)) == Use { by: run(2), root: run(4) }
  expect lineage.chain_to(app(4)).is_empty()
}

test "a cycle ends" {
  lineage = traced([(1, 2), (2, 1), (2, 2)], [1])
  expect lineage.chain_to(app(2)) == [app(2)] and lineage.chain_to(app(1)) == [app(2), app(1)]
}

test "the chain is from the nearest root" {
  lineage = traced([(9, 8), (8, 1), (7, 1)], [9, 7])
  expect lineage.chain_to(app(1)) == [app(1)] and lineage.inputs.get(app(1))?.root == run(7)
}
