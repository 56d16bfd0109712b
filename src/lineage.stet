// Follows what runs were built from. An input is an artifact of some run, whose own inputs count
// too, and so on. Runs may use each other's artifacts, or their own, so there can be cycles.
part lineage_lemmas

import ./dependents
import ./labels { Label, RunId }
import ./state { State }
import ./terms

// The run `by` took an artifact as an input. It's `root`, or `root` was built from its artifacts.
pub data Use { by: RunId, root: RunId }

// All that some runs, the roots, were built from. It holds only runs, since there may be too many
// inputs to hold a second time. It's only good for the State that it came from.
pub type Lineage {
  // The roots, and then each run that made an input of an earlier one.
  pub readonly reached: Map<RunId, Visit> = Map(),
}

// Positions in `reached`: of the first run that used this one's artifacts, and of that run's root.
// For a root, both are its own.
pub data Visit { user: Size, root: Size }

// Whether `root` was built from the artifact `label`, through these others in between. The root
// used the first of them, and the run that made each one used the next.
pub spec fn was_built_from(state: State, root: RunId, between: [Label], label: Label) -> Bool {
  last = between.last() else return state.inputs.has((root, label))
  state.inputs.has((last.run, label))
    and was_built_from(state, root, between[..between.size - 1], last)
}

// Unlike a list in code, it may be of any length.
pub spec data Way { between: List<Label> }

// Whether `root` was built from the artifact, however indirectly.
pub spec fn is_source(state: State, root: RunId, label: Label) -> Bool {
  any way: Way { was_built_from(state, root, way.between, label) }
}

// Whether `use.by` recorded this input, and `use.root` is that run or was built from it.
pub spec fn is_real(state: State, use: Use, label: Label) -> Bool {
  state.inputs.has((use.by, label))
    and is_source(state, use.root, label)
    and (use.by == use.root
      or any link: Label { link.run == use.by and is_source(state, use.root, link) })
}

pub fn trace_from(state: State, roots: [RunId]) -> Lineage {
  claim result.is_of(state, run => roots.has(run))

  var lineage = Lineage {}, next: Size = 0
  for done, root in roots {
    invariant every i in 0..done { lineage.reached.has(roots[i]) }
    invariant lineage.is_sound(state) and lineage.has_roots(run => roots.has(run))

    at = lineage.reached.size
    if not lineage.reached.has(root) { lineage.reached[root] = Visit { user: at, root: at } }
  }

  // Going breadth first makes each chain a shortest one.
  while next < lineage.reached.size {
    invariant every root in roots { lineage.reached.has(root) }
    invariant lineage.is_sound(state) and lineage.has_roots(run => roots.has(run))
    invariant lineage.has_followed(state, next)

    lineage.follow(state, next)
    next += 1
  }

  lineage
}

// Adds the runs that made the inputs of the run at this position.
fn Lineage.follow(edit self, state: State, at: Size) {
  proved require at < @reached.size and @is_sound(state)
  claim @is_sound(state) and @only_follows(old self, at)
  claim every input: Label {
    if state.inputs.has(((old @reached).key_at(at), input)) { @reached.has(input.run) }
  }

  user = copy @reached.key_at(at)
  for row in state.inputs.all().under(user) {
    invariant @is_sound(state) and @only_follows(old self, at)
    invariant every input: Label {
      if state.inputs.has((user, input)) and _rest.rows_left().get((user, input)) is none {
        @reached.has(input.run)
      }
    }

    @reach(state, at, row.key().1)
  }
}

fn Lineage.reach(edit self, state: State, user: Size, input: Label) {
  proved require user < @reached.size and @is_sound(state)
  proved require state.inputs.has((@reached.key_at(user), input))
  claim @is_sound(state) and @only_follows(old self, user) and @reached.has(input.run)

  if @reached.has(input.run) { return }
  root = @reached.value_at(user).root
  prove is_source(state, @reached.key_at(root), input) by { steps_are_sources(state) }
  @reached[input.run] = Visit { user, root }
}

// Whether all that's new since `before` was reached from the run at this position.
spec fn Lineage.only_follows(self, before: Lineage, user: Int) -> Bool {
  @reached.size >= before.reached.size and every at in 0..@reached.size {
    if at < before.reached.size {
      @reached.key_at(at) == before.reached.key_at(at)
        and @reached.value_at(at) == before.reached.value_at(at)
    } else {
      @reached.value_at(at).user == user
    }
  }
}

// Whether it has just the roots and the runs that they were built from.
pub spec fn Lineage.is_of(self, state: State, is_root: fn(RunId) -> Bool) -> Bool {
  (every run: RunId {
    if is_root(run) { @reached.has(run) }
  })
    and @has_roots(is_root)
    and @is_sound(state)
    and @has_followed(state, @reached.size)
}

// Whether each run that it began from passes this test.
spec fn Lineage.has_roots(self, is_root: fn(RunId) -> Bool) -> Bool {
  every at in 0..@reached.size {
    if @reached.value_at(at).user == at { is_root(@reached.key_at(at)) }
  }
}

// Whether each run is a root, or made an input of its user, and so a source of its root.
spec fn Lineage.is_sound(self, state: State) -> Bool {
  every at in 0..@reached.size {
    (run, visit) = (@reached.key_at(at), @reached.value_at(at))
    visit.root <= visit.user <= at
      and @reached.value_at(visit.root).user == visit.root
      and @reached.value_at(visit.user).root == visit.root
      and if visit.user == at {
        visit.root == at
      } else {
        any link: Label {
          link.run == run
            and state.inputs.has((@reached.key_at(visit.user), link))
            and is_source(state, @reached.key_at(visit.root), link)
        }
      }
  }
}

// Whether it has the maker of each input of its first `count` runs.
spec fn Lineage.has_followed(self, state: State, count: Int) -> Bool {
  every user: RunId, input: Label {
    if state.inputs.has((user, input)) and @reached.position(user) is some(at) and at < count {
      @reached.has(input.run)
    }
  }
}

pub spec fn Lineage.has_use(self, state: State, use: Use, label: Label) -> Bool {
  state.inputs.has((use.by, label))
    and @reached.get(use.by) is some(visit)
    and @reached.position(use.root) == visit.root
}

// The nearest way in which a root was built from this artifact, if there's any.
pub fn Lineage.use_of(self, state: State, label: Label) -> Use? {
  claim if result is some(use) { @has_use(state, use, label) }
  claim every user: RunId {
    if @reached.has(user) and state.inputs.has((user, label)) { result is not none }
  }

  users = dependents.users_of_artifact(state, label)
  at = try users.filter_map(user => @reached.position(user)).min()
  Use { by: @reached.key_at(at), root: @reached.key_at(@reached.value_at(at).root) }
}

// Whether one of its runs took this artifact as an input.
pub fn Lineage.is_used(self, state: State, label: Label) -> Bool {
  claim result == @has_user_of(state, label)

  dependents.users_of_artifact(state, label).any(user => @reached.has(user))
}

pub spec fn Lineage.has_user_of(self, state: State, label: Label) -> Bool {
  any user: RunId { @reached.has(user) and state.inputs.has((user, label)) }
}

// The inputs that lead from `use.root` to this artifact, by way of `use.by`. The root used the
// first, and the run that made each one used the next.
pub fn Lineage.chain_to(self, state: State, label: Label, use: Use) -> List<Label> {
  proved require @has_use(state, use, label)
  claim not result.is_empty()
  claim if @is_sound(state) {
    terms.is_chain(state, use.root, result, label)
      and use.by == if result.size > 1 { result[result.size - 2].run } else { use.root }
  }

  var chain: List<Label> = [label]
  var at = @reached.position(use.by) else panic("a run that used an input was reached")
  spec start = at
  while @reached.value_at(at).user != at {
    invariant if @is_sound(state) { @reached.value_at(at).root == @reached.value_at(start).root }

    invariant chain.size > 0
      and chain[0] == label
      and state.inputs.has((@reached.key_at(at), chain[chain.size - 1]))
      and use.by == if chain.size > 1 { chain[1].run } else { @reached.key_at(at) }
    invariant every i in 1..chain.size { state.inputs.has((chain[i].run, chain[i - 1])) }

    user = @reached.value_at(at).user
    chain.push(first_input(state, @reached.key_at(user), @reached.key_at(at)))
    at = user
  }

  chain.reverse()
  chain
}

fn first_input(state: State, user: RunId, maker: RunId) -> Label {
  claim result.run == maker and state.inputs.has((user, result))

  for row in state.inputs.all().under(user) {
    input = row.key().1
    if input.run == maker { return input }
  }

  panic("a run was reached by an input")
}
