// The lemmas about which runs are blocked.
part of blocking

spec fn changes_only_blocks(before: State, after: State) -> Bool {
  identical(after, State {
    ..before,
    withdrawals: after.withdrawals,
    blocked: after.blocked,
    unblocked_sets: after.unblocked_sets,
    unblocked_without_sets: after.unblocked_without_sets,
  })
}

spec fn lists_unblocked_sets(state: State) -> Bool {
  every branch: Branch, number: RunNumber {
    state.unblocked_sets.has((branch, number))
      == (state.sets.has((branch, number)) and not state.blocked.has(RunId { branch, number }))
  }
}

// Whether all that's left to do is to block the pending runs and their dependents.
spec fn is_settled_but_for(state: State, pending: [RunId]) -> Bool {
  lists_unblocked_sets(state)
    and (every run in pending { terms.is_blocked(state, run) })
    and (every run: RunId {
      if state.blocked.has(run) { terms.is_blocked(state, run) }
    })
    and (every run: RunId {
      if state.withdrawals.has(run) { state.blocked.has(run) or pending.has(run) }
    })
    and every user: RunId, input: Label {
      if state.inputs.has((user, input)) and state.blocked.has(input.run) {
        state.blocked.has(user) or pending.has(user)
      }
    }
}

pub proof fn users_are_blocked(state: State) {
  claim every user: RunId, input: Label {
    if state.inputs.has((user, input)) and terms.is_blocked(state, input.run) {
      terms.is_blocked(state, user)
    }
  }

  lineage.sources_pass_on(state)
}

proof fn true_blocks_are_settled(state: State) {
  claim if terms.has_true_blocks(state) { is_settled_but_for(state, []) }

  users_are_blocked(state)
}

proof fn settled_blocks_are_true(state: State) {
  claim if is_settled_but_for(state, []) { terms.has_true_blocks(state) }

  if is_settled_but_for(state, []) {
    lineage.reaches_every_dependent(state, run => state.blocked.has(run))
  }
}

// An input from a run that isn't blocked neither blocks nor frees any run.
pub proof fn input_keeps_blocks(before: State, after: State, run: RunId, input: Label) {
  require identical(after, State { ..before, inputs: after.inputs })
  require after.inputs.differs_only_at(before.inputs, (run, input)), after.inputs.has((run, input))
  require not before.blocked.has(input.run)
  claim if terms.has_true_blocks(before) { terms.has_true_blocks(after) }

  lineage.no_source_is_lost(before, after)
  true_blocks_are_settled(before)
  settled_blocks_are_true(after)
}
