// What NOTES.md and README.md say about keeping artifacts and blocking runs, as terms for claims.
// These read only the tables. Don't call the code that they judge from here, or one slip would
// change both.
import ./branch_rules { BranchRule, Pattern }
import ./keeping { Reason }
import ./labels { Branch, Label, RunId, RunNumber }
import ./lineage { Use }
import ./state { Expiry, State }

pub spec fn covers(pattern: Pattern, branch: Branch) -> Bool {
  pattern == branch
    or (pattern.bytes.last() == '*'
      and pattern.bytes[..pattern.size - 1].is_prefix_of(branch.bytes))
}

// A branch's own rule wins over any prefix, and a longer prefix over a shorter one.
pub spec fn wins_over(pattern: Pattern, other: Pattern, branch: Branch) -> Bool {
  other != branch and (pattern == branch or pattern.size > other.size)
}

pub spec fn is_saved(state: State, rule: BranchRule) -> Bool {
  state.retention.row(rule.pattern) is some(saved)
    and saved.keep_seconds == rule.keep_seconds
    and saved.keep_sets == rule.keep_sets
}

// Whether this is the branch's rule: it's saved, and wins over each other one that covers the
// branch.
pub spec fn governs(state: State, rule: BranchRule, branch: Branch) -> Bool {
  is_saved(state, rule) and covers(rule.pattern, branch) and every other: Pattern {
    if state.retention.has(other) and covers(other, branch) and other != rule.pattern {
      wins_over(rule.pattern, other, branch)
    }
  }
}

pub spec fn has_rule(state: State, branch: Branch) -> Bool {
  any pattern: Pattern { state.retention.has(pattern) and covers(pattern, branch) }
}

pub spec fn is_rule_of(state: State, found: BranchRule?, branch: Branch) -> Bool {
  if found is some(rule) { governs(state, rule, branch) } else { not has_rule(state, branch) }
}

// Whether the run was built from any artifact of `source`, however indirectly.
pub spec fn is_dependent(state: State, run: RunId, source: RunId) -> Bool {
  any label: Label { label.run == source and lineage.is_source(state, run, label) }
}

// Whether `bad` is withdrawn, and is this run or one that it was built from.
pub spec fn blocks(state: State, bad: RunId, run: RunId) -> Bool {
  state.withdrawals.has(bad) and (bad == run or is_dependent(state, run, bad))
}

pub spec fn is_blocked(state: State, run: RunId) -> Bool {
  state.withdrawals.has(run) or any label: Label {
    state.withdrawals.has(label.run) and lineage.is_source(state, run, label)
  }
}

// Whether `blocked` and `unblocked_sets` hold just what their names say. They do once the server
// has started, and `State.rules` says that every change keeps it so.
pub spec fn has_true_blocks(state: State) -> Bool {
  (every run: RunId { state.blocked.has(run) == is_blocked(state, run) })
    and every branch: Branch, number: RunNumber {
      state.unblocked_sets.has((branch, number))
        == (state.sets.has((branch, number)) and not is_blocked(state, RunId { branch, number }))
    }
}

// How many higher-numbered runs of the same branch have a set and aren't blocked. The store counts
// up to 2^50.
pub spec fn newer_sets(state: State, run: RunId) -> Int {
  newer =
    state.unblocked_sets.contents().filter((key, _) => key.0 == run.branch and key.1 > run.number)
  min(newer.size(), 1 << 50)
}

pub spec fn is_in_kept_set(state: State, label: Label, rule: BranchRule) -> Bool {
  state.sets.row((label.run.branch, label.run.number)) is some(set)
    and set.members.has(label)
    and newer_sets(state, label.run) < rule.keep_sets
}

// Whether the record of an expiry is true, and the branch's rule let the artifact go at that time.
pub spec fn rule_allows(state: State, label: Label, expiry: Expiry) -> Bool {
  governs(state, expiry.rule, label.run.branch)
    and state.activity.row(label.run) == expiry.idle_since
    and expiry.at >= expiry.idle_since + Duration.from_seconds(expiry.rule.keep_seconds)
    and not is_in_kept_set(state, label, expiry.rule)
}

// Whether no pinned run made this artifact or was built from it, however indirectly.
pub spec fn is_unprotected(state: State, label: Label) -> Bool {
  not state.pins.has(label.run) and not is_built_into_pin(state, label)
}

pub spec fn is_built_into_pin(state: State, label: Label) -> Bool {
  any pinned: RunId {
    state.pins.has(pinned) and lineage.is_source(state, pinned, label)
  }
}

// Whether each recorded input has an artifact's record, even if that has expired. It's true of a
// new server, and `State.rules` says that every change keeps it so.
pub spec fn has_record_of_every_input(state: State) -> Bool {
  every user: RunId, input: Label {
    if state.inputs.has((user, input)) { state.artifacts.has(input) }
  }
}

// Whether the run has a pin of its own, whose manager didn't allow anything to be missing.
pub spec fn forbids_missing(state: State, run: RunId) -> Bool {
  state.pins.row(run) is some(pin) and not pin.allow_missing
}

// Whether all that the run was built from, however indirectly, is still stored.
pub spec fn misses_no_source(state: State, run: RunId) -> Bool {
  every source: Label {
    if lineage.is_source(state, run, source) { state.is_stored(source) }
  }
}

// Whether the unsaved table has each run that took an input which has expired, or which a listed
// run made. It does once the server has started, and `State.rules` says that every change keeps it
// so.
pub spec fn tracks_missing_sources(state: State) -> Bool {
  every user: RunId, input: Label {
    if state.inputs.has((user, input))
        and (not state.is_stored(input) or state.with_missing_sources.has(input.run)) {
      state.with_missing_sources.has(user)
    }
  }
}

// Whether nothing keeps the artifact any longer.
pub spec fn is_due(state: State, label: Label, now: Moment) -> Bool {
  state.is_stored(label) and is_unprotected(state, label) and any rule: BranchRule {
    governs(state, rule, label.run.branch)
      and kept_until(state, label.run, rule) is some(until)
      and now >= until
      and not is_in_kept_set(state, label, rule)
  }
}

// Whether this reason for keeping the artifact is true, with all of its details.
pub spec fn is_true(reason: Reason, state: State, label: Label, now: Moment) -> Bool {
  match reason {
    :pinned(said) =>
      state.pins.row(label.run) is some(pin) and pin.by == said.by and pin.note == said.note
    :built_into_pin(said) => state.pins.has(said.pinned_run)
      and lineage.is_real(state, Use { by: said.used_by, root: said.pinned_run }, label)
    :no_rule => not has_rule(state, label.run.branch)
    :newest_sets(said) => said.newer_sets == newer_sets(state, label.run) and any rule: BranchRule {
      governs(state, rule, label.run.branch) and is_in_kept_set(state, label, rule)
    }
    :recent(said) => now < said.until and any rule: BranchRule {
      governs(state, rule, label.run.branch) and kept_until(state, label.run, rule) == said.until
    }
  }
}

pub spec fn lacks_no_reason(reasons: [Reason], state: State, label: Label, now: Moment) -> Bool {
  says_pinned = any reason in reasons { reason is :pinned(_) }
  says_built_into = any reason in reasons { reason is :built_into_pin(_) }
  says_newest = any reason in reasons { reason is :newest_sets(_) }
  says_recent = any reason in reasons { reason is :recent(_) }

  (says_pinned or not state.pins.has(label.run))
    and (says_built_into or not is_built_into_pin(state, label))
    and (reasons.has(:no_rule) or has_rule(state, label.run.branch))
    and every rule: BranchRule {
      if governs(state, rule, label.run.branch) {
        (says_newest or not is_in_kept_set(state, label, rule))
          and (says_recent or (kept_until(state, label.run, rule) else now) <= now)
      }
    }
}

spec fn kept_until(state: State, run: RunId, rule: BranchRule) -> Moment? {
  last = state.activity.row(run) else return none
  last + Duration.from_seconds(rule.keep_seconds)
}

// Whether `root` used the first of these, the run that made each one used the next, and the last is
// `label`.
pub spec fn is_chain(state: State, root: RunId, chain: [Label], label: Label) -> Bool {
  chain.last() == label
    and state.inputs.has((root, chain[0]))
    and every i in 1..chain.size { state.inputs.has((chain[i - 1].run, chain[i])) }
}
