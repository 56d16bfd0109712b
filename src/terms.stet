// What NOTES.md and README.md say about keeping artifacts, as terms for claims. These read only the
// tables. Don't call the code that they judge from here, or one slip would change both.
import ./branch_rules { BranchRule, Pattern }
import ./labels { Branch, Label, RunId }
import ./state { Expiry, State }

pub spec fn covers(pattern: Pattern, branch: Branch) -> Bool {
  pattern == branch
    or (pattern.bytes.last() == '*'
      and pattern.bytes[..pattern.size - 1].is_prefix_of(branch.bytes))
}

// A branch's own rule wins over any prefix, and a longer prefix over a shorter one.
pub spec fn wins_over(pattern: Pattern, other: Pattern, branch: Branch) -> Bool {
  other != branch and (pattern == branch or pattern.size > other.size)
}

pub spec fn is_saved(state: State, rule: BranchRule) -> Bool {
  state.retention.row(rule.pattern) is some(saved)
    and saved.keep_seconds == rule.keep_seconds
    and saved.keep_sets == rule.keep_sets
}

// Whether this is the branch's rule: it's saved, and wins over each other one that covers the
// branch.
pub spec fn governs(state: State, rule: BranchRule, branch: Branch) -> Bool {
  is_saved(state, rule) and covers(rule.pattern, branch) and every other: Pattern {
    if state.retention.has(other) and covers(other, branch) and other != rule.pattern {
      wins_over(rule.pattern, other, branch)
    }
  }
}

pub spec fn has_rule(state: State, branch: Branch) -> Bool {
  any pattern: Pattern { state.retention.has(pattern) and covers(pattern, branch) }
}

// How many higher-numbered runs of the same branch have a set. The store counts up to 2^50.
pub spec fn newer_sets(state: State, run: RunId) -> Int {
  newer = state.sets.contents().filter((key, _) => key.0 == run.branch and key.1 > run.number)
  min(newer.size(), 1 << 50)
}

pub spec fn is_in_kept_set(state: State, label: Label, rule: BranchRule) -> Bool {
  state.sets.row((label.run.branch, label.run.number)) is some(set)
    and set.members.has(label)
    and newer_sets(state, label.run) < rule.keep_sets
}

// Whether the record of an expiry is true, and the branch's rule let the artifact go at that time.
pub spec fn rule_allows(state: State, label: Label, expiry: Expiry) -> Bool {
  governs(state, expiry.rule, label.run.branch)
    and state.activity.row(label.run) == expiry.idle_since
    and expiry.at >= expiry.idle_since + Duration.from_seconds(expiry.rule.keep_seconds)
    and not is_in_kept_set(state, label, expiry.rule)
}
