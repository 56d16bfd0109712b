// The rules that say how long a branch's artifacts are kept.
import json { Json }
import ./labels { Branch }

// A branch's name, or the start of one followed by a star. A star alone matches every branch.
pub type Pattern = Text where it == "*" or Branch.of(it.trim_suffix("*")) is not none

// Up to 100 years.
pub type KeepSeconds = Int where 1 <= it <= 3_155_760_000

// A run's artifacts are all kept for `keep_seconds` after its last activity. The files in the
// branch's newest `keep_sets` passing sets are kept however old they are.
pub data Retention { keep_seconds: KeepSeconds, keep_sets: Size }

pub data BranchRule is Json { pattern: Pattern, keep_seconds: KeepSeconds, keep_sets: Size }

pub fn Retention.for_pattern(self, pattern: Pattern) -> BranchRule {
  BranchRule { pattern, keep_seconds: @keep_seconds, keep_sets: @keep_sets }
}

pub fn matches(pattern: Str, branch: Str) -> Bool {
  if pattern.strip_suffix("*") is some(prefix) {
    branch.starts_with(prefix)
  } else {
    branch == pattern
  }
}

// A branch's own rule wins, and after that the one with the longest pattern.
pub fn rule_for(rules: [BranchRule], branch: Branch) -> BranchRule? {
  claim (result is not none) == rules.any(rule => matches(rule.pattern, branch))
  claim if result is some(chosen) { rules.has(chosen) and matches(chosen.pattern, branch) }

  matching = rules.filter(rule => matches(rule.pattern, branch))
  matching.max_by(rule => (rule.pattern == branch, rule.pattern.size))
}
