// The rules that say how long a branch's artifacts are kept.
import json { Json }
import ./labels { Branch }
import ./terms

// A branch's name, or the start of one followed by a star. A star alone matches every branch.
pub type Pattern = Text where it == "*" or Branch.of(it.trim_suffix("*")) is not none

// Up to 100 years.
pub type KeepSeconds = Int where 1 <= it <= 3_155_760_000

// A run's artifacts are all kept for `keep_seconds` after its last activity. The files in the
// branch's newest `keep_sets` passing sets are kept however old they are.
pub data Retention { keep_seconds: KeepSeconds, keep_sets: Size }

pub data BranchRule is Json { pattern: Pattern, keep_seconds: KeepSeconds, keep_sets: Size }

pub fn Retention.for_pattern(self, pattern: Pattern) -> BranchRule {
  BranchRule { pattern, keep_seconds: @keep_seconds, keep_sets: @keep_sets }
}

fn matches(pattern: Pattern, branch: Branch) -> Bool {
  claim result == terms.covers(pattern, branch)

  if pattern.strip_suffix("*") is some(prefix) {
    branch.starts_with(prefix)
  } else {
    branch == pattern
  }
}

// A branch's own rule wins, and after that the one with the longest pattern.
pub fn rule_for(rules: [BranchRule], branch: Branch) -> BranchRule? {
  claim (result is not none) == any rule in rules { terms.covers(rule.pattern, branch) }
  claim if result is some(chosen) { rules.has(chosen) and terms.covers(chosen.pattern, branch) }
  claim if result is some(chosen) {
    every other in rules {
      if terms.covers(other.pattern, branch) and other.pattern != chosen.pattern {
        terms.wins_over(chosen.pattern, other.pattern, branch)
      }
    }
  }

  matching = rules.filter(rule => matches(rule.pattern, branch))
  matching.max_by(rule => (rule.pattern == branch, rule.pattern.size))
}
