fn winner(patterns: [Pattern], branch: Branch) -> Pattern? {
  rules = patterns.map(pattern => BranchRule { pattern, keep_seconds: 1, keep_sets: 1 })
  rule_for(rules, branch)?.pattern
}

expect winner([], "main") is none
expect winner(["mai", "main/*", "Main"], "main") is none
expect winner(["*"], "main") == "*"
expect winner(["release/1*", "*", "release/*"], "release/1.0") == "release/1*"
expect winner(["release/1*", "*", "release/*"], "release/2.0") == "release/*"
expect winner(["main*", "main", "*"], "main") == "main"
expect winner(["main*", "main", "*"], "mainline") == "main*"

expect Pattern.of(each("*", "main", "release/*")) is not none
expect Pattern.of(each("", "**", "a**", "*/fix", "a b*")) is none
