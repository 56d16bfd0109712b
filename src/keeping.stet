// Why an artifact is kept. The explanations and the sweep both ask this module, so they agree.
import json { Json }
import ./branch_rules { BranchRule, Pattern }
import ./labels { Label, RunId }
import ./lineage { Lineage, Use }
import ./sets
import ./state { Expiry, Note, State }
import ./terms

pub data Pinned { by: Text, note: Note }
pub data BuiltInto { pinned_run: RunId, used_by: RunId }
pub data NewestSets { newer_sets: Size }
pub data Recent { until: Moment }

pub type Reason =
  | pinned(Pinned)
  | built_into_pin(BuiltInto)
  | no_rule
  | newest_sets(NewestSets)
  | recent(Recent)

pub Reason is Json { tag = :member("reason") }

// What's worked out once to judge many artifacts. It's only good for the State that it came from.
pub type Survey { pinned_lineage: Lineage, rules: List<BranchRule>, pub readonly now: Moment }

pub fn Survey.of(state: State, now: Moment) -> Survey {
  claim result.is_of(state) and result.now == now

  Survey { pinned_lineage: trace_pins(state), rules: saved_rules(state), now }
}

fn trace_pins(state: State) -> Lineage {
  claim result.is_of(state, run => state.pins.has(run))

  pinned = state.pins.all().keys()

  // Stating this keeps the proof quick.
  prove every run: RunId { pinned.has(run) == state.pins.has(run) }
  lineage.trace_from(state, pinned)
}

fn saved_rules(state: State) -> List<BranchRule> {
  claim are_rules_of(result, state)

  state.retention.all().to_list().map(((pattern, retention)) => retention.for_pattern(pattern))
}

pub spec fn Survey.is_of(self, state: State) -> Bool {
  @pinned_lineage.is_of(state, run => state.pins.has(run)) and are_rules_of(@rules, state)
}

spec fn are_rules_of(rules: [BranchRule], state: State) -> Bool {
  (every rule in rules { terms.is_saved(state, rule) }) and every pattern: Pattern {
    if state.retention.has(pattern) {
      any rule in rules { rule.pattern == pattern }
    }
  }
}

pub fn Survey.rule_for(self, run: RunId) -> BranchRule? {
  claim every state: State {
    if are_rules_of(@rules, state) { terms.is_rule_of(state, result, run.branch) }
  }

  branch_rules.rule_for(@rules, run.branch)
}

// The nearest way in which a pinned run was built from this artifact.
pub fn Survey.pin_use(self, state: State, label: Label) -> Use? {
  claim if result is some(use) { @pinned_lineage.has_use(state, use, label) }
  claim if @is_of(state) {
    (result is not none) == terms.is_built_into_pin(state, label)
  }

  claim if @is_of(state) and result is some(use) {
    state.pins.has(use.root) and lineage.is_real(state, use, label)
  }

  proof if @is_of(state) {
    lineage.has_just_the_sources(@pinned_lineage, state, run => state.pins.has(run))
  }

  @pinned_lineage.use_of(state, label)
}

// The inputs that lead from a pinned run to this artifact, which is empty if none do.
pub fn Survey.chain_to(self, state: State, label: Label) -> List<Label> {
  claim if @is_of(state) {
    result.is_empty() == not terms.is_built_into_pin(state, label)
  }

  claim if @is_of(state) and not result.is_empty() {
    @pin_use(state, label) is some(use)
      and state.pins.has(use.root)
      and terms.is_chain(state, use.root, result, label)
      and use.by == if result.size > 1 { result[result.size - 2].run } else { use.root }
  }

  @pinned_lineage.chain_to(state, label, @pin_use(state, label) else return [])
}

// Every reason to keep a stored artifact. If there's none, it's due to expire.
pub fn Survey.reasons(self, state: State, label: Label) -> List<Reason> {
  claim if @is_of(state) {
    every reason in result { terms.is_true(reason, state, label, @now) }
  }

  claim every reason in result {
    if reason is :built_into_pin(said) {
      @pin_use(state, label) == Use { by: said.used_by, root: said.pinned_run }
    }
  }

  claim if @is_of(state) { terms.lacks_no_reason(result, state, label, @now) }
  claim if @is_of(state) and state.is_stored(label) {
    result.is_empty() == terms.is_due(state, label, @now)
  }

  var reasons = List<Reason>()
  if state.pins.get(label.run) is some(pin) {
    reasons.push(:pinned(Pinned { by: pin.by, note: pin.note }))
  }

  if @pin_use(state, label) is some(use) {
    reasons.push(:built_into_pin(BuiltInto { pinned_run: use.root, used_by: use.by }))
  }

  rule = @rule_for(label.run) else return reasons + [Reason.no_rule]
  newer_sets = sets.count_newer(state, label.run)
  if newer_sets < rule.keep_sets and is_in_set(state, label) {
    reasons.push(:newest_sets(NewestSets { newer_sets }))
  }

  until = state.last_activity(label.run) + Duration.from_seconds(rule.keep_seconds)
  if @now < until { reasons.push(:recent(Recent { until })) }
  reasons
}

// What to record if the artifact is expired now, or none if it's to be left alone.
pub fn Survey.expiry(self, state: State, label: Label) -> Expiry? {
  claim if result is not none { state.is_stored(label) }
  claim if @is_of(state) { (result is not none) == terms.is_due(state, label, @now) }
  claim if result is some(expiry) and @is_of(state) {
    expiry.at == @now and terms.rule_allows(state, label, expiry)
  }

  // It takes a rule that covers the branch, and the run has been idle for as long as that says.
  claim if result is some(expiry) {
    @rules.has(expiry.rule)
      and terms.covers(expiry.rule.pattern, label.run.branch)
      and state.activity.row(label.run) is some(last)
      and @now >= last + Duration.from_seconds(expiry.rule.keep_seconds)
  }

  // A developer can always download the latest set, unless the rule keeps no sets.
  claim if result is some(expiry)
      and expiry.rule.keep_sets > 0
      and sets.latest(state, label.run.branch) == label.run.number {
    not (state.sets.row(label.run.key()) is some(set) and set.members.has(label))
  }

  if not state.is_stored(label) or not @reasons(state, label).is_empty() { return none }
  rule = @rule_for(label.run) else panic("having no rule is a reason to be kept")
  Expiry { at: @now, rule, idle_since: state.last_activity(label.run) }
}

// One of the rules for every change. It asks what the sweep asks, so it's there for a change that
// doesn't. A mistake in `expiry` itself is for the claims to find.
pub fn expired_only_when_due(before: State, after: State, now: Moment) -> Bool {
  // Most changes edit no artifact, and so needn't pay for a survey.
  if after.artifacts.all_old_rows(before.artifacts, _ => false) { return true }
  survey = Survey.of(before, now)
  after.artifacts.all_changes(before.artifacts, (label, earlier, _) => {
    earlier is none or survey.expiry(before, label) is not none
  })
}

fn is_in_set(state: State, label: Label) -> Bool {
  claim result == (state.sets.row(label.run.key()) is some(set) and set.members.has(label))

  state.sets.read(label.run.key(), set => set.members.has(label)) == true
}
