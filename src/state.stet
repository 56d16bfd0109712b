// The stored data, and the rules that every change to it has to follow.
import error
import json { Json }
import server/attachments { File }
import server/saved_state { Tx }
import server/store
import ./access { manager_role }
import ./branch_rules { BranchRule, Pattern, Retention }
import ./checked_rules
import ./labels { AttemptNumber, Branch, JobId, Label, LabelKey, RunId, RunNumber }
import ./plans { Plan }
import ./proved_rules
import ./reserve { Debt }

pub type Outcome = running | passed | failed
pub Outcome is Json

pub type Kind = package | report | log
pub Kind is Json

// What a sweep went by. The rule is copied, since it may be changed later.
pub data Expiry { at: Moment, rule: BranchRule, idle_since: Moment }

pub type Contents = stored(File) | expired(Expiry)

// The row outlives its file, so that its expiry can be explained.
pub data Artifact { kind: Kind, size: Size, sha256: Text, uploaded_at: Moment, contents: Contents }

pub fn Artifact.file(self) -> File {
  :stored(file) = @contents else fail error.new(410, "This artifact has expired.", code: "expired")
  file
}

pub data ArtifactIndexes { run: store.Index<RunId>, stored: store.Index<RunId> }

pub ArtifactIndexes is store.Indexes<Label, Artifact> {
  fn add_keys(edit self, label: Label, artifact: Artifact) {
    @run.add(label.run)
    if artifact.contents is :stored(_) { @stored.add(label.run) }
  }
}

// Finds inputs by the artifact that was used, or by the run that made it.
pub data InputIndexes { used: store.Index<LabelKey> }

pub InputIndexes is store.Indexes<(RunId, Label), Moment> {
  fn add_keys(edit self, key: (RunId, Label), _at: Moment) { @used.add(key.1.key()) }
}

pub data PassingSet { members: List<Label>, completed_at: Moment }

pub type Note = Text where it.size <= 1_000

// The default is for pins that were saved without `allow_missing`, whose builds mustn't be stopped.
pub data Pin { by: Text, at: Moment, note: Note, allow_missing: Bool = true }

pub type WithdrawalReason = Text where 1 <= it.size <= 1_000

pub data Withdrawal { by: Text, at: Moment, reason: WithdrawalReason }

pub type State {
  pub runs: store.Table<RunId, Plan> = store.Table(),
  pub activity: store.Table<RunId, Moment> = store.Table(),  // each run's last upload or result
  pub attempts: store.Table<(JobId, AttemptNumber), Outcome> = store.Table(),
  pub artifacts: store.Table<Label, Artifact, store.InMemory, ArtifactIndexes> = store.Table(),
  pub sets: store.Table<(Branch, RunNumber), PassingSet> = store.Table(),

  // What each run was directly built from, and when it said so.
  pub inputs: store.Table<(RunId, Label), Moment, store.InMemory, InputIndexes> = store.Table(),
  pub pins: store.Table<RunId, Pin> = store.Table(),
  pub retention: store.Table<Pattern, Retention> = store.Table(),
  pub withdrawals: store.Table<RunId, Withdrawal> = store.Table(),
  pub debt: Debt = Debt {},

  // These follow from the tables above, and blocking.stet keeps them so that a request needn't work
  // them out. They aren't saved, since a full disk has room for a withdrawal, but not for all that
  // it blocks. The store then refuses even unsaved rows, if a change adds many more than it
  // removes. So each run is in one of the three, and a withdrawal only moves runs between them.
  pub blocked: store.Table<RunId, (), store.Unsaved> = store.Table(),
  pub unblocked_sets: store.Table<(Branch, RunNumber), (), store.Unsaved> = store.Table(),
  pub unblocked_without_sets: store.Table<RunId, (), store.Unsaved> = store.Table(),

  // The runs that have a missing source, which missing_sources.stet keeps in the same
  // way.
  pub with_missing_sources: store.Table<RunId, (), store.Unsaved> = store.Table(),
}

pub State is store.Tables

pub const database = saved_state.Database<State>.new()

fn undeclared() -> error.Error { error.not_found("This run hasn't been declared.") }

pub fn State.plan_of(self, run: RunId) -> Plan { @runs.get(run) else fail undeclared() }

pub fn State.check_declared(self, run: RunId) {
  if not @runs.has(run) { fail undeclared() }
}

pub fn State.last_activity(self, run: RunId) -> Moment {
  @activity.get(run) else panic("a run that has an artifact has been active")
}

pub fn State.is_stored(self, label: Label) -> Bool {
  // The code and its claims both call this, so only this claim would notice a mistake in it.
  claim result == (@artifacts.row(label) is some(artifact) and artifact.contents is not :expired(_))

  @artifacts.get(label)?.contents is some(:stored(_))
}

pub fn State.artifact_at(self, label: Label) -> Artifact {
  @artifacts.get(label) else fail error.not_found("No artifact has this label.")
}

pub State is saved_state.Stored {
  keeps_files = true
  keeps_jobs = true

  // Sweeps go on when the disk or memory is full, so a manager has to be able to steer them then.
  fn add_to_change(_before: State, edit _after: State, edit tx: Tx) {
    if tx.role == manager_role { tx.allow_when_full() }
  }

  fn rules(before: State, after: State, edit tx: Tx) {
    checked_rules.of_plans(before, after, edit tx)
    checked_rules.of_results(before, after, edit tx)
    checked_rules.of_artifacts(before, after, edit tx)
    checked_rules.of_activity(before, after, edit tx)
    checked_rules.of_sets(before, after, edit tx)
    checked_rules.of_inputs(before, after, edit tx)
    checked_rules.of_roles(before, after, edit tx)

    // This lets off only the tests that break a rule on purpose, as `keeps_rule` does by itself.
    // package.stet forbids any route or job to skip its proof.
    if not tx.skips_proof {
      proved require proved_rules.spares_what_is_pinned(before, after)
      proved require proved_rules.expires_only_by_rule(before, after, tx.now)

      proved require proved_rules.keeps_activity_late_enough(before, after)
      proved require proved_rules.expires_nothing_early(before, after, tx.now)

      proved require proved_rules.keeps_attempts_declared(before, after)
      proved require proved_rules.saves_every_set(before, after)

      proved require proved_rules.keeps_blocks_true(before, after)
      proved require proved_rules.takes_no_blocked_input(before, after)

      proved require proved_rules.keeps_a_record_of_every_input(before, after)
      proved require proved_rules.keeps_tracking_missing_sources(before, after)
      proved require proved_rules.heeds_allow_missing(before, after)
    }
  }
}
