// The stored data, and the rules that every change to it has to follow.
import error
import json { Json }
import server/attachments { File }
import server/saved_state { Tx }
import server/store
import ./access { builder_role, manager_role }
import ./branch_rules { BranchRule, Pattern, Retention }
import ./keeping
import ./labels { AttemptNumber, Branch, JobId, Label, LabelKey, RunId, RunNumber }
import ./plans { Plan }
import ./reserve { Debt }
import ./sets { assemble, has_every_set }
import ./terms

pub type Outcome = running | passed | failed
pub Outcome is Json

pub type Kind = package | report | log
pub Kind is Json

// What a sweep went by. The rule is copied, since it may be changed later.
pub data Expiry { at: Moment, rule: BranchRule, idle_since: Moment }

pub type Contents = stored(File) | expired(Expiry)

// The row outlives its file, so that its expiry can be explained.
pub data Artifact { kind: Kind, size: Size, sha256: Text, uploaded_at: Moment, contents: Contents }

pub fn Artifact.file(self) -> File {
  :stored(file) = @contents else fail error.new(410, "This artifact has expired.", code: "expired")
  file
}

pub data ArtifactIndexes { run: store.Index<RunId>, stored: store.Index<RunId> }

pub ArtifactIndexes is store.Indexes<Label, Artifact> {
  fn add_keys(edit self, label: Label, artifact: Artifact) {
    @run.add(label.run)
    if artifact.contents is :stored(_) { @stored.add(label.run) }
  }
}

// Finds inputs by the artifact that was used, or by the run that made it.
pub data InputIndexes { used: store.Index<LabelKey> }

pub InputIndexes is store.Indexes<(RunId, Label), Moment> {
  fn add_keys(edit self, key: (RunId, Label), _at: Moment) { @used.add(key.1.key()) }
}

pub data PassingSet { members: List<Label>, completed_at: Moment }

pub type Note = Text where it.size <= 1_000

// The default is for pins that were saved without `allow_missing`, whose builds mustn't be stopped.
pub data Pin { by: Text, at: Moment, note: Note, allow_missing: Bool = true }

pub type WithdrawalReason = Text where 1 <= it.size <= 1_000

pub data Withdrawal { by: Text, at: Moment, reason: WithdrawalReason }

pub type State {
  pub runs: store.Table<RunId, Plan> = store.Table(),
  pub activity: store.Table<RunId, Moment> = store.Table(),  // each run's last upload or result
  pub attempts: store.Table<(JobId, AttemptNumber), Outcome> = store.Table(),
  pub artifacts: store.Table<Label, Artifact, store.InMemory, ArtifactIndexes> = store.Table(),
  pub sets: store.Table<(Branch, RunNumber), PassingSet> = store.Table(),

  // What each run was directly built from, and when it said so.
  pub inputs: store.Table<(RunId, Label), Moment, store.InMemory, InputIndexes> = store.Table(),
  pub pins: store.Table<RunId, Pin> = store.Table(),
  pub retention: store.Table<Pattern, Retention> = store.Table(),
  pub withdrawals: store.Table<RunId, Withdrawal> = store.Table(),
  pub debt: Debt = Debt {},

  // These follow from the tables above, and blocking.stet keeps them so that a request needn't work
  // them out. They aren't saved, since a full disk has room for a withdrawal, but not for all that
  // it blocks. The store then refuses even unsaved rows, if a change adds many more than it
  // removes. So each run is in one of the three, and a withdrawal only moves runs between them.
  pub blocked: store.Table<RunId, (), store.Unsaved> = store.Table(),
  pub unblocked_sets: store.Table<(Branch, RunNumber), (), store.Unsaved> = store.Table(),
  pub unblocked_without_sets: store.Table<RunId, (), store.Unsaved> = store.Table(),

  // The runs that were built from something that has expired, which gaps.stet keeps in the same
  // way.
  pub with_gaps: store.Table<RunId, (), store.Unsaved> = store.Table(),
}

pub State is store.Tables

pub const database = saved_state.Database<State>.new()

fn undeclared() -> error.Error { error.not_found("This run hasn't been declared.") }

pub fn State.plan_of(self, run: RunId) -> Plan { @runs.get(run) else fail undeclared() }

pub fn State.check_declared(self, run: RunId) {
  if not @runs.has(run) { fail undeclared() }
}

pub fn State.last_activity(self, run: RunId) -> Moment {
  @activity.get(run) else panic("a run that has an artifact has been active")
}

fn State.was_active_since(self, run: RunId, since: Moment) -> Bool {
  @activity.get(run) is some(last) and last >= since
}

pub fn State.is_stored(self, label: Label) -> Bool {
  // The code and its claims both call this, so only this claim would notice a mistake in it.
  claim result == (@artifacts.row(label) is some(artifact) and artifact.contents is not :expired(_))

  @artifacts.get(label)?.contents is some(:stored(_))
}

pub fn State.artifact_at(self, label: Label) -> Artifact {
  @artifacts.get(label) else fail error.not_found("No artifact has this label.")
}

spec fn State.activity_covers_uploads(self) -> Bool {
  every label: Label {
    if @artifacts.row(label) is some(artifact) {
      @activity.row(label.run) is some(last) and last >= artifact.uploaded_at
    }
  }
}

spec fn State.has_only_declared_attempts(self) -> Bool {
  every job: JobId, attempt: AttemptNumber {
    if @attempts.has((job, attempt)) { @runs.has(job.run) }
  }
}

// `State.rules` says that every change keeps these true.
pub proof fn holds_of_a_new_server() {
  claim State {}.activity_covers_uploads()
  claim State {}.has_only_declared_attempts() and has_every_set(State {})
}

pub State is saved_state.Stored {
  keeps_files = true
  keeps_jobs = true

  // Sweeps go on when the disk or memory is full, so a manager has to be able to steer them then.
  fn add_to_change(_before: State, edit _after: State, edit tx: Tx) {
    if tx.role == manager_role { tx.allow_when_full() }
  }

  fn rules(before: State, after: State, edit tx: Tx) {
    State {
      runs,
      activity,
      attempts,
      artifacts,
      sets,
      inputs,
      pins,
      retention,
      withdrawals,
      debt: _,
      blocked,
      unblocked_sets: _,
      unblocked_without_sets: _,
      with_gaps: _,
    } = after

    plans_are_final = runs.all_old_rows(before.runs, _ => false)
    kept_plans = tx.keeps_rule("a run's plan never changes", plans_are_final)
    proved require kept_plans

    plans_are_sound =
      runs.all_changes(before.runs, (_, _, plan) => plan is some(saved) and saved.flaw() is none)
    kept_sound = tx.keeps_rule("a run's plan has no flaw", plans_are_sound)
    proved require kept_sound

    results_are_final = attempts.all_changes(before.attempts, (_, earlier, later) => {
      later is not none and earlier is none | some(:running)
    })

    kept_results = tx.keeps_rule("an attempt's result never changes", results_are_final)
    proved require kept_results

    artifacts_are_final = artifacts.all_changes(before.artifacts, (_, earlier, later) => {
      was = earlier else return true
      later is some(saved)
        and was.contents is :stored(_)
        and saved.contents is :expired(_)
        and Artifact { ..saved, contents: was.contents } == was
    })

    kept_artifacts =
      tx.keeps_rule("an artifact never changes, except to expire", artifacts_are_final)
    proved require kept_artifacts

    // A run's idle time is measured from its activity, so that mustn't be early.
    activity_moves_on = activity.all_changes(before.activity, (_, earlier, later) => {
      later == tx.now and (earlier else tx.now) <= tx.now
    })

    kept_activity = tx.keeps_rule("a run's activity only moves forward, to now", activity_moves_on)
    proved require kept_activity

    uploads_are_activity = artifacts.all_changes(before.artifacts, (label, earlier, later) => {
      earlier is not none
        or (later is some(saved)
          and saved.contents is :stored(_)
          and saved.uploaded_at == tx.now
          and after.was_active_since(label.run, tx.now))
    })

    kept_uploads = tx.keeps_rule("a new artifact is stored now, as activity", uploads_are_activity)
    proved require kept_uploads

    results_are_activity = attempts.all_changes(before.attempts, ((job, _), _, _) => {
      after.was_active_since(job.run, tx.now)
    })

    kept_reports = tx.keeps_rule("an attempt's start or result is activity", results_are_activity)
    proved require kept_reports

    only_due_expire = keeping.expired_only_when_due(before, after, tx.now)
    tx.guard_rule("an artifact expires only when nothing keeps it", only_due_expire)

    // Nothing that a pinned run made or was built from expires, not even in the change that brings
    // it under a pin, or takes that pin away.
    if not tx.skips_proof {
      proved require every label: Label {
        if before.is_stored(label) and not after.is_stored(label) {
          terms.is_unprotected(before, label) and terms.is_unprotected(after, label)
        }
      }
    }

    // An artifact expires only when its branch's rule says so, and the record of that is true.
    if not tx.skips_proof {
      proved require every label: Label {
        if before.is_stored(label) and not after.is_stored(label) {
          artifacts.row(label) is some(saved)
            and saved.contents is :expired(expiry)
            and expiry.at == tx.now
            and terms.rule_allows(before, label, expiry)
        }
      }
    }

    // However the clock has been set, no file goes sooner after its own upload than its rule says.
    if not tx.skips_proof {
      proved require if before.activity_covers_uploads() { after.activity_covers_uploads() }
      proved require every label: Label {
        if before.activity_covers_uploads()
            and before.is_stored(label)
            and artifacts.row(label) is some(saved)
            and saved.contents is :expired(expiry) {
          tx.now >= saved.uploaded_at + Duration.from_seconds(expiry.rule.keep_seconds)
        }
      }
    }

    sets_are_final = sets.all_old_rows(before.sets, _ => false)
    kept_sets = tx.keeps_rule("a set is never changed or withdrawn", sets_are_final)
    proved require kept_sets

    sets_are_assembled = sets.all_changes(before.sets, ((branch, number), _, set) => {
      run = RunId { branch, number }
      runs.get(run) is some(plan)
        and set is some(saved)
        and assemble(after, run, plan) == saved.members
    })

    kept_assembled =
      tx.keeps_rule("a set is saved only as its run's jobs made it", sets_are_assembled)
    proved require kept_assembled

    // The change that lets a run's last job pass also saves its set.
    if not tx.skips_proof {
      proved require if before.has_only_declared_attempts() { after.has_only_declared_attempts() }
      proved require if before.has_only_declared_attempts() and has_every_set(before) {
        has_every_set(after)
      }
    }

    inputs_are_final = inputs.all_old_rows(before.inputs, _ => false)
    kept_inputs = tx.keeps_rule("what a run was built from is never forgotten", inputs_are_final)
    proved require kept_inputs

    inputs_are_real = inputs.all_changes(before.inputs, ((run, input), _, _) => {
      runs.has(run) and after.is_stored(input)
    })

    kept_real =
      tx.keeps_rule("a new input is a stored artifact, for a declared run", inputs_are_real)
    proved require kept_real

    inputs_are_unblocked = inputs.all_changes(before.inputs, ((_, input), _, _) => {
      not before.blocked.has(input.run) and not blocked.has(input.run)
    })

    kept_unblocked = tx.keeps_rule("a new input isn't from a blocked run", inputs_are_unblocked)
    proved require kept_unblocked

    // What's listed as blocked is just what the withdrawals block, so no new input comes from that.
    if not tx.skips_proof {
      proved require if terms.has_true_blocks(before) { terms.has_true_blocks(after) }
      proved require every run: RunId, input: Label {
        if terms.has_true_blocks(before)
            and inputs.has((run, input))
            and not before.inputs.has((run, input)) {
          not terms.is_blocked(before, input.run) and not terms.is_blocked(after, input.run)
        }
      }
    }

    // A pinned run takes no new input whose sources have expired, unless a manager allowed that.
    if not tx.skips_proof {
      proved require if terms.lists_every_gap(before) { terms.lists_every_gap(after) }
      proved require every run: RunId, input: Label {
        if terms.lists_every_gap(before)
            and inputs.has((run, input))
            and not before.inputs.has((run, input))
            and (terms.must_be_whole(before, run) or terms.must_be_whole(after, run)) {
          terms.has_every_source(after, input.run)
        }
      }
    }

    is_build_unchanged = runs.all_changes(before.runs, (_, _, _) => false)
      and activity.all_changes(before.activity, (_, _, _) => false)
      and attempts.all_changes(before.attempts, (_, _, _) => false)
      and artifacts.all_changes(before.artifacts, (_, earlier, _) => earlier is not none)
      and sets.all_changes(before.sets, (_, _, _) => false)
      and inputs.all_changes(before.inputs, (_, _, _) => false)
    tx.guard_rule(
      "only a build machine records a build",
      tx.role == builder_role or is_build_unchanged,
    )

    is_policy_unchanged = pins.all_changes(before.pins, (_, _, _) => false)
      and retention.all_changes(before.retention, (_, _, _) => false)
    tx.guard_rule(
      "only a release manager decides what's kept",
      tx.role == manager_role or is_policy_unchanged,
    )

    tx.guard_rule(
      "only a release manager withdraws or reinstates a run",
      tx.role == manager_role or withdrawals.all_changes(before.withdrawals, (_, _, _) => false),
    )
  }
}
