// The rules that are proved of every change, and never run, since they speak of every row or of
// chains of any length. `State.rules` lists them.
//
// Some rest on a fact about the whole State, which a `keeps_` rule says that each change keeps
// true. That fact has to be true at first too. For the saved tables, that's proved here. For the
// unsaved ones, it's proved of the `rebuild` that fills them at each start.
import ./labels { AttemptNumber, JobId, Label, RunId }
import ./sets { has_every_set }
import ./state { State }
import ./terms

pub proof fn holds_of_a_new_server() {
  claim activity_covers_uploads(State {})
  claim terms.has_record_of_every_input(State {})
  claim has_only_declared_attempts(State {}) and has_every_set(State {})
}

// Nothing that a pinned run made or was built from expires, not even in the change that brings it
// under a pin, or takes that pin away.
pub spec fn spares_what_is_pinned(before: State, after: State) -> Bool {
  every label: Label {
    if before.is_stored(label) and not after.is_stored(label) {
      terms.is_unprotected(before, label) and terms.is_unprotected(after, label)
    }
  }
}

// An artifact expires only when its branch's rule says so, and the record of that is true.
pub spec fn expires_only_by_rule(before: State, after: State, now: Moment) -> Bool {
  every label: Label {
    if before.is_stored(label) and not after.is_stored(label) {
      after.artifacts.row(label) is some(saved)
        and saved.contents is :expired(expiry)
        and expiry.at == now
        and terms.rule_allows(before, label, expiry)
    }
  }
}

// However the clock has been set, no file goes sooner after its own upload than its rule says.
pub spec fn expires_nothing_early(before: State, after: State, now: Moment) -> Bool {
  every label: Label {
    if activity_covers_uploads(before)
        and before.is_stored(label)
        and after.artifacts.row(label) is some(saved)
        and saved.contents is :expired(expiry) {
      now >= saved.uploaded_at + Duration.from_seconds(expiry.rule.keep_seconds)
    }
  }
}

pub spec fn keeps_activity_late_enough(before: State, after: State) -> Bool {
  if activity_covers_uploads(before) { activity_covers_uploads(after) }
}

spec fn activity_covers_uploads(state: State) -> Bool {
  every label: Label {
    if state.artifacts.row(label) is some(artifact) {
      state.activity.row(label.run) is some(last) and last >= artifact.uploaded_at
    }
  }
}

// The change that lets a run's last job pass also saves its set.
pub spec fn saves_every_set(before: State, after: State) -> Bool {
  if has_only_declared_attempts(before) and has_every_set(before) { has_every_set(after) }
}

pub spec fn keeps_attempts_declared(before: State, after: State) -> Bool {
  if has_only_declared_attempts(before) { has_only_declared_attempts(after) }
}

spec fn has_only_declared_attempts(state: State) -> Bool {
  every job: JobId, attempt: AttemptNumber {
    if state.attempts.has((job, attempt)) { state.runs.has(job.run) }
  }
}

// No new input comes from a run that the withdrawals block.
pub spec fn takes_no_blocked_input(before: State, after: State) -> Bool {
  every run: RunId, input: Label {
    if terms.has_true_blocks(before) and is_new_input(before, after, run, input) {
      not terms.is_blocked(before, input.run) and not terms.is_blocked(after, input.run)
    }
  }
}

pub spec fn keeps_blocks_true(before: State, after: State) -> Bool {
  if terms.has_true_blocks(before) { terms.has_true_blocks(after) }
}

// Missing sources are counted by their records, so this is what makes the count exact.
pub spec fn keeps_a_record_of_every_input(before: State, after: State) -> Bool {
  if terms.has_record_of_every_input(before) { terms.has_record_of_every_input(after) }
}

// A pinned run takes no new input that has a missing source, unless a manager allowed that.
pub spec fn heeds_allow_missing(before: State, after: State) -> Bool {
  every run: RunId, input: Label {
    if terms.tracks_missing_sources(before)
        and is_new_input(before, after, run, input)
        and (terms.forbids_missing(before, run) or terms.forbids_missing(after, run)) {
      terms.misses_no_source(after, input.run)
    }
  }
}

pub spec fn keeps_tracking_missing_sources(before: State, after: State) -> Bool {
  if terms.tracks_missing_sources(before) { terms.tracks_missing_sources(after) }
}

spec fn is_new_input(before: State, after: State, run: RunId, input: Label) -> Bool {
  after.inputs.has((run, input)) and not before.inputs.has((run, input))
}
