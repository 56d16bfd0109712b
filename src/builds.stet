// Records what build machines report. Each report can safely be sent again.
import error
import server/attachments { File }
import ./blocking
import ./missing_sources
import ./labels { AttemptNumber, JobId, Label, RunId }
import ./lineage
import ./missing { Missing }
import ./plans { Plan }
import ./proved_rules
import ./sets
import ./state { Artifact, Kind, Outcome, State }
import ./terms

// Whether a report told us anything.
pub type News = first | repeat

pub fn declare(edit state: State, run: RunId, plan: Plan) -> News {
  claim succeeds == (plan.flaw() is none and ((old state).runs.row(run) else plan) == plan)
  claim if succeeds { state.runs.row(run) == plan }
  claim if succeeds { (result is :repeat) == (old state).runs.has(run) }
  claim proved_rules.keeps_blocks_true(old state, state)

  if plan.flaw() is some(flaw) { fail error.bad_request("{flaw.message}", code: "{flaw}") }
  if state.runs.get(run) is some(earlier) {
    if earlier == plan { return :repeat }
    fail error.conflict("This run was declared with another plan.", code: "plan_differs")
  }

  state.runs.insert(run, plan)
  blocking.note_run(edit state, run)
  :first
}

spec fn is_in_plan(state: State, id: JobId) -> Bool {
  state.runs.row(id.run) is some(plan)
    and any job in plan.jobs { job.name == id.name and job.platform == id.platform }
}

// Fails unless the run was declared with this job.
pub fn check_job(state: State, id: JobId) {
  claim succeeds == is_in_plan(state, id)

  state.check_declared(id.run)

  // A plan can be large, and `read` doesn't copy it.
  is_planned = state.runs.read(
    id.run,
    plan => plan.jobs.any(job => job.platform == id.platform and job.name == id.name),
  )
  if is_planned != true {
    fail error.not_found("This run has no such job on this platform.")
  }
}

pub fn add_artifact(edit state: State, label: Label, kind: Kind, file: File, now: Moment) -> News {
  // A planned job's new file is accepted, and saved under its own label.
  claim if is_in_plan(old state, label.job_id()) and not (old state).artifacts.has(label) {
    succeeds and result is :first and state.artifacts.row(label)?.contents == :stored(file)
  }

  // Even after a repeat, what's stored there is what was sent.
  claim if succeeds {
    state.artifacts.row(label) is some(saved)
      and saved.kind == kind
      and saved.contents is :stored(held)
      and held.sha256 == file.sha256
  }

  // A new record describes the file, and sending the same file again is accepted.
  claim if succeeds and result is :first {
    state.artifacts.row(label) is some(saved)
      and saved.sha256 == file.sha256
      and saved.size == file.blob.size
  }

  claim if is_in_plan(old state, label.job_id())
      and (old state).artifacts.row(label) is some(was)
      and was.kind == kind
      and was.contents is :stored(held)
      and held.sha256 == file.sha256 {
    succeeds and result is :repeat
  }

  // An upload may start its own attempt, but never makes one pass or fail.
  claim every key: (JobId, AttemptNumber) {
    state.attempts.row(key) == (old state).attempts.row(key)
      or (key == (label.job_id(), label.attempt) and state.attempts.row(key) == :running)
  }

  claim if succeeds { proved_rules.saves_every_set(old state, state) }
  claim proved_rules.keeps_blocks_true(old state, state)

  check_job(state, label.job_id())
  if is_already_stored(state, label, kind, file.sha256) { return :repeat }

  artifact = Artifact {
    kind,
    size: file.blob.size,
    sha256: file.sha256,
    uploaded_at: now,
    contents: :stored(file),
  }

  state.artifacts.insert(label, artifact)
  attempt = (label.job_id(), label.attempt)
  if not state.attempts.has(attempt) { state.attempts.insert(attempt, :running) }
  note_progress(edit state, label.job_id(), label.attempt, now)
  :first
}

// Fails if the label is taken by another file, or by one that has expired.
fn is_already_stored(state: State, label: Label, kind: Kind, sha256: Str) -> Bool {
  earlier = state.artifacts.get(label) else return false
  if earlier.file().sha256 == sha256 and earlier.kind == kind { return true }
  fail error.conflict("This attempt has another file by that name.", code: "artifact_differs")
}

// The two rows share one file, which the store keeps for as long as either holds it.
pub fn copy_artifact(edit state: State, label: Label, from: Label, now: Moment) -> News {
  spec is_new = not (old state).artifacts.has(label)
  spec is_same = (old state).artifacts.row(from) is some(original)
    and (old state).artifacts.row(label) is some(was)
    and was.kind == original.kind
    and was.contents is :stored(held)
    and held.sha256 == original.sha256
  spec may_use = from.run == label.run
    or (old state).inputs.has((label.run, from))
    or (not (old state).blocked.has(from.run)
      and (not terms.forbids_missing(old state, label.run)
        or terms.misses_no_source(old state, from.run)))
  claim if terms.tracks_missing_sources(old state) {
    succeeds
      == (is_in_plan(old state, label.job_id())
        and (is_same or (is_new and (old state).is_stored(from) and may_use)))
  }

  claim if succeeds { (result is :first) == is_new }
  claim if fails or not is_new { identical(state, old state) }

  // A new copy holds its source's very file.
  claim if succeeds and is_new {
    (old state).artifacts.row(from) is some(original)
      and state.artifacts.row(label) is some(saved)
      and saved.contents == original.contents
      and saved.kind == original.kind
      and saved.uploaded_at == now
  }

  claim state.artifacts.differs_only_at((old state).artifacts, label)
  claim state.activity.differs_only_at((old state).activity, label.run)

  // Copying is no way around a pin or a withdrawal.
  claim if succeeds and is_new and from.run != label.run { state.inputs.has((label.run, from)) }
  claim if succeeds and is_new and state.pins.has(label.run) {
    not terms.is_unprotected(state, from)
  }

  claim if succeeds and is_new and terms.is_blocked(state, from.run) {
    terms.is_blocked(state, label.run)
  }

  // The proof of `State.rules` is too slow for a copy without these.
  claim if succeeds { proved_rules.saves_every_set(old state, state) }
  claim proved_rules.keeps_blocks_true(old state, state)

  check_job(state, label.job_id())
  source = state.artifact_at(from)

  // The source's record outlives its file, so a repeat is known even after that has expired.
  if is_already_stored(state, label, source.kind, source.sha256) { return :repeat }
  file = source.file()

  // A run is built from what it copies, so pins and withdrawals have to follow the copy too.
  if from.run != label.run { _ = add_input(edit state, label.run, from, now) }
  news = add_artifact(edit state, label, source.kind, file, now)
  proof lineage.sources_pass_on(state)
  news
}

const max_stored_files_per_run = 100_000

// Fails if the change in progress has left the run with too many files.
pub fn check_file_count(state: State, run: RunId) {
  if state.artifacts.count_by(it => it.stored, run) > max_stored_files_per_run {
    fail error.new(507, code: "too_many_files")
  }
}

// A result may arrive before the attempt's files do.
pub fn report(
  edit state: State,
  job: JobId,
  attempt: AttemptNumber,
  outcome: Outcome,
  now: Moment,
) -> News {
  spec was = (old state).attempts.row((job, attempt))
  claim succeeds
    == (is_in_plan(old state, job) and (was is none | some(:running) or was == outcome))
  claim if succeeds { state.attempts.row((job, attempt)) == outcome }
  claim if succeeds { (result is :repeat) == (was == outcome) }
  claim every key: (JobId, AttemptNumber) {
    if key != (job, attempt) { state.attempts.row(key) == (old state).attempts.row(key) }
  }

  claim if terms.has_true_blocks(old state) { terms.has_true_blocks(state) }

  check_job(state, job)
  earlier = state.attempts.get((job, attempt))
  if earlier == outcome { return :repeat }
  if earlier is some(:passed | :failed) {
    fail error.conflict("This attempt has already ended.", code: "attempt_ended")
  }

  state.attempts.put((job, attempt), outcome)
  note_progress(edit state, job, attempt, now)
  :first
}

fn note_progress(edit state: State, job: JobId, attempt: AttemptNumber, now: Moment) {
  // A clock that's set back mustn't shorten the life of the run's earlier artifacts.
  state.activity.put(job.run, max(now, state.activity.get(job.run) else now))

  // Only an attempt that has passed can complete a set, so most uploads needn't look at other jobs.
  if state.attempts.get((job, attempt)) == :passed {
    sets.complete_if_passing(edit state, job.run, now)
  }
}

pub type InputRefusal = blocked | missing(Missing)

// Fails if the input has expired, since the run can't download it, or if its run is blocked. If
// only some of the input's sources are missing, it's up to the run's own pin.
pub fn add_input(edit state: State, run: RunId, input: Label, now: Moment) -> News {
  spec is_repeat = (old state).inputs.has((run, input))
  spec is_blocked = (old state).blocked.has(input.run)
  spec breaks_pin =
    terms.forbids_missing(old state, run) and not terms.misses_no_source(old state, input.run)
  spec is_tracked = terms.tracks_missing_sources(old state)
  claim if is_tracked {
    succeeds
      == ((old state).runs.has(run)
        and (is_repeat or ((old state).is_stored(input) and not is_blocked and not breaks_pin)))
  }

  claim if succeeds { state.inputs.has((run, input)) }
  claim if succeeds { (result is :repeat) == is_repeat }
  claim if is_tracked and succeeds and not is_repeat and terms.forbids_missing(state, run) {
    terms.misses_no_source(state, input.run)
  }

  claim if terms.has_true_blocks(old state) { terms.has_true_blocks(state) }
  claim if is_tracked { terms.tracks_missing_sources(state) }
  claim if fails { identical(state, old state) }

  proof missing_sources.unlisted_run_misses_no_source(state, input.run)
  state.check_declared(run)
  if state.inputs.has((run, input)) { return :repeat }
  _ = state.artifact_at(input).file()
  if state.blocked.has(input.run) { fail InputRefusal.blocked }

  // If the input's run isn't in the table, its sources needn't be followed. If it is, they have to
  // be, so that the refusal can list what's missing. That list also decides, since the table is
  // only proved to leave no run out, and not to be exact.
  if state.pins.get(run) is some(pin)
      and not pin.allow_missing
      and state.with_missing_sources.has(input.run) {
    found = missing.sources_of(state, input.run)
    if not found.is_empty() { fail InputRefusal.missing(found) }
  }

  state.inputs.insert((run, input), now)
  proof lineage.input_keeps_its_sources(old state, state, run, input)
  proof blocking.input_keeps_blocks(old state, state, run, input)
  missing_sources.note_input(edit state, run, input)
  :first
}
