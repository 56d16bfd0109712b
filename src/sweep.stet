// Expires the artifacts that nothing keeps.
import backoff
import error
import json { Json }
import logging
import runtime
import tasks
import server/http
import server/jobs
import server/rules
import ./gaps
import ./keeping { Survey }
import ./labels { Label }
import ./reserve { Batch, Choice, Debt, Tally }
import ./state { Artifact, database, State }
import ./terms

// Other writers wait for each batch. With the store's bookkeeping, an expiry edits seven rows.
const max_batch_size = 1_250

// An expiry with the longest names takes about 16 KB until it's saved, and a batch may have a tenth
// of the memory limit.
fn batch_size() -> Int {
  limit = runtime.read(:memory_limit) else return max_batch_size
  min(max_batch_size, limit.ceil_div(10 * 16_000))
}

// `postponed` is how many artifacts are still due, if the disk had no room to record their expiry.
pub data Swept is Json { expired: Int, postponed: Int? = none }

// If it's cut short, the next sweep finds the rest.
pub fn run() -> Swept {
  var survey = new_survey(), expired = 0, after: Label? = none, tries = 1
  loop {
    candidates = next_batch(survey, after)
    if candidates.is_empty() { return Swept { expired } }
    if unless_full(tries, () => save_batch(candidates)) is some(count) {
      expired += count
      after = candidates.last()
      continue
    }

    survey = new_survey()
    expired += make_room(survey, after) else return Swept { expired, postponed: count_due(survey) }

    tries = patient_tries
  }
}

fn new_survey() -> Survey { Survey.of(database.state().value, Clock.now()) }

// Visits the stored artifacts in order, until `visit` returns false. It looks in a snapshot, so
// that uploads can go on meanwhile. Each walk has a new one, since an old one would keep the rows
// that have expired in memory. The survey may be out of date by then, which is harmless, as
// whatever is picked is judged again.
fn walk(after: Label?, visit: fn(State, Label) -> Bool fails error.Error) {
  snapshot = database.state()
  var rows = snapshot.artifacts.all_by(it => it.stored)
  if after is some(last) { rows = rows.from(last.run) }
  for row in take rows {
    if not tasks.yield_now() {
      fail error.stopped("The sweep was cut short.").as_partly_done()
    }

    label = row.key()
    if after is some(last) and label <= last { continue }
    if not visit(snapshot.value, label) { return }
  }
}

fn next_batch(survey: Survey, after: Label?) -> List<Label> {
  var candidates = List<Label>()
  size = batch_size()
  walk(after, (state, label) => {
    if survey.expiry(state, label) is not none { candidates.push(label) }
    candidates.size < size
  })

  candidates
}

fn count_due(survey: Survey) -> Int {
  var count = 0
  walk(none, (state, label) => {
    if survey.expiry(state, label) is not none { count += 1 }
    true
  })

  count
}

// Fails if the disk is full. The store would let a batch that frees any file at all use its
// reserve, so a change that frees nothing goes first.
fn save_batch(candidates: [Label]) -> Int {
  database.change(rules.no_caller(), (state, tx) => state.debt = Debt { since: tx.now })
  database.change(rules.no_caller(), (state, tx) => expire_due(edit state, candidates, tx.now))
}

// The store takes a moment to delete the files that were freed, and to recover from a failed write.
// These tries take about 3 s.
const patient_tries = 6

fn unless_full(tries: Int, save: fn() -> Int fails error.Error) -> Int? {
  backoff.retry(save, e => e.cause is :full, tries) catch error.Error { cause: :full, .. } { none }
}

// Makes one change from the reserve, which frees space if any can. Returns how many artifacts it
// expired, or none if there's no change that it can afford.
fn make_room(survey: Survey, after: Label?) -> Int? {
  allowance = database.state().debt.allowance()
  for choice in choose_files(survey, allowance) {
    if save_from_reserve(holders_of(choice)) is some(count) { return count }
  }

  save_from_reserve(reserve.on_loan(next_batch(survey, after), allowance))
}

fn choose_files(survey: Survey, allowance: Int) -> List<Choice> {
  var tally = Tally()
  walk(none, (state, label) => {
    tally.add(label, state.artifact_at(label).file(), survey.expiry(state, label) is not none)
    true
  })

  tally.choices(allowance)
}

fn holders_of(choice: Choice) -> Batch {
  var labels = List<Label>()
  walk(none, (state, label) => {
    if choice.files.has(state.artifact_at(label).file()) { labels.push(label) }
    true
  })

  Batch { labels, loan: choice.loan }
}

fn save_from_reserve(batch: Batch) -> Int? {
  if batch.labels.is_empty() { return none }
  unless_full(patient_tries, () => database.change(rules.no_caller(), (state, tx) => {
    // Another sweep may have borrowed since this batch was chosen.
    if batch.loan > state.debt.allowance() { fail error.new_with_cause(507, "", :full) }
    tx.allow_when_full()
    state.debt.bytes += batch.loan
    expire_due(edit state, batch.labels, tx.now)
  }))
}

// Judges each candidate again, since a pin, an input or a rule may have been saved since the
// snapshot, and another sweep may have got there first.
pub fn expire_due(edit state: State, candidates: [Label], now: Moment) -> Int {
  claim every label: Label { is_same_or_expired(old state, state, label, now) }
  claim if succeeds {
    every label in candidates {
      if terms.is_due(old state, label, now) { not state.is_stored(label) }
    }
  }

  claim never fails
  claim identical(state, State {
    ..old state,
    artifacts: state.artifacts,
    with_gaps: state.with_gaps,
  })

  claim if terms.lists_every_gap(old state) { terms.lists_every_gap(state) }

  before = copy state
  survey = Survey.of(before, now)
  var expired = 0
  for done, label in candidates {
    // Each candidate so far that was due has expired.
    invariant every i in 0..done {
      if terms.is_due(before, candidates[i], now) { not state.is_stored(candidates[i]) }
    }

    // The loop only expires what was due in `before`.
    invariant every other: Label { is_same_or_expired(before, state, other, now) }

    // It touches no pin or input, so the pins protect afterward just what they did before.
    invariant identical(state, State {
      ..before,
      artifacts: state.artifacts,
      with_gaps: state.with_gaps,
    })

    invariant if terms.lists_every_gap(before) { terms.lists_every_gap(state) }

    expiry = survey.expiry(before, label) else continue

    // The store deletes a file once no row holds it.
    state.artifacts.put(label, Artifact { ..before.artifact_at(label), contents: :expired(expiry) })
    gaps.note_expiry(edit state, label)
    expired += 1
  }

  expired
}

spec fn is_same_or_expired(before: State, after: State, label: Label, now: Moment) -> Bool {
  identical(after.artifacts.row(label), before.artifacts.row(label))
    or (before.artifacts.row(label) is some(was)
      and after.artifacts.row(label) is some(saved)
      and was.contents is :stored(_)
      and saved.contents is :expired(expiry)
      and identical(Artifact { ..saved, contents: was.contents }, was)
      and expiry.at == now
      and terms.rule_allows(before, label, expiry)
      and terms.is_unprotected(before, label))
}

// A sweep makes several changes, so a regular one is a job, which is resumed after a restart.
data Sweeps {}
Sweeps is jobs.Queue { name = "sweeps" }

const job_owner = "schedule"
const job_options = jobs.Options { try_timeout: 1h, limits: tasks.Limits { cpu: :total(1h) } }

pub fn run_regularly(edit router: http.Router<Text>, period: Duration) {
  router.background(() => jobs.every(database, "sweep", period, (_, tx) => {
    // A full disk is when a sweep is needed most.
    tx.allow_when_full()
    if Sweeps {}.count_for(tx, job_owner) == 0 { Sweeps {}.add(edit tx, job_owner, "") }
  }))

  router.background(
    () => Sweeps {}.run_calls(database, :one_peer, _ => {
      swept = run()
      logging.info("sweep", [
        ("expired", "{swept.expired}"),
        ("postponed", "{swept.postponed else 0}"),
      ])
    }, job_options)
  )
}
