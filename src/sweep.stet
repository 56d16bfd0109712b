// Expires the artifacts that nothing keeps.
import backoff
import error
import json { Json }
import runtime
import tasks
import server/rules
import ./expiry { expire_due }
import ./keeping { Survey }
import ./labels { Label }
import ./reserve { Batch, Choice, Debt, Tally }
import ./state { database, State }

// Other writers wait for each batch. With the store's bookkeeping, an expiry edits seven rows.
const max_batch_size = 1_250

// An expiry with the longest names takes about 16 KB until it's saved, and a batch may have a tenth
// of the memory limit.
fn batch_size() -> Int {
  limit = runtime.read(:memory_limit) else return max_batch_size
  min(max_batch_size, limit.ceil_div(10 * 16_000))
}

// `postponed` is how many artifacts are still due, if the disk had no room to record their expiry.
pub data Swept is Json { expired: Int, postponed: Int? = none }

// If it's cut short, the next sweep finds the rest.
pub fn run() -> Swept {
  var survey = new_survey(), expired = 0, after: Label? = none, tries = 1
  loop {
    candidates = next_batch(survey, after)
    if candidates.is_empty() { return Swept { expired } }
    if unless_full(tries, () => save_batch(candidates)) is some(count) {
      expired += count
      after = candidates.last()
      continue
    }

    survey = new_survey()
    expired += make_room(survey, after) else return Swept { expired, postponed: count_due(survey) }

    tries = patient_tries
  }
}

fn new_survey() -> Survey { Survey.of(database.state().value, Clock.now()) }

// Visits the stored artifacts in order, until `visit` returns false. It looks in a snapshot, so
// that uploads can go on meanwhile. Each walk has a new one, since an old one would keep the rows
// that have expired in memory. The survey may be out of date by then, which is harmless, as
// whatever is picked is judged again.
fn walk(after: Label?, visit: fn(State, Label) -> Bool fails error.Error) {
  snapshot = database.state()
  var rows = snapshot.artifacts.all_by(it => it.stored)
  if after is some(last) { rows = rows.from(last.run) }
  for row in take rows {
    if not tasks.yield_now() {
      fail error.stopped("The sweep was cut short.").as_partly_done()
    }

    label = row.key()
    if after is some(last) and label <= last { continue }
    if not visit(snapshot.value, label) { return }
  }
}

fn next_batch(survey: Survey, after: Label?) -> List<Label> {
  var candidates = List<Label>()
  size = batch_size()
  walk(after, (state, label) => {
    if survey.expiry(state, label) is not none { candidates.push(label) }
    candidates.size < size
  })

  candidates
}

fn count_due(survey: Survey) -> Int {
  var count = 0
  walk(none, (state, label) => {
    if survey.expiry(state, label) is not none { count += 1 }
    true
  })

  count
}

// Fails if the disk is full. The store would let a batch that frees any file at all use its
// reserve, so a change that frees nothing goes first.
fn save_batch(candidates: [Label]) -> Int {
  database.change(rules.no_caller(), (state, tx) => state.debt = Debt { since: tx.now })
  database.change(rules.no_caller(), (state, tx) => expire_due(edit state, candidates, tx.now))
}

// The store takes a moment to delete the files that were freed, and to recover from a failed write.
// These tries take about 3 s.
const patient_tries = 6

fn unless_full(tries: Int, save: fn() -> Int fails error.Error) -> Int? {
  backoff.retry(save, e => e.cause is :full, tries) catch error.Error { cause: :full, .. } { none }
}

// Makes one change from the reserve, which frees space if any can. Returns how many artifacts it
// expired, or none if there's no change that it can afford.
fn make_room(survey: Survey, after: Label?) -> Int? {
  allowance = database.state().debt.allowance()
  for choice in choose_files(survey, allowance) {
    if save_from_reserve(holders_of(choice)) is some(count) { return count }
  }

  save_from_reserve(reserve.on_loan(next_batch(survey, after), allowance))
}

fn choose_files(survey: Survey, allowance: Int) -> List<Choice> {
  var tally = Tally()
  walk(none, (state, label) => {
    tally.add(label, state.artifact_at(label).file(), survey.expiry(state, label) is not none)
    true
  })

  tally.choices(allowance)
}

fn holders_of(choice: Choice) -> Batch {
  var labels = List<Label>()
  walk(none, (state, label) => {
    if choice.files.has(state.artifact_at(label).file()) { labels.push(label) }
    true
  })

  Batch { labels, loan: choice.loan }
}

fn save_from_reserve(batch: Batch) -> Int? {
  if batch.labels.is_empty() { return none }
  unless_full(patient_tries, () => database.change(rules.no_caller(), (state, tx) => {
    // Another sweep may have borrowed since this batch was chosen.
    if batch.loan > state.debt.allowance() { fail error.new_with_cause(507, "", :full) }
    tx.allow_when_full()
    state.debt.bytes += batch.loan
    expire_due(edit state, batch.labels, tx.now)
  }))
}
