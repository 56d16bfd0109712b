// Expires the artifacts that nothing keeps.
import error
import logging
import runtime
import tasks
import server/http
import server/jobs
import server/rules
import ./gaps
import ./keeping { Survey }
import ./labels { Label }
import ./state { Artifact, database, State }
import ./terms

// Other writers wait for each batch. With the store's bookkeeping, an expiry edits seven rows.
const max_batch_size = 1_250

// An expiry with the longest names takes about 16 KB until it's saved, and a batch may have a tenth
// of the memory limit.
fn batch_size() -> Int {
  limit = runtime.read(:memory_limit) else return max_batch_size
  min(max_batch_size, limit.ceil_div(10 * 16_000))
}

// Returns how many artifacts it expired. If it's cut short, the next sweep finds the rest.
pub fn run() -> Int {
  survey = Survey.of(database.state().value, Clock.now())
  var expired = 0, candidates = next_batch(survey, none)
  while candidates.last() is some(last) {
    expired += save_batch(candidates)
    candidates = next_batch(survey, last)
  }

  expired
}

// It looks in a snapshot, so that uploads can go on meanwhile. Each batch has a new one, since an
// old one would keep the rows that have expired in memory. The survey may be out of date by then,
// which is harmless, as the candidates are judged again.
fn next_batch(survey: Survey, after: Label?) -> List<Label> {
  (snapshot, size) = (database.state(), batch_size())
  var rows = snapshot.artifacts.all_by(it => it.stored), candidates = List<Label>()
  if after is some(last) { rows = rows.from(last.run) }
  for row in take rows {
    if not tasks.yield_now() {
      fail error.stopped("The sweep was cut short.").as_partly_done()
    }

    label = row.key()
    if after is some(last) and label <= last { continue }
    if survey.expiry(snapshot.value, label) is not none { candidates.push(label) }
    if candidates.size == size { break }
  }

  candidates
}

fn save_batch(candidates: [Label]) -> Int {
  database.change(rules.no_caller(), (state, tx) => {
    tx.allow_when_full()
    expire_due(edit state, candidates, tx.now)
  })
}

// Judges each candidate again, since a pin, an input or a rule may have been saved since the
// snapshot, and another sweep may have got there first.
pub fn expire_due(edit state: State, candidates: [Label], now: Moment) -> Int {
  claim every label: Label { is_same_or_expired(old state, state, label, now) }
  claim if succeeds {
    every label in candidates {
      if terms.is_due(old state, label, now) { not state.is_stored(label) }
    }
  }

  claim never fails
  claim identical(state, State {
    ..old state,
    artifacts: state.artifacts,
    with_gaps: state.with_gaps,
  })

  claim if terms.lists_every_gap(old state) { terms.lists_every_gap(state) }

  before = copy state
  survey = Survey.of(before, now)
  var expired = 0
  for done, label in candidates {
    // Each candidate so far that was due has expired.
    invariant every i in 0..done {
      if terms.is_due(before, candidates[i], now) { not state.is_stored(candidates[i]) }
    }

    // The loop only expires what was due in `before`.
    invariant every other: Label { is_same_or_expired(before, state, other, now) }

    // It touches no pin or input, so the pins protect afterward just what they did before.
    invariant identical(state, State {
      ..before,
      artifacts: state.artifacts,
      with_gaps: state.with_gaps,
    })

    invariant if terms.lists_every_gap(before) { terms.lists_every_gap(state) }

    expiry = survey.expiry(before, label) else continue

    // The store deletes a file once no row holds it.
    state.artifacts.put(label, Artifact { ..before.artifact_at(label), contents: :expired(expiry) })
    gaps.note_expiry(edit state, label)
    expired += 1
  }

  expired
}

spec fn is_same_or_expired(before: State, after: State, label: Label, now: Moment) -> Bool {
  identical(after.artifacts.row(label), before.artifacts.row(label))
    or (before.artifacts.row(label) is some(was)
      and after.artifacts.row(label) is some(saved)
      and was.contents is :stored(_)
      and saved.contents is :expired(expiry)
      and identical(Artifact { ..saved, contents: was.contents }, was)
      and expiry.at == now
      and terms.rule_allows(before, label, expiry)
      and terms.is_unprotected(before, label))
}

// A sweep makes several changes, so a regular one is a job, which is resumed after a restart.
data Sweeps {}
Sweeps is jobs.Queue { name = "sweeps" }

const job_owner = "schedule"
const job_options = jobs.Options { try_timeout: 1h, limits: tasks.Limits { cpu: :total(1h) } }

pub fn run_regularly(edit router: http.Router<Text>, period: Duration) {
  router.background(() => jobs.every(database, "sweep", period, (_, tx) => {
    // A full disk is when a sweep is needed most.
    tx.allow_when_full()
    if Sweeps {}.count_for(tx, job_owner) == 0 { Sweeps {}.add(edit tx, job_owner, "") }
  }))

  router.background(
    () => Sweeps {}.run_calls(database, :one_peer, _ => {
      expired = run()
      logging.info("sweep", [("expired", "{expired}")])
    }, job_options)
  )
}
