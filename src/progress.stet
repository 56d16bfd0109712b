// How far each of a run's jobs has got. A job's highest attempt decides that, so a job that isn't
// rerun keeps its earlier success.
import json { Json }
import ./labels { AttemptNumber, JobId, RunId }
import ./plans { Job }
import ./state { State }

pub type JobStatus = waiting | running | failed | missing_output | passed
pub JobStatus is Json

pub fn last_attempt(state: State, job: JobId) -> AttemptNumber? {
  claim if result is some(last) { state.attempts.has((job, last)) }
  claim every other: AttemptNumber {
    if state.attempts.has((job, other)) { result is some(last) and other <= last }
  }

  highest = state.attempts.all().under(job).reversed().limit(1).keys()

  // Stating these keeps the proof quick.
  prove every key in highest { state.attempts.has(key) }
  prove every key in highest { key.0 == job }
  (try highest.first()).1
}

pub spec fn is_highest(state: State, job: JobId, attempt: AttemptNumber) -> Bool {
  state.attempts.has((job, attempt)) and every other: AttemptNumber {
    if state.attempts.has((job, other)) { other <= attempt }
  }
}

pub spec fn has_passed(state: State, run: RunId, job: Job) -> Bool {
  id = job.id_in(run)
  any attempt: AttemptNumber {
    is_highest(state, id, attempt)
      and state.attempts.row((id, attempt)) == :passed
      and every name in job.outputs { state.is_stored(id.label(attempt, name)) }
  }
}

pub fn status(state: State, run: RunId, job: Job) -> JobStatus {
  claim (result is :passed) == has_passed(state, run, job)

  id = job.id_in(run)
  attempt = last_attempt(state, id) else return :waiting
  match state.attempts.get((id, attempt)) else panic("the last attempt is in the table") {
    :running => :running
    :failed => :failed
    :passed if job.outputs.all(name => state.is_stored(id.label(attempt, name))) => :passed
    :passed => :missing_output
  }
}
