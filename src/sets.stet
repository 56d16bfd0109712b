// Puts a run's passing set together, and finds each branch's latest.
import ./labels { Branch, JobId, Label, RunId, RunNumber }
import ./plans { Plan, Slot }
import ./progress
import ./state { PassingSet, State }

// Returns the artifacts that make up the run's set, or none unless every job has passed.
pub fn assemble(state: State, run: RunId, plan: Plan) -> List<Label>? {
  if not plan.jobs.all(job => progress.status(state, run, job) is :passed) { return none }
  plan.slots().map(slot => filling(state, run, slot))
}

fn filling(state: State, run: RunId, slot: Slot) -> Label {
  job = JobId { run, name: slot.job, platform: slot.platform }
  attempt = progress.last_attempt(state, job) else panic("a job that passed has an attempt")
  job.label(attempt, slot.name)
}

// Saves the run's set as soon as it has one. It's final from then on, so that whoever downloads or
// pins it can rely on getting the same files later.
pub fn complete_if_passing(edit state: State, run: RunId, now: Moment) {
  if state.sets.has(run.key()) { return }
  members = assemble(state, run, state.plan_of(run)) else return
  state.sets.insert(run.key(), PassingSet { members, completed_at: now })
}

// The branch's highest-numbered run that has a set. When each run finished plays no part.
pub fn latest(state: State, branch: Branch) -> RunNumber? {
  newest = state.sets.all().under(branch).reversed().limit(1).keys()
  (try newest.first()).1
}
