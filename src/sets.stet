// Puts a run's passing set together, and finds each branch's latest.
import ./blocking
import ./labels { Branch, JobId, Label, RunId, RunNumber }
import ./plans { Plan, Slot }
import ./progress
import ./state { PassingSet, State }
import ./terms

// Returns the artifacts that make up the run's set, or none unless every job has passed.
pub fn assemble(state: State, run: RunId, plan: Plan) -> List<Label>? {
  claim (result is not none) == every job in plan.jobs { progress.has_passed(state, run, job) }

  // It has exactly one file for each required name and platform, and no others.
  claim if result is some(members) and plan.flaw() is none {
    every job in plan.jobs {
      every name in job.outputs {
        members.count(member => member.name == name and member.platform == job.platform) == 1
      }
    }
  }

  claim if result is some(members) {
    every member in members {
      any job in plan.jobs {
        job.id_in(run) == member.job_id() and job.outputs.has(member.name)
      }
    }
  }

  // No file is from another run, or from an attempt that failed or has been run again.
  claim if result is some(members) {
    every member in members {
      member.run == run
        and state.is_stored(member)
        and state.attempts.row((member.job_id(), member.attempt)) == :passed
        and progress.last_attempt(state, member.job_id()) == member.attempt
    }
  }

  if not plan.jobs.all(job => progress.status(state, run, job) is :passed) { return none }
  slots = plan.slots()
  members = slots.map(slot => filling(state, run, slot))
  prove every slot in slots {
    members.count(member => member.name == slot.name and member.platform == slot.platform)
      == slots.count(other => other.place() == slot.place())
  } by {
    same_counts(members, slots, slot)
  }

  members
}

proof fn same_counts(members: [Label], slots: [Slot], slot: Slot) {
  require members.size == slots.size
  require every i in 0..slots.size {
    members[i].name == slots[i].name and members[i].platform == slots[i].platform
  }

  claim members.count(member => member.name == slot.name and member.platform == slot.platform)
    == slots.count(other => other.place() == slot.place())

  if slots.size > 0 {
    same_counts(members[..members.size - 1], slots[..slots.size - 1], slot)
  }
}

fn filling(state: State, run: RunId, slot: Slot) -> Label {
  job = JobId { run, name: slot.job, platform: slot.platform }
  attempt = progress.last_attempt(state, job) else panic("a job that passed has an attempt")
  job.label(attempt, slot.name)
}

// Whether each run whose jobs have all passed has a set.
pub spec fn has_every_set(state: State) -> Bool {
  every run: RunId {
    if state.runs.row(run) is some(plan)
        and every job in plan.jobs { progress.has_passed(state, run, job) } {
      state.sets.has((run.branch, run.number))
    }
  }
}

// Saves the run's set as soon as it has one. It's final from then on, so that whoever downloads or
// pins it can rely on getting the same files later.
pub fn complete_if_passing(edit state: State, run: RunId, now: Moment) {
  claim if terms.has_true_blocks(old state) { terms.has_true_blocks(state) }

  if state.sets.has(run.key()) { return }
  members = assemble(state, run, state.plan_of(run)) else return
  state.sets.insert(run.key(), PassingSet { members, completed_at: now })
  blocking.note_run(edit state, run)
}

// The branch's highest-numbered run that has a set and isn't blocked. When each run finished plays
// no part.
pub fn latest(state: State, branch: Branch) -> RunNumber? {
  claim if result is some(number) { state.unblocked_sets.has((branch, number)) }
  claim every other: RunNumber {
    if state.unblocked_sets.has((branch, other)) { result is some(number) and other <= number }
  }

  // It's never a blocked set, and passes over only those that are.
  claim if terms.has_true_blocks(state) and result is some(number) {
    state.sets.has((branch, number)) and not terms.is_blocked(state, RunId { branch, number })
  }

  claim every other: RunNumber {
    if terms.has_true_blocks(state)
        and state.sets.has((branch, other))
        and not terms.is_blocked(state, RunId { branch, number: other }) {
      result is some(number) and other <= number
    }
  }

  newest = state.unblocked_sets.all().under(branch).reversed().limit(1).keys()
  (try newest.first()).1
}

// How many newer runs of the same branch have a set and aren't blocked.
pub fn count_newer(state: State, run: RunId) -> Size {
  claim result == terms.newer_sets(state, run)
  claim if latest(state, run.branch) == run.number { result == 0 }

  newer = state.unblocked_sets.all().under(run.branch).after(run.key())
  prove every key: (Branch, RunNumber) {
    if newer.plan.rows.get(key) is not none {
      state.unblocked_sets.has(key) and key.0 == run.branch and key.1 > run.number
    }
  }

  prove if latest(state, run.branch) == run.number {
    every key: (Branch, RunNumber) { newer.plan.rows.get(key) is none }
  }

  newer.count()
}

// How many newer runs of the same branch have a set, blocked or not.
pub fn count_all_newer(state: State, run: RunId) -> Size {
  state.sets.all().under(run.branch).after(run.key()).count()
}
