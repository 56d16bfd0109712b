// Runs and labels for the tests that work on a State, with no server. Each run is of the branch
// main, and has one job, which makes "app" on Linux.
import ./branch_rules { Retention }
import ./labels { JobId, Label, Name, RunId }
import ./plans { Job, Plan }

pub const plan = Plan {
  commit: "abc",
  jobs: [Job { name: "build", platform: "linux", outputs: ["app"] }],
}

pub const keep_one_second = Retention { keep_seconds: 1, keep_sets: 0 }

pub fn run(number: Size) -> RunId { RunId { branch: "main", number } }
pub fn job(number: Size) -> JobId { plan.jobs[0].id_in(run(number)) }

// A file of the run's first attempt.
pub fn file(number: Size, name: Name) -> Label { job(number).label(1, name) }
pub fn app(number: Size) -> Label { file(number, "app") }
