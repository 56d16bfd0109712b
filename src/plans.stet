// What a run has to do before it counts as passing.
import json { Json }
import ./labels { JobId, Name, RunId }

pub const max_jobs = 1_000
pub const max_required_files = 5_000

// `outputs` are the files that the job has to upload. A job with none, such as a lint, still has to
// pass.
pub data Job is Json { name: Name, platform: Name, outputs: List<Name> = [] }

pub fn Job.id_in(self, run: RunId) -> JobId { JobId { run, name: @name, platform: @platform } }

// A place in a run's set, and the job that has to fill it.
pub data Slot { name: Name, platform: Name, job: Name }

pub fn Slot.place(self) -> (Name, Name) { (@name, @platform) }

pub type Commit = Text where 1 <= it.size <= 255

pub data Plan { commit: Commit, jobs: List<Job> }

pub fn Plan.slots(self) -> List<Slot> {
  claim every job in @jobs {
    every name in job.outputs {
      result.has(Slot { name, platform: job.platform, job: job.name })
    }
  }

  claim every slot in result {
    any job in @jobs {
      job.name == slot.job and job.platform == slot.platform and job.outputs.has(slot.name)
    }
  }

  @jobs.flat_map(job => job.outputs.map(name => Slot {
    name,
    platform: job.platform,
    job: job.name,
  }))
}

pub table Flaw    | message: Literal {
  no_outputs      | "A run has to require at least one file."
  too_large       | "A run may have up to 1,000 jobs, and require up to 5,000 files."
  repeated_job    | "Two jobs have the same name and platform."
  repeated_output | "A name is required twice for the same platform."
  ambiguous_name  | "No part of a name, if it's split at its semicolons, may be just one or two dots."
}

pub fn Plan.flaw(self) -> Flaw? {
  claim if result is none {
    every slot in @slots() { @slots().count(other => other.place() == slot.place()) == 1 }
  }

  slots = @slots()
  if slots.is_empty() { return :no_outputs }
  if @jobs.size > max_jobs or slots.size > max_required_files { return :too_large }
  if has_repeats(@jobs.map(job => (job.name, job.platform))) { return :repeated_job }
  if has_repeats(slots.map(slot => slot.place())) { return :repeated_output }
  if @jobs.any(has_ambiguous_name) { return :ambiguous_name }
  none
}

fn has_ambiguous_name(job: Job) -> Bool {
  is_ambiguous(job.name)
    or is_ambiguous(job.platform)
    or job.outputs.any(name => is_ambiguous(name))
}

// The server refuses a URL with a segment such as "..;x", which some proxies read as "..". `Name`
// can't rule those out, since a saved plan may have one.
fn is_ambiguous(name: Str) -> Bool { name.split(';').any(piece => piece is "." | "..") }

fn has_repeats(pairs: [(Name, Name)]) -> Bool {
  claim if not result {
    every pair in pairs { pairs.count(other => other == pair) == 1 }
  }

  var seen = Set<(Name, Name)>()
  for pair in pairs {
    if seen.has(pair) { return true }
    seen.add(pair)
  }

  false
}
