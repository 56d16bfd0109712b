// Records what build machines report. Each report can safely be sent again.
import error
import server/attachments { File }
import ./labels { Label, Name, RunId }
import ./plans { Plan }
import ./state { Artifact, Kind, State }

// Whether a report told us anything.
pub table News | status: u16 {
  first        | 201
  repeat       | 200
}

pub fn declare(edit state: State, run: RunId, plan: Plan) -> News {
  if plan.flaw() is some(flaw) { fail error.bad_request("{flaw.message}", code: "{flaw}") }
  if state.runs.get(run) is some(earlier) {
    if earlier == plan { return :repeat }
    fail error.conflict("This run was declared with another plan.", code: "plan_differs")
  }

  state.runs.insert(run, plan)
  :first
}

// Fails unless the run was declared with this job.
pub fn check_job(state: State, run: RunId, job: Name, platform: Name) {
  plan = state.runs.get(run) else fail error.not_found("This run hasn't been declared.")
  if not plan.jobs.any(planned => planned.name == job and planned.platform == platform) {
    fail error.not_found("This run has no such job on this platform.")
  }
}

pub fn add_artifact(edit state: State, label: Label, kind: Kind, file: File, now: Moment) -> News {
  check_job(state, label.run, label.job, label.platform)
  if state.artifacts.get(label) is some(earlier) {
    if earlier.sha256 == file.sha256 and earlier.kind == kind { return :repeat }
    fail error.conflict("This attempt has another file by that name.", code: "artifact_differs")
  }

  artifact = Artifact { kind, size: file.blob.size, sha256: file.sha256, uploaded_at: now, file }
  state.artifacts.insert(label, artifact)
  :first
}
