// Turns the parts of a URL's path into labels, and back.
import error
import server/http { WithSlashes }
import ../labels { AttemptNumber, Branch, JobId, Label, Name, RunId, RunNumber }

pub fn branch(segment: WithSlashes) -> Branch { error.found(Branch.of(segment.text)) }

pub fn run(segment: WithSlashes, number: RunNumber) -> RunId {
  RunId { branch: branch(segment), number }
}

// A name has no slashes, but it may have the text "%2F", which a route only takes with a star.
fn name(segment: WithSlashes) -> Name { error.found(Name.of(segment.text)) }

pub fn job(
  branch_name: WithSlashes,
  number: RunNumber,
  job_name: WithSlashes,
  platform: WithSlashes,
) -> JobId {
  JobId { run: run(branch_name, number), name: name(job_name), platform: name(platform) }
}

// A handler has to take each part of its path as a parameter, or the compiler refuses its route.
pub fn artifact(
  branch_name: WithSlashes,
  number: RunNumber,
  job_name: WithSlashes,
  platform: WithSlashes,
  attempt: AttemptNumber,
  file_name: WithSlashes,
) -> Label {
  job(branch_name, number, job_name, platform).label(attempt, name(file_name))
}

pub fn of_artifact(label: Label) -> Text {
  run_path = "/branches/{label.run.branch.percent_encode()}/runs/{label.run.number}"
  job_path = "/jobs/{label.job.percent_encode()}/{label.platform.percent_encode()}"
  "{run_path}{job_path}/attempts/{label.attempt}/files/{label.name.percent_encode()}"
}
