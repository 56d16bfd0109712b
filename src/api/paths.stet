// Turns the parts of a URL's path into labels, and back.
import error
import server/http { WithSlashes }
import ../labels { Branch, Label, RunId, RunNumber }

pub fn branch(segment: WithSlashes) -> Branch { error.found(Branch.of(segment.text)) }

pub fn run(segment: WithSlashes, number: RunNumber) -> RunId {
  RunId { branch: branch(segment), number }
}

pub fn of_artifact(label: Label) -> Text {
  run_path = "/branches/{label.run.branch.percent_encode()}/runs/{label.run.number}"
  job_path = "/jobs/{label.job.percent_encode()}/{label.platform.percent_encode()}"
  "{run_path}{job_path}/attempts/{label.attempt}/files/{label.name.percent_encode()}"
}
