// Turns the parts of a URL's path into labels.
import error
import server/http { WithSlashes }
import ../labels { Branch, RunId, RunNumber }

pub fn branch(segment: WithSlashes) -> Branch { error.found(Branch.of(segment.text)) }

pub fn run(segment: WithSlashes, number: RunNumber) -> RunId {
  RunId { branch: branch(segment), number }
}
