// The parts of replies that several routes share.
import json { Json }
import server/http { Response }
import ../blocking
import ../labels { Label, RunId }
import ../missing { Missing }
import ../state { Kind, State }
import ./paths

pub data ArtifactView is Json {
  label: Label,
  url: Text,
  kind: Kind,
  size: Size,
  sha256: Text,
  uploaded_at: Moment,
  expired_at: Moment?,
}

pub fn artifact(state: State, label: Label) -> ArtifactView {
  found = state.artifacts.get(label) else panic("only a saved artifact is shown")
  ArtifactView {
    label,
    url: paths.of_artifact(label),
    kind: found.kind,
    size: found.size,
    sha256: found.sha256,
    uploaded_at: found.uploaded_at,
    expired_at: if found.contents is :expired(expiry) { expiry.at } else { none },
  }
}

const max_blockers_listed = 100

pub fn blocked_by(state: State, run: RunId) -> List<RunId> {
  copy blocking.blockers(state, run).first_items(max_blockers_listed)
}

data MissingRefusal is Json {
  error: Text,
  message: Text,
  missing_count: Size,
  missing: List<Label>,
}

// The refusal of a change that would leave a pin without these artifacts.
pub fn refuse_missing(message: Str, found: Missing) -> Response {
  http.json(409, json.encode(MissingRefusal {
    error: "already_expired",
    message,
    missing_count: found.count,
    missing: found.first,
  }))
}
