// The parts of replies that several routes share.
import json { Json }
import ../labels { Label }
import ../state { Kind, State }
import ./paths

pub data ArtifactView is Json {
  label: Label,
  url: Text,
  kind: Kind,
  size: Size,
  sha256: Text,
  uploaded_at: Moment,
  expired_at: Moment?,
}

pub fn artifact(state: State, label: Label) -> ArtifactView {
  found = state.artifacts.get(label) else panic("only a saved artifact is shown")
  ArtifactView {
    label,
    url: paths.of_artifact(label),
    kind: found.kind,
    size: found.size,
    sha256: found.sha256,
    uploaded_at: found.uploaded_at,
    expired_at: if found.contents is :expired(expiry) { expiry.at } else { none },
  }
}
