// The one change that expires artifacts. However a sweep picked them, it comes through here.
import ./missing_sources
import ./keeping { Survey }
import ./labels { Label }
import ./state { Artifact, State }
import ./terms

// Judges each candidate again, since a pin, an input or a rule may have been saved since the
// snapshot, and another sweep may have got there first.
pub fn expire_due(edit state: State, candidates: [Label], now: Moment) -> Int {
  claim every label: Label { is_same_or_expired(old state, state, label, now) }
  claim if succeeds {
    every label in candidates {
      if terms.is_due(old state, label, now) { not state.is_stored(label) }
    }
  }

  claim never fails
  claim identical(state, State {
    ..old state,
    artifacts: state.artifacts,
    with_missing_sources: state.with_missing_sources,
  })

  claim if terms.tracks_missing_sources(old state) { terms.tracks_missing_sources(state) }

  before = copy state
  survey = Survey.of(before, now)
  var expired = 0
  for done, label in candidates {
    // Each candidate so far that was due has expired.
    invariant every i in 0..done {
      if terms.is_due(before, candidates[i], now) { not state.is_stored(candidates[i]) }
    }

    // The loop only expires what was due in `before`.
    invariant every other: Label { is_same_or_expired(before, state, other, now) }

    // It touches no pin or input, so the pins protect afterward just what they did before.
    invariant identical(state, State {
      ..before,
      artifacts: state.artifacts,
      with_missing_sources: state.with_missing_sources,
    })

    invariant if terms.tracks_missing_sources(before) { terms.tracks_missing_sources(state) }

    expiry = survey.expiry(before, label) else continue

    // The store deletes a file once no row holds it.
    state.artifacts.put(label, Artifact { ..before.artifact_at(label), contents: :expired(expiry) })
    missing_sources.note_expiry(edit state, label)
    expired += 1
  }

  expired
}

spec fn is_same_or_expired(before: State, after: State, label: Label, now: Moment) -> Bool {
  identical(after.artifacts.row(label), before.artifacts.row(label))
    or (before.artifacts.row(label) is some(was)
      and after.artifacts.row(label) is some(saved)
      and was.contents is :stored(_)
      and saved.contents is :expired(expiry)
      and identical(Artifact { ..saved, contents: was.contents }, was)
      and expiry.at == now
      and terms.rule_allows(before, label, expiry)
      and terms.is_unprotected(before, label))
}
