// The routes for pinning runs.
import error
import json { Json }
import server/http { Request, Response, SignedIn, WithSlashes }
import server/verbs { Verbs }
import ../access { Manager }
import ../labels { Label, RunId, RunNumber }
import ../missing { Missing }
import ../state { database, Note, Pin, State }
import ./paging { Listing, Wanted }
import ./paths
import ./tracing
import ./views

pub fn add_routes(edit router: http.Router<Text>) {
  // A blocked run's inputs are followed for what's missing, and again for what blocks it.
  router.with(tracing.for_passes(2), group => {
    group.write("PUT /branches/:branch*/runs/:run/pin", pin)
    group.read("GET /branches/:branch*/runs/:run/pin", show)
  })

  router.write("DELETE /branches/:branch*/runs/:run/pin", unpin)
  router.read("GET /pins", list)
}

data PinView is Json { run: RunId, by: Text, at: Moment, note: Note, allow_missing: Bool }

fn pin_view(run: RunId, saved: Pin) -> PinView {
  PinView { run, by: saved.by, at: saved.at, note: saved.note, allow_missing: saved.allow_missing }
}

data SentPin is Json { note: Note = "", allow_missing: Bool = false }

// `missing` has the first few of the artifacts that expired before the pin could protect them.
data Pinned is Json {
  pin: PinView,
  missing_count: Size,
  missing: List<Label>,
  blocked_by: List<RunId>,
}

fn Pinned.of(state: State, run: RunId, saved: Pin, found: Missing) -> Pinned {
  Pinned {
    pin: pin_view(run, saved),
    missing_count: found.count,
    missing: found.first,
    blocked_by: views.blocked_by(state, run),
  }
}

// A run can be pinned before it passes, so that a release's inputs are safe while it's being built.
fn pin(
  by: Manager,
  request: Request,
  branch: WithSlashes,
  run: RunNumber,
  sent: SentPin,
) -> Response {
  id = paths.run(branch, run)
  database.write(request, by.caller, (state, tx) => {
    state.check_declared(id)
    found = missing.for_pin(state, id)
    if not found.is_empty() and not sent.allow_missing {
      message = "Some of what this run made or was built from has expired. To pin the rest, set allow_missing."
      return views.refuse_missing(message, found)
    }

    status: u16 = if state.pins.has(id) { 200 } else { 201 }
    saved = Pin { by: tx.user_id, at: tx.now, note: sent.note, allow_missing: sent.allow_missing }
    state.pins.put(id, saved)
    http.json_of(status, Pinned.of(state, id, saved, found))
  })
}

fn not_pinned() -> error.Error { error.not_found("This run isn't pinned.") }

// A pin can come to lack something, since a run that it was built from may take more inputs.
fn show(_: SignedIn<Text>, request: Request, branch: WithSlashes, run: RunNumber) -> Pinned {
  id = paths.run(branch, run)
  database.read(request, state => {
    saved = state.pins.get(id) else fail not_pinned()
    Pinned.of(state, id, saved, missing.for_pin(state, id))
  })
}

fn unpin(by: Manager, request: Request, branch: WithSlashes, run: RunNumber) -> Response {
  id = paths.run(branch, run)
  database.write(request, by.caller, (state, _) => {
    if not state.pins.has(id) { fail not_pinned() }
    state.pins.remove(id)
    http.empty(204)
  })
}

fn list(_: SignedIn<Text>, request: Request, wanted: Wanted) -> Listing<PinView> {
  database.read(request, state => {
    wanted.page_of(state.pins.all(), (run, saved) => pin_view(run, saved))
  })
}
