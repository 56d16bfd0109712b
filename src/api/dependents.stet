// The route that says which runs were built from a run.
import json { Json }
import server/http { Request, SignedIn, WithSlashes }
import server/store
import server/verbs { Verbs }
import ../dependents
import ../labels { RunId, RunNumber }
import ../plans { Commit }
import ../state { database }
import ./paging { Listing, Wanted }
import ./paths
import ./tracing

pub fn add_routes(edit router: http.Router<Text>) {
  router.with(
    tracing.options,
    group => group.read("GET /branches/:branch*/runs/:run/dependents", list),
  )
}

data Dependent is Json { run: RunId, commit: Commit, is_pinned: Bool }

fn list(
  _: SignedIn<Text>,
  request: Request,
  branch: WithSlashes,
  run: RunNumber,
  wanted: Wanted,
) -> Listing<Dependent> {
  id = paths.run(branch, run)
  database.read(request, state => {
    state.check_declared(id)
    rows = as_table(dependents.of(state, id))
    wanted.page_of(rows.all(), (dependent, _) => Dependent {
      run: dependent,
      commit: state.runs.read(dependent, plan => copy plan.commit)
        else panic("only a declared run has inputs"),
      is_pinned: state.pins.has(dependent),
    })
  })
}

// A table gives them the same order and cursors as the other lists.
fn as_table(runs: Set<RunId>) -> store.Table<RunId, ()> {
  var rows = store.Table<RunId, ()>()
  for run in runs { rows.insert(run, ()) }
  rows
}
