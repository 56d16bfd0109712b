// The routes for withdrawing bad runs, and reinstating them.
import json { Json }
import server/http { Request, Response, SignedIn, WithSlashes }
import server/verbs { Verbs }
import ../access { Manager }
import ../blocking
import ../labels { RunId, RunNumber }
import ../state { database, Withdrawal, WithdrawalReason }
import ./paging { Listing, Wanted }
import ./paths
import ./tracing

pub fn add_routes(edit router: http.Router<Text>) {
  // Reinstating takes the most. It finds the dependents, frees them, checks them and blocks some
  // again, and each of those can cost as much as two passes that only read.
  router.with(tracing.for_passes(8), group => {
    group.write("PUT /branches/:branch*/runs/:run/withdrawal", withdraw)
    group.write("DELETE /branches/:branch*/runs/:run/withdrawal", reinstate)
  })

  router.read("GET /withdrawals", list)
}

data WithdrawalView is Json { run: RunId, by: Text, at: Moment, reason: WithdrawalReason }

fn withdrawal_view(run: RunId, saved: Withdrawal) -> WithdrawalView {
  WithdrawalView { run, by: saved.by, at: saved.at, reason: saved.reason }
}

data SentWithdrawal is Json { reason: WithdrawalReason }

fn withdraw(
  by: Manager,
  request: Request,
  branch: WithSlashes,
  run: RunNumber,
  sent: SentWithdrawal,
) -> Response {
  id = paths.run(branch, run)
  database.write(request, by.caller, (state, tx) => {
    status: u16 = if state.withdrawals.has(id) { 200 } else { 201 }
    saved = Withdrawal { by: tx.user_id, at: tx.now, reason: sent.reason }
    blocking.withdraw(edit state, id, saved)
    http.json_of(status, withdrawal_view(id, saved))
  })
}

fn reinstate(by: Manager, request: Request, branch: WithSlashes, run: RunNumber) -> Response {
  id = paths.run(branch, run)
  database.write(request, by.caller, (state, _) => {
    blocking.reinstate(edit state, id)
    http.empty(204)
  })
}

fn list(_: SignedIn<Text>, request: Request, wanted: Wanted) -> Listing<WithdrawalView> {
  database.read(request, state => {
    wanted.page_of(state.withdrawals.all(), (run, saved) => withdrawal_view(run, saved))
  })
}
