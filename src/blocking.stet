// Withdraws and reinstates runs.
import error
import ./labels { RunId }
import ./state { State, Withdrawal }

pub fn withdraw(edit state: State, run: RunId, withdrawal: Withdrawal) {
  state.check_declared(run)
  state.withdrawals.put(run, withdrawal)
}

pub fn reinstate(edit state: State, run: RunId) {
  if not state.withdrawals.has(run) { fail error.not_found("This run isn't withdrawn.") }
  state.withdrawals.remove(run)
}
