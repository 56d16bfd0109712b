// The stored data, and the rules that every change to it has to follow.
import server/saved_state { Tx }
import server/store
import ./access { builder_role }
import ./labels { RunId }
import ./plans { Plan }

pub type State { pub runs: store.Table<RunId, Plan> = store.Table() }
pub State is store.Tables

pub const database = saved_state.Database<State>.new()

pub State is saved_state.Stored {
  fn rules(before: State, after: State, edit tx: Tx) {
    State { runs } = after

    plans_are_final = runs.all_old_rows(before.runs, _ => false)
    kept_plans = tx.keeps_rule("a run's plan never changes", plans_are_final)
    proved require kept_plans

    is_build_unchanged = runs.all_changes(before.runs, (_, _, _) => false)
    tx.guard_rule(
      "only a build machine records a build",
      tx.role == builder_role or is_build_unchanged,
    )
  }
}
