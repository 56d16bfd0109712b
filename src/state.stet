// The stored data, and the rules that every change to it has to follow.
import json { Json }
import server/attachments { File }
import server/saved_state { Tx }
import server/store
import ./access { builder_role }
import ./labels { Label, RunId }
import ./plans { Plan }

pub type Kind = package | report | log
pub Kind is Json

pub data Artifact { kind: Kind, size: Size, sha256: Text, uploaded_at: Moment, file: File }

pub type State {
  pub runs: store.Table<RunId, Plan> = store.Table(),
  pub artifacts: store.Table<Label, Artifact> = store.Table(),
}

pub State is store.Tables

pub const database = saved_state.Database<State>.new()

pub State is saved_state.Stored {
  keeps_files = true

  fn rules(before: State, after: State, edit tx: Tx) {
    State { runs, artifacts } = after

    plans_are_final = runs.all_old_rows(before.runs, _ => false)
    kept_plans = tx.keeps_rule("a run's plan never changes", plans_are_final)
    proved require kept_plans

    artifacts_are_final = artifacts.all_old_rows(before.artifacts, _ => false)
    kept_artifacts = tx.keeps_rule("an artifact never changes", artifacts_are_final)
    proved require kept_artifacts

    is_build_unchanged = runs.all_changes(before.runs, (_, _, _) => false)
      and artifacts.all_changes(before.artifacts, (_, _, _) => false)
    tx.guard_rule(
      "only a build machine records a build",
      tx.role == builder_role or is_build_unchanged,
    )
  }
}
