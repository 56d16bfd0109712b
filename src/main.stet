// Build Artifact Keeper: stores build outputs, finds each branch's latest passing set, and expires
// what's no longer needed. NOTES.md lists the rules that must always hold, and README.md says what
// checks each of them.

import cores
import settings
import system
import server/attachments
import server/config
import server/http
import server/rules as store_rules
import server/saved_state
import ./access { Keyring }
import ./api/artifacts
import ./api/dependents
import ./api/explanations
import ./api/inputs
import ./api/pins
import ./api/rules
import ./api/runs
import ./api/sets
import ./api/sweeps
import ./api/withdrawals
import ./blocking
import ./missing_sources
import ./schedule
import ./state { database }

fn add_routes(edit router: http.Router<Text>, sweep_every: Duration) {
  runs.add_routes(edit router)
  artifacts.add_routes(edit router)
  sets.add_routes(edit router)
  inputs.add_routes(edit router)
  dependents.add_routes(edit router)
  pins.add_routes(edit router)
  withdrawals.add_routes(edit router)
  rules.add_routes(edit router)
  explanations.add_routes(edit router)
  sweeps.add_routes(edit router)
  schedule.sweep_regularly(edit router, sweep_every)
  router.health("/healthz", () => true)
}

const store_options = saved_state.Options {
  // Only the disk limits the total size of the files. The store would count a copy against the run
  // that uploaded its source, so builds.stet limits their number.
  files: attachments.Options {
    max_bytes_per_owner: system.no_limit,
    max_files_per_owner: system.no_limit,
  },

  // Unsaved rows count toward this, and one change may have to block every run.
  max_change_bytes: system.no_limit,
}

pub fn main() {
  system.private_file_modes()  // so that this machine's other users can't read what it saves
  host = settings.host("HOST") else "127.0.0.1"
  port = settings.port("PORT") else 8080
  keyring = Keyring.from_settings()
  sweep_every = settings.duration("SWEEP_EVERY") else 1h
  if sweep_every < 1s {
    fail settings.invalid("SWEEP_EVERY", "it has to be at least 1s")
  }

  http_config = http.Config { logged_params: ["branch", "run", "pattern"] }

  // Check the settings first, since opening the data may upgrade it, and that can't be undone.
  http_config.validate(host)
  with saved_state.Store = database.open(store_options) {
    database.change(store_rules.no_caller(), (state, tx) => {
      tx.allow_when_full()
      blocking.rebuild(edit state)
      missing_sources.rebuild(edit state)
    })

    cores.each(config.core_count(port), _ => {
      http.serve(
        host,
        port,
        http_config,
        request => keyring.sign_in(request),
        http.coded_errors,
        router => add_routes(edit router, sweep_every),
        store: database.upkeep(),
      )
    })
  }
}
