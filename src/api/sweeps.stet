// The route for sweeping at once.
import json { Json }
import server/http
import server/verbs { Verbs }
import ../access { Manager }
import ../sweep
import ./tracing

pub fn add_routes(edit router: http.Router<Text>) {
  router.with(
    http.Options { ..tracing.options, time_limit: 1h },
    group => group.write("POST /sweep", sweep_now),
  )
}

data Swept is Json { expired: Int }

fn sweep_now(_: Manager) -> Swept { Swept { expired: sweep.run() } }
