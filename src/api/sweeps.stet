// The route for sweeping at once.
import error
import json { Json }
import server/http
import server/verbs { Verbs }
import ../access { Manager }
import ../sweep { Swept }
import ./tracing

pub fn add_routes(edit router: http.Router<Text>) {
  router.with(
    http.Options { ..tracing.options, time_limit: 1h },
    group => group.write("POST /sweep", sweep_now),
  )
}

data NoOptions is Json {}

fn sweep_now(_: Manager, body: http.Body) -> Swept {
  if not body.bytes.is_empty() {
    _ = json.decode_strict<NoOptions>(body.bytes) catch _ {
      fail error.bad_request("A sweep has no options, so its body can only be an empty object.")
    }
  }

  sweep.run()
}
