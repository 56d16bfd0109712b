import server/scenarios {
  TestClient, anonymous, as_user, checkpoint, count_files_containing, day, kill, move_clock,
  run_command, served_routes, stored_rows,
}
import ./clients {
  app_label, app_path, attempt_path, builder, developer, manager, pass_run, pin_run, set_rule,
  two_platforms, with_server,
}

with scenarios

// Each of the scenes' tokens ends with this.
const secret = "token-0123456789"

test "a token has to be exactly one of those in the settings" {
  with_server(() => {
    token = each(
      "",
      "rita",
      "rita-token-012345678",
      "rita-{secret}0",
      "RITA-{secret}",
      "rita:rita-{secret}",
    )
    stranger = as_user("eve").with_header("authorization", "Bearer {token}")
    expect stranger.get("/pins").status() == 401 and stranger.post("/sweep", "").status() == 401
    expect anonymous().get("/healthz").status() == 200
  })
}

test "the server won't start if one token has two roles" {
  with_server(() => {
    kill()
    (setting, owner) =
      each(("BUILDER_TOKENS", "dev"), ("MANAGER_TOKENS", "dev"), ("MANAGER_TOKENS", "ci"))
    ended = run_command("{setting}=twin:{owner}-{secret}")
    expect ended.exit_code == 2 and ended.stderr.contains("shares a token with another role")
    expect not ended.stderr.contains(secret)
  })
}

test "no token gets into a reply, the log or the saved data" {
  with_server(() => {
    since = checkpoint()
    pass_run(1)
    pin_run(1)
    mistyped = as_user("eve").with_header("authorization", "Bearer rtia-{secret}")
    for caller in [developer(), builder(), manager(), mistyped] {
      replies = [
        caller.get("/pins"),
        caller.get("{app_path(1)}/why"),
        caller.get(app_path(2)),
        caller.put("/branches/main/runs/1", "not JSON"),
        caller.post("/sweep", ""),
      ]

      expect not replies.any(reply => reply.contains(secret))
    }

    expect since.places_reached(secret).is_empty() and count_files_containing(secret) == 0

    // Those searches do find what's there.
    expect since.places_reached("main").has(:log) and count_files_containing("rita") > 0
  })
}

data Write { by: TestClient, path: Text, body: Text = "" }

// A request that changes something, once runs 1 to 3 are as the test below leaves them.
fn sample_of(method: Str, pattern: Str) -> Write {
  run = "/branches/main/runs"
  match (method, pattern.cut_last('/').1 else "") {
    ("PUT", ":run") => Write { by: builder(), path: "{run}/4", body: two_platforms }
    ("PUT", ":attempt") => Write {
      by: builder(),
      path: attempt_path(1, "mac", 2),
      body: `{"outcome":"failed"}`,
    }
    ("PUT", ":name*") => Write { by: builder(), path: "{app_path(1)}.log?kind=log" }
    ("PUT", "copy") => Write {
      by: builder(),
      path: "{app_path(1)}2/copy",
      body: "\{\"from\":{app_label(2, "mac")}}",
    }
    ("POST", "inputs") => Write {
      by: builder(),
      path: "{run}/1/inputs",
      body: app_label(2, "linux"),
    }
    ("PUT", "pin") => Write { by: manager(), path: "{run}/1/pin", body: `{}` }
    ("DELETE", "pin") => Write { by: manager(), path: "{run}/2/pin" }
    ("PUT", "withdrawal") => Write {
      by: manager(),
      path: "{run}/4/withdrawal",
      body: `{"reason":"bad"}`,
    }
    ("DELETE", "withdrawal") => Write { by: manager(), path: "{run}/3/withdrawal" }
    ("PUT", ":pattern*") => Write { by: manager(), path: "/rules/new", body: `{"keep_seconds":1}` }
    ("DELETE", ":pattern*") => Write { by: manager(), path: "/rules/old" }
    ("POST", "sweep") => Write { by: manager(), path: "/sweep" }
    else => panic("each route that writes needs a sample")
  }
}

test "every write refuses any parameter that it doesn't take, after 401 and 403" (
  name: Text,
  value: Text?,
) {
  with_server(() => {
    for run in 1..=3 { pass_run(run) }
    pin_run(2)
    expect manager().put("/branches/main/runs/3/withdrawal", `{"reason":"bad"}`).status() == 201
    for pattern in ["main", "old"] { set_rule(pattern, days: 1, sets: 0) }
    move_clock(day * 2)

    drawn = name.first_bytes(100).percent_encode()
      + (value.map(text => "=" + text.first_bytes(100).percent_encode()) else "=")
    for (method, pattern) in served_routes() {
      if method == "GET" { continue }
      Write { by, path, body } = sample_of(method, pattern)
      before = stored_rows()

      // Other routes take these. An upload takes `kind`, but only once.
      for extra in [drawn, "kind=log", "limit=1", "allow_missing"] {
        target = "{path}{if path.has('?') { "&" } else { "?" }}{extra}"
        statuses = [anonymous(), developer(), by].map(it => it.call(method, target, body).status())
        expect statuses == [401, 403, 400]
      }

      expect stored_rows() == before
      expect by.call(method, path, body).status() is 200..=204 and stored_rows() != before
    }
  })
}
