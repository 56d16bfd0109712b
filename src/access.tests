import server/scenarios {
  TestClient, anonymous, as_user, checkpoint, count_files_containing, day, kill, move_clock,
  run_command, served_routes, stored_rows,
}
import ./clients { builder, developer, manager, set_rule, with_server }
import ./scene_runs { main_run }

with scenarios

const main1 = main_run(1)
const main2 = main_run(2)
const main3 = main_run(3)

// Each of the scenes' tokens ends with this.
const secret = "token-0123456789"

test "a token has to be exactly one of those in the settings" {
  with_server(() => {
    token = each(
      "",
      "rita",
      "rita-token-012345678",
      "rita-{secret}0",
      "RITA-{secret}",
      "rita:rita-{secret}",
    )
    stranger = as_user("eve").with_header("authorization", "Bearer {token}")
    expect stranger.get("/pins").status() == 401 and stranger.post("/sweep", "").status() == 401
    expect anonymous().get("/healthz").status() == 200
  })
}

test "the server won't start if one token has two roles" {
  with_server(() => {
    kill()
    (setting, owner) =
      each(("BUILDER_TOKENS", "dev"), ("MANAGER_TOKENS", "dev"), ("MANAGER_TOKENS", "ci"))
    ended = run_command("{setting}=twin:{owner}-{secret}")
    expect ended.exit_code == 2 and ended.stderr.contains("shares a token with another role")
    expect not ended.stderr.contains(secret)
  })
}

test "no token gets into a reply, the log or the saved data" {
  with_server(() => {
    since = checkpoint()
    main1.pass()
    expect main1.pin().status() == 201
    mistyped = as_user("eve").with_header("authorization", "Bearer rtia-{secret}")
    for caller in [developer(), builder(), manager(), mistyped] {
      replies = [
        caller.get("/pins"),
        caller.get("{main1.app().path()}/why"),
        caller.get(main2.app().path()),
        caller.put(main1.path(), "not JSON"),
        caller.post("/sweep", ""),
      ]

      expect not replies.any(reply => reply.contains(secret))
    }

    expect since.places_reached(secret).is_empty() and count_files_containing(secret) == 0

    // Those searches do find what's there.
    expect since.places_reached("main").has(:log) and count_files_containing("rita") > 0
  })
}

data Write { by: TestClient, path: Text, body: Text = "" }

// A request that changes something, once runs 1 to 3 are as the test below leaves them.
fn sample_of(method: Str, pattern: Str) -> Write {
  main4 = main_run(4)
  match (method, pattern.cut_last('/').1 else "") {
    ("PUT", ":run") => Write { by: builder(), path: main4.path(), body: main4.plan() }
    ("PUT", ":attempt") => Write {
      by: builder(),
      path: main1.attempt("mac", 2).path(),
      body: `{"outcome":"failed"}`,
    }
    ("PUT", ":name*") => Write { by: builder(), path: "{main1.file("app.log").path()}?kind=log" }
    ("PUT", "copy") => Write {
      by: builder(),
      path: "{main1.file("app2").path()}/copy",
      body: "\{\"from\":{main2.app("mac").label()}}",
    }
    ("POST", "inputs") => Write {
      by: builder(),
      path: "{main1.path()}/inputs",
      body: main2.app().label(),
    }
    ("PUT", "pin") => Write { by: manager(), path: "{main1.path()}/pin", body: `{}` }
    ("DELETE", "pin") => Write { by: manager(), path: "{main2.path()}/pin" }
    ("PUT", "withdrawal") => Write {
      by: manager(),
      path: "{main4.path()}/withdrawal",
      body: `{"reason":"bad"}`,
    }
    ("DELETE", "withdrawal") => Write { by: manager(), path: "{main3.path()}/withdrawal" }
    ("PUT", ":pattern*") => Write { by: manager(), path: "/rules/new", body: `{"keep_seconds":1}` }
    ("DELETE", ":pattern*") => Write { by: manager(), path: "/rules/old" }
    ("POST", "sweep") => Write { by: manager(), path: "/sweep" }
    else => panic("each route that writes needs a sample")
  }
}

test "every write refuses any parameter that it doesn't take, after 401 and 403" (
  name: Text,
  value: Text?,
) {
  with_server(() => {
    for number in 1..=3 { main_run(number).pass() }
    expect main2.pin().status() == 201
    expect main3.withdraw().status() == 201
    for pattern in ["main", "old"] { set_rule(pattern, days: 1, sets: 0) }
    move_clock(day * 2)

    drawn = name.first_bytes(100).percent_encode()
      + (value.map(text => "=" + text.first_bytes(100).percent_encode()) else "=")
    for (method, pattern) in served_routes() {
      if method == "GET" { continue }
      Write { by, path, body } = sample_of(method, pattern)
      before = stored_rows()

      // Other routes take these. An upload takes `kind`, but only once.
      for extra in [drawn, "kind=log", "limit=1", "allow_missing"] {
        target = "{path}{if path.has('?') { "&" } else { "?" }}{extra}"
        statuses = [anonymous(), developer(), by].map(it => it.call(method, target, body).status())
        expect statuses == [401, 403, 400]
      }

      expect stored_rows() == before
      expect by.call(method, path, body).status() is 200..=204 and stored_rows() != before
    }
  })
}
