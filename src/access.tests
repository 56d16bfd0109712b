import server/scenarios {
  anonymous, as_user, checkpoint, count_files_containing, kill, run_command,
}
import ./clients { app_path, builder, developer, manager, pass_run, pin_run, with_server }

with scenarios

// Each of the scenes' tokens ends with this.
const secret = "token-0123456789"

test "a token has to be exactly one of those in the settings" {
  with_server(() => {
    token = each(
      "",
      "rita",
      "rita-token-012345678",
      "rita-{secret}0",
      "RITA-{secret}",
      "rita:rita-{secret}",
    )
    stranger = as_user("eve").with_header("authorization", "Bearer {token}")
    expect stranger.get("/pins").status() == 401 and stranger.post("/sweep", "").status() == 401
    expect anonymous().get("/healthz").status() == 200
  })
}

test "the server won't start if one token has two roles" {
  with_server(() => {
    kill()
    (setting, owner) =
      each(("BUILDER_TOKENS", "dev"), ("MANAGER_TOKENS", "dev"), ("MANAGER_TOKENS", "ci"))
    ended = run_command("{setting}=twin:{owner}-{secret}")
    expect ended.exit_code == 2 and ended.stderr.contains("shares a token with another role")
    expect not ended.stderr.contains(secret)
  })
}

test "no token gets into a reply, the log or the saved data" {
  with_server(() => {
    since = checkpoint()
    pass_run(1)
    pin_run(1)
    mistyped = as_user("eve").with_header("authorization", "Bearer rtia-{secret}")
    for caller in [developer(), builder(), manager(), mistyped] {
      replies = [
        caller.get("/pins"),
        caller.get("{app_path(1)}/why"),
        caller.get(app_path(2)),
        caller.put("/branches/main/runs/1", "not JSON"),
        caller.post("/sweep", ""),
      ]

      expect not replies.any(reply => reply.contains(secret))
    }

    expect since.places_reached(secret).is_empty() and count_files_containing(secret) == 0

    // Those searches do find what's there.
    expect since.places_reached("main").has(:log) and count_files_containing("rita") > 0
  })
}
