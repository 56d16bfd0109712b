import server/scenarios { anonymous, day, kill, move_clock, start }
import ../clients {
  add_input, app_label, app_path, builder, declare_run, developer, manager, pass_run, put_file,
  run_sweep, set_rule, why, with_full_disk, with_server,
}

with scenarios

const pin_path = "/branches/main/runs/1/pin"

test "a declared run can be pinned and unpinned" {
  with_server(() => {
    expect manager().put(pin_path, `{}`).status() == 404
    declare_run(1)
    expect manager().put(pin_path, `{}`).status() == 201
    expect manager().put(pin_path, `{"note":"1.0"}`).status() == 200

    pins = developer().get("/pins")
    expect pins.int_at("items.size") == 1 and pins.int_at("items.0.run.number") == 1
    expect pins.text_at("items.0.by") == "rita" and pins.text_at("items.0.note") == "1.0"

    expect manager().delete(pin_path).status() == 204
    expect manager().delete(pin_path).status() == 404
    expect developer().get("/pins").int_at("items.size") == 0
  })
}

test "a pin shows the allow_missing that it was last saved with" {
  with_server(() => {
    declare_run(1)
    for (sent, shown) in [(`{}`, "false"), (`{"allow_missing":true}`, "true"), (`{}`, "false")] {
      expect manager().put(pin_path, sent).json_at("pin.allow_missing") == shown
      kill()
      start([])
      expect developer().get("/pins").json_at("items.0.allow_missing") == shown
    }
  })
}

test "anyone with a token can read a pin, as its reply showed it" {
  with_server(() => {
    expect developer().get(pin_path).status() == 404
    declare_run(1)
    expect developer().get(pin_path).status() == 404

    pinned = manager().put(pin_path, `{"note":"1.0"}`)
    move_clock(day)
    for reader in [developer(), builder(), manager()] {
      reply = reader.get(pin_path)
      expect reply.status() == 200 and reply.body == pinned.body
    }

    expect anonymous().get(pin_path).status() == 401
    expect manager().delete(pin_path).status() == 204
    expect developer().get(pin_path).status() == 404
  })
}

test "only a release manager pins or unpins" {
  with_server(() => {
    declare_run(1)
    expect manager().put(pin_path, `{}`).status() == 201
    for other in [builder(), developer()] {
      expect other.put(pin_path, `{}`).status() == 403 and other.delete(pin_path).status() == 403
    }
  })
}

test "a pin that comes after an expiry says what's missing, and can still protect the rest" {
  with_server(() => {
    set_rule("*", days: 1, sets: 0)
    pass_run(3)
    move_clock(20h)
    for run in [2, 1] {
      pass_run(run)
      expect add_input(run, app_label(run + 1, "linux")).status() == 201
    }

    move_clock(5h)
    expect run_sweep() == 2
    refused = manager().put(pin_path, `{}`)
    expect refused.status() == 409 and refused.text_at("error") == "already_expired"
    expect refused.json_at("missing") == "[{app_label(3, "linux")}]"
    expect developer().get("/pins").int_at("items.size") == 0

    expect manager().put(pin_path, `{"allow_missing":true}`).int_at("missing_count") == 1
    move_clock(day)
    expect run_sweep() == 1 and why(app_path(2)) == "kept: built_into_pin"
  })
}

test "a pin counts all that's missing, and lists the first 100" {
  with_server(() => {
    set_rule("*", days: 1, sets: 0)
    declare_run(1)
    for i in 0..101 {
      expect put_file("{app_path(1)}-{i}", "text", "log").status() == 201
    }

    move_clock(day * 2)
    expect run_sweep() == 101
    reply = manager().put(pin_path, each(`{}`, `{"allow_missing":true}`))
    expect reply.int_at("missing_count") == 101 and reply.int_at("missing.size") == 100
    shown = developer().get(pin_path)
    expect if reply.status() == 409 { shown.status() == 404 } else { shown.body == reply.body }
  })
}

test "a run can't take an expired artifact as an input, or be pinned unawares without its own" {
  with_server(() => {
    set_rule("*", days: 1, sets: 0)
    pass_run(1)
    move_clock(day * 2)
    expect run_sweep() == 2
    declare_run(2)
    expect add_input(2, app_label(1, "linux")).status() == 410
    expect manager().put(pin_path, `{}`).int_at("missing_count") == 2
  })
}

test "a run can be pinned while the disk is full, since sweeps go on then" {
  with_server(() => {
    set_rule("*", days: 1, sets: 0)
    for run in 1..=2 { pass_run(run) }
    move_clock(day * 2)
    with_full_disk(() => {
      expect manager().put(pin_path, `{}`).status() == 201
      expect run_sweep() == 2 and why(app_path(1)) == "kept: pinned"
    })
  })
}
