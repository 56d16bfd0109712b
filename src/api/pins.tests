import server/scenarios { anonymous, day, kill, move_clock, start }
import ../clients { builder, developer, manager, run_sweep, set_rule, with_full_disk, with_server }
import ../scene_runs { main_run, refusal, says_missing }

with scenarios

const main1 = main_run(1)
const main2 = main_run(2)
const main3 = main_run(3)

const pin_path = "{main1.path()}/pin"

test "a declared run can be pinned and unpinned" {
  with_server(() => {
    expect main1.pin().status() == 404
    main1.declare()
    expect main1.pin().status() == 201
    expect main1.pin(`{"note":"1.0"}`).status() == 200

    pins = developer().get("/pins")
    expect pins.int_at("items.size") == 1 and pins.int_at("items.0.run.number") == 1
    expect pins.text_at("items.0.by") == "rita" and pins.text_at("items.0.note") == "1.0"

    expect main1.unpin().status() == 204
    expect main1.unpin().status() == 404
    expect developer().get("/pins").int_at("items.size") == 0
  })
}

test "a pin shows the allow_missing that it was last saved with" {
  with_server(() => {
    main1.declare()
    for (sent, shown) in [(`{}`, "false"), (`{"allow_missing":true}`, "true"), (`{}`, "false")] {
      expect main1.pin(sent).json_at("pin.allow_missing") == shown
      kill()
      start([])
      expect developer().get("/pins").json_at("items.0.allow_missing") == shown
    }
  })
}

test "anyone with a token can read a pin, as its reply showed it" {
  with_server(() => {
    expect main1.get("/pin").status() == 404
    main1.declare()
    expect main1.get("/pin").status() == 404

    pinned = main1.pin(`{"note":"1.0"}`)
    move_clock(day)
    for reader in [developer(), builder(), manager()] {
      reply = reader.get(pin_path)
      expect reply.status() == 200 and reply.body == pinned.body
    }

    expect anonymous().get(pin_path).status() == 401
    expect main1.unpin().status() == 204
    expect main1.get("/pin").status() == 404
  })
}

test "only a release manager pins or unpins" {
  with_server(() => {
    main1.declare()
    expect main1.pin().status() == 201
    for other in [builder(), developer()] {
      expect other.put(pin_path, `{}`).status() == 403 and other.delete(pin_path).status() == 403
    }
  })
}

test "a pin that comes after an expiry says what's missing, and can still protect the rest" {
  with_server(() => {
    set_rule("*", days: 1, sets: 0)
    main3.pass()
    move_clock(20h)
    for number in [2, 1] {
      main_run(number).pass()
      expect main_run(number).take_app_of(main_run(number + 1)).status() == 201
    }

    move_clock(5h)
    expect run_sweep() == 2
    refused = main1.pin()
    expect refusal(refused) == "409 already_expired"
    expect says_missing(refused, [main3.app()])
    expect developer().get("/pins").int_at("items.size") == 0

    expect main1.pin(`{"allow_missing":true}`).int_at("missing_count") == 1
    move_clock(day)
    expect run_sweep() == 1 and main2.app().why() == "kept: built_into_pin"
  })
}

test "a pin counts all that's missing, and lists the first 100" {
  with_server(() => {
    set_rule("*", days: 1, sets: 0)
    main1.declare()
    for i in 0..101 {
      expect main1.file("app-{i}").upload("text", "log").status() == 201
    }

    move_clock(day * 2)
    expect run_sweep() == 101
    reply = main1.pin(each(`{}`, `{"allow_missing":true}`))
    expect reply.int_at("missing_count") == 101 and reply.int_at("missing.size") == 100
    shown = main1.get("/pin")
    expect if reply.status() == 409 { shown.status() == 404 } else { shown.body == reply.body }
  })
}

test "a run can't take an expired artifact as an input, or be pinned unawares without its own" {
  with_server(() => {
    set_rule("*", days: 1, sets: 0)
    main1.pass()
    move_clock(day * 2)
    expect run_sweep() == 2
    main2.declare()
    expect main2.take_app_of(main1).status() == 410
    expect main1.pin().int_at("missing_count") == 2
  })
}

test "a run can be pinned while the disk is full, since sweeps go on then" {
  with_server(() => {
    set_rule("*", days: 1, sets: 0)
    for number in 1..=2 { main_run(number).pass() }
    move_clock(day * 2)
    with_full_disk(() => {
      expect main1.pin().status() == 201
      expect run_sweep() == 2 and main1.app().why() == "kept: pinned"
    })
  })
}
