import server/scenarios
import ../clients { builder, declare_run, developer, manager, with_server }

with scenarios

const pin_path = "/branches/main/runs/1/pin"

test "a declared run can be pinned and unpinned" {
  with_server(() => {
    expect manager().put(pin_path, `{}`).status() == 404
    declare_run(1)
    expect manager().put(pin_path, `{}`).status() == 201
    expect manager().put(pin_path, `{"note":"1.0"}`).status() == 200

    pins = developer().get("/pins")
    expect pins.int_at("items.size") == 1 and pins.int_at("items.0.run.number") == 1
    expect pins.text_at("items.0.by") == "rita" and pins.text_at("items.0.note") == "1.0"

    expect manager().delete(pin_path).status() == 204
    expect manager().delete(pin_path).status() == 404
    expect developer().get("/pins").int_at("items.size") == 0
  })
}

test "only a release manager pins or unpins" {
  with_server(() => {
    declare_run(1)
    expect manager().put(pin_path, `{}`).status() == 201
    for other in [builder(), developer()] {
      expect other.put(pin_path, `{}`).status() == 403 and other.delete(pin_path).status() == 403
    }
  })
}
