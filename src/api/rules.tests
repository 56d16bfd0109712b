import server/scenarios
import ../clients { builder, developer, manager, with_server }

with scenarios

test "a rule can be set, replaced and removed" {
  with_server(() => {
    expect manager().put("/rules/fix%2F*", `{"keep_seconds":5,"keep_sets":0}`).status() == 201
    expect manager().put("/rules/fix%2F*", `{"keep_seconds":60}`).status() == 200
    expect developer().get("/rules").json_at("items")
      == `[{"pattern":"fix/*","keep_seconds":60,"keep_sets":1}]`
    expect manager().delete("/rules/fix%2F*").status() == 204
    expect manager().delete("/rules/fix%2F*").status() == 404
  })
}

test "a rule needs a valid pattern, sensible numbers and a release manager's token" {
  with_server(() => {
    expect manager().put("/rules/*%2Ffix", `{"keep_seconds":60}`).status() == 400
    for body in [`{}`, `{"keep_seconds":0}`, `{"keep_seconds":1,"keep_sets":-1}`] {
      expect manager().put("/rules/*", body).status() == 400
    }

    for other in [builder(), developer()] {
      expect other.put("/rules/*", `{"keep_seconds":60}`).status() == 403
      expect other.delete("/rules/*").status() == 403
    }
  })
}
