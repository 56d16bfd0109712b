import server/scenarios { kill, start }
import ./clients { make_due, run_sweep, with_server }
import ./scene_runs { Run, refusal, says_missing }

test "a run that a pinned run has copied from can come to miss a source, and is then refused"
    with scenarios {
  with_server(() => {
    (base1, mid1, parts1, final1) =
      (Run("base", 1), Run("mid", 1), Run("parts", 1), Run("final", 1))
    for run in [base1, mid1, parts1] { run.pass() }
    expect parts1.file("doc").upload("text").status() == 201
    expect mid1.take_app_of(base1).status() == 201
    final1.declare()
    expect final1.pin().status() == 201 and final1.copy_app_of(parts1).status() == 201

    make_due("base", sets: 0)
    expect run_sweep() == 1 and parts1.take_app_of(mid1).status() == 201

    for _ in 0..2 {
      refused = final1.file("doc").copy_from(parts1.file("doc"))
      expect refusal(refused) == "409 already_expired"
      expect says_missing(refused, [base1.app()])
      expect final1.copy_app_of(parts1).status() == 200
      kill()
      start([])
    }
  })
}
