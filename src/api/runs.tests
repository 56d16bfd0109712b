import server/scenarios { anonymous, kill, start }
import ../clients { developer, manager, with_server }
import ../scene_runs { PlannedJob, Run, main_run, refusal }

with scenarios

const main1 = main_run(1)

test "a run is declared once, and its plan survives a crash" {
  with_server(() => {
    expect main1.send_plan().status() == 201
    kill()
    start([])
    expect main1.send_plan().status() == 200
    expect Run("main", 1, [PlannedJob {}, PlannedJob { platform: "bsd" }])
        .send_plan()
        .text_at("error")
      == "plan_differs"
  })
}

test "a branch's name may have slashes" {
  with_server(() => {
    declared = Run("release/1.0", 1).send_plan()
    expect declared.text_at("run.branch") == "release/1.0"
    expect Run("a b", 1).send_plan().status() == 404
  })
}

test "a flawed plan is refused" {
  with_server(() => {
    refused = Run("main", 1, [PlannedJob {}, PlannedJob {}]).send_plan()
    expect refusal(refused) == "400 repeated_job"
  })
}

test "only a build machine declares a run" {
  with_server(() => {
    expect anonymous().put(main1.path(), main1.plan()).status() == 401
    expect developer().put(main1.path(), main1.plan()).status() == 403
    expect manager().put(main1.path(), main1.plan()).status() == 403
  })
}

test "a job's highest attempt decides its status, whichever ends last" {
  with_server(() => {
    main1.declare()
    expect main1.job_status() == "waiting"
    expect main1.app().upload("one").status() == 201
    expect main1.job_status() == "running"
    expect main1.attempt("linux", 2).report("failed").status() == 201
    expect main1.attempt().report("passed").status() == 201
    expect main1.job_status() == "failed"

    // Attempt 1's file doesn't stand in for the one that attempt 10 has yet to send.
    expect main1.attempt("linux", 10).report("passed").status() == 201
    expect main1.job_status() == "missing_output"
    expect main1.attempt("linux", 10).file("app").upload("ten").status() == 201
    expect main1.job_status() == "passed" and main1.get().int_at("jobs.0.attempt") == 10
    expect main1.job_status(1) == "waiting"
  })
}

test "a result can be repeated, but not changed" {
  with_server(() => {
    attempt = main1.attempt()
    expect attempt.report("failed").status() == 404
    main1.declare()
    expect attempt.report("running").status() == 201
    expect attempt.report("failed").status() == 201
    expect attempt.report("failed").status() == 200
    expect attempt.report("passed").text_at("error") == "attempt_ended"
    expect attempt.report("running").text_at("error") == "attempt_ended"
    expect developer().put(attempt.path(), `{"outcome":"failed"}`).status() == 403
  })
}

test "a branch's runs are listed newest first, without other branches'" {
  with_server(() => {
    for number in [2, 10, 0] { main_run(number).declare() }
    for other in ["mai", "main2"] { Run(other, 5).declare() }

    first = developer().get("/branches/main/runs?limit=2")
    expect [0, 1].map(i => first.int_at("items.{i}.run.number")) == [10, 2]
    rest = developer().get("/branches/main/runs?from={first.text_at("next")}")
    expect rest.int_at("items.size") == 1 and rest.int_at("items.0.run.number") == 0
  })
}
