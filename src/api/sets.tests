import tasks
import server/scenarios { Reply }
import ../clients { developer, with_server }
import ../scene_runs { PlannedJob, Run, latest_of, main_run }

with scenarios

const main1 = main_run(1)

// Downloads each file of a set.
fn contents(set: Reply) -> List<Text> {
  List.filled_by(
    set.int_at("artifacts.size"),
    i => developer().get(set.text_at("artifacts.{i}.url")).body,
  )
}

test "a rerun's new outputs are combined with the earlier successes" {
  with_server(() => {
    main1.declare()
    main1.attempt().build("passed")
    main1.attempt("mac").build("failed")
    expect latest_of("main").status() == 404
    expect main1.get("/set").status() == 404
    expect not main1.get().contains(`"has_set":true`)

    expect main1.attempt("mac", 2).file("log").upload("extra", "log").status() == 201
    main1.attempt("mac", 2).build("passed")
    expect contents(latest_of("main")) == ["main 1 linux 1", "main 1 mac 2"]
    expect main1.get().contains(`"has_set":true`)
  })
}

test "a rerun of jobs that had passed waits for each one that was reported as running" {
  with_server(() => {
    main1.declare()
    main1.attempt().build("passed")
    main1.attempt("mac").build("failed")
    for platform in ["linux", "mac"] {
      expect main1.attempt(platform, 2).report("running").status() == 201
    }

    main1.attempt("mac", 2).build("passed")
    expect latest_of("main").status() == 404
    main1.attempt("linux", 2).build("passed")
    expect contents(latest_of("main")) == ["main 1 linux 2", "main 1 mac 2"]
  })
}

test "a rerun that wasn't reported in time doesn't get into the set" {
  with_server(() => {
    main1.declare()
    main1.attempt().build("passed")
    main1.attempt("mac").build("failed")
    for platform in ["mac", "linux"] { main1.attempt(platform, 2).build("passed") }
    expect contents(latest_of("main")) == ["main 1 linux 1", "main 1 mac 2"]
  })
}

test "a job without outputs has to pass too, and adds nothing to the set" {
  with_server(() => {
    Run("main", 1, [PlannedJob { name: "lint", outputs: [] }] + main1.jobs).declare()
    for platform in ["linux", "mac"] { main1.attempt(platform).build("passed") }
    main1.attempt(job: "lint").build("failed", contents: "from the lint")
    expect latest_of("main").status() == 404
    expect main1.attempt(number: 2, job: "lint").report("passed").status() == 201
    expect contents(latest_of("main")) == ["main 1 linux 1", "main 1 mac 1"]
  })
}

test "two half-passing runs don't make a set" {
  with_server(() => {
    for number in 1..=2 { main_run(number).declare() }
    main1.attempt().build("passed")
    main_run(2).attempt("mac").build("passed")
    expect latest_of("main").status() == 404
  })
}

test "a set is complete once its last file arrives, even after the result" {
  with_server(() => {
    main1.declare()
    main1.attempt().build("passed")
    expect main1.attempt("mac").report("passed").status() == 201
    expect latest_of("main").status() == 404
    expect main1.app("mac").upload("late").status() == 201
    expect contents(latest_of("main")) == ["main 1 linux 1", "late"]
  })
}

test "a slow older run doesn't displace a newer one, and nor does a newer one that failed" {
  with_server(() => {
    main_run(10).pass()
    main_run(9).pass()
    main_run(11).declare()
    main_run(11).attempt().build("failed")
    expect latest_of("main").int_at("run.number") == 10
    expect contents(main_run(9).get("/set")) == ["main 9 linux 1", "main 9 mac 1"]
    expect latest_of("mai").status() == 404
  })
}

test "later attempts neither change a set nor remove it" {
  with_server(() => {
    main1.pass()
    main1.attempt("linux", 2).build("passed")
    main1.attempt("mac", 2).build("failed")
    expect contents(latest_of("main")) == ["main 1 linux 1", "main 1 mac 1"]
  })
}

test "jobs of two runs that end together leave both complete, and the newer one latest" {
  with_server(() => {
    for number in 1..=2 { main_run(number).declare() }
    _ = simulate(
      only: [],
      () => tasks.map_index(
        4,
        i => main_run(1 + i / 2).attempt(["linux", "mac"][i % 2]).build("passed"),
      ),
    )
    expect contents(latest_of("main")) == ["main 2 linux 1", "main 2 mac 1"]
    expect contents(main1.get("/set")) == ["main 1 linux 1", "main 1 mac 1"]
  })
}
