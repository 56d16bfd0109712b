// The server, its callers, its rules and its disk, for scenes.
import json
import tasks
import server/scenarios { Reply, TestClient, as_user, main_host, wait }
import ./main
import ./scene_runs { Run }

// No sweep runs unless the scene asks for one.
pub fn with_server(scene: fn()) { with_sweeps_every("36500d", scene) }

// An empty period leaves the default.
pub fn with_sweeps_every(period: Str, scene: fn()) {
  settings: List<Text> = [
    "SWEEP_EVERY={period}",
    "DEVELOPER_TOKENS=dev:dev-token-0123456789",
    "BUILDER_TOKENS=ci:ci-token-0123456789",
    "MANAGER_TOKENS=rita:rita-token-0123456789",
  ]

  scenarios.run(main.main, settings: settings, scene)
}

fn client(name: Str) -> TestClient {
  as_user(name).with_header("authorization", "Bearer {name}-token-0123456789")
}

pub fn developer() -> TestClient { client("dev") }
pub fn builder() -> TestClient { client("ci") }
pub fn manager() -> TestClient { client("rita") }

// These three take a path, for the model, which has its own runs. Scenes use scene_runs.tests.
pub fn put_file(path: Str, contents: Str, kind: Str = "package") -> Reply {
  builder().call_with_bytes("PUT", "{path}?kind={kind}", contents)
}

// `label` is the source's, as JSON.
pub fn copy_file(path: Str, label: Str, by: TestClient = builder()) -> Reply {
  by.put("{path}/copy", "\{\"from\":{label}}")
}

pub fn finish(attempt: Str, outcome: Str) -> Reply {
  builder().put(attempt, json.object().put("outcome", outcome).finish())
}

pub fn set_rule(pattern: Str, days: Int, sets: Int) {
  rule = json.object().put("keep_seconds", days * 86_400).put("keep_sets", sets).finish()
  expect manager().put("/rules/{pattern}", rule).status() is 200 | 201
}

// Gives these branches a new rule of one second, and waits until that has passed.
pub fn make_due(pattern: Str, sets: Int) {
  rule = json.object().put("keep_seconds", 1).put("keep_sets", sets).finish()
  expect manager().put("/rules/{pattern}", rule).status() == 201
  wait(2s)
}

// Returns how many artifacts it expired.
pub fn run_sweep() -> Int { manager().post("/sweep", "").int_at("expired") }

// Returns the rival's answer, and how many artifacts expired. A sweep saves another change before
// it expires any, so it needs a head start to win.
pub fn race_sweep<T>(rival: fn() -> T) -> (T, Int) {
  head_start = each(0ms, 8ms, 16ms, 32ms)
  simulate(
    only: [],
    () => tasks.all(
      () => {
        if head_start > 0ms { _ = tasks.sleep(head_start) }
        rival()
      },
      () => run_sweep(),
    ),
  )
}

// Something else takes all of the disk's free space, or gives some back.
pub fn set_free_space(bytes: Size) {
  main_host().edit_disk(disk => { disk.free_bytes = bytes })
}

// Runs these steps while something else has filled the disk, and builds are being refused.
pub fn with_full_disk(steps: fn()) {
  free_bytes = main_host().edit_disk(disk => replace(edit disk.free_bytes, 0))
  expect Run("refused", 1).send_plan().status() == 507
  wait(5s)  // After a write fails, the store takes a moment to try again.
  steps()
  main_host().edit_disk(disk => { disk.free_bytes = free_bytes })
  wait(5s)
}
