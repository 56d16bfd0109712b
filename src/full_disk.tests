// Sweeps on a disk that something else has filled.
import server/scenarios { becomes_true, count_files_containing, main_host, wait }
import ./clients {
  builder, copy_file, developer, finish, manager, put_file, two_platforms, with_server,
}
import ./one_job { Run }

with scenarios

fn take_all_free_space() {
  main_host().edit_disk(disk => { disk.free_bytes = 0 })
}

fn make_everything_due() {
  expect manager().put("/rules/*", `{"keep_seconds":1}`).status() == 201
  wait(2s)
}

fn takes_builds() -> Bool {
  builder().put("/branches/new/runs/1", two_platforms).status() == 201
}

fn Run.pass_with(self, contents: Str) {
  @declare()
  expect put_file(@app(), contents).status() == 201
  expect finish(@attempt(), "passed").status() == 201
}

test "a sweep frees large files, though 5,000 copies that free nothing are due too" {
  set_time_limit(120s)
  with_server(() => {
    mains = [1, 2, 3, 4, 5].map(number => Run("main", number))
    for run in mains { run.pass_with("large {run.number}.".repeat(1 << 20)) }
    expect mains[0].pin(`{}`).status() == 201
    old = Run("feature%2Fold", 1)
    old.declare()
    for i in 0..5_000 {
      expect copy_file("{old.app()}{i}", mains[0].app_label()).status() == 201
    }

    take_all_free_space()
    make_everything_due()
    swept = manager().post("/sweep", "")
    expect swept.status() == 200 and swept.body == `{"expired":5003}`
    for run in [mains[0], mains[4]] { expect developer().get(run.app()).body.size == 8 << 20 }
    expect becomes_true(1m, () => count_files_containing("large ") == 2) and takes_builds()
  })
}
