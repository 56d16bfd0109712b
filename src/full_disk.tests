// Sweeps and withdrawals on a disk that something else has filled.
import tasks
import server/scenarios {
  becomes_true, count_files_containing, kill, main_host, start, stored_rows, wait,
}
import ./clients {
  builder, copy_file, developer, finish, manager, put_file, two_platforms, with_server,
  with_sweeps_every,
}
import ./one_job { Run }

with scenarios

fn take_all_free_space() {
  main_host().edit_disk(disk => { disk.free_bytes = 0 })
}

fn make_everything_due() {
  expect manager().put("/rules/*", `{"keep_seconds":1}`).status() == 201
  wait(2s)
}

fn takes_builds() -> Bool {
  builder().put("/branches/new/runs/1", two_platforms).status() == 201
}

fn Run.pass_with(self, contents: Str) {
  @declare()
  expect put_file(@app(), contents).status() == 201
  expect finish(@attempt(), "passed").status() == 201
}

test "a sweep frees large files, though 5,000 copies that free nothing are due too" {
  set_time_limit(120s)
  with_server(() => {
    mains = [1, 2, 3, 4, 5].map(number => Run("main", number))
    for run in mains { run.pass_with("large {run.number}.".repeat(1 << 20)) }
    expect mains[0].pin(`{}`).status() == 201
    old = Run("feature%2Fold", 1)
    old.declare()
    for i in 0..5_000 {
      expect copy_file("{old.app()}{i}", mains[0].app_label()).status() == 201
    }

    take_all_free_space()
    make_everything_due()
    swept = manager().post("/sweep", "")
    expect swept.status() == 200 and swept.body == `{"expired":5003}`
    for run in [mains[0], mains[4]] { expect developer().get(run.app()).body.size == 8 << 20 }
    expect becomes_true(1m, () => count_files_containing("large ") == 2) and takes_builds()
  })
}

// What's due ahead of any large file, and frees little or nothing.
type Clutter = copies_of_kept | copies_of_due | tiny_files | empty_files

const large_size = 4 << 20
const kept = Run("kept", 1)

fn long_run(number: Int) -> Run { Run("a".repeat(255), number) }

// With these long names, expiring 900 takes about all of the reserve that managers have.
fn Clutter.add(self, run: Run, count: Int) {
  run.declare()
  if self is :copies_of_due {
    expect put_file(run.app(), "c".repeat(large_size)).status() == 201
  }

  for i in 0..count {
    path = run.app() + i.zero_pad(252)
    reply = match self {
      :copies_of_kept => copy_file(path, kept.app_label())
      :copies_of_due => copy_file(path, run.app_label())
      :tiny_files => put_file(path, "x")
      :empty_files => put_file(path, "")
    }

    expect reply.status() == 201
  }
}

fn expect_manager_can_work() {
  note = "\{\"note\":\"{"n".repeat(1_000)}\"}"
  for _ in 0..50 { expect kept.pin(note).status() is 200 | 201 }
  expect kept.withdraw().status() == 201
  expect developer().get(kept.app()).body.size == large_size
}

test "whatever is due, a sweep frees what it can, and leaves room to pin and withdraw" {
  set_time_limit(5m)
  (clutter, has_large_file) = (each(Clutter.all), each(true, false))
  with_server(() => {
    kept.pass_with("k".repeat(large_size))
    clutter.add(long_run(1), 1_300)
    if has_large_file {
      Run("z", 1).declare()
      expect put_file(Run("z", 1).app(), "z".repeat(large_size)).status() == 201
    }

    due = 1_300 + [clutter is :copies_of_due, has_large_file].count(is_there => is_there)
    take_all_free_space()
    make_everything_due()
    swept = manager().post("/sweep", "")
    expect swept.status() == 200
    if due > 1_300 {
      expect swept.body == "\{\"expired\":{due}}" and becomes_true(1m, () => takes_builds())
    } else {
      left = swept.int_at("postponed")
      expect swept.int_at("expired") + left == due
      expect manager().post("/sweep", "").int_at("postponed") <= left
    }

    expect_manager_can_work()
    main_host().edit_disk(disk => { disk.free_bytes = 1 << 30 })
    expect becomes_true(1m, () => not manager().post("/sweep", "").contains("postponed"))
    expect stored_rows("artifacts").count(row => row.value.contains("stored")) == 1
  })
}

test "many small sweeps leave room to pin and withdraw too" {
  set_time_limit(120s)
  with_server(() => {
    kept.pass_with("k".repeat(large_size))
    runs = List.filled_by(12, number => Run("{number}".pad_start(255, 'a'), 1))
    for run in runs { Clutter.copies_of_kept.add(run, 100) }
    take_all_free_space()
    for run in runs {
      expect manager().put("/rules/{run.branch}", `{"keep_seconds":1}`).status() == 201
      wait(2s)
      expect manager().post("/sweep", "").status() == 200
    }

    expect_manager_can_work()
  })
}

test "two sweeps at once share one allowance, and leave room to pin and withdraw" {
  set_time_limit(120s)
  with_server(() => {
    kept.pass_with("k".repeat(large_size))
    Clutter.copies_of_kept.add(long_run(1), 600)
    take_all_free_space()
    make_everything_due()
    swept = tasks.map_index(2, _ => manager().post("/sweep", ""))
    expect swept.all(reply => reply.status() == 200)

    // Each of these expiries is reckoned at 1,430 bytes, and sweeps may borrow 500,000.
    expect swept.sum(reply => reply.int_at("expired")) == 349
    expect swept.all(reply => reply.int_at("postponed") == 600 - 349)
    expect_manager_can_work()
  })
}

test "a regular sweep frees a full disk too" {
  set_time_limit(120s)
  with_sweeps_every("1h", () => {
    kept.pass_with("k".repeat(large_size))
    Clutter.copies_of_kept.add(long_run(1), 1_300)
    for number in 1..=2 { Run("z", number).pass_with("z".repeat(large_size)) }
    take_all_free_space()
    make_everything_due()
    wait(1h)
    expect becomes_true(5m, () => developer().get(Run("z", 1).app()).status() == 410)
    expect becomes_true(5m, () => takes_builds())
  })
}

test "a run with 300 dependents can be withdrawn and reinstated on a full disk" {
  set_time_limit(120s)
  (have_sets, restarts) = (each(true, false), each(true, false))
  with_server(() => {
    kept.pass()
    users = List.filled_by(300, number => long_run(number + 1))
    for run in users {
      run.declare()
      expect run.take_app_of(kept).status() == 201
      if have_sets { run.build() }
    }

    if restarts {
      kill()
      start([])
    }

    take_all_free_space()
    expect put_file(kept.app() + "2", "k".repeat(large_size)).status() == 507
    for _ in 0..2 {
      expect kept.withdraw().status() == 201
      expect developer().get(users[299].path()).contains(`"blocked_by":[{"branch":"kept"`)
      expect kept.reinstate().status() == 204
      expect developer().get(users[299].path()).contains(`"blocked_by":[]`)
    }
  })
}
