// Sweeps and withdrawals on a disk that something else has filled.
import tasks
import server/scenarios { becomes_true, count_files_containing, kill, start, stored_rows, wait }
import ./clients { make_due, manager, set_free_space, with_server, with_sweeps_every }
import ./scene_runs { Run }

with scenarios

const next_build = Run("new", 1)

test "a sweep frees large files, though 5,000 copies that free nothing are due too" {
  set_time_limit(120s)
  with_server(() => {
    mains = [1, 2, 3, 4, 5].map(number => Run("main", number))
    for run in mains { run.pass(contents: "large {run.number}.".repeat(1 << 20)) }
    expect mains[0].pin().status() == 201
    old = Run("feature/old", 1)
    old.declare()
    for i in 0..5_000 {
      expect old.file("app{i}").copy_from(mains[0].app()).status() == 201
    }

    set_free_space(0)
    make_due("*", sets: 1)
    swept = manager().post("/sweep", "")
    expect swept.status() == 200 and swept.body == `{"expired":5003}`
    for run in [mains[0], mains[4]] { expect run.app().download().body.size == 8 << 20 }
    expect becomes_true(1m, () => count_files_containing("large ") == 2)
      and next_build.send_plan().status() == 201
  })
}

// What's due ahead of any large file, and frees little or nothing.
type Clutter = copies_of_kept | copies_of_due | tiny_files | empty_files

const large_size = 4 << 20
const kept = Run("kept", 1)

fn long_run(number: Int) -> Run { Run("a".repeat(255), number) }

// With these long names, expiring 900 takes about all of the reserve that managers have.
fn Clutter.add(self, run: Run, count: Int) {
  run.declare()
  if self is :copies_of_due {
    expect run.app().upload("c".repeat(large_size)).status() == 201
  }

  for i in 0..count {
    file = run.file("app" + i.zero_pad(252))
    reply = match self {
      :copies_of_kept => file.copy_from(kept.app())
      :copies_of_due => file.copy_from(run.app())
      :tiny_files => file.upload("x")
      :empty_files => file.upload("")
    }

    expect reply.status() == 201
  }
}

fn expect_manager_can_work() {
  note = "\{\"note\":\"{"n".repeat(1_000)}\"}"
  for _ in 0..50 { expect kept.pin(note).status() is 200 | 201 }
  expect kept.withdraw().status() == 201
  expect kept.app().download().body.size == large_size
}

test "whatever is due, a sweep frees what it can, and leaves room to pin and withdraw" {
  set_time_limit(5m)
  (clutter, has_large_file) = (each(Clutter.all), each(true, false))
  with_server(() => {
    kept.pass(contents: "k".repeat(large_size))
    clutter.add(long_run(1), 1_300)
    if has_large_file {
      Run("z", 1).declare()
      expect Run("z", 1).app().upload("z".repeat(large_size)).status() == 201
    }

    due = 1_300 + [clutter is :copies_of_due, has_large_file].count(is_there => is_there)
    set_free_space(0)
    make_due("*", sets: 1)
    swept = manager().post("/sweep", "")
    expect swept.status() == 200
    if due > 1_300 {
      expect swept.body == "\{\"expired\":{due}}"
        and becomes_true(1m, () => next_build.send_plan().status() == 201)
    } else {
      left = swept.int_at("postponed")
      expect swept.int_at("expired") + left == due
      expect manager().post("/sweep", "").int_at("postponed") <= left
    }

    expect_manager_can_work()
    set_free_space(1 << 30)
    expect becomes_true(1m, () => not manager().post("/sweep", "").contains("postponed"))
    expect stored_rows("artifacts").count(row => row.value.contains("stored")) == 1
  })
}

test "many small sweeps leave room to pin and withdraw too" {
  set_time_limit(120s)
  with_server(() => {
    kept.pass(contents: "k".repeat(large_size))
    runs = List.filled_by(12, number => Run("{number}".pad_start(255, 'a'), 1))
    for run in runs { Clutter.copies_of_kept.add(run, 100) }
    set_free_space(0)
    for run in runs {
      make_due(run.branch, sets: 1)
      expect manager().post("/sweep", "").status() == 200
    }

    expect_manager_can_work()
  })
}

test "two sweeps at once share one allowance, and leave room to pin and withdraw" {
  set_time_limit(120s)
  with_server(() => {
    kept.pass(contents: "k".repeat(large_size))
    Clutter.copies_of_kept.add(long_run(1), 600)
    set_free_space(0)
    make_due("*", sets: 1)
    swept = tasks.map_index(2, _ => manager().post("/sweep", ""))
    expect swept.all(reply => reply.status() == 200)

    // Each of these expiries is reckoned at 1,430 bytes, and sweeps may borrow 500,000.
    expect swept.sum(reply => reply.int_at("expired")) == 349
    expect swept.all(reply => reply.int_at("postponed") == 600 - 349)
    expect_manager_can_work()
  })
}

test "a regular sweep frees a full disk too" {
  set_time_limit(120s)
  with_sweeps_every("1h", () => {
    kept.pass(contents: "k".repeat(large_size))
    Clutter.copies_of_kept.add(long_run(1), 1_300)
    for number in 1..=2 { Run("z", number).pass(contents: "z".repeat(large_size)) }
    set_free_space(0)
    make_due("*", sets: 1)
    wait(1h)
    expect becomes_true(5m, () => Run("z", 1).app().download().status() == 410)
    expect becomes_true(5m, () => next_build.send_plan().status() == 201)
  })
}

test "a run with 300 dependents can be withdrawn and reinstated on a full disk" {
  set_time_limit(120s)
  (have_sets, restarts) = (each(true, false), each(true, false))
  with_server(() => {
    kept.pass()
    users = List.filled_by(300, number => long_run(number + 1))
    for run in users {
      run.declare()
      expect run.take_app_of(kept).status() == 201
      if have_sets { run.build() }
    }

    if restarts {
      kill()
      start([])
    }

    set_free_space(0)
    expect kept.file("app2").upload("k".repeat(large_size)).status() == 507
    for _ in 0..2 {
      expect kept.withdraw().status() == 201
      expect users[299].get().contains(`"blocked_by":[{"branch":"kept"`)
      expect kept.reinstate().status() == 204
      expect users[299].get().contains(`"blocked_by":[]`)
    }
  })
}
