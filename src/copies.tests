import tasks
import server/scenarios {
  becomes_true, count_files_containing, day, move_clock, power_loss, start, wait,
}
import ./clients { race_sweep, run_sweep, set_rule, with_full_disk, with_server }
import ./scene_runs { Run, blocked_by, latest_of, listed_runs, refusal }

with scenarios

const nightly = Run("nightly", 1)
const stable = Run("stable", 1)
const core = Run("core", 1)

fn upload_nightly() {
  for run in [nightly, stable] { run.declare() }
  expect nightly.app().upload("the bytes").status() == 201
}

test "a copy and its source share their bytes, which are deleted once both have expired" {
  with_server(() => {
    (first, last) = each((nightly, stable), (stable, nightly))
    upload_nightly()
    expect stable.copy_app_of(nightly).status() == 201 and count_files_containing("the bytes") == 1
    if each(true, false) {
      power_loss()
      start([])
    }

    set_rule(first.branch, days: 1, sets: 0)
    move_clock(day * 2)
    expect run_sweep() == 1
    wait(day)
    expect first.app().download().status() == 410
    expect last.app().download().body == "the bytes"

    set_rule(last.branch, days: 1, sets: 0)
    expect run_sweep() == 1
    expect becomes_true(1m, () => count_files_containing("the bytes") == 0)
  })
}

test "a new copy restarts its own run's idle time, and no other's" {
  with_server(() => {
    set_rule("*", days: 1, sets: 0)
    upload_nightly()
    move_clock(day * 2)
    expect stable.copy_app_of(nightly).text_at("uploaded_at").starts_with("2027-03-03")
    expect nightly.app().why() == "due: " and stable.app().why() == "kept: recent"

    move_clock(day * 2)
    expect stable.copy_app_of(nightly).status() == 200 and stable.app().why() == "due: "
    expect nightly.file("app.old").copy_from(nightly.app()).status() == 201
    expect nightly.app().why() == "kept: recent"
  })
}

test "a copy onto a file that's there is judged by its bytes and kind, even from an expired source" {
  with_server(() => {
    upload_nightly()
    (contents, kind, status) =
      each(("the bytes", "package", 200), ("the bytes", "log", 409), ("others", "package", 409))
    expect stable.app().upload(contents, kind).status() == 201
    expect stable.copy_app_of(nightly).status() == status
    set_rule("nightly", days: 1, sets: 0)
    move_clock(day * 2)
    expect run_sweep() == 1 and stable.copy_app_of(nightly).status() == status
    expect stable.app().download().body == contents
  })
}

test "an unknown source gets 404 whatever is there, and a file can be copied onto itself" {
  with_server(() => {
    upload_nightly()
    expect stable.copy_app_of(stable).status() == 404
    expect nightly.copy_app_of(stable).status() == 404
    expect nightly.copy_app_of(nightly).status() == 200
    set_rule("*", days: 1, sets: 0)
    move_clock(day * 2)
    expect run_sweep() == 1
    expect nightly.copy_app_of(stable).status() == 404
    expect nightly.copy_app_of(nightly).status() == 410
  })
}

// All that a copy into this run could change.
fn records_of(run: Run) -> List<Text> {
  ["", "/artifacts", "/inputs"].map(part => run.get(part).body)
}

test "a pin protects what its run copied, and what that was built from" {
  with_server(() => {
    set_rule("*", days: 1, sets: 0)
    core.pass()
    nightly.pass(built_from: [core])
    stable.declare()
    expect stable.copy_app_of(nightly).status() == 201 and stable.pin().status() == 201
    expect stable.get("/inputs").json_at("items.0.label") == nightly.app().label()
    move_clock(day * 2)
    expect run_sweep() == 0
    expect [core, nightly].all(run => run.app().why() == "kept: built_into_pin")
  })
}

test "withdrawing a run blocks those that copied its files" {
  with_server(() => {
    upload_nightly()
    expect stable.copy_app_of(nightly).status() == 201
    expect stable.attempt().report("passed").status() == 201
    expect listed_runs(nightly.get("/dependents")) == [stable]
    expect nightly.withdraw().status() == 201
    expect stable.blockers() == [nightly] and latest_of("stable").status() == 404

    // Neither of these is a new input.
    expect stable.copy_app_of(nightly).status() == 200
    expect stable.file("app.old").copy_from(nightly.app()).status() == 201
    expect nightly.reinstate().status() == 204 and latest_of("stable").status() == 200
  })
}

test "a blocked run's file can't be copied into another run" {
  with_server(() => {
    core.pass()
    nightly.pass(built_from: [core])
    stable.declare()
    expect stable.attempt().report("passed").status() == 201
    bad = each(core, nightly)
    expect bad.withdraw().status() == 201
    before = records_of(stable)
    refused = stable.copy_app_of(nightly)
    expect refusal(refused) == "409 blocked"
    expect blocked_by(refused) == [bad] and records_of(stable) == before

    set_rule("nightly", days: 1, sets: 0)
    move_clock(day * 2)
    expect run_sweep() == 1 and stable.copy_app_of(nightly).status() == 410
  })
}

test "a pinned run can't copy a file whose sources have expired, unless a manager allows it" {
  with_server(() => {
    core.pass()
    nightly.pass(built_from: [core])
    set_rule("core", days: 1, sets: 0)
    move_clock(day * 2)
    stable.declare()
    expect run_sweep() == 1 and stable.pin().status() == 201
    before = records_of(stable)
    refused = stable.copy_app_of(nightly)
    expect refusal(refused) == "409 already_expired"
    expect refused.json_at("missing.0") == core.app().label() and records_of(stable) == before
    expect stable.pin(`{"allow_missing":true}`).status() == 200
    expect stable.copy_app_of(nightly).status() == 201
  })
}

test "a run whose copy has outlasted its source is pinned only with allow_missing" {
  with_server(() => {
    upload_nightly()
    expect stable.copy_app_of(nightly).status() == 201
    set_rule("nightly", days: 1, sets: 0)
    move_clock(day * 2)
    expect run_sweep() == 1 and stable.pin().text_at("error") == "already_expired"
    expect stable.pin(`{"allow_missing":true}`).status() == 201
  })
}

test "a copy within a run, a repeat and a refused copy record no input" {
  with_server(() => {
    upload_nightly()
    (contents, status) = each(("the bytes", 200), ("others", 409))
    expect stable.app().upload(contents).status() == 201
    expect stable.copy_app_of(nightly).status() == status and stable.input_count() == 0

    expect nightly.withdraw().status() == 201
    expect nightly.file("app.old").copy_from(nightly.app()).status() == 201
    expect nightly.input_count() == 0
  })
}

test "on a full disk, a copy is refused as an upload is, and saves nothing" {
  with_server(() => {
    upload_nightly()
    before = records_of(stable)
    with_full_disk(() => { expect stable.copy_app_of(nightly).status() == 507 })
    expect records_of(stable) == before and stable.copy_app_of(nightly).status() == 201
  })
}

test "a copy that races its source's expiry either keeps the bytes, or saves nothing" {
  with_server(() => {
    upload_nightly()
    set_rule("nightly", days: 1, sets: 0)
    move_clock(day * 2)
    before = records_of(stable)
    (copied, expired) = race_sweep(() => stable.copy_app_of(nightly).status())
    wait(1m)  // The store deletes a freed file by then.
    expect expired == 1
    if copied == 201 {
      expect stable.app().download().body == "the bytes"
    } else {
      expect copied == 410 and records_of(stable) == before
      expect count_files_containing("the bytes") == 0
    }
  })
}

test "a copy that races a withdrawal never makes the bad file latest" {
  with_server(() => {
    upload_nightly()
    expect stable.attempt().report("passed").status() == 201
    (copied, withdrawn) = simulate(
      only: [],
      () => tasks.all(
        () => stable.copy_app_of(nightly).status(),
        () => nightly.withdraw().status(),
      ),
    )

    expect withdrawn == 201 and latest_of("stable").status() == 404
    expect (copied, stable.app().download().status()) is (201, 200) | (409, 404)
  })
}

test "when a copy and an upload race for one label, the one that's told 201 is kept" {
  with_server(() => {
    upload_nightly()
    (copied, uploaded) = simulate(
      only: [],
      () => tasks.all(
        () => stable.copy_app_of(nightly).status(),
        () => stable.app().upload("others").status(),
      ),
    )

    expect (copied, uploaded, stable.input_count()) is (201, 409, 1) | (409, 201, 0)
    expect stable.app().download().body == if copied == 201 { "the bytes" } else { "others" }
  })
}

test "whatever fails, a copy is saved whole or not at all, and then outlasts its source" {
  set_time_limit(120s)
  with_server(() => {
    upload_nightly()
    before = records_of(stable)
    copied = simulate(() => stable.copy_app_of(nightly))
    is_saved = stable.app().download().status() == 200
    if copied.end is :status(201) { expect is_saved }
    expect if is_saved { stable.input_count() == 1 } else { records_of(stable) == before }
    expect stable.copy_app_of(nightly).status() == if is_saved { 200 } else { 201 }

    set_rule("nightly", days: 1, sets: 0)
    move_clock(day * 2)
    expect run_sweep() == 1
    wait(1h)
    expect stable.app().download().body == "the bytes"
  })
}
