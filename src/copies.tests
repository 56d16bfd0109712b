import server/scenarios {
  becomes_true, count_files_containing, day, move_clock, power_loss, start, wait,
}
import ./clients { copy_file, developer, put_file, run_sweep, set_rule, why, with_server }
import ./one_job { Run }

with scenarios

const nightly = Run("nightly", 1)
const stable = Run("stable", 1)

fn upload_nightly() {
  for run in [nightly, stable] { run.declare() }
  expect put_file(nightly.app(), "the bytes").status() == 201
}

test "a copy and its source share their bytes, which are deleted once both have expired" {
  with_server(() => {
    (first, last) = each((nightly, stable), (stable, nightly))
    upload_nightly()
    expect stable.copy_app_of(nightly).status() == 201 and count_files_containing("the bytes") == 1
    if each(true, false) {
      power_loss()
      start([])
    }

    set_rule(first.branch, days: 1, sets: 0)
    move_clock(day * 2)
    expect run_sweep() == 1
    wait(day)
    expect developer().get(first.app()).status() == 410
    expect developer().get(last.app()).body == "the bytes"

    set_rule(last.branch, days: 1, sets: 0)
    expect run_sweep() == 1
    expect becomes_true(1m, () => count_files_containing("the bytes") == 0)
  })
}

test "a new copy restarts its own run's idle time, and no other's" {
  with_server(() => {
    set_rule("*", days: 1, sets: 0)
    upload_nightly()
    move_clock(day * 2)
    expect stable.copy_app_of(nightly).text_at("uploaded_at").starts_with("2027-03-03")
    expect why(nightly.app()) == "due: " and why(stable.app()) == "kept: recent"

    move_clock(day * 2)
    expect stable.copy_app_of(nightly).status() == 200 and why(stable.app()) == "due: "
    expect copy_file("{nightly.app()}.old", nightly.app_label()).status() == 201
    expect why(nightly.app()) == "kept: recent"
  })
}

test "a copy onto a file that's there is judged by its bytes and kind, even from an expired source" {
  with_server(() => {
    upload_nightly()
    (contents, kind, status) =
      each(("the bytes", "package", 200), ("the bytes", "log", 409), ("others", "package", 409))
    expect put_file(stable.app(), contents, kind).status() == 201
    expect stable.copy_app_of(nightly).status() == status
    set_rule("nightly", days: 1, sets: 0)
    move_clock(day * 2)
    expect run_sweep() == 1 and stable.copy_app_of(nightly).status() == status
    expect developer().get(stable.app()).body == contents
  })
}

test "an unknown source gets 404 whatever is there, and a file can be copied onto itself" {
  with_server(() => {
    upload_nightly()
    expect stable.copy_app_of(stable).status() == 404
    expect nightly.copy_app_of(stable).status() == 404
    expect nightly.copy_app_of(nightly).status() == 200
    set_rule("*", days: 1, sets: 0)
    move_clock(day * 2)
    expect run_sweep() == 1
    expect nightly.copy_app_of(stable).status() == 404
    expect nightly.copy_app_of(nightly).status() == 410
  })
}
