// Answers that callers may count on to the letter: the words of a summary, the order of a list and
// the headers that are heeded. The steps go in order, on one server.
import server/scenarios
import ./clients { builder, developer, make_due, manager, run_sweep, with_server }
import ./scene_runs { Run, refusal, says_missing }

const far1 = Run("far", 1)
const near1 = Run("near", 1)
const top1 = Run("top", 1)
const wide1 = Run("wide", 1)
const left1 = Run("left", 1)
const right1 = Run("right", 1)
const odds1 = Run("odds", 1)

fn summary_of(run: Run) -> Text { run.app().explanation().text_at("summary") }

fn a_summary_has_a_sentence_for_each_reason() {
  far1.pass()
  near1.pass(built_from: [far1])
  top1.pass(built_from: [near1])
  expect summary_of(far1) == "No rule covers its branch."
  expect top1.pin().status() == 201
  expect summary_of(top1) == "Its run was pinned by rita. No rule covers its branch."
  expect summary_of(near1)
    == "The pinned run 1 of top was built from it. No rule covers its branch."
}

fn a_pin_heeds_its_body_and_a_delete_does_not() {
  expect top1.pin("").status() == 400
  refused = top1.pin(`{"dry_run": true}`)
  expect refusal(refused) == "400 unknown_name"
  expect manager().call("DELETE", "{top1.path()}/pin", `{"dry_run": true}`).status() == 204
  expect top1.get("/pin").status() == 404
}

fn a_pin_lists_its_own_files_and_then_the_nearest_sources() {
  expect top1.file("log").upload("text", "log").status() == 201
  for (branch, sets) in [("far", 0), ("near", 0), ("top", 1)] { make_due(branch, sets) }
  expect summary_of(far1) == "No pin or rule keeps it any longer, so the next sweep will expire it."
  expect run_sweep() == 3
  expect summary_of(far1).starts_with("It expired at")
  expect summary_of(far1).contains("under the rule for far.")
  refused = top1.pin()
  expect refusal(refused) == "409 already_expired"
  expect says_missing(refused, [top1.file("log"), near1.app(), far1.app()])
}

fn an_input_or_a_copy_lists_only_sources() {
  cut1 = Run("cut", 1)
  cut1.declare()
  expect cut1.pin().status() == 201
  refused = cut1.take_app_of(top1)
  expect refusal(refused) == "409 already_expired"
  expect says_missing(refused, [near1.app(), far1.app()])
  copied = cut1.copy_app_of(top1)
  expect copied.status() == 409 and copied.body == refused.body
}

fn a_source_that_two_runs_used_counts_once() {
  files = List.filled_by(120, i => wide1.file("f{i.zero_pad(3)}"))
  wide1.declare()
  for file in files { expect file.upload(file.name).status() == 201 }

  for (run, from) in [(left1, 0), (right1, 30)] {
    run.pass()
    for file in files[from..from + 80] { expect run.take_input(file).status() == 201 }
  }

  both1 = Run("both", 1)
  both1.declare()
  for maker in [left1, right1] { expect both1.take_app_of(maker).status() == 201 }
  make_due("wide", sets: 1)
  expect run_sweep() == 120
  refused = both1.pin()
  expect refusal(refused) == "409 already_expired"
  expect says_missing(refused, files[..100], count: 110)
}

// Each item of a list as JSON, from following `next` to the end.
fn all_items(path: Str, limit: Int) -> List<Text> {
  var items = List<Text>(), from = ""
  loop {
    page = developer().get("{path}?limit={limit}&from={from}")
    expect page.int_at("items.size") <= limit
    for i in 0..page.int_at("items.size") { items.push(page.json_at("items.{i}")) }
    if not page.contains(`"next"`) { return items }
    from = page.text_at("next")
  }
}

fn a_list_is_the_same_in_pages_of_any_size() {
  for run in [left1, right1] { expect run.pin(`{"allow_missing":true}`).status() == 201 }
  artifacts = "{wide1.path()}/artifacts"
  for (path, size) in [("/pins", 3), ("/rules", 4), (artifacts, 120)] {
    whole = all_items(path, 1_000)
    expect whole.size == size and all_items(path, 1) == whole
    expect developer().get("{path}?limit=1001").status() == 400
  }

  first = developer().get(artifacts)
  expect first.int_at("items.size") == 100 and first.contains(`"next"`)
}

fn the_order_of_a_plans_jobs_counts() {
  build = `{"name":"build","platform":"linux","outputs":["app"]}`
  lint = `{"name":"lint","platform":"linux"}`
  replies = [(build, lint), (build, lint), (lint, build)].map(((first, second)) => {
    builder().put(odds1.path(), "\{\"commit\":\"abc\",\"jobs\":[{first},{second}]}")
  })

  expect replies.map(reply => reply.status()) == [201, 200, 409]
  expect replies[2].text_at("error") == "plan_differs"
}

fn md5_is_ignored_and_a_range_needs_if_range() {
  app = odds1.app()
  expect app.upload_with_header("0123456789", "content-md5", "AAAAAAAAAAAAAAAAAAAAAA==").status()
    == 201

  resumer = developer().with_header("range", "bytes=4-")
  whole = resumer.get(app.path())
  expect whole.status() == 200 and whole.body == "0123456789"
  rest = resumer.with_header("if-range", whole.header("etag")).get(app.path())
  expect rest.status() == 206 and rest.body == "456789"
}

test "summaries, lists and downloads are exactly as callers know them" with scenarios {
  with_server(() => {
    a_summary_has_a_sentence_for_each_reason()
    a_pin_heeds_its_body_and_a_delete_does_not()
    a_pin_lists_its_own_files_and_then_the_nearest_sources()
    an_input_or_a_copy_lists_only_sources()
    a_source_that_two_runs_used_counts_once()
    a_list_is_the_same_in_pages_of_any_size()
    the_order_of_a_plans_jobs_counts()
    md5_is_ignored_and_a_range_needs_if_range()
  })
}
