// Answers that callers may count on to the letter: the words of a summary, the order of a list and
// the headers that are heeded. The steps go in order, on one server.
import json
import server/scenarios { Reply, wait }
import ./clients { builder, developer, manager, put_file, run_sweep, with_server }
import ./one_job { Run }

const far1 = Run("far", 1)
const near1 = Run("near", 1)
const top1 = Run("top", 1)
const wide1 = Run("wide", 1)
const left1 = Run("left", 1)
const right1 = Run("right", 1)
const odds1 = Run("odds", 1)

fn summary_of(run: Run) -> Text { developer().get("{run.app()}/why").text_at("summary") }

fn label_of(run: Run, name: Str) -> Text { run.app_label().replace(`"app"`, "\"{name}\"") }

fn expect_missing(reply: Reply, count: Int, listed: [Text]) {
  expect reply.status() == 409 and reply.text_at("error") == "already_expired"
  expect reply.int_at("missing_count") == count
  expect reply.json_at("missing") == "[{listed.join(",")}]"
}

fn a_summary_has_a_sentence_for_each_reason() {
  far1.pass()
  near1.pass(built_from: [far1])
  top1.pass(built_from: [near1])
  expect summary_of(far1) == "No rule covers its branch."
  expect top1.pin(`{}`).status() == 201
  expect summary_of(top1) == "Its run was pinned by rita. No rule covers its branch."
  expect summary_of(near1)
    == "The pinned run 1 of top was built from it. No rule covers its branch."
}

fn a_pin_heeds_its_body_and_a_delete_does_not() {
  expect top1.pin("").status() == 400
  refused = top1.pin(`{"dry_run": true}`)
  expect refused.status() == 400 and refused.text_at("error") == "unknown_name"
  expect manager().call("DELETE", "{top1.path()}/pin", `{"dry_run": true}`).status() == 204
  expect top1.get_pin().status() == 404
}

fn a_pin_lists_its_own_files_and_then_the_nearest_sources() {
  expect put_file("{top1.attempt()}/files/log", "text", "log").status() == 201
  for (branch, sets) in [("far", 0), ("near", 0), ("top", 1)] {
    rule = json.object().put("keep_seconds", 1).put("keep_sets", sets).finish()
    expect manager().put("/rules/{branch}", rule).status() == 201
  }

  wait(2s)
  expect summary_of(far1) == "No pin or rule keeps it any longer, so the next sweep will expire it."
  expect run_sweep() == 3
  expect summary_of(far1).starts_with("It expired at")
  expect summary_of(far1).contains("under the rule for far.")
  expect_missing(top1.pin(`{}`), 3, [label_of(top1, "log"), near1.app_label(), far1.app_label()])
}

fn an_input_or_a_copy_lists_only_sources() {
  cut1 = Run("cut", 1)
  cut1.declare()
  expect cut1.pin(`{}`).status() == 201
  refused = cut1.take_app_of(top1)
  expect_missing(refused, 2, [near1.app_label(), far1.app_label()])
  copied = cut1.copy_app_of(top1)
  expect copied.status() == 409 and copied.body == refused.body
}

fn a_source_that_two_runs_used_counts_once() {
  names = List.filled_by(120, i => "f{i.zero_pad(3)}")
  wide1.declare()
  for name in names {
    expect put_file("{wide1.attempt()}/files/{name}", name).status() == 201
  }

  for (run, from) in [(left1, 0), (right1, 30)] {
    run.pass()
    for name in names[from..from + 80] {
      expect builder().post("{run.path()}/inputs", label_of(wide1, name)).status() == 201
    }
  }

  both1 = Run("both", 1)
  both1.declare()
  for maker in [left1, right1] { expect both1.take_app_of(maker).status() == 201 }
  expect manager().put("/rules/wide", `{"keep_seconds":1}`).status() == 201
  wait(2s)
  expect run_sweep() == 120
  expect_missing(both1.pin(`{}`), 110, names[..100].map(name => label_of(wide1, name)))
}

// Each item of a list as JSON, from following `next` to the end.
fn all_items(path: Str, limit: Int) -> List<Text> {
  var items = List<Text>(), from = ""
  loop {
    page = developer().get("{path}?limit={limit}&from={from}")
    expect page.int_at("items.size") <= limit
    for i in 0..page.int_at("items.size") { items.push(page.json_at("items.{i}")) }
    if not page.contains(`"next"`) { return items }
    from = page.text_at("next")
  }
}

fn a_list_is_the_same_in_pages_of_any_size() {
  for run in [left1, right1] { expect run.pin(`{"allow_missing":true}`).status() == 201 }
  artifacts = "{wide1.path()}/artifacts"
  for (path, size) in [("/pins", 3), ("/rules", 4), (artifacts, 120)] {
    whole = all_items(path, 1_000)
    expect whole.size == size and all_items(path, 1) == whole
    expect developer().get("{path}?limit=1001").status() == 400
  }

  first = developer().get(artifacts)
  expect first.int_at("items.size") == 100 and first.contains(`"next"`)
}

fn the_order_of_a_plans_jobs_counts() {
  build = `{"name":"build","platform":"linux","outputs":["app"]}`
  lint = `{"name":"lint","platform":"linux"}`
  replies = [(build, lint), (build, lint), (lint, build)].map(((first, second)) => {
    builder().put(odds1.path(), "\{\"commit\":\"abc\",\"jobs\":[{first},{second}]}")
  })

  expect replies.map(reply => reply.status()) == [201, 200, 409]
  expect replies[2].text_at("error") == "plan_differs"
}

fn md5_is_ignored_and_a_range_needs_if_range() {
  sender = builder().with_header("content-md5", "AAAAAAAAAAAAAAAAAAAAAA==")
  expect sender.call_with_bytes("PUT", "{odds1.app()}?kind=package", "0123456789").status() == 201

  resumer = developer().with_header("range", "bytes=4-")
  whole = resumer.get(odds1.app())
  expect whole.status() == 200 and whole.body == "0123456789"
  rest = resumer.with_header("if-range", whole.header("etag")).get(odds1.app())
  expect rest.status() == 206 and rest.body == "456789"
}

test "summaries, lists and downloads are exactly as callers know them" with scenarios {
  with_server(() => {
    a_summary_has_a_sentence_for_each_reason()
    a_pin_heeds_its_body_and_a_delete_does_not()
    a_pin_lists_its_own_files_and_then_the_nearest_sources()
    an_input_or_a_copy_lists_only_sources()
    a_source_that_two_runs_used_counts_once()
    a_list_is_the_same_in_pages_of_any_size()
    the_order_of_a_plans_jobs_counts()
    md5_is_ignored_and_a_range_needs_if_range()
  })
}
