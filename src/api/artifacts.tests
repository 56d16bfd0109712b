import codec
import random
import sha256
import tasks
import server/scenarios {
  StoredRow, anonymous, becomes_true, count_files_containing, power_loss, start, stored_rows,
}
import ../clients { builder, developer, manager, with_server }
import ../scene_runs { PlannedJob, Run, main_run }

with scenarios

const main1 = main_run(1)

const app = main1.app()

test "what's uploaded can be downloaded, even after a power failure" {
  with_server(() => {
    main1.declare()
    bytes = List<u8>.filled_by(256, i => u8(i))
    saved = builder().call_with_bytes("PUT", "{app.path()}?kind=package", bytes)
    expect saved.status() == 201 and saved.int_at("size") == 256
    expect saved.text_at("sha256") == codec.hex(sha256.sha256(bytes))

    power_loss()
    start([])
    expect developer().get(saved.text_at("url")).bytes() == bytes
  })
}

test "an odd name and an empty file come back from their URL" {
  with_server(() => {
    run = Run("fix/#1", 1)
    run.declare()
    saved = run.file("50% café?.log").upload("", "log")
    expect saved.text_at("label.name") == "50% café?.log"
    fetched = developer().get(saved.text_at("url"))
    expect fetched.status() == 200 and fetched.body == ""
  })
}

test "an upload can be repeated, but not replaced" {
  with_server(() => {
    main1.declare()
    expect app.upload("one").status() == 201
    expect app.upload("one").status() == 200
    expect app.upload("two").text_at("error") == "artifact_differs"
    expect app.upload("one", "log").text_at("error") == "artifact_differs"
    expect app.download().body == "one"
  })
}

test "when two machines upload under one label, the one that's told 201 is kept" {
  with_server(() => {
    main1.declare()
    statuses = simulate(only: [], () => tasks.map_index(2, i => app.upload("from {i}").status()))
    expect statuses.sorted() == [201, 409]
    expect some(app.download().body) == statuses.find(201).map(i => "from {i}")
  })
}

test "an upload needs a declared job, a kind and a build machine's token" {
  with_server(() => {
    expect app.upload("one").status() == 404
    main1.declare()
    expect main1.app("bsd").upload("one").status() == 404
    expect main1.attempt(number: 0).file("app").upload("one").status() == 404
    expect main1.file("app/part").upload("one").status() == 404
    expect app.upload("one", "picture").status() == 400
    expect manager().call_with_bytes("PUT", "{app.path()}?kind=log", "one").status() == 403
    expect app.download().status() == 404
    expect anonymous().get(app.path()).status() == 401
  })
}

test "a required file can have an escaped branch in its name" {
  with_server(() => {
    name = "app-release%2F1.0.zip"
    run = Run("main", 1, [PlannedJob { outputs: [name] }])
    run.declare()
    saved = run.file(name).upload("one")
    expect saved.status() == 201 and saved.text_at("label.name") == name
    expect developer().get(saved.text_at("url")).body == "one"
  })
}

// Text that means something in a URL or a path.
const odd_parts: List<Text> = [
  ".", "..", ";", "%", "%2F", "%5c", "%2e", "?", "#", "+", " ", "é", "a",
]

fn odd_name(edit rng: random.Rng) -> Text {
  List.filled_by(1 + rng.below(4), _ => odd_parts[rng.below(odd_parts.size)]).join("")
}

test "a run that's accepted can pass and be downloaded, whatever its names" (seed: u64) {
  with_server(() => {
    var rng = random.new(seed)
    for number in 0..20 {
      (job, platform, name) = (odd_name(edit rng), odd_name(edit rng), odd_name(edit rng))
      run = Run("main", number, [PlannedJob { name: job, platform, outputs: [name] }])
      declared = run.send_plan()
      if declared.status() != 201 {
        expect declared.status() == 400 and "{job}{platform}{name}".contains(".")
        continue
      }

      attempt = run.attempt(platform, 1, job)
      file = attempt.file(name)
      expect file.upload(name).status() == 201 and attempt.report("passed").status() == 201
      expect run.get("/set").text_at("artifacts.0.url") == file.path()
      expect file.download().body == name and file.why() == "kept: no_rule"
    }
  })
}

type Entry = right | right_with_parameter | wrong | malformed | other_algorithm
type Entries = List<Entry> where 1 <= it.size <= 4

fn Entry.text_for(self, body: [u8], edit rng: random.Rng) -> Text {
  var hash = sha256.sha256(body)
  right = codec.base64(hash)
  hash[rng.below(32)] ^= u8(1 << rng.below(8))
  choices: List<Text> = match self {
    :right => ["sha-256=:{right}:", "sha-256=:{right.trim_suffix("=")}:", "SHA-256=:{right}:"]
    :right_with_parameter => ["sha-256=:{right}:;by=ci"]
    :wrong => ["sha-256=:{codec.base64(hash)}:", "SHA-256=:{codec.base64(hash)}:;a", "sha-256=::"]
    :malformed => [
      "",
      "=",
      "={right}",
      "=:{right}",
      "=:{right}:x",
      "=:!{right}:",
      " :{right}:",
    ].map(rest => "sha-256" + rest)
    :other_algorithm => ["sha-512=:AAAA:", "md5=nonsense", "sha-2560=:AAAA:", "id-sha-256=:AAAA:"]
  }

  choices[rng.below(choices.size)]
}

fn build_rows() -> List<StoredRow> {
  stored_rows("artifacts") + stored_rows("attempts") + stored_rows("activity")
}

test "an upload is accepted just when each of its sha-256 entries is the body's" (
  body: List<u8>,
  entries: Entries,
  is_repeat: Bool,
  seed: u64,
) {
  with_server(() => {
    main1.declare()
    var rng = random.new(seed), call = builder().new_request("PUT", "{app.path()}?kind=package", "")
    contents = concat(["contents ", body])
    call.binary_body = contents
    has_key = rng.below(2) == 0
    if has_key { call.headers.push(("idempotency-key", "upload-0123456789")) }
    if is_repeat { expect call.send().status() == 201 }

    texts = entries.map(entry => entry.text_for(contents, edit rng))
    call.headers.push(("content-digest", texts.join([",", " , "][rng.below(2)])))
    before = build_rows()
    reply = call.send()
    if not entries.any(entry => entry is :wrong | :malformed) {
      is_replayed = has_key and entries.all(entry => entry is :other_algorithm)
      expect reply.status() == if is_repeat and not is_replayed { 200 } else { 201 }
      expect app.download().bytes() == contents
      return
    }

    expect reply.status() == 400
    expect reply.text_at("error")
      == if entries.has(:malformed) { "bad_digest" } else { "digest_differs" }
    expect build_rows() == before
    expect becomes_true(
      1m,
      () => count_files_containing("contents ") == if is_repeat { 1 } else { 0 },
    )
  })
}
