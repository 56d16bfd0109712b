# Build Artifact Keeper

An HTTP service that stores build outputs, finds the latest complete passing set for a branch, and
explains why each artifact is kept or expired. NOTES.md has the decisions that the spec left open.

## Running it

    stet build
    export BUILDER_TOKENS=ci:$(openssl rand -hex 16)
    export MANAGER_TOKENS=rita:$(openssl rand -hex 16)
    export DEVELOPER_TOKENS=dev:$(openssl rand -hex 16)
    tmp/main &

Each of those settings is a comma-separated list of `name:token` pairs. It listens on `HOST` and
`PORT` (127.0.0.1:8080), keeps its data in the folder `DATA` (data), and sweeps every `SWEEP_EVERY`
(1h).

## Backups

The service makes no backups, so losing its disk loses every artifact, pinned or not. To make one:

1. Stop the server with SIGTERM, and wait until it has exited.
2. Copy the whole `DATA` folder: the `state.*` files, which hold the records, and `blobs/`, which holds
   the artifacts. Follow any links to other disks (`MORE_DATA`), as `cp -aL data backup` does.
3. Start the server again.

It isn't safe to copy the folder while the server runs, even with no builds going on. A sweep or the
store's own upkeep may change it meanwhile, and the copy's records wouldn't match its files.

To restore, start the server with `DATA` naming a copy of the backup, and never mix files from two
backups. Whatever was saved since is lost, including pins, and a sweep may run as soon as it starts. The
tokens aren't in `DATA`, so keep those too. Take a backup before an upgrade, since an older build may
refuse newer data, such as a withdrawal.

## When it's full

Builds get 507 once the records in memory, plus 2 KB for each run, take half of the memory limit
(`STET_MEMORY`, or else the machine's). The other half is left for sweeps, pins, withdrawals and
explanations. With 200M, that's about 100,000 files with names of 30 bytes, or 30,000 with the
longest. A sweep frees only part of that, since an expired artifact's record stays.

Data that's fuller than that, from an earlier build or a higher limit, may need a higher one. From about
80% the server won't start, so if it's nearly full, raise the limit before an upgrade.

On a full disk, builds get 507 too, and changes come out of the store's small reserve. Recording an expiry
takes a few hundred bytes, so a sweep first expires the files that free the most for their number of
copies, and then the rest in the space that those freed. It spends at most 500 KB of the reserve on
expiries that free nothing, which leaves room for some pins and withdrawals. If it runs out of room, it
still gets 200, and `postponed` says how many artifacts are still due. Make a larger file due, or free some
space, and sweep again. Do that before a restart, since the store may need room to start.

## An example

    url=127.0.0.1:8080
    ci() { curl -sS -H "Authorization: Bearer ${BUILDER_TOKENS#*:}" "$@"; }
    manager() { curl -sS -H "Authorization: Bearer ${MANAGER_TOKENS#*:}" "$@"; }
    dev() { curl -sS -H "Authorization: Bearer ${DEVELOPER_TOKENS#*:}" "$@"; }

Run 7 has to make `app` on two platforms. Linux passes, and the Mac job passes when it's rerun.

    run=$url/branches/main/runs/7
    ci -X PUT $run --json '{"commit": "4f2a9c1", "jobs": [
      {"name": "build", "platform": "linux", "outputs": ["app"]},
      {"name": "build", "platform": "mac", "outputs": ["app"]}]}'
    echo linux | ci -T - "$run/jobs/build/linux/attempts/1/files/app?kind=package"
    ci -X PUT $run/jobs/build/linux/attempts/1 --json '{"outcome": "passed"}'
    ci -X PUT $run/jobs/build/mac/attempts/1 --json '{"outcome": "failed"}'
    echo mac | ci -T - "$run/jobs/build/mac/attempts/2/files/app?kind=package"
    ci -X PUT $run/jobs/build/mac/attempts/2 --json '{"outcome": "passed"}'

The latest set has Linux's attempt 1 and the Mac's attempt 2, each with a `url` and a `sha256`.

    dev $url/branches/main/latest
    dev $run/jobs/build/mac/attempts/2/files/app

Stable ships the Mac's file just as it is. Copying it sends no bytes, and stores no more of them.

    stable=$url/branches/stable/runs/1
    ci -X PUT $stable --json '{"commit": "4f2a9c1", "jobs": [
      {"name": "ship", "platform": "mac", "outputs": ["app"]}]}'
    ci -X PUT $stable/jobs/ship/mac/attempts/1/files/app/copy --json '{"from": {
      "run": {"branch": "main", "number": 7},
      "job": "build", "platform": "mac", "attempt": 2, "name": "app"}}'
    ci -X PUT $stable/jobs/ship/mac/attempts/1 --json '{"outcome": "passed"}'

A release is built from Linux's file, and pinned. That file then outlives main's rule, and so does
stable's copy of the other.

    release=$url/branches/release%2F1.0/runs/1
    ci -X PUT $release --json '{"commit": "4f2a9c1", "jobs": [
      {"name": "sign", "platform": "linux", "outputs": ["app.signed"]}]}'
    ci $release/inputs --json '{"run": {"branch": "main", "number": 7},
      "job": "build", "platform": "linux", "attempt": 1, "name": "app"}'
    manager -X PUT $release/pin --json '{"note": "1.0"}'
    manager -X PUT $url/rules/main --json '{"keep_seconds": 1, "keep_sets": 0}'
    sleep 1; manager -X POST $url/sweep
    dev $run/jobs/build/linux/attempts/1/files/app/why    # kept
    dev $run/jobs/build/mac/attempts/2/files/app/why      # expired
    dev $stable/jobs/ship/mac/attempts/1/files/app        # mac

## Routes

RUN is `/branches/BRANCH/runs/NUMBER`, ATTEMPT is `RUN/jobs/JOB/PLATFORM/attempts/NUMBER`, and FILE
is `ATTEMPT/files/NAME`. Send a slash in a branch or a pattern as `%2F`.

| Who | Route | What it does |
|-|-|-|
| Builder | `PUT RUN` | Declares the run's `commit` and `jobs`. Each job's `outputs` are required |
| Builder | `POST RUN/inputs` | Records that the run is built from the artifact with this `label`. Send it before downloading that |
| Builder | `PUT FILE?kind=` | Uploads a `package`, a `report` or a `log`. It needn't be a required one |
| Builder | `PUT FILE/copy` | Gives FILE the bytes and kind of the artifact whose `label` is in `from`, and replies as an upload does |
| Builder | `PUT ATTEMPT` | Reports an `outcome`: `running`, `passed` or `failed` |
| Anyone with a token | `GET /branches/BRANCH/latest`, `GET RUN/set` | The latest passing set that isn't blocked, or one run's |
| Anyone with a token | `GET FILE` | Downloads it |
| Anyone with a token | `GET FILE/why` | Says whether it's `kept`, `due` for the next sweep or `expired`, with every reason, and the `chain` of inputs from a pinned run |
| Anyone with a token | `GET RUN` | Each job's highest attempt and status, and the run's `blocked_by` |
| Anyone with a token | `GET RUN/pin` | The run's `pin`, and what it lacks now: `missing_count`, and the first 100 in `missing` |
| Anyone with a token | `GET /branches/BRANCH/runs`, `RUN/artifacts`, `RUN/inputs`, `/pins`, `/rules`, `/withdrawals` | Lists `items`, up to `?limit=`. If there's a `next`, pass it as `?from=` |
| Anyone with a token | `GET RUN/dependents` | Lists, in the same way, every other run that was built from its artifacts, however indirectly, with `commit` and `is_pinned` |
| Manager | `PUT RUN/pin`, `DELETE RUN/pin` | Pins the run, with an optional `note` and `allow_missing`, or unpins it |
| Manager | `PUT RUN/withdrawal`, `DELETE RUN/withdrawal` | Withdraws the run, with a `reason` of 1 to 1,000 bytes, or reinstates it |
| Manager | `PUT /rules/PATTERN`, `DELETE /rules/PATTERN` | Sets or removes the rule for a branch, or for a prefix such as `fix/*` or `*` |
| Manager | `POST /sweep` | Sweeps every branch now, and says how many `expired`. Its body is empty or `{}`, and any other gets 400 |
| Anyone | `GET /healthz` | Says that it's up |

There are no dry runs. A write with any query parameter but an upload's `kind` gets 400
`unknown_parameter`, and changes nothing. 401 and 403 come first. A read ignores a parameter that it
doesn't know, and a `DELETE` ignores its body, so one with `{"dry_run": true}` still deletes.

A rule keeps all of a run's artifacts for `keep_seconds` after its last upload, copy or result, and the
files of the branch's newest `keep_sets` sets (1 by default) for good. Blocked sets don't count toward
that number: a set, blocked or not, is kept while fewer than `keep_sets` newer ones are unblocked, which
is an explanation's `newer_sets`. Without a rule, nothing expires.

Pin a release as soon as it's declared. A pin gets 409 `already_expired` if something that the run made
or was built from has expired, and from then on so does a new input that was built from something that
has. Both replies have a `missing_count`, and the first 100 labels in `missing`. Rebuild that input, or
pin the run with `allow_missing` to go on without them. Only a run's own pin checks its inputs, so read
`GET RUN/pin` before you ship.

If a build turns out to be bad, see who used it, and withdraw it:

    dev $run/dependents
    manager -X PUT $run/withdrawal --json '{"reason": "leaks a key"}'

It's then blocked, and so is every run that was built from it, however indirectly, until it's reinstated.
Latest goes back to the highest-numbered set that isn't blocked, and `skipped_sets` says how many it
passed over. That's 404 if there's none, and 410 if that set has expired. A new input from a blocked run
gets 409 `blocked`. That reply, `GET RUN`, a set and a pin's reply have `blocked_by`, the first 100
withdrawn runs that block the run, and a branch's list of runs has `is_blocked`. A blocked run can still
be built and pinned, and its set and files can be fetched by their own addresses.

A copy is an artifact of its own run, under its own branch's rule, and still downloads after its source
has expired. A run is built from what it copies, so a new copy from another run also records the source
as an input. Pinning the copy's run then protects the source, withdrawing the source's run blocks the
copy's, and the copy gets 409 `blocked` or `already_expired` where that input would.

A stored file can't be replaced, so send its checksum with it:

    ci -T app.zip "$run/jobs/build/linux/attempts/1/files/app.zip?kind=package" \
      -H "Content-Digest: sha-256=:$(openssl dgst -sha256 -binary app.zip | base64):"

If the body doesn't match that, the upload gets 400 `digest_differs` and changes nothing, even if the file
is already there. A malformed `sha-256` entry gets 400 `bad_digest`. Other algorithms, such as `sha-512`,
aren't checked, and nor is `Content-MD5`.

A builder can safely repeat any request, and gets 200 in place of 201. One that contradicts what's
saved gets 409, and whatever has expired gets 410. To rerun jobs that had passed, first report each
new attempt as `running`, so that the set waits for them all. A run that already has a set keeps it.

## What's proved

Here "built from" means by inputs that were recorded, whether by `POST RUN/inputs` or by a new copy from
another run. A download records none, and nor does a copy that gets 200. "Stored" means that the records
hold the file and it hasn't expired, and not that its bytes on disk are sound.

These hold for every route and job:
- Nothing that a pinned run made or was built from expires, through a chain of inputs of any length.
  That includes the change that brings it under the pin, whether by a new pin or a new input.
- While a run's own pin has `allow_missing: false`, it takes no new input that was built from anything
  that has expired, however indirectly.
- An artifact expires only under the rule that wins for its branch, once its run has been idle for
  that rule's `keep_seconds`, and never while it's in a set that has fewer than `keep_sets` newer
  unblocked ones. The record of the expiry has that rule and the true times.
- A run's last activity is as late as each of its uploads and results, and never goes back, even if
  the clock does. So no file expires less than `keep_seconds` after its own upload.
- A run has a set as soon as each job's highest attempt has passed and has its outputs, and no sooner.
  It has exactly one file for each required name and platform, all from those attempts of that one
  run, and no others.
- A new input is a stored artifact of a run that isn't blocked, and is recorded for a declared run.
- The runs that count as blocked are exactly those that are withdrawn, or were built from a withdrawn
  run, however indirectly.
- A run's plan, its set, its recorded inputs and an attempt's result are never changed or removed.
  Nor is an artifact's record, except to mark it expired.

These are proved of the functions that decide them. That the routes pass those what was asked, and
send back their answers, is only tested.
- The latest run is the branch's highest-numbered one that has a set and isn't blocked. Since sets are
  never removed, an older run displaces it only if it becomes blocked. `skipped_sets` is only tested.
- Any declared run can be withdrawn, and any withdrawn one reinstated. Neither changes a run's idle time,
  a pin or another withdrawal. Withdrawing never makes a file due at a time when it wouldn't have been.
- A run's dependents are exactly the other runs that were built from it, and its blockers are exactly
  the withdrawn runs that block it, in order. Paging the dependents, and cutting `blocked_by` to 100, are
  only tested.
- A plan that passes its checks is saved, unless the run already has another. The checks are only tested,
  except that a plan which passes requires no name twice for a platform.
- A planned job's new file or result is saved, unless it contradicts what's there.
- A declared run's new input is accepted exactly when it's stored, its run isn't blocked, and the run's
  own pin allows it, as above. A repeated input is always accepted.
- A planned job's new copy is accepted exactly when its source is stored and, if that's another run's,
  would be accepted as an input. If the file is already there, the copy is accepted exactly when that file
  hasn't expired, and has the source's hash and kind. A copy that these rules refuse changes nothing, and
  nor does a repeat. Which status a refusal gets is only tested.
- A new copy holds the same stored file as its source, with its kind and the time of the copy. It changes
  no other artifact, and no other run's idle time. A pin on the copy's run then protects the source, and a
  block on the source's run blocks the copy's.
- An artifact is due exactly when its branch has a rule, and neither that rule nor a pin keeps it. A sweep
  expires each due artifact that it picks. That it picks them all, and which come first on a full disk, are
  only tested.
- An explanation has the right status and rule. Each of its reasons is true, details and all, and
  none is left out. Its `chain` is made of recorded inputs, and leads from `pinned_run` through
  `used_by` to the artifact. That it's a shortest one, and the words of the `summary`, are only tested.
- Saving or reading a pin counts every expired artifact that its run made or was built from, once each, and
  no other. It lists them all, or 100 if there are more. That a pin is then refused without
  `allow_missing`, and is saved with the `allow_missing` that was sent, is only tested.
- An input's `already_expired` counts and lists what the input was built from in the same way. The order of
  either list is only tested.

The claims on expiry, blocking and explanations are stated in src/terms.stet, apart from the code that they
judge. The proofs stop here:
- They leave out the limit of 100,000 stored files a run, which can refuse an upload or a copy that the
  rules above accept. That limit, and that such a refusal saves nothing, are only tested. So are refusals
  for a query, a body, a checksum or a lack of room, and that a full server can still sweep, pin and withdraw.
- They take the store's word for its tables, and for deleting a file only once no row holds it.
- They're about calls that return, so they don't rule out a panic or a time limit. A change that meets
  one saves nothing.
- Time is the machine's clock. One that jumps ahead makes artifacts due early.
- That no passing run lacks a set, and that no file expires too soon after its own upload, are proved
  from an empty store on. Nothing checks them of data that some other program wrote.
- Which runs and sets are blocked isn't saved, and nor is which runs were built from something that has
  expired. Both are worked out at each start, and kept up by every change. For any data, that's proved to
  find just the blocked runs, and to miss no run that has lost a source. That the server does it before
  it takes requests is only tested.

## What's only checked at run time, or tested

Every change is checked before it's saved: only a builder records builds or copies files, and only a
manager changes pins, rules and withdrawals. It's also checked that what expires is due, but that check
asks the same function as the sweep, so it's the proofs above that would find a mistake there.

The rest is tested: the other replies, the schedule of sweeps, that a download has the bytes that were
uploaded or copied, and that only the right tokens work and none is sent, logged or saved. The tests
compare the server with a plain model on random histories, which have several plans, reruns, copies,
pins, withdrawals, changing rules, crashes, a full disk and a clock that goes both ways. They race pins,
inputs, uploads, copies, rules and withdrawals against sweeps, inputs, copies and results against
withdrawals, and a copy against an upload. They crash the server or fail its disk during uploads,
copies, sweeps, withdrawing and reinstating, and they sweep, pin and withdraw on a full disk, which is
simulated. test/ runs the built server, including with full memory, on a backup, and on data from before
withdrawals, and before pins remembered `allow_missing`.

slow/scale.py measures it with 50,000 runs, each built from the one before, and the last one pinned.
On four cores that took 120 MB of memory, 0.2 s to explain an artifact, and 10 s to sweep 50,000. Each
explanation, and each batch of a sweep, follows the pinned runs' inputs afresh, so their times grow with
that number. The records stay in memory, even for expired artifacts.

slow/pinned_inputs.py pins 200,000 inputs with the longest names, where an explanation took 0.3 s. It took
about 1.5 s there to save a pin or to read one, and 3 to 5 s to count what a pin or a refused input lacks once
they had all expired. Other writes wait for a pin or such a refusal.

slow/pinned_release.py fills a pinned release after 1,000 nightlies that each copied 200 parts from the one
before. The 200 copies took 0.1 s, and 5,000 took 2 s, since nothing is followed for an input that's
accepted.

slow/withdrawals.py withdraws a run in a cycle of 50,000. That took 0.5 s, and reinstating it up to 1.6 s,
while other writes waited. Each page of its dependents took 0.3 s, and a blocked run's `blocked_by` 0.1 s,
since both are followed afresh. With the 200,000 inputs above, `blocked_by` took 0.3 s. Whether a run is
blocked is only a lookup, so 50,000 withdrawals didn't slow another branch's latest or inputs, and a sweep
follows none of them.

slow/full_memory_by_nightlies.py fills a limit of 200M with three kinds of nightlies, and then sweeps, explains, pins,
withdraws and restarts. slow/full_memory_by_shape.py does so with builds of nine shapes, in 48M.

slow/copies.py copies all 100,000 files of a run, and downloads the copies once their sources have
expired. A copy's time doesn't depend on its size, and one of 4 GiB took about a millisecond.
