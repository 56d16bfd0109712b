# Build Artifact Keeper

This is an HTTP service that stores the files that your builds make. Build machines upload them,
developers download the latest ones that passed, and release managers say which ones have to be kept.
The rest are deleted in time, and the service can tell you why any file was kept or deleted.

- A **run** is one numbered build of a branch. It declares its **jobs**, and the files that each has to
  make. Each try at a job is an **attempt**.
- An **artifact** is a file that an attempt uploaded. Its **label** names its run, job, platform, attempt
  and name.
- Once all of a run's jobs have passed, its required files are its **set**. A branch's **latest** set is
  the one with the highest run number.

## An example

Build the server, give each of the three roles a token, and start it. The example needs bash, curl and
openssl.

```sh
stet build
export BUILDER_TOKENS=ci:$(openssl rand -hex 16)
export MANAGER_TOKENS=rita:$(openssl rand -hex 16)
export DEVELOPER_TOKENS=dev:$(openssl rand -hex 16)
DATA=tmp/example tmp/main &
sleep 2

url=127.0.0.1:8080
ci() { curl -sS -w '\n' -H "Authorization: Bearer ${BUILDER_TOKENS#*:}" "$@"; }
manager() { curl -sS -w '\n' -H "Authorization: Bearer ${MANAGER_TOKENS#*:}" "$@"; }
dev() { curl -sS -w '\n' -H "Authorization: Bearer ${DEVELOPER_TOKENS#*:}" "$@"; }
```

Run 7 of main has to make `app` on two platforms. Linux passes, and the Mac job passes when it's rerun.

```sh
run=$url/branches/main/runs/7
ci -X PUT $run --json '{"commit": "4f2a9c1", "jobs": [
  {"name": "build", "platform": "linux", "outputs": ["app"]},
  {"name": "build", "platform": "mac", "outputs": ["app"]}]}'
echo linux | ci -T - "$run/jobs/build/linux/attempts/1/files/app?kind=package"
ci -X PUT $run/jobs/build/linux/attempts/1 --json '{"outcome": "passed"}'
ci -X PUT $run/jobs/build/mac/attempts/1 --json '{"outcome": "failed"}'
echo mac | ci -T - "$run/jobs/build/mac/attempts/2/files/app?kind=package"
ci -X PUT $run/jobs/build/mac/attempts/2 --json '{"outcome": "passed"}'
```

A developer asks for the latest set, and downloads a file from it.

```sh
dev $url/branches/main/latest
dev $run/jobs/build/mac/attempts/2/files/app
```

The set has Linux's first attempt and the Mac's second, and the download prints `mac`. The answers on
this page are shortened where you see `…`.

```json
{"run": {"branch": "main", "number": 7}, "commit": "4f2a9c1", …, "artifacts": [
  {"url": "/branches/main/runs/7/jobs/build/linux/attempts/1/files/app", "size": 6, "sha256": …},
  {"url": "/branches/main/runs/7/jobs/build/mac/attempts/2/files/app", "size": 4, "sha256": …}], …}
```

The sections below go on with the same server. When you're done, stop it with `kill %1`, and remove
tmp/example.

## Uploading and copying

A stored file can't be replaced, so send its checksum with it.

```sh
echo zipped > tmp/app.zip
ci -T tmp/app.zip "$run/jobs/build/linux/attempts/1/files/app.zip?kind=package" \
  -H "Content-Digest: sha-256=:$(openssl dgst -sha256 -binary tmp/app.zip | base64):"
```

If the body doesn't match, the upload gets 400 `digest_differs`, even if the file is already there. A
malformed `sha-256` entry gets 400 `bad_digest`. Other algorithms and `Content-MD5` aren't checked.

A builder can safely repeat any request, and gets 200 in place of 201. A request that contradicts what's
saved gets 409, and one for a file that has expired gets 410. To rerun jobs that had passed, first report
each new attempt as `running`, so that the set waits for them all. A run that already has a set keeps it.

To ship a file just as it is, copy it. That sends no bytes, and stores no more of them.

```sh
stable=$url/branches/stable/runs/1
ci -X PUT $stable --json '{"commit": "4f2a9c1", "jobs": [
  {"name": "ship", "platform": "mac", "outputs": ["app"]}]}'
ci -X PUT $stable/jobs/ship/mac/attempts/1/files/app/copy --json '{"from": {
  "run": {"branch": "main", "number": 7},
  "job": "build", "platform": "mac", "attempt": 2, "name": "app"}}'
ci -X PUT $stable/jobs/ship/mac/attempts/1 --json '{"outcome": "passed"}'
```

A copy is an artifact of its own run and branch, and it still downloads after its source has expired.

## Keeping and expiring files

Nothing expires until a manager gives its branch a **rule**. A rule keeps all of a run's artifacts for
`keep_seconds` after its last upload, copy or result. It also keeps the branch's newest `keep_sets` sets
(1 by default), however old they are. An artifact that nothing keeps is **due**, and the next **sweep**
expires it, which deletes its bytes and keeps its record.

A run can record another artifact as an **input**, and a new copy from another run records its source as
one. The run is then **built from** that artifact, and from all that its maker was built from. A **pin**
keeps all that a run made or was built from, whatever the rules say.

Here a release is built from Linux's file and pinned, and then main gets a very short rule.

```sh
release=$url/branches/release%2F1.0/runs/1
ci -X PUT $release --json '{"commit": "4f2a9c1", "jobs": [
  {"name": "sign", "platform": "linux", "outputs": ["app.signed"]}]}'
manager -X PUT $release/pin --json '{"note": "1.0"}'
ci $release/inputs --json '{"run": {"branch": "main", "number": 7},
  "job": "build", "platform": "linux", "attempt": 1, "name": "app"}'
manager -X PUT $url/rules/main --json '{"keep_seconds": 1, "keep_sets": 0}'
sleep 1
manager -X POST $url/sweep
dev $run/jobs/build/linux/attempts/1/files/app/why
dev $run/jobs/build/mac/attempts/2/files/app/why
```

The sweep expires app.zip and the Mac's file, and spares Linux's.

```json
{"expired": 2}
{…, "status": "kept", "summary": "The pinned run 1 of release/1.0 was built from it.", …}
{…, "status": "expired", "summary": "It expired at …, under the rule for main. …", …}
```

Pin a release as soon as it's declared. If something that the run made or was built from has already
expired, that's **missing**, and the pin gets 409 `already_expired`. Once it's pinned, so does a new input
or copy that was built from something missing. Both replies have a `missing_count`, and the first 100
labels in `missing`. Rebuild that input, or pin the run with `allow_missing` to go on without them. Only a
run's own pin checks its inputs, so read `GET RUN/pin` before you ship.

## Withdrawing a bad build

If a build turns out to be bad, see which runs were built from it, and withdraw it.

```sh
dev $run/dependents
manager -X PUT $run/withdrawal --json '{"reason": "leaks a key"}'
```

That run and every run that was built from it are then **blocked**, until it's reinstated.

- Latest goes back to the highest-numbered set that isn't blocked, and `skipped_sets` says how many it
  passed over. It gets 404 if there's no such set, and 410 if that set has expired.
- Blocked sets don't count toward `keep_sets`. A set, blocked or not, is kept while fewer than that many
  newer ones are unblocked, which is an explanation's `newer_sets`.
- A new input or copy from a blocked run gets 409 `blocked`. That reply, `GET RUN`, a set and a pin have
  `blocked_by`, the first 100 withdrawn runs that block the run. A list of runs has `is_blocked`.
- A blocked run can still be built and pinned, and its set and files can be fetched by their own addresses.

## Routes

RUN is `/branches/BRANCH/runs/NUMBER`, ATTEMPT is `RUN/jobs/JOB/PLATFORM/attempts/NUMBER`, and FILE
is `ATTEMPT/files/NAME`. Send a slash in a branch or a pattern as `%2F`.

| Who | Route | What it does |
|-|-|-|
| Builder | `PUT RUN` | Declares the run's `commit` and `jobs`. Each job's `outputs` are required |
| Builder | `POST RUN/inputs` | Records that the run is built from the artifact with this `label`. Send it before downloading that |
| Builder | `PUT FILE?kind=` | Uploads a `package`, a `report` or a `log`. It needn't be a required one |
| Builder | `PUT FILE/copy` | Gives FILE the bytes and kind of the artifact whose `label` is in `from`, and replies as an upload does |
| Builder | `PUT ATTEMPT` | Reports an `outcome`: `running`, `passed` or `failed` |
| Anyone with a token | `GET /branches/BRANCH/latest`, `GET RUN/set` | The latest passing set that isn't blocked, or one run's |
| Anyone with a token | `GET FILE` | Downloads it |
| Anyone with a token | `GET FILE/why` | Says whether it's `kept`, `due` for the next sweep or `expired`, with every reason, and the `chain` of inputs from a pinned run |
| Anyone with a token | `GET RUN` | Each job's highest attempt and status, and the run's `blocked_by` |
| Anyone with a token | `GET RUN/pin` | The run's `pin`, and what it lacks now: `missing_count`, and the first 100 in `missing` |
| Anyone with a token | `GET /branches/BRANCH/runs`, `RUN/artifacts`, `RUN/inputs`, `/pins`, `/rules`, `/withdrawals` | Lists `items`, up to `?limit=`. If there's a `next`, pass it as `?from=` |
| Anyone with a token | `GET RUN/dependents` | Lists, in the same way, every other run that was built from its artifacts, however indirectly, with `commit` and `is_pinned` |
| Manager | `PUT RUN/pin`, `DELETE RUN/pin` | Pins the run, with an optional `note` and `allow_missing`, or unpins it |
| Manager | `PUT RUN/withdrawal`, `DELETE RUN/withdrawal` | Withdraws the run, with a `reason` of 1 to 1,000 bytes, or reinstates it |
| Manager | `PUT /rules/PATTERN`, `DELETE /rules/PATTERN` | Sets or removes the rule for a branch, or for a prefix such as `fix/*` or `*` |
| Manager | `POST /sweep` | Sweeps every branch now, and says how many `expired`. Its body is empty or `{}`, and any other gets 400 |
| Anyone | `GET /healthz` | Says that it's up |

There are no dry runs. A write with any query parameter but an upload's `kind` gets 400
`unknown_parameter`, though 401 and 403 come first. A read ignores a parameter that it doesn't know. A
`DELETE` ignores its body, so one with `{"dry_run": true}` still deletes. NOTES.md has the finer rules.

## Known limits

- A run on a branch such as `a//b`, `a/` or `/a` can be declared, but not built.
- A file that's damaged on disk downloads as 503. Uploading it again doesn't mend it, and its pin shows
  nothing missing.
- Resuming a download needs `If-Range`, so `curl -C -` alone can't do it.
- After a large sweep, reruns in the swept runs may wait or get 503.
- A large run is slower if its results come before its files.

## Running it for real

Each of the three token settings is a comma-separated list of `name:token` pairs. The server listens on
`HOST` and `PORT` (127.0.0.1:8080), keeps its data in the folder `DATA` (data), and sweeps every
`SWEEP_EVERY` (1h).

**It makes no backups.** To make one, stop the server with SIGTERM, wait until it has exited, and copy the
whole `DATA` folder. Follow any links to other disks (`MORE_DATA`), as `cp -aL data backup` does. A copy
that's made while the server runs isn't safe, even with no builds going on. Keep the tokens too, since they
aren't in `DATA`. Make a backup before an upgrade, since an older build may refuse newer data.

To restore, start the server with `DATA` naming a copy of one backup, and never mix files from two.
Whatever was saved since is lost, including pins, and a sweep may run as soon as the server starts.

**When memory is short,** builds get 507. That begins once the records, plus 2 KB for each run, take half
of the limit (`STET_MEMORY`, or else the machine's). With 200M, that's about 100,000 files with names of
30 bytes, or 30,000 with the longest. The other half is left for sweeps, pins, withdrawals and
explanations. A sweep frees only some memory, since an expired artifact's record stays there for good. With
about 80% of the limit in use the server won't start, so raise it before you upgrade a server that's nearly
full.

**When the disk is full,** builds get 507 too. Recording an expiry takes space, so a sweep first expires
the files that free the most, and spends at most 500 KB of the store's small reserve on those that free
nothing. That leaves room for some pins and withdrawals. If a sweep runs out of room, it still gets 200,
and `postponed` says how many artifacts are still due. Make a larger file due, or free some space, and
sweep again. Do that before a restart, since the store may need room to start.

**Following inputs takes longer as they grow.** On four cores, with a chain of 50,000 runs or with 200,000
inputs, an explanation takes under half a second, and a pin, a withdrawal or a reinstatement up to two.
Counting 200,000 missing files takes three to five seconds. Other writes wait while one of those is saved or
refused. A sweep of 50,000 files takes about ten seconds. The scripts in slow/ measure all of this.

## What's proved

These rules are proved of every change that the server can make:
- Nothing that a pinned run made or was built from expires, not even in the change that protects it.
- An artifact expires only when its branch's rule allows it, and never sooner than `keep_seconds` after
  its own upload, even if the clock is set back. The record of the expiry has that rule and the true times.
- A run has a set as soon as each job's highest attempt has passed and has its outputs, and no sooner.
  The set has exactly one file for each required name and platform, all from those attempts.
- The blocked runs are exactly those that are withdrawn, or were built from a withdrawn run.
- A new input is a stored artifact of a run that isn't blocked. If it's for a run that's pinned without
  `allow_missing`, nothing that it was built from is missing.
- Every recorded input has an artifact's record.
- A plan, a result, a set and an input are never changed or removed. Nor is an artifact's record, except to
  mark it expired.

These are proved of the functions that decide them. That the routes pass on the right questions and
answers is only tested.
- The latest run is the branch's highest-numbered one that has a set and isn't blocked.
- A plan that passes its checks, and a planned job's file or result, are saved unless they contradict
  what's there.
- A declared run's new input, or a planned job's new copy, is accepted exactly when its source is stored and
  no block or pin forbids it. A refused one changes nothing.
- A new copy holds the same stored file as its source. A pin on the copy's run protects the source, and a
  block on the source's run blocks the copy's.
- An artifact is due exactly when its branch has a rule, and neither that rule nor a pin keeps it. A sweep
  expires each due artifact that it picks. That it picks them all is only tested.
- An explanation has the right status and rule, all of the true reasons and no others, and a real `chain`
  of inputs. That the chain is a shortest one, and the words of the `summary`, are only tested.
- `missing_count` counts each missing artifact once, and nothing else, and `missing` lists them all, or 100
  of them. Their order, and that a pin is then refused without `allow_missing`, are only tested.
- Any declared run can be withdrawn, and any withdrawn one reinstated. Withdrawing never makes a file due
  sooner. A run's dependents and the runs that block it are exactly right, but paging or shortening those
  lists is only tested.

The proofs are about the records, and not the bytes on disk. They trust the store, and the clock, which
makes artifacts due early if it jumps ahead. They don't rule out a panic or a time limit, though a change
that meets one saves nothing. Some hold from an empty store on, so they say nothing of data that another
program wrote. At each start, the server works out which runs are blocked, and which have a missing source.
That's proved to overlook none, but that it's done before the first request is only tested.

## What's only checked or tested

Every change is checked before it's saved, so that only a builder records builds, and only a manager
changes pins, rules and withdrawals.

Everything else is tested. That includes the other replies, the tokens, the schedule of sweeps, that a
download has the bytes that were uploaded, and that a full server can still sweep, pin and withdraw. It
also includes a plan's checks, and the refusals that the proofs leave out, which are for a query, a body, a
checksum, too many files or a lack of room. The tests compare the server with a plain model on random
histories, race its writes against each other, crash it, and fill or fail a simulated disk. The scripts in
test/ run the built server, with the largest plans, with full memory, on a backup and on old data.

`stet prove` runs the proofs, and `stet test --scripts` runs the tests.
