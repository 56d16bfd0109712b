# Reviews

## 2027-01-07, of e0bc6f7

I found two bugs: one of speed, and a small one with odd branch names. Neither loses data.

### What I tried
All of it was on the built server, on four cores.
- README.md's example, and each route that writes as each role and as a stranger.
- About 60 odd names for branches, jobs, platforms and files, the highest run number, paging with the
  longest names, and the largest plan.
- Uploads that were empty, cut short, repeated, slow (130 s), 4 GiB and a byte over. A copy of 4 GiB
  after its source expired, and a download while a sweep expired its file.
- Eight builders uploading and copying during pins, withdrawals and sweeps, with eight kills. Each of
  the 14,551 accepted files then had the right bytes or had expired, no pin lacked anything, and the
  disk held only the kept files.
- A second server on the same data and a journal cut short, which both refuse to start. Data reached
  through a link, a changed `SWEEP_EVERY`, and stored files that were cut short, altered or removed.

I didn't try a full disk, full memory or a clock that jumps.

### Bugs

**1. Copying many files into a pinned run takes minutes, and holds up every other write.**
- Input: declare nightly 1, stable 1 and release 1, each with 1,000 jobs of 5 outputs. Upload nightly's
  5,000 files, and copy them to stable. Pin release 1 with `{}`, as README.md advises for a release that
  has just been declared. Copy stable's 5,000 files to it, 16 at a time.
- Right answer: a few seconds. The same copies take 2.5 s without a pin, and 2.7 s with
  `allow_missing: true`. Nothing had expired, and the ticket added copies to make this job quick.
- What it did: each copy got 201, but they took 71 s in all, and 272 s with names of 255 bytes.
- A small release meets it too. Let 1,000 nightlies each copy 200 unchanged parts from the one before.
  Copying the last one's 200 to a pinned release took 57 s, against 0.1 s with `allow_missing: true`.
  All that time, declaring a run on another branch took 4 to 5 s, where it had taken 0.01 s. With 365
  nightlies, the copies took 22 s.
- README.md gives the cost of one such copy, but not that of a whole release.

**2. A run on a branch such as `a//b`, `a/` or `/a` can be declared, but never built.** This is minor,
since Git has no such names, though a CI script that joins an empty prefix could make one.
- Input: `PUT /branches/a%2F%2Fb/runs/1`, with the job `j` on the platform `p`, and the output `app`. Then
  `PUT /branches/a%2F%2Fb/runs/1/jobs/j/p/attempts/1/files/app?kind=package`.
- Right answer: 201 for both, since NOTES.md allows the name. Or else the declaration is refused, as it
  is for other names that a URL can't carry.
- What it did: the declaration got 201, and so did a pin and a rule. Each upload, copy, result and
  download got 400 `odd_path`, "the path has an encoded slash, %2F, so it's ambiguous". `a/b` works.

### For the owner to decide
I saw each of these. All but the first and the last follow README.md or NOTES.md, but could hurt a user.

1. **A stored file that's damaged on disk can't be mended, and only a download shows it.** I cut a
   pinned file short. Its download got 503, and never wrong bytes. Uploading the right bytes again got
   200, but the download still got 503. `GET RUN/pin` had `missing_count: 0`. A copy of the file got 201,
   and became another branch's latest, which couldn't be downloaded either.
2. **A copy that gets 200 doesn't link the two runs.** Stable 1 uploads `one`, and then copies nightly
   1's `one` to the same address: 200. After nightly 1 is withdrawn, stable's latest still serves those
   bytes, and stable 1 isn't among nightly 1's dependents. Nor does pinning stable 1 keep the source.
3. **Reusing a part by copying soon makes every pin need `allow_missing`.** Runs 2 to 5 each copy `app`
   from the run before, and the rule keeps one set. After a sweep, pinning run 5 gets 409
   `already_expired`, and so does copying its `app` to a pinned release, though the four "missing" files
   are the very bytes that run 5 has. `allow_missing` then turns off the check for real losses too. This
   bears on the open question in NOTES.md.
4. **A late copy can block a finished set.** A run has its set, and then copies another run's file to
   `late.log` in attempt 2. Withdrawing that other run takes the set off latest, though the set has
   nothing from it. An input can't be removed.
5. **With the default `keep_sets: 1`, a withdrawal can leave nothing to download.** Once the set before
   the latest has been swept, withdrawing the latest makes latest 410.
6. **One wrong run number takes over a branch.** After run 99999 passes, runs 5 and 6 never become
   latest, and a rule with `keep_sets: 1` expires them.
7. **A slow job can cost a run its other jobs' files.** One job passes, and another stays `running` for
   longer than `keep_seconds`. Reporting `running` again doesn't restart the idle time, so a sweep expires
   the first job's output. The second then passes, and the run has no set.
8. **A failure doesn't always keep a file off latest.** A set stays latest when a later attempt of its job
   fails. A failed attempt's file can be copied into another run's set, with no warning.
9. **A pin without `allow_missing` can come to lack something.** Pinned D was built from unpinned C. C then
   takes an input whose source has expired: 201. Only `GET RUN/pin` on D shows it.
10. **Sending results before files is slower in a large run.** With 1,000 jobs reported as passed first,
    5,000 copies took 19 s in place of 2.5 s, and 87 s with names of 255 bytes.

## 2027-01-07, of 580e3fe

This looks where the review above didn't. I found two bugs, both against one rule in NOTES.md: "When the
disk or memory is full, builds get 507. Sweeps, pins, rules, withdrawing and reinstating still work".
I didn't retry the two bugs above, and the code hasn't changed since.

### What I tried
All of it was on the built server, on four cores. For the disk and the clock, a wrapper changed what the
server's system calls returned, so neither was a real one.
- Full memory, with five kinds of data, and a full disk, each followed by sweeps and a restart.
- A clock that jumped a year ahead and was put right. Pins and `keep_sets` held, and regular sweeps went on.
- Sweeps of 300,000 files (21 s), of 40 kept sets of 5,000 files (6 s, or 15 s with 10,000 rules), and of
  95,000 files beside 100,000 pinned inputs (21 s, with no other write waiting over 0.3 s).
- The largest set with the longest names in Chinese or in quotes, and a list of 1,000 of the largest plans.
- Partial, compressed and form uploads, a chunked one cut short, 800 at once, and a reused idempotency key.
  Ranges, and a download that took 130 s.
- Cursors from another list, odd run numbers, patterns and JSON, odd token settings, and restoring a backup.

### Bugs

**1. When memory is full, sweeps, pins and withdrawals can fail.** Each input starts an empty server with
`STET_MEMORY=200M`, and adds nightlies of 200 files until a build gets 507. Names are like
`libfoo-component-00001.tar.gz`. The right answer each time is that the request works, as NOTES.md says.
- Sweeps. Copy every fourth nightly's files to a release, and pin that. Memory filled at about 750
  nightlies and 184 releases. Give nightly a rule with `keep_seconds: 1`, which makes about 113,000 files due.
  - `POST /sweep` got 500 `unsure` each time, even after a restart, and expired nothing. The regular sweep
    failed all of its seven tries, which only the log shows. So the server can't free its own memory.
  - `GET FILE/why` and `GET RUN/artifacts` got 503, even for a file that no pin covers.
  - With `STET_MEMORY=400M` they were all swept, and the server then ran in 200M again.
- Pins and withdrawals. Have each nightly copy its files from the one before. Memory filled at run 1057.
  - Pinning run 1056 got 507, with or without `allow_missing`. So did withdrawing run 0, which was then
    not withdrawn. Run 0's dependents got 503.
  - A rule and a sweep did work, and expired 211,200 files. So what a manager couldn't pin can be swept.
- Sweeps, with no pins or inputs. Use 255 bytes for the branch's and the files' names. Memory filled at run
  319. With the same rule, `POST /sweep` got 507 three times. It worked after a restart.

**2. When the disk is full, every sweep can fail, though there are large files that it could delete.**
- Input: give main five passing runs of 8 MiB each, and pin the first. In a run of `feature/old` that has no
  set, make 5,000 copies of a file that's kept. Have something else take all of the disk's free space. Then
  `PUT /rules/*` with `keep_seconds: 1`, and `POST /sweep`.
- Right answer: 200, with 5,003 expired and 24 MiB freed, as NOTES.md says. It does that with 3,000 copies.
- What it did: it expired 2,500 copies, freed nothing and got 507. Later sweeps got 507 too, and so did
  builds, while main's files stayed `due`. With 20,000 copies, I restarted it, which didn't help.
- It needs no copies: with 2,000 small uploads in that run, and names of 255 bytes, every sweep got 507.
- A manager can get out of the case with copies by giving `feature*` a long rule, sweeping, and removing
  the rule. Nothing says so. Uploads alone didn't fill the disk this far, since they get 507 sooner.

### For the owner to decide
I saw each of these. None breaks README.md or NOTES.md, except perhaps the fourth.

1. **`POST /sweep` ignores its query and body.** With `?dry_run=true&branch=a`, it expired the due files of
   every branch, for good. A rule or a pin with an unknown field gets 400.
2. **An upload's checksum is ignored.** One with a wrong `Content-MD5` or `Content-Digest` gets 201, and its
   file can never be replaced. A builder has to compare the reply's `sha256`, and then start a new attempt.
3. **A large sweep holds up reruns.** After a sweep of 300,000 files, I uploaded to a new attempt in five
   swept runs. Four waited 20 s and got 503, as did a retry. After a sweep of 95,000, one took 16 s.
4. **A repeated upload gets 507 when the disk is nearly full,** though its file is stored, and README.md says
   that a repeat gets 200. A repeated declaration or result does get 200.
5. **`curl -C -` can't resume a download.** The reply has `accept-ranges: bytes`, but a `Range` works only
   with `If-Range`, so curl gives up. A file may be 4 GiB.
