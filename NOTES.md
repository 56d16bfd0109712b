# Notes

## Rules that must always hold
1. A set comes from one run, and has exactly one file for each required name and platform.
2. A run has a set as soon as its jobs have passed, with only files from attempts that passed. After
   a rerun of the failed jobs, it has their new files and the other jobs' earlier ones.
3. A slow older run never displaces a newer one as latest, unless the newer one is blocked.
4. Nothing that a pinned run made or was built from expires, however indirectly it was used, and not
   even in the change that protects it.
5. A file expires only when its branch's rule says so, and I can always find out why it was kept or
   expired.
6. What I download is what was uploaded, and a copy has exactly its source's bytes for as long as the
   copy is kept. A file, a result or a set never changes once it's saved.
7. Only build machines record builds or copy files, and only release managers pin, withdraw or reinstate
   runs, or change the rules.
8. A pinned run never takes a new input whose sources have already expired, unless a manager allowed
   that. This holds even when the input races a sweep.
9. Latest is never a blocked set, and no run takes a new input from a blocked run, even when that races
   the withdrawal. A run is blocked while it's withdrawn, or was built from any artifact of a withdrawn
   run, however indirectly, and even if that has expired.
10. Withdrawing a run never makes any file expire sooner.
11. A refused copy saves nothing, and nor does any write that's refused for its query, body or
    checksum.
12. A server that builds have filled, or whose disk is full, can still sweep, pin and withdraw.

## Other rules
- A run's number, which the CI system gives it, is all that makes it newer than another. A CI system
  that restarts its numbers needs a new branch name.
- Each run says what's required when it's declared. It lists its jobs, each with a platform and the
  names of the files that it has to make.
- Until a run has a set, each job's highest attempt decides, so a later failure cancels an earlier
  pass. Once it has a set, later attempts are stored, but neither change the set nor block it.
- Latest is the highest-numbered run that has a set and isn't blocked. If that set has expired, it's
  410, and an older run doesn't take its place. That happens under `keep_sets: 0`, or when a withdrawal
  falls back on a set that had already expired.
- A rule keeps a set, blocked or not, while fewer than `keep_sets` newer sets of its branch are
  unblocked. So reinstating a run can make older sets due at once.
- A blocked run still takes uploads, results and inputs, gets its set, and can be pinned. Its set and
  files can be fetched by their own addresses, and pins protect what they would anyway.
- A new input that's a blocked run's artifact gets 409 `blocked`, whichever run asks, even that run
  itself. A repeat (200), an unknown input (404) and an expired one (410) come first, and
  `already_expired` comes after.
- Withdrawing a withdrawn run again replaces the withdrawal's reason, name and time. Reinstating it
  leaves no record of it, and the run stays blocked if it was built from another withdrawn run.
- `GET RUN` has `blocked_by`, but the reply to `PUT RUN` doesn't, even for a repeat.
- A run is never its own dependent, even in a cycle.
- "Built from" is recorded for a run, and not for each file. So a file counts as built from all of its
  run's inputs, even those recorded after it was uploaded.
- A pin is refused if something that it would cover has expired, unless the manager says
  `allow_missing`. It then protects what's left, and lists what's gone. A refused pin changes nothing.
- While a run's own pin has `allow_missing: false`, a new input gets 409 if anything that the input was
  built from has expired. A repeated input (200), an unknown one (404) and an expired one (410) come first.
- A run that isn't pinned is never refused that way, even if a pinned run was built from it. So any pin
  can come to lack something, which `GET RUN/pin` shows.
- A pin that was saved before pins remembered `allow_missing` counts as `true`.
- The record of an expired artifact is kept for good, and in memory.
- The machine's clock is believed. Setting it back never shortens the life of a run's earlier files.
  But if it jumps ahead, or is put right after running behind, runs look idle for that much longer, and
  the next sweep may delete their files for good. Pins and `keep_sets` still hold.
- Everyone with a token can read every branch. The roles aren't ranked, so a manager can't upload.
- An input is protected only once a run that was built from it is pinned. A run can be pinned as soon
  as it's declared, which is the way to keep a release's inputs safe while it's built.
- A pin covers all of the run's own artifacts, even logs and failed attempts'. Of another run's, it
  covers only those that were used.
- An artifact that has expired can't become an input, or be uploaded again under the same label.
  Repeating an input that was already recorded gets 200, even if it has expired since.
- A copy is an artifact of its own run, under its own branch's rule, and counts as uploaded when it was
  copied. It and its source each outlast the other's expiry.
- A copy's answers come in this order: 404 for an unknown run, job or source. Then, if the file is
  already there, 410 if it has expired, 200 if it has the source's bytes and kind, and otherwise 409
  `artifact_differs`. Then 410 for an expired source, and last an input's 409 `blocked` and
  `already_expired`.
- A run is built from a file that it copies, even though a pin may then need `allow_missing`. So a new
  copy from another run records its source as an input. A copy within one run, or one that gets 200,
  records none. So those are never refused as an input would be, and nor is a copy of a file that's
  already one of the run's inputs.
- Only a new upload, copy or result restarts a run's idle time. A repeat, an input, a download, being
  copied from, withdrawing or reinstating doesn't.
- Every `sha-256` entry of an upload's `Content-Digest` has to match, in either letter case and on any
  line. A malformed one comes before 404 for an unknown job, and a mismatch after that, but before 409
  or 410 for a file that's already there. Such an upload ignores an `Idempotency-Key`, so its repeat is
  checked too, and gets 200.
- An upload or a copy starts its attempt. A result may come before the attempt's files, and logs may
  follow it.
- If a job's output expires before its run has a set, that job has to be run again.
- A branch's own rule wins over any prefix, and a longer prefix over a shorter one. A changed rule
  applies to the artifacts that are already there.
- An artifact that's due can still be downloaded, used or pinned until a sweep expires it.
- When the disk or memory is full, builds get 507, though a repeat still gets 200 unless it's an upload to
  a full disk. Rules, unpinning and reinstating still work, as sweeps, pins and withdrawals do. With about
  80% of its memory limit in use, the server won't start, since it can't work out which runs are blocked.
- On a full disk, a file that so many artifacts hold that their expiries would take more space than it
  frees, or over 3 MB, waits until something else has made room.
- Pinning a pinned run again replaces the pin's note, name, time and `allow_missing`, which is
  `false` if it's left out.
- A run has to require at least one file. It may have 1,000 jobs and 5,000 required files, 1,000
  attempts at each job, and 100,000 stored files in all, counting the copies that it has, and not those
  that other runs made of its files. A file may be 4 GiB.
- Names are case-sensitive, and up to 255 bytes. A branch has no spaces or stars, and a job, a
  platform or a file has no slashes or backslashes. A plan can't use a name such as `..` or `..;x`,
  which a URL can't carry.
