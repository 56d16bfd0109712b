# Notes

## Rules that must always hold
1. A set comes from one run, and has exactly one file for each required name and platform.
2. A run has a set as soon as its jobs have passed, with only files from attempts that passed. After
   a rerun of the failed jobs, it has their new files and the other jobs' earlier ones.
3. A slow older run never displaces a newer one as latest, unless the newer one is blocked.
4. Nothing that a pinned run made or was built from expires, however indirectly it was used, and not
   even in the change that protects it.
5. A file expires only when its branch's rule says so, and I can always find out why it was kept or
   expired.
6. What I download is what was uploaded, and a copy has exactly its source's bytes for as long as the
   copy is kept. A file, a result or a set never changes once it's saved.
7. Only build machines record builds or copy files, and only release managers pin, withdraw or reinstate
   runs, or change the rules.
8. A pinned run never takes a new input whose sources have already expired, unless a manager allowed
   that. This holds even when the input races a sweep.
9. Latest is never a blocked set, and no run takes a new input from a blocked run, even when that races
   the withdrawal. A run is blocked while it's withdrawn, or was built from any artifact of a withdrawn
   run, however indirectly, and even if that has expired.
10. Withdrawing a run never makes any file expire sooner.
11. A refused copy saves nothing, and nor does any write that's refused for its query, body or
    checksum.
12. A server that builds have filled, or whose disk is full, can still sweep, pin and withdraw.

## Other rules
- Only its number makes a run newer, so a CI system that restarts its numbers needs a new branch name.
- An upload or a copy starts its attempt. A result may come before the attempt's files, and logs may
  follow it.
- Until a run has a set, a later failure cancels a job's earlier pass, and a job whose output has expired
  has to be run again. Once it has one, later attempts are stored, but don't block it.
- If the latest set has expired, as it can under `keep_sets: 0`, an older one doesn't take its place.
- A branch's own rule wins over any prefix, and a longer prefix over a shorter one. A changed rule
  applies to the artifacts that are already there.
- Only a new upload, copy or result restarts a run's idle time, and only that of its own run. A copy counts
  as uploaded when it was copied.
- If the clock jumps ahead, or is put right after running behind, runs look idle for that much longer.
  Pins and `keep_sets` still hold.
- An artifact that's due can still be downloaded, used or pinned until a sweep expires it.
- A pin covers all of its run's own artifacts, even logs and failed attempts'. Of another run's, it covers
  only those that were used. Each of those counts as built from all of its run's inputs, even later ones.
- Pinning or withdrawing a run again replaces the earlier record, and `allow_missing` is then `false` if
  it's left out. A refused pin changes nothing. Reinstating a run leaves no record of its withdrawal.
- A pin that was saved before pins remembered `allow_missing` counts as `true`.
- A download records no input, and nor does a copy within one run, or one that gets 200. Those copies are
  never refused as an input would be, and nor is a copy of a file that's already one of the run's inputs.
- An input's answers come in this order: 404, 200 for a repeat even if it has expired since, 410, 409
  `blocked` even if the run takes its own artifact, and 409 `already_expired`.
- A copy's answers come in this order: 404 for an unknown run, job or source. Then, if the file is already
  there, 410 if it has expired, 200 if it has the source's bytes and kind, and otherwise 409
  `artifact_differs`. Then 410 for an expired source, and last an input's two 409s.
- Every `sha-256` entry of an upload's `Content-Digest` has to match, in either letter case and on any
  line. A malformed one comes before 404 for an unknown job, and a mismatch after that, but before 409
  or 410 for a file that's already there. Such an upload ignores an `Idempotency-Key`, so its repeat is
  checked too, and gets 200.
- When the disk or memory is full, rules, unpinning and reinstating still work. A build's repeat still gets
  200, unless it's an upload to a full disk.
- On a full disk, a file that so many artifacts hold that their expiries would take more space than it
  frees, or over 3 MB, waits until something else has made room.
- The roles aren't ranked, so a manager can't upload. Every token can read every branch.
- A run has to require at least one file. It may have 1,000 jobs and 5,000 required files, 1,000
  attempts at each job, and 100,000 stored files in all, counting the copies that it has, and not those
  that other runs made of its files. A file may be 4 GiB.
- Names are case-sensitive, and up to 255 bytes. A branch has no spaces or stars, and a job, a
  platform or a file has no slashes or backslashes. A plan can't use a name such as `..` or `..;x`,
  which a URL can't carry.
