# Reviews

## 2027-01-07, of e0bc6f7

I found two bugs: one of speed, and a small one with odd branch names. Neither loses data.

### What I tried
All of it was on the built server, on four cores.
- README.md's example, and each route that writes as each role and as a stranger.
- About 60 odd names for branches, jobs, platforms and files, the highest run number, paging with the
  longest names, and the largest plan.
- Uploads that were empty, cut short, repeated, slow (130 s), 4 GiB and a byte over. A copy of 4 GiB
  after its source expired, and a download while a sweep expired its file.
- Eight builders uploading and copying during pins, withdrawals and sweeps, with eight kills. Each of
  the 14,551 accepted files then had the right bytes or had expired, no pin lacked anything, and the
  disk held only the kept files.
- A second server on the same data and a journal cut short, which both refuse to start. Data reached
  through a link, a changed `SWEEP_EVERY`, and stored files that were cut short, altered or removed.

I didn't try a full disk, full memory or a clock that jumps.

### Bugs

**1. Copying many files into a pinned run takes minutes, and holds up every other write.**
- Input: declare nightly 1, stable 1 and release 1, each with 1,000 jobs of 5 outputs. Upload nightly's
  5,000 files, and copy them to stable. Pin release 1 with `{}`, as README.md advises for a release that
  has just been declared. Copy stable's 5,000 files to it, 16 at a time.
- Right answer: a few seconds. The same copies take 2.5 s without a pin, and 2.7 s with
  `allow_missing: true`. Nothing had expired, and the ticket added copies to make this job quick.
- What it did: each copy got 201, but they took 71 s in all, and 272 s with names of 255 bytes.
- A small release meets it too. Let 1,000 nightlies each copy 200 unchanged parts from the one before.
  Copying the last one's 200 to a pinned release took 57 s, against 0.1 s with `allow_missing: true`.
  All that time, declaring a run on another branch took 4 to 5 s, where it had taken 0.01 s. With 365
  nightlies, the copies took 22 s.
- README.md gives the cost of one such copy, but not that of a whole release.

**2. A run on a branch such as `a//b`, `a/` or `/a` can be declared, but never built.** This is minor,
since Git has no such names, though a CI script that joins an empty prefix could make one.
- Input: `PUT /branches/a%2F%2Fb/runs/1`, with the job `j` on the platform `p`, and the output `app`. Then
  `PUT /branches/a%2F%2Fb/runs/1/jobs/j/p/attempts/1/files/app?kind=package`.
- Right answer: 201 for both, since NOTES.md allows the name. Or else the declaration is refused, as it
  is for other names that a URL can't carry.
- What it did: the declaration got 201, and so did a pin and a rule. Each upload, copy, result and
  download got 400 `odd_path`, "the path has an encoded slash, %2F, so it's ambiguous". `a/b` works.

### For the owner to decide
I saw each of these. All but the first and the last follow README.md or NOTES.md, but could hurt a user.

1. **A stored file that's damaged on disk can't be mended, and only a download shows it.** I cut a
   pinned file short. Its download got 503, and never wrong bytes. Uploading the right bytes again got
   200, but the download still got 503. `GET RUN/pin` had `missing_count: 0`. A copy of the file got 201,
   and became another branch's latest, which couldn't be downloaded either.
2. **A copy that gets 200 doesn't link the two runs.** Stable 1 uploads `one`, and then copies nightly
   1's `one` to the same address: 200. After nightly 1 is withdrawn, stable's latest still serves those
   bytes, and stable 1 isn't among nightly 1's dependents. Nor does pinning stable 1 keep the source.
3. **Reusing a part by copying soon makes every pin need `allow_missing`.** Runs 2 to 5 each copy `app`
   from the run before, and the rule keeps one set. After a sweep, pinning run 5 gets 409
   `already_expired`, and so does copying its `app` to a pinned release, though the four "missing" files
   are the very bytes that run 5 has. `allow_missing` then turns off the check for real losses too. This
   bears on the open question in NOTES.md.
4. **A late copy can block a finished set.** A run has its set, and then copies another run's file to
   `late.log` in attempt 2. Withdrawing that other run takes the set off latest, though the set has
   nothing from it. An input can't be removed.
5. **With the default `keep_sets: 1`, a withdrawal can leave nothing to download.** Once the set before
   the latest has been swept, withdrawing the latest makes latest 410.
6. **One wrong run number takes over a branch.** After run 99999 passes, runs 5 and 6 never become
   latest, and a rule with `keep_sets: 1` expires them.
7. **A slow job can cost a run its other jobs' files.** One job passes, and another stays `running` for
   longer than `keep_seconds`. Reporting `running` again doesn't restart the idle time, so a sweep expires
   the first job's output. The second then passes, and the run has no set.
8. **A failure doesn't always keep a file off latest.** A set stays latest when a later attempt of its job
   fails. A failed attempt's file can be copied into another run's set, with no warning.
9. **A pin without `allow_missing` can come to lack something.** Pinned D was built from unpinned C. C then
   takes an input whose source has expired: 201. Only `GET RUN/pin` on D shows it.
10. **Sending results before files is slower in a large run.** With 1,000 jobs reported as passed first,
    5,000 copies took 19 s in place of 2.5 s, and 87 s with names of 255 bytes.
