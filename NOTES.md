# Notes

## Open questions about the spec
- **What makes one run newer than another?** Its number, which the CI system gives it. When it
  started, uploaded or finished doesn't matter. A CI system that restarts its numbers needs a new
  branch name.
- **Who says what's required?** Each run does, when it's declared, since the list changes with the
  code. It lists its jobs, each with a platform and the names of the files that it has to make.
- **What if a job that passed is run again?** Until the run has a set, each job's highest attempt
  decides, so a later failure cancels an earlier pass. Once the run has a set, that set is final.
  Later attempts are stored, but neither change it nor withdraw it.
- **How fine is "built from"?** It's recorded for a run, and not for each file. So a file counts as
  built from all of its run's inputs, which may keep too much but never too little.
- **What if something has expired before the pin?** The pin is refused, unless the manager says
  `allow_missing`. It then protects what's left, and lists what's gone.
- **May the latest set expire?** Only under a rule that says `keep_sets: 0`, as for abandoned
  branches. The branch then has no latest set. An older run doesn't take its place.

## Rules that must always hold
1. A set comes from one run, and has exactly one file for each required name and platform.
2. A set has only files from attempts that passed. After a rerun of the failed jobs, it has their
   new files and the other jobs' earlier ones.
3. A slow older run never displaces a newer one as latest.
4. Nothing that a pinned run made or was built from expires, however indirectly it was used.
5. A file expires only when its branch's rule says so, and I can always find out why it was kept or
   expired.
6. What I download is what was uploaded. A file, a result or a set never changes once it's saved.
7. Only build machines record builds, and only release managers pin runs or change the rules.
