// All that a sweep does about a full disk. Recording an expiry takes space too, and there's only
// the store's reserve for that. Any change may use the first 640 KB, which pins and withdrawals
// need. One that frees more than it takes may use as much again.
import backoff { Backoff }
import error
import server/attachments { File }
import server/rules
import ./candidates
import ./expiry { expire_due }
import ./keeping { Survey }
import ./labels { Label }
import ./state { database }

// How much of the reserve sweeps have used on expiries that didn't give it back, since the disk
// last had room. No code reads `since`. It's there to give `check_disk_and_clear_debt` something
// new to write even when nothing is owed, as the store saves only what has changed.
pub data Debt { bytes: Size = 0, since: Moment = Moment.epoch() }

const max_debt = 500_000

fn Debt.allowance(self) -> Int { max_debt - @bytes }

// Fails if the disk is full. An ordinary batch needs this first, because the store would let one
// that frees any file at all use up its reserve. This change frees nothing, so it's saved only if
// the disk has room, and then nothing is owed to the reserve any longer.
pub fn check_disk_and_clear_debt() {
  database.change(rules.no_caller(), (state, tx) => state.debt = Debt { bytes: 0, since: tx.now })
}

// The store takes a moment to delete the files that were freed, and to recover from a failed write.
// These tries take about 3 s.
pub const patient_tries = 6

// Returns what `save` did, or none if it had no room at any try. It has none if it finds the disk
// full, or if it returns none.
pub fn unless_full(tries: Int, save: fn() -> Int? fails error.Error) -> Int? {
  var pauses = Backoff.new(max_attempts: tries)
  loop {
    var pause = 0s
    saved = save() catch e {
      if e.cause is not :full { fail e }
      pause = e.wait()
      none
    }

    if saved is not none or not pauses.wait(at_least: pause) { return saved }
  }
}

// Makes one change from the reserve, which frees files if any can be freed. Otherwise it expires
// what comes next after `after`, on loan. Returns how many artifacts it expired, or none if there's
// no change that it can afford.
pub fn make_room(survey: Survey, after: Label?) -> Int? {
  allowance = database.state().debt.allowance()
  for chosen in choose_files(survey, allowance) {
    if Batch.to_free(chosen).save() is some(count) { return count }
  }

  Batch.on_loan(candidates.next_batch(survey, after), allowance).save()
}

// Artifacts to expire in one change from the reserve, and what that adds to the debt.
data Batch { labels: List<Label> = [], loan: Size = 0 }

// Every artifact that holds one of these files.
fn Batch.to_free(chosen: Tally) -> Batch {
  var batch = Batch {}
  for file, holders in chosen.files { batch.loan += holders.loan_to_free(file) }
  candidates.walk(none, (state, label) => {
    if chosen.files.has(state.artifact_at(label).file()) { batch.labels.push(label) }
    true
  })

  batch
}

// As many of these as the allowance covers, if they free nothing.
fn Batch.on_loan(labels: [Label], allowance: Int) -> Batch {
  var batch = Batch {}
  for label in labels {
    if batch.loan + cost_of(label) > allowance { break }
    batch.loan += cost_of(label)
    batch.labels.push(label)
  }

  batch
}

fn Batch.save(self) -> Int? {
  if @labels.is_empty() { return none }
  unless_full(patient_tries, () => database.change(rules.no_caller(), (state, tx) => {
    // Another sweep may have borrowed since this batch was chosen, and may yet clear the debt.
    if @loan > state.debt.allowance() { return none }
    tx.allow_when_full()
    state.debt.bytes += @loan
    some(expire_due(edit state, @labels, tx.now))
  }))
}

// The most that this artifact's expiry adds to the disk. The branch is also in the rule's pattern,
// and in the name of the file's owner.
fn cost_of(label: Label) -> Size {
  400 + 3 * label.run.branch.size + label.job.size + label.platform.size + label.name.size
}

// A file is freed only when every artifact that holds it has expired, which takes `cost` bytes.
data Holders { cost: Size = 0, are_all_due: Bool = true }

fn Holders.loan_to_free(self, file: File) -> Size { max(@cost - file.blob.size, 0) }

// Some stored files, and what it takes to free each.
data Tally { files: Map<File, Holders> = Map() }

// The groups of files to try to free, in order. Those that pay for themselves come first. The tally
// of every file is large, so it doesn't outlast this call.
fn choose_files(survey: Survey, allowance: Int) -> List<Tally> {
  var all = Tally {}
  candidates.walk(none, (state, label) => {
    edit holders = all.files.get_or_insert(state.artifact_at(label).file(), Holders {})
    holders.cost += cost_of(label)
    if survey.expiry(state, label) is none { holders.are_all_due = false }
    true
  })

  groups = [all.best(allowance: 0), all.best_of_the_much_copied(), all.best(allowance)]
  groups.filter(group => not group.files.is_empty())
}

// The most that a change frees files with, so that the reserve has room for it.
const max_change = 256_000

// The files that free the most for their cost. A file smaller than its cost may still be chosen,
// since it frees a whole block on most disks.
fn Tally.best(self, allowance: Int) -> Tally {
  var ranked = List.filled_by(@files.size, at => at)
  ranked.retain(at => @files.value_at(at).are_all_due)
  ranked.sort_by(at => -F64(@files.key_at(at).blob.size) / F64(@files.value_at(at).cost))
  var chosen = Tally {}, cost = 0, loan = 0
  for at in ranked {
    (file, holders) = (@files.key_at(at), @files.value_at(at))
    if cost + holders.cost > max_change or loan + holders.loan_to_free(file) > allowance {
      continue
    }

    chosen.files[file] = holders
    cost += holders.cost
    loan += holders.loan_to_free(file)
  }

  chosen
}

// Past this, one file's holders can't all be expired in a change that fits the whole reserve.
const max_change_for_one_file = 3_000_000

// Of the files that have too many copies for `best`, and are worth them, the one with the least
// cost.
fn Tally.best_of_the_much_copied(self) -> Tally {
  worthwhile = @files.filter((file, holders) => {
    holders.are_all_due
      and max_change < holders.cost <= min(file.blob.size, max_change_for_one_file)
  })

  cheapest = worthwhile.entry_list().min_by(entry => entry.value.cost) else return Tally {}
  Tally { files: Map.of_pairs([(cheapest.key, cheapest.value)]) }
}
