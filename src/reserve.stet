// Decides what a sweep expires on a full disk. Recording an expiry takes space too, and there's
// only the store's reserve for that. Any change may use the first 640 KB, which pins and
// withdrawals need. One that frees more than it takes may use as much again.
import server/attachments { File }
import ./labels { Label }

// How much of the reserve sweeps have used on expiries that didn't give it back, since the disk
// last had room.
pub data Debt { bytes: Size = 0, since: Moment = Moment.epoch() }

const max_debt = 500_000

// The most that a change frees files with, so that the reserve has room for it.
const max_change = 256_000

// Past this, one file's holders can't all be expired in a change that fits the whole reserve.
const max_change_for_one_file = 3_000_000

pub fn Debt.allowance(self) -> Int { max_debt - @bytes }

// The most that this artifact's expiry adds to the disk. The branch is also in the rule's pattern,
// and in the name of the file's owner.
fn cost_of(label: Label) -> Size {
  400 + 3 * label.run.branch.size + label.job.size + label.platform.size + label.name.size
}

// A file is freed only when every artifact that holds it has expired, which takes `cost` bytes.
data Holders { cost: Size = 0, are_all_due: Bool = true }

pub type Tally { files: Map<File, Holders> }

pub fn Tally.new() -> Tally { Tally { files: Map() } }

pub fn Tally.add(edit self, label: Label, file: File, is_due: Bool) {
  edit holders = @files.get_or_insert(file, Holders {})
  holders.cost += cost_of(label)
  if not is_due { holders.are_all_due = false }
}

// Files to free in one change, and what that adds to the debt.
pub data Choice { files: Set<File> = Set(), loan: Size = 0 }

// The changes to try, in order. Those that pay for themselves come first.
pub fn Tally.choices(self, allowance: Int) -> List<Choice> {
  [@best(allowance: 0), @best_of_the_much_copied(), @best(allowance)].filter(
    choice => not choice.files.is_empty()
  )
}

// The files that free the most for their cost. A file smaller than its cost may still be chosen,
// since it frees a whole block on most disks.
fn Tally.best(self, allowance: Int) -> Choice {
  var ranked = List.filled_by(@files.size, at => at)
  ranked.retain(at => @files.value_at(at).are_all_due)
  ranked.sort_by(at => -F64(@files.key_at(at).blob.size) / F64(@files.value_at(at).cost))
  var choice = Choice {}, total = 0
  for at in ranked {
    (file, cost) = (@files.key_at(at), @files.value_at(at).cost)
    loan = max(cost - file.blob.size, 0)
    if total + cost > max_change or choice.loan + loan > allowance { continue }
    choice.files.add(file)
    choice.loan += loan
    total += cost
  }

  choice
}

// Of the files that have too many copies for `best`, and are worth them, the one with the least
// cost.
fn Tally.best_of_the_much_copied(self) -> Choice {
  worthwhile = @files.filter((file, holders) => {
    holders.are_all_due
      and max_change < holders.cost <= min(file.blob.size, max_change_for_one_file)
  })

  cheapest = worthwhile.entry_list().min_by(entry => entry.value.cost) else return Choice {}
  Choice { files: Set.of([cheapest.key]) }
}

// Artifacts to expire in one change, and what that adds to the debt.
pub data Batch { labels: List<Label> = [], loan: Size = 0 }

// As many of these as the allowance covers, if they free nothing.
pub fn on_loan(labels: [Label], allowance: Int) -> Batch {
  var batch = Batch {}
  for label in labels {
    if batch.loan + cost_of(label) > allowance { break }
    batch.loan += cost_of(label)
    batch.labels.push(label)
  }

  batch
}
