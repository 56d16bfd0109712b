// Finds the artifacts that a sweep should try to expire. It looks in snapshots, so that uploads can
// go on meanwhile. What it finds may be out of date, which is harmless, as `expire_due` judges each
// candidate again.
import error
import runtime
import tasks
import ./keeping { Survey }
import ./labels { Label }
import ./state { database, State }

// Other writers wait for each batch. With the store's bookkeeping, an expiry edits seven rows.
const max_batch_size = 1_250

// An expiry with the longest names takes about 16 KB until it's saved, and a batch may have a tenth
// of the memory limit.
fn batch_size() -> Int {
  limit = runtime.read(:memory_limit) else return max_batch_size
  min(max_batch_size, limit.ceil_div(10 * 16_000))
}

pub fn next_batch(survey: Survey, after: Label?) -> List<Label> {
  var due = List<Label>()
  size = batch_size()
  walk(after, (state, label) => {
    if survey.expiry(state, label) is not none { due.push(label) }
    due.size < size
  })

  due
}

pub fn count(survey: Survey) -> Int {
  var due = 0
  walk(none, (state, label) => {
    if survey.expiry(state, label) is not none { due += 1 }
    true
  })

  due
}

// Visits the stored artifacts in order, until `visit` returns false. Each walk has a new snapshot,
// since an old one would keep the rows that have expired in memory.
pub fn walk(after: Label?, visit: fn(State, Label) -> Bool fails error.Error) {
  snapshot = database.state()
  var rows = snapshot.artifacts.all_by(it => it.stored)
  if after is some(last) { rows = rows.from(last.run) }
  for row in take rows {
    if not tasks.yield_now() {
      fail error.stopped("The sweep was cut short.").as_partly_done()
    }

    label = row.key()
    if after is some(last) and label <= last { continue }
    if not visit(snapshot.value, label) { return }
  }
}
