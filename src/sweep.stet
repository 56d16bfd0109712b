// Expires the artifacts that nothing keeps, a batch at a time. When the disk has no room for a
// batch, reserve.stet makes some.
import json { Json }
import server/rules
import ./candidates
import ./expiry { expire_due }
import ./keeping { Survey }
import ./labels { Label }
import ./reserve
import ./state { database }

// `postponed` is how many artifacts are still due, if the disk had no room to record their expiry.
pub data Swept is Json { expired: Int, postponed: Int? = none }

// If it's cut short, the next sweep finds the rest.
pub fn run() -> Swept {
  var survey = new_survey(), expired = 0, after: Label? = none, tries = 1
  loop {
    batch = candidates.next_batch(survey, after)
    if batch.is_empty() { return Swept { expired } }
    if reserve.unless_full(tries, () => save_batch(batch)) is some(count) {
      expired += count
      after = batch.last()
      continue
    }

    survey = new_survey()
    expired += reserve.make_room(survey, after)
      else return Swept { expired, postponed: candidates.count(survey) }
    tries = reserve.patient_tries
  }
}

fn new_survey() -> Survey { Survey.of(database.state().value, Clock.now()) }

fn save_batch(batch: [Label]) -> Int {
  reserve.check_disk_and_clear_debt()
  database.change(rules.no_caller(), (state, tx) => expire_due(edit state, batch, tx.now))
}
