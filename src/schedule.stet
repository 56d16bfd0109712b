// Sweeps regularly, without being asked.
import logging
import tasks
import server/http
import server/jobs
import ./state { database }
import ./sweep

// A sweep makes several changes, so a regular one is a job, which is resumed after a restart.
data Sweeps {}
Sweeps is jobs.Queue { name = "sweeps" }

const job_owner = "schedule"
const job_options = jobs.Options { try_timeout: 1h, limits: tasks.Limits { cpu: :total(1h) } }

pub fn sweep_regularly(edit router: http.Router<Text>, period: Duration) {
  router.background(() => jobs.every(database, "sweep", period, (_, tx) => {
    // A full disk is when a sweep is needed most.
    tx.allow_when_full()
    if Sweeps {}.count_for(tx, job_owner) == 0 { Sweeps {}.add(edit tx, job_owner, "") }
  }))

  router.background(
    () => Sweeps {}.run_calls(database, :one_peer, _ => {
      swept = sweep.run()
      logging.info("sweep", [
        ("expired", "{swept.expired}"),
        ("postponed", "{swept.postponed else 0}"),
      ])
    }, job_options)
  )
}
