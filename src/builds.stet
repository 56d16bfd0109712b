// Records what build machines report. Each report can safely be sent again.
import error
import ./labels { RunId }
import ./plans { Plan }
import ./state { State }

// Whether a report told us anything.
pub table News | status: u16 {
  first        | 201
  repeat       | 200
}

pub fn declare(edit state: State, run: RunId, plan: Plan) -> News {
  if plan.flaw() is some(flaw) { fail error.bad_request("{flaw.message}", code: "{flaw}") }
  if state.runs.get(run) is some(earlier) {
    if earlier == plan { return :repeat }
    fail error.conflict("This run was declared with another plan.", code: "plan_differs")
  }

  state.runs.insert(run, plan)
  :first
}
