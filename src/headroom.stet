// Stops builds well before memory is full, since managing what they've built takes memory too.
import error
import runtime
import ./state { State }

// Following inputs holds each run, and so do the tables of blocked runs and of missing sources.
// Nothing is set aside for each file or input. The only work that holds each file is the `Tally` in
// reserve.stet, which a sweep makes just on a full disk, out of the half that builds can't use.
const bytes_per_run = 2_048

// How far the records are from half of the memory limit, if there's a limit. The store itself would
// stop at three quarters, but by then a request gets hardly any memory to work in.
pub type Headroom { bytes: Int? }

pub fn Headroom.now() -> Headroom {
  limit = runtime.read(:memory_limit) else return Headroom { bytes: none }
  Headroom { bytes: runtime.read(:memory_long_lived).map(held => limit / 2 - held) }
}

pub fn Headroom.check(self, state: State) {
  if @bytes is some(spare) and state.runs.size() > spare.floor_div(bytes_per_run) {
    fail error.new_with_cause(507, "memory is too full for builds", :no_memory)
  }
}
