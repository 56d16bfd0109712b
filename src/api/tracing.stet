// The limits for a route that follows inputs, to a run's sources or to its dependents.
import system
import server/http

// That may go back years, and the caller can't ask for less. A lineage holds each saved run at
// most once, so the size of the store bounds its memory.
pub const options = http.Options { cpu: 5s, memory: system.no_limit }

// For a route that goes over the lineage several times, so that it can take one that's as large.
pub fn for_passes(passes: Size) -> http.Options { http.Options { ..options, cpu: 5s * passes } }
