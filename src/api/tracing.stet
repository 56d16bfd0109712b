// The limits for a route that follows what runs were built from.
import system
import server/http

// That may go back years, and the caller can't ask for less. A lineage holds each saved input at
// most once, so the size of the store bounds its memory.
pub const options = http.Options { cpu: 5s, memory: system.no_limit }
