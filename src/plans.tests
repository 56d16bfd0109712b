fn flaw_of(jobs: List<Job>) -> Flaw? { Plan { commit: "abc", jobs }.flaw() }

const linux = Job { name: "build", platform: "linux", outputs: ["app"] }

expect flaw_of([linux, Job { ..linux, platform: "mac" }]) is none
expect flaw_of([linux, Job { name: "lint", platform: "linux" }]) is none
expect flaw_of([]) == :no_outputs
expect flaw_of([Job { ..linux, outputs: [] }]) == :no_outputs
expect flaw_of([linux, Job { ..linux, outputs: ["docs"] }]) == :repeated_job
expect flaw_of([linux, Job { ..linux, name: "package" }]) == :repeated_output
expect flaw_of([Job { ..linux, outputs: ["app", "app"] }]) == :repeated_output

expect flaw_of([Job { ..linux, outputs: ["app", each("..;x", "x;.", "x;..;y")] }])
  == :ambiguous_name

expect flaw_of([linux, Job { name: ".;", platform: "linux" }]) == :ambiguous_name
expect flaw_of([Job { ..linux, platform: ";.." }]) == :ambiguous_name
expect flaw_of([Job { ..linux, outputs: ["a;b", "...;x", "a.;.b", ";"] }]) is none

fn jobs_with(count: Size, outputs: Size) -> List<Job> {
  names = List<Name>.filled_by(outputs, i => "file-{i}")
  List.filled_by(count, i => Job { name: "build", platform: "platform-{i}", outputs: names })
}

expect flaw_of(jobs_with(1_000, 5)) is none
expect flaw_of(jobs_with(1_001, 1)) == :too_large
expect flaw_of(jobs_with(1, 5_001)) == :too_large
