// The names by which build machines and people refer to things.
import json { Json }

// Git allows neither spaces nor stars in a branch's name.
pub type Branch = Text
  where 1 <= it.size <= 255 and it.bytes.all(byte => byte > ' ' and byte != '*' and byte != 127),
    "must be 1 to 255 bytes, with no spaces, stars or control characters"

// The name of a job, a platform or a file. It's one segment of a URL.
pub type Name = Text where is_name(it), "must be a file name of 1 to 255 bytes"

fn is_name(text: Str) -> Bool {
  1 <= text.size <= 255
    and text != "."
    and text != ".."
    and text.bytes.all(byte => byte >= ' ' and byte != '/' and byte != '\\' and byte != 127)
}

// Given by the CI system. On one branch, a higher number is a newer run.
pub type RunNumber = Int where it >= 0

pub data RunId is Json { branch: Branch, number: RunNumber }
pub RunId is Ordered

// For a table whose rows are read a branch at a time.
pub fn RunId.key(self) -> (Branch, RunNumber) { (@branch, @number) }

pub type AttemptNumber = Int where 1 <= it <= 1_000

pub data JobId { run: RunId, name: Name, platform: Name }
pub JobId is Ordered

// Says exactly which artifact is meant.
pub data Label is Json { run: RunId, job: Name, platform: Name, attempt: AttemptNumber, name: Name }
pub Label is Ordered

// For an index whose rows are also read a run at a time.
pub type LabelKey = (RunId, Name, Name, AttemptNumber, Name)
pub fn Label.key(self) -> LabelKey { (@run, @job, @platform, @attempt, @name) }

pub fn JobId.label(self, attempt: AttemptNumber, name: Name) -> Label {
  Label { run: @run, job: @name, platform: @platform, attempt, name }
}

pub fn Label.job_id(self) -> JobId { JobId { run: @run, name: @job, platform: @platform } }

expect Name.of("My App 1.0.dmg") is not none
expect Name.of(each("", ".", "..", "a/b", "a\\b", "a\nb")) is none
expect Branch.of("release/1.0") is not none
expect Branch.of(each("", "a b", "release/*")) is none
