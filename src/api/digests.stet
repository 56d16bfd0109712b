// Checks an upload against its Content-Digest header (RFC 9530).
import codec
import error
import server/attachments { File }
import server/http { Request }

// The SHA-256 hashes that the sender says the body has, in hex.
pub type Promised { hashes: List<Text> }

const key_bytes =
  ascii_set_where(c => c is 'a'..='z' | 'A'..='Z' | '0'..='9' | '_' | '-' | '.' | '*')

const base64_bytes = ascii_set_where(c => c is 'a'..='z' | 'A'..='Z' | '0'..='9' | '+' | '/' | '=')

// Fails if a sha-256 entry is malformed. Other entries aren't read.
pub fn Promised.of(request: Request) -> Promised {
  var hashes = List<Text>()
  for spaced in (request.header("content-digest") else "").bytes.split(',') {
    entry = spaced.trim()
    key_end = entry.skip(0, key_bytes)
    if not entry[..key_end].equals_no_case_ascii("sha-256") { continue }
    hash = parse_hash(entry[key_end..])
      else fail error.bad_request("Send the digest as sha-256=:BASE64:", code: "bad_digest")
    hashes.push(codec.hex(hash))
  }

  Promised { hashes }
}

// Reads what follows an entry's key: `=:BASE64:`, and perhaps parameters after a semicolon.
fn parse_hash(value: [u8]) -> List<u8>? {
  encoded = try (try value.cut(';').0.strip_prefix("=:")).strip_suffix(":")
  if not encoded.all(byte => base64_bytes.has(byte)) { return none }
  codec.from_base64(encoded)
}

pub fn Promised.is_empty(self) -> Bool { @hashes.is_empty() }

pub fn Promised.check(self, file: File) {
  if not @hashes.all(hash => hash == file.sha256) {
    fail error.bad_request("The body doesn't match its Content-Digest.", code: "digest_differs")
  }
}
