// What an end leaves out of its folder. Patterns are bytes, as paths are, and only `*` is special.
import bytes { Bytes }
import sha256

// They're sorted, and none is repeated, so the same patterns are always the same value.
pub type Patterns { pub readonly sorted: List<List<u8>> }
pub Patterns is Bytes

pub const no_patterns = Patterns { sorted: [] }

// Returns none if one of them could never match, since it has an empty, `.` or `..` part.
pub fn Patterns.of(typed: [List<u8>]) -> Patterns? {
  var sorted = typed.map(pattern => copy (pattern.strip_suffix("/") else pattern[..]))
  if sorted.any(pattern => pattern.split('/').any(part => part is "" | "." | "..")) { return none }
  sorted.sort()
  sorted.dedup()
  Patterns { sorted }
}

pub fn Patterns.is_empty(self) -> Bool { @sorted.is_empty() }

pub spec fn Patterns.hashed(self) -> [u8] {
  if @sorted.is_empty() {
    []
  } else {
    sha256.sha256_of(@sorted.flat_map(pattern => sha256.sha256_of(pattern)))
  }
}

// Stands for the patterns in a hash. With none it's empty, which leaves the hash as it was before
// there were patterns.
pub fn Patterns.digest(self) -> List<u8> {
  claim result == @hashed()

  if @is_empty() { return [] }
  var digests = List<u8>()
  for at, pattern in @sorted {
    invariant digests == @sorted[..at].flat_map(each => sha256.sha256_of(each))

    digests.extend(sha256.sha256(pattern))
  }

  copy sha256.sha256(digests)[..]
}

// What message 1 says of the patterns. It's short, to leave room. The exchange's number goes into
// it, so that patterns whose checksums agree by chance don't do so in the next exchange too.
pub fn Patterns.checksum(self, number: u32) -> u16? {
  claim (result is none) == @sorted.is_empty()

  if @is_empty() { return none }
  hash = sha256.sha256(concat([number.be_bytes(), @digest()]))
  hash.be16(0) else panic("a digest has 32 bytes")
}

// Whether the path itself matches, whatever is above it. The folder's own path is empty.
pub fn Patterns.matches(self, path: [u8]) -> Bool {
  name = path.cut_last('/').1 else path
  if name.is_empty() { return false }
  @sorted.any(pattern => {
    if pattern.has('/') { matches_path(pattern, path) } else { matches_name(pattern, name) }
  })
}

fn matches_path(pattern: [u8], path: [u8]) -> Bool {
  var names = path.split('/')
  for part in pattern.split('/') {
    name = names.next() else return false
    if not matches_name(part, name) { return false }
  }

  names.next() is none
}

// Taking the first place for each piece between stars leaves the most room for the next, so there's
// no need to go back.
fn matches_name(pattern: [u8], name: [u8]) -> Bool {
  (head, some(starred)) = pattern.cut('*') else return pattern == name
  var rest = name.strip_prefix(head) else return false
  (middle, some(tail)) = starred.cut_last('*') else return rest.ends_with(starred)
  for piece in middle.split('*') {
    at = rest.find_bytes(piece) else return false
    rest = rest[at + piece.size..]
  }

  rest.ends_with(tail)
}
