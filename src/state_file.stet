// The file that keeps an exchange and the patterns between runs.
import bytes { Bytes }
import io
import settings
import sha256
import ./exchange { Exchange, Setup, holds_no_stop, remembers, remembers_put_off }

// How to recognize a folder in a later run: by the name that was given for it, as a path from the
// root, or by where that led. It leads nowhere if the folder is missing.
pub data FolderName { given: Text, resolved: Text? }

pub fn FolderName.is_same_as(self, other: FolderName) -> Bool {
  @given == other.given or @place() == other.place()
}

pub fn FolderName.place(self) -> Str { @resolved else @given }

// There's no folder or exchange until this end's first exchange begins.
pub data Saved { folder: FolderName?, exchange: Exchange?, setup: Setup = Setup {} }
pub Saved is Bytes { is_saved = true }

pub const nothing_saved = Saved { folder: none, exchange: none }

// The file holds something else, which is left as it is.
pub data NotAStateFile { name: Text }

// Where the file goes unless the user names one.
pub fn default_folder() -> Path {
  settings.path("XDG_STATE_HOME/foldertext")
    else settings.path("HOME/.local/state/foldertext")
    else fail settings.invalid("HOME", "it isn't set, so name a file with --state")
}

// Tells a district's state files apart, by their names as they were typed.
pub fn mark_of(name: [u8]) -> u16 {
  sha256.sha256(name).be16(0) else panic("a digest has 32 bytes")
}

// Whether the file has been moved into the folder that its exchange is about.
pub fn is_in_own_folder(path: Path) -> Bool {
  if io.stat(path)?.kind is not some(:file) { return false }  // Reading a pipe could block.
  folder = bytes.try_decode<Saved>(io.read(path))?.folder?.resolved else return false
  io.real_path(path).starts_with("{folder}/")
}

// What's saved now, though another run may be about to change it.
pub fn read(path: Path) -> Saved {
  kind = io.stat(path)?.kind else return nothing_saved
  if kind is :folder { fail io.error(path, :is_folder) }
  if kind is not :file { fail io.error(path, :not_file) }  // Reading a pipe could block.
  decode(path, io.read(path))
}

// Saves what `change` makes of the exchange, unless it fails, and returns its other result. Runs
// that overlap take turns.
pub fn update<T: Owned, E>(path: Path, change: pure fn(Saved) -> (Saved, T) fails E) -> T {
  var answer: T? = none
  io.update(path, contents => {
    saved = decode(path, contents else [])
    (next, result) = change(saved)
    answer = result
    replacement(saved, next)
  })

  answer else panic("an update that succeeds has called its closure")
}

// Whether the first byte rules out a state file. That's a record, as `stet doc BYTES.binary` has
// it.
pub fn is_plainly_other(path: Path) -> Bool {
  file = io.open(path) catch io.Error { reason: :missing, .. } { return false }
  file.read_exact(0, 1) is some([first]) and first is not 128..=159
}

fn decode(path: Path, contents: [u8]) -> Saved {
  if contents.is_empty() { return nothing_saved }
  bytes.try_decode<Saved>(contents) else fail NotAStateFile { name: "{path}" }
}

// Every command saves through here, so none can forget a code or a number.
fn replacement(saved: Saved, next: Saved) -> List<u8> {
  proved require match (saved.exchange, next.exchange) {
    (some(earlier), some(later)) => remembers(later, earlier)
    (some(_), none) => false
    (none, some(first)) => remembers_put_off(first, saved.setup)
    (none, none) => every opening in saved.setup.put_off { next.setup.put_off.has(opening) }
  }

  proved require if holds_no_stop(saved.exchange) and saved.setup.holds_no_stop() {
    holds_no_stop(next.exchange) and next.setup.holds_no_stop()
  }

  bytes.encode(next)
}
