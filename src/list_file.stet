// The FILE of `show --save`, which gets the courier's list. Every reason to refuse one is here.
import bytes
import cli
import file_details
import io
import system
import unix { FileInfo }
import ./places
import ./state_file { Saved }

// `name` is as it was typed.
pub data ListFile { path: Path, name: List<u8> }

pub fn ListFile.of(typed: cli.File) -> ListFile {
  ListFile { path: typed.path(), name: system.raw_name_bytes(typed.text()) }
}

// The only way in which this module fails.
pub data NotSaved { name: List<u8>, reason: Reason }

// These are in the order that they're looked for.
pub type Reason =
  | is_folder
  | in_compared_folder
  | is_state_file
  | not_ordinary
  | is_other_state_file
  | failed(system.FsError)

fn ListFile.not_saved(self, reason: Reason) -> NotSaved { NotSaved { name: @name, reason } }

// This has to come before the survey. If FILE is a folder, the limits may deny the compared one,
// and a survey would then stop the exchange.
pub fn ListFile.refuse_if_folder(self) {
  if is_folder(@path) { fail @not_saved(:is_folder) }
}

// Replaces the file whole. `state` is the state file that's in use.
pub fn ListFile.save(self, contents: [u8], compared: cli.File, state: Path) {
  {
    if places.is_compared(@path, compared) { fail @not_saved(:in_compared_folder) }
    if io.is_same_file(@path, state) { fail @not_saved(:is_state_file) }
    if not is_ordinary_or_missing(@path) { fail @not_saved(:not_ordinary) }
    @replace_unless_state(contents)
  } catch io.Error(failure) {
    fail @not_saved(:failed(failure.reason))
  }
}

// The limits follow no link inside a folder that this run may edit, and `--save` makes its FILE
// one. So if they deny a look at FILE, which they list, it's a folder with a link on the way to
// itself. If the system denies that, saving says why.
fn is_folder(path: Path) -> Bool {
  FileInfo.forget_causes()
  found = io.stat(path) catch e {
    return e.reason is :denied and FileInfo.take_cause(e.reason) is none
  }

  found?.kind is some(:folder)
}

// A name such as /dev/fd/3 would be written in place, and could be left with part of the list.
fn is_ordinary_or_missing(path: Path) -> Bool {
  file_details.metadata(file_details.resolve_link(path), follow: false)?.kind is none | some(:file)
}

// The file is left as it is if it opens as a state file, or can't be read to tell.
fn ListFile.replace_unless_state(self, contents: [u8]) {
  claim never uses files except [files.read, io.save, io.update]
  claim before io.save(file, saved, _) {
    file == @path and saved == contents and state_file.is_plainly_other(@path) returned true
  }

  claim before io.update(file, _, _, _) { file == @path }

  // An update takes turns with any run that's making a state file there, but reads the whole file.
  if state_file.is_plainly_other(@path) { return io.save(@path, contents) }
  io.update(@path, found => @in_place_of(found else [], contents))
}

fn ListFile.in_place_of(self, found: [u8], contents: [u8]) -> List<u8> {
  claim every saved: Saved {
    if found == bytes.encode(saved) { fails }
  }

  claim if bytes.try_decode<Saved>(found) is none { succeeds and result == contents } else { fails }

  if bytes.try_decode<Saved>(found) is not none { fail @not_saved(:is_other_state_file) }
  contents
}
