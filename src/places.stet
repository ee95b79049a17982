// Where the folder and the files that a command names really are. Nothing may be written inside the
// folder that's compared, by whatever name or link.
import cli
import file_details
import io
import unix { FileInfo }
import ./state_file { FolderName }

// The folder that a command names: where to read it, and how to know it in a later run.
pub data Folder { path: Path, name: FolderName }

pub fn Folder.of(typed: cli.File) -> Folder { Folder { path: typed.path(), name: name_of(typed) } }

// Saving the exchange would change the folder that it's about.
pub data StateInFolder {}

// Returns the state file's path, which is the default one unless a file is named.
pub fn prepare_state(named: cli.File?, compared: cli.File?) -> Path {
  state: Path = named?.path() else "{state_file.default_folder()}/exchange"
  if is_compared(state, compared) { fail StateInFolder {} }
  if named is none { io.make_folders(state_file.default_folder()) }
  state
}

// Whether saving the file would write in the folder that's compared. Neither has to exist yet.
// If the command names no folder, as `cancel` doesn't, the file is a state file and has its own.
pub fn is_compared(file: Path, compared: cli.File?) -> Bool {
  folder = compared else return state_file.is_in_own_folder(file)
  written = file_details.resolve_link(file)
  if is_missing_elsewhere(folder, written) { return false }
  io.is_within(written, folder.path()) catch e {
    // Nothing can be written in a folder that's out of reach, and the survey will report that.
    if name_of(folder).resolved is none { false } else { fail e }
  }
}

// Whether the folder is in a missing one, as on an unplugged drive, that isn't on the way to the
// state file. `io.is_within` would look at that one, which the limits deny with a line of their
// own.
fn is_missing_elsewhere(folder: cli.File, state: Path) -> Bool {
  if not is_parent_missing(folder.path()) { return false }
  if not is_parent_missing(state) { return true }

  // Missing names are compared as they're written, so both of these would be in the state's path.
  names = folder.text().split('/').filter(name => name is not "" | ".")
  not names.last_items(2).all(name => state.display().split('/').has(name))
}

// Unlike a look at the parent itself, this needs no more access than the path has.
fn is_parent_missing(path: Path) -> Bool { FileInfo.open_parent(path, :read) is :failed(:missing) }

// A folder that can't be found isn't an error here. The survey finds it unreadable, and the other
// side is told.
fn name_of(folder: cli.File) -> FolderName {
  FolderName {
    given: from_root(folder.text()),
    resolved: io.real_path(folder.path()) catch _ { none },
  }
}

// The same name means another folder in another working folder. If that has gone, the name leads
// nowhere, and is left as it is.
fn from_root(name: Str) -> Text {
  if name.starts_with("/") { return name }
  working_folder = io.real_path(".") catch _ { return name }
  "{working_folder.trim_suffix("/")}/{name}"
}
