// Reads a folder into an inventory. It's all or nothing: a folder that can't be fully read, or that
// won't hold still, gives no inventory. What's left out is never opened.
import file_trees
import io
import sha256
import system
import ./inventory { Digest, File, Inventory }
import ./patterns { Patterns }

pub type Survey = complete(Inventory) | unreadable(problems: List<Text>) | still_changing

// A folder that changes while it's read is read again, so that one saved file doesn't end an
// exchange before it has begun.
const attempts = 3

// How many more walks have to agree, if subfolders' own times keep changing.
const extra_walks = 8

// What the system says of an entry. If the stamps are the same after a walk as during it, then
// there was a moment when the folder held just what was read.
data Stamp {
  path: List<u8>,
  kind: system.FileKind,
  size: Int,
  modified: system.FileTime,
  changed: system.FileTime,
}

data Walk {
  stamps: List<Stamp> = [],
  vanished: List<List<u8>> = [],  // listed but not there, which is a change unless it persists
  files: List<File> = [],
  problems: List<io.Error> = [],
}

pub fn survey(path: Path, patterns: Patterns) -> Survey uses files.read {
  var failures = List<io.Error>()
  for _ in 0..attempts {
    reading = walk(path, patterns, reads_contents: true)
    (afterward, has_held_still) = look_again(path, patterns, reading)
    problems = if reading.problems.is_empty() { afterward.problems } else { reading.problems }
    if has_held_still {
      if not problems.is_empty() { return unreadable(problems) }
      return :complete(Inventory.of(reading.files))
    }

    if problems.any(problem => problem.reason is not :missing | :changed) { failures = problems }
  }

  // A disk that fails now and then also makes two walks differ, though nothing has changed.
  if failures.is_empty() { :still_changing } else { unreadable(failures) }
}

// Returns a later walk, and whether it shows that the folder held still while it was read.
//
// A subfolder's own size and times show a file that's moved about so that both walks miss it. But
// they also change when something that's left out comes or goes, which mustn't count. So if that
// may be the cause, it's enough that two walks running are the same, or that many agree on the
// rest.
fn look_again(path: Path, patterns: Patterns, reading: Walk) -> (Walk, Bool) {
  var latest = walk(path, patterns, reads_contents: false)
  if latest.is_same_as(reading) { return (latest, true) }
  if patterns.is_empty() { return (latest, false) }

  for _ in 0..extra_walks {
    if not latest.has_entries_of(reading) or not latest.problems.is_empty() { break }
    previous = replace(edit latest, walk(path, patterns, reads_contents: false))
    if latest.is_same_as(previous) { break }
  }

  has_held_still = latest.has_entries_of(reading)
  (latest, has_held_still)
}

fn Walk.is_same_as(self, other: Walk) -> Bool {
  @stamps == other.stamps and @vanished == other.vanished
}

// Whether they're the same but for subfolders' own sizes and times.
fn Walk.has_entries_of(self, other: Walk) -> Bool {
  @vanished == other.vanished
    and @stamps.size == other.stamps.size
    and every at in 0..@stamps.size { @stamps[at].is_entry_of(other.stamps[at]) }
}

fn Stamp.is_entry_of(self, other: Stamp) -> Bool {
  if @kind is :folder { other.kind is :folder and @path == other.path } else { self == other }
}

pub data Unlisted { problems: List<Text> }

// The paths that are left out, in order, without what's under them. A subfolder's ends in a slash.
// This only lists names, and fails if it can't list all that isn't left out.
pub fn find_left_out(path: Path, patterns: Patterns) -> List<List<u8>> uses files.read {
  var paths = List<List<u8>>()
  problems = walk_tree(path, patterns, (entry, whole_path, is_left_out) => {
    if is_left_out {
      // The walk looks no further than the listing but for a subfolder, so only that can fail.
      is_folder = entry.event is :found(:folder) | :failed(_)
      paths.push(concat([whole_path, if is_folder { "/" } else { "" }]))
    } else if entry.event is :failed(reason) {
      fail file_trees.error_at(entry, reason)
    }
  })

  if not problems.is_empty() {
    fail Unlisted { problems: problems.map(problem => "{problem}") }
  }

  paths.sorted()
}

fn unreadable(problems: [io.Error]) -> Survey { :unreadable(problems.map(problem => "{problem}")) }

fn walk(path: Path, patterns: Patterns, reads_contents: Bool) -> Walk {
  var found = Walk {}
  problems = walk_tree(path, patterns, (entry, whole_path, is_left_out) => {
    if not is_left_out { found.visit(entry, whole_path, reads_contents) }
  })

  found.problems = problems
  found
}

// `walk_in` keeps about 64 levels open, and gives up on a subfolder above those if anything in it
// has come or gone, even if that's left out. So with patterns, it's given fewer levels at a time.
const levels_at_once = 32

// Visits each entry that isn't under a left-out one, with its path from the top and whether it's
// left out itself. Goes on after a problem, so that all of them can be mended before the next try.
fn walk_tree(
  path: Path,
  patterns: Patterns,
  visit: fn(file_trees.WalkEntry, [u8], Bool) fails io.Error,
) -> List<io.Error> {
  var problems = List<io.Error>(), pending: List<List<u8>> = [[]]
  while pending.pop() is some(above) {
    {
      var folder = io.Folder.open_to_read(path)
      if not above.is_empty() { folder = folder.subfolder(system.decode_file_name(above)) }
      prefix = if above.is_empty() { above } else { concat([above, "/"]) }
      file_trees.walk_in(folder, entry => {
        whole_path = concat([prefix, entry.relative_path])
        is_left_out = patterns.matches(whole_path)
        visit(entry, whole_path, is_left_out) catch e {
          problems.push(io.Error { ..e, path: system.decode_file_name(prefix) + e.path })
        }

        if is_left_out { return :skip }
        if entry.event is :found(:folder)
            and entry.depth >= levels_at_once
            and not patterns.is_empty() {
          pending.push(whole_path)
          return :skip
        }

        :enter
      })
    } catch e {
      problems.push(e)
    }
  }

  problems
}

fn Walk.visit(edit self, entry: file_trees.WalkEntry, path: [u8], reads_contents: Bool) {
  match entry.event {
    :leaving(..) => {}
    :failed(reason) => fail file_trees.error_at(entry, reason)
    :found(_) => {
      details = file_trees.metadata_of(entry) else {
        @vanished.push(copy path)
        fail file_trees.error_at(entry, :missing)
      }

      @stamps.push(Stamp {
        path,
        kind: details.kind,
        size: details.size,
        modified: details.modified,
        changed: details.changed,
      })

      if reads_contents and details.kind is not :folder {
        digest = digest_of(entry, details.kind)
        @files.push(File { path, digest, is_link: details.kind is :link })
      }
    }
  }
}

// The first byte that's hashed keeps a link from matching a file that holds the link's target.
fn digest_of(entry: file_trees.WalkEntry, kind: system.FileKind) -> Digest {
  var hash = sha256.Sha256.new()
  match kind {
    :file => {
      hash.add("f")
      file = file_trees.open_entry(entry) else fail file_trees.error_at(entry, :missing)
      file.read_with(chunk => hash.add(chunk))
    }
    :link => {
      hash.add("l")
      hash.add(file_trees.link_target_of(entry))
    }
    // Opening a pipe or a device could block, or have effects.
    else => fail file_trees.error_at(entry, :not_file)
  }

  hash.digest()
}
