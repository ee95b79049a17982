import file_details
import sim
import system { FakeDisk }
import ./patterns { no_patterns, patterns_of }

fn clinic_disk() -> FakeDisk {
  var disk = FakeDisk.new()
  for path in ["forms/intake", "forms/.hidden", "forms/guides/malaria", "outside"] {
    disk.files[path] = copy path.bytes
  }

  disk
}

with Fs, Disk, FileInfo, FileControl = clinic_disk()

fn surveyed(patterns: Patterns = no_patterns) -> Inventory {
  :complete(found) = survey("forms", patterns) else panic("the survey wasn't complete")
  found
}

fn paths() -> List<Text> { surveyed().files.map(file => file.path.utf8_lossy()) }

test "every file is found, and an empty folder doesn't count" {
  io.make_folders("forms/empty")
  expect paths() == [".hidden", "guides/malaria", "intake"]
}

test "contents count, and times don't" {
  before = surveyed()
  long_ago = system.FileTime.from_seconds(86_400)
  file_details.set_times("forms/intake", long_ago, long_ago)
  expect surveyed() == before

  io.save("forms/intake", "forms/intakE")
  expect surveyed() != before
}

test "a link is compared by its target, and isn't followed" {
  file_details.make_symlink("../outside", "forms/link")
  before = surveyed()
  expect paths().has("link")

  io.save("outside", "changed")
  expect surveyed() == before

  io.remove("forms/link")
  io.save("forms/link", "../outside")
  expect surveyed() != before
}

test "every file and folder that can't be read is named" {
  Fs.denied = ["forms/intake", "forms/guides"]
  expect survey("forms", no_patterns) is :unreadable([first, second])
    and first.contains("guides")
    and second.contains("intake")
}

test "a missing folder isn't an empty one" {
  expect survey("froms", no_patterns) == :unreadable([`"froms": no such file or folder`])
  expect survey("outside", no_patterns) is :unreadable(_)
}

test "a pipe can't be read" {
  file_details.make_pipe("forms/guides/pipe", 0o600)
  expect survey("forms", no_patterns) is :unreadable([problem])
    and problem.starts_with(`"guides/pipe": `)
}

test "a failing disk never gives an inventory with something missing" {
  whole = surveyed()
  simulate(() => {
    if survey("forms", no_patterns) is :complete(found) { expect found == whole }
  })
}

test "a name that's always listed and never found can't be read" {
  _ = surveyed()
  listings = FileInfo.read_folder.calls.filter_map(call => call.result)
  io.remove("forms/intake")
  for listing in listings { FileInfo.read_folder.answer_next(listing) }
  expect survey("forms", no_patterns) == :unreadable([`"intake": no such file or folder`])
}

// What the system says of each file in a quiet survey. The last answer is from the second walk.
fn quiet_answers() -> List<FileInfo.stat> {
  _ = surveyed()
  FileInfo.stat.calls.filter_map(call => call.result)
}

test "an edit that keeps a file's size and time is noticed, and there are three tries" {
  var answers = quiet_answers()
  some(:ok(details)) = answers.pop() else panic("a file was found")
  var edited = copy details
  edited.changed = system.FileTime.from_seconds(86_400)
  answers.push(:ok(edited))

  spoiled_tries = each(2, 3)
  for _ in 0..spoiled_tries {
    for answer in answers { FileInfo.stat.answer_next(answer) }
  }

  found = survey("forms", no_patterns)
  expect found == if spoiled_tries == 3 { :still_changing } else { :complete(surveyed()) }
}

test "a folder that can't be listed again, to see that it's still empty, can't be read" {
  io.make_folders("empty")
  FileInfo.read_folder.answer_next(:ok([]))
  FileInfo.read_folder.answer_next(:failed(:denied))
  expect survey("empty", no_patterns) is :unreadable(_)
}

test "what's left out isn't found, though it's denied, a pipe or a link" {
  before = surveyed()
  io.make_folders("forms/guides/filled/2026")
  for path in ["guides/filled/2026/amina", "draft.tmp"] { Fs.files["forms/{path}"] = [] }
  file_details.make_pipe("forms/guides/pipe.tmp", 0o600)
  file_details.make_symlink("../outside", "forms/link.tmp")
  Fs.denied = ["forms/draft.tmp", each("forms/guides/filled", "forms/guides/filled/2026")]
  expect surveyed(patterns_of(["filled", "*.tmp"])) == before
}

test "the folder itself is never left out" {
  expect surveyed(patterns_of(["forms"])) == surveyed()
  expect surveyed(patterns_of(["*"])).files.is_empty()
  FileInfo.read_folder.answer_next(:failed(:denied))
  FileInfo.read_folder.answer_next(:failed(:denied))
  expect survey("forms", patterns_of(["*"])) is :unreadable(_)
}

test "with patterns, a file that two walks miss as a subfolder changes is still noticed" {
  patterns = patterns_of(["*.tmp"])
  _ = surveyed()
  some(:ok(names)) = copy FileInfo.read_folder.calls[0].result else panic("it was listed")
  without_intake = names.filter(entry => entry.name != "intake")
  for _ in 0..2 { FileInfo.read_folder.answer_next(:ok(without_intake)) }

  reading = walk("forms", patterns, reads_contents: true)
  long_ago = system.FileTime.from_seconds(86_400)
  file_details.set_times("forms/guides", long_ago, long_ago)
  (_, has_held_still) = look_again("forms", patterns, reading)
  expect reading.files.size == 2 and not has_held_still
}

test "with patterns, a deep tree is still read whole, and its paths are from the top" {
  for depth in 1..=70 { Fs.files["forms/{"d/".repeat(depth)}form"] = [] }
  expect surveyed(patterns_of(["*.tmp"])) == surveyed()

  deep = "d/".repeat(each(31, 32, 33, 64, 70)) + each("form", "")
  patterns = patterns_of([deep])
  expect find_left_out("forms", patterns) == [copy deep.bytes]

  Fs.denied = ["forms/{deep.trim_suffix("/")}"]
  expect survey("forms", patterns) is :complete(_)
  expect survey("forms", patterns_of(["*.tmp"])) == survey("forms", no_patterns)
}
