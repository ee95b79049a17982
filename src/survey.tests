import file_details
import sim
import system { FakeDisk }

fn clinic_disk() -> FakeDisk {
  var disk = FakeDisk.new()
  for path in ["forms/intake", "forms/.hidden", "forms/guides/malaria", "outside"] {
    disk.files[path] = copy path.bytes
  }

  disk
}

with Fs, Disk, FileInfo, FileControl = clinic_disk()

fn surveyed() -> Inventory {
  :complete(found) = survey("forms") else panic("the survey wasn't complete")
  found
}

fn paths() -> List<Text> { surveyed().files.map(file => file.path.utf8_lossy()) }

test "every file is found, and an empty folder doesn't count" {
  io.make_folders("forms/empty")
  expect paths() == [".hidden", "guides/malaria", "intake"]
}

test "contents count, and times don't" {
  before = surveyed()
  long_ago = system.FileTime.from_seconds(86_400)
  file_details.set_times("forms/intake", long_ago, long_ago)
  expect surveyed() == before

  io.save("forms/intake", "forms/intakE")
  expect surveyed() != before
}

test "a link is compared by its target, and isn't followed" {
  file_details.make_symlink("../outside", "forms/link")
  before = surveyed()
  expect paths().has("link")

  io.save("outside", "changed")
  expect surveyed() == before

  io.remove("forms/link")
  io.save("forms/link", "../outside")
  expect surveyed() != before
}

test "every file and folder that can't be read is named" {
  Fs.denied = ["forms/intake", "forms/guides"]
  expect survey("forms") is :unreadable([first, second])
    and first.contains("guides")
    and second.contains("intake")
}

test "a missing folder isn't an empty one" {
  expect survey("froms") == :unreadable([`"froms": no such file or folder`])
  expect survey("outside") is :unreadable(_)
}

test "a pipe can't be read" {
  file_details.make_pipe("forms/guides/pipe", 0o600)
  expect survey("forms") is :unreadable([problem]) and problem.starts_with(`"guides/pipe": `)
}

test "a failing disk never gives an inventory with something missing" {
  whole = surveyed()
  simulate(() => {
    if survey("forms") is :complete(found) { expect found == whole }
  })
}

test "a name that's always listed and never found can't be read" {
  _ = surveyed()
  listings = FileInfo.read_folder.calls.filter_map(call => call.result)
  io.remove("forms/intake")
  for listing in listings { FileInfo.read_folder.answer_next(listing) }
  expect survey("forms") == :unreadable([`"intake": no such file or folder`])
}

// What the system says of each file in a quiet survey. The last answer is from the second walk.
fn quiet_answers() -> List<FileInfo.stat> {
  _ = surveyed()
  FileInfo.stat.calls.filter_map(call => call.result)
}

test "an edit that keeps a file's size and time is noticed, and there are three tries" {
  var answers = quiet_answers()
  some(:ok(details)) = answers.pop() else panic("a file was found")
  var edited = copy details
  edited.changed = system.FileTime.from_seconds(86_400)
  answers.push(:ok(edited))

  spoiled_tries = each(2, 3)
  for _ in 0..spoiled_tries {
    for answer in answers { FileInfo.stat.answer_next(answer) }
  }

  found = survey("forms")
  expect found == if spoiled_tries == 3 { :still_changing } else { :complete(surveyed()) }
}

test "a folder that can't be listed again, to see that it's still empty, can't be read" {
  io.make_folders("empty")
  FileInfo.read_folder.answer_next(:ok([]))
  FileInfo.read_folder.answer_next(:failed(:denied))
  expect survey("empty") is :unreadable(_)
}
