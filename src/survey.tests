import file_details
import sim
import system { FakeDisk }

fn clinic_disk() -> FakeDisk {
  var disk = FakeDisk.new()
  for path in ["forms/intake", "forms/.hidden", "forms/guides/malaria", "outside"] {
    disk.files[path] = copy path.bytes
  }

  disk
}

with Fs, Disk, FileInfo, FileControl = clinic_disk()

fn surveyed() -> Inventory {
  :complete(found) = survey("forms") else panic("the survey wasn't complete")
  found
}

fn paths() -> List<Text> { surveyed().files.map(file => file.path.utf8_lossy()) }

test "every file is found, and an empty folder doesn't count" {
  io.make_folders("forms/empty")
  expect paths() == [".hidden", "guides/malaria", "intake"]
}

test "contents count, and times don't" {
  before = surveyed()
  long_ago = system.FileTime.from_seconds(86_400)
  file_details.set_times("forms/intake", long_ago, long_ago)
  expect surveyed() == before

  io.save("forms/intake", "forms/intakE")
  expect surveyed() != before
}

test "a link is compared by its target, and isn't followed" {
  file_details.make_symlink("../outside", "forms/link")
  before = surveyed()
  expect paths().has("link")

  io.save("outside", "changed")
  expect surveyed() == before

  io.remove("forms/link")
  io.save("forms/link", "../outside")
  expect surveyed() != before
}

test "every file and folder that can't be read is named" {
  Fs.denied = ["forms/intake", "forms/guides"]
  expect survey("forms") is :unreadable([first, second])
    and first.contains("guides")
    and second.contains("intake")
}

test "a missing folder isn't an empty one" {
  expect survey("froms") == :unreadable([`"froms": no such file or folder`])
  expect survey("outside") is :unreadable(_)
}

test "a pipe can't be read" {
  file_details.make_pipe("forms/guides/pipe", 0o600)
  expect survey("forms") is :unreadable([problem]) and problem.starts_with(`"guides/pipe": `)
}

test "a failing disk never gives an inventory with something missing" {
  whole = surveyed()
  simulate(() => {
    if survey("forms") is :complete(found) { expect found == whole }
  })
}
