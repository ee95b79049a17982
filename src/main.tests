// The scenario tests run the real main on a simulated machine, which has both sides' folders. This
// file has the helpers that they share, and the tests of a whole exchange. The others are in
// scenes/, by subject.
import file_details
import system { Disks }
import tasks
import server/scenarios { CommandResult, main_host, read_file_bytes, run_command, write_file }

// A command runs in /here, unless it begins with PWD= and another working folder.
fn main_in_working_folder() -> u8 {
  _ = Disks.enters(Env.get("PWD") else "")
  main()
}

pub fn with_folders(scene: fn()) {
  scenarios.run(
    main_in_working_folder,
    autostart: false,
    settings: ["HOME=home"],
    files: [
      ("clinic/forms/intake", "2026"),
      ("clinic/forms/referral", "same"),
      ("clinic/notes", "local"),
      ("district/forms/intake", "2027"),
      ("district/forms/referral", "same"),
      ("district/guides/malaria", "new"),
    ],
    scene,
  )
}

pub fn with_empty_disk(scene: fn()) { scenarios.run(main, autostart: false, scene) }

// The folder that most of the recorded codes are about. The two sides' differ in `intake`.
pub fn write_two_forms(side: Side) {
  write_file("{side.name}/intake", if side is :clinic { "2026\n" } else { "2027\n" })
  write_file("{side.name}/referral", "2027\n")
}

pub fn make_link(target: Str, path: Str) {
  main_host().edit_disk(disk => {
    with Fs, Disk, FileInfo, FileControl = edit disk {
      file_details.make_symlink(system.any_path(target), system.any_path(path))
    }
  })
}

// Denies access to those paths, and allows any that were denied before.
pub fn deny_only(paths: List<Text>) {
  main_host().edit_disk(disk => { disk.denied = paths })
}

pub fn state_of(side: Side) -> List<u8> {
  read_file_bytes("{side.name}.state") else panic("that side has a state file")
}

// Runs a command at one end, whose folder and state file are named after it.
pub fn at(side: Side, command: Str, rest: Str = "") -> CommandResult {
  run_command("--state {side.name}.state {command} {side.name} {rest}")
}

pub fn cancel_at(side: Side) -> CommandResult { run_command("--state {side.name}.state cancel") }

// Runs a command while a change is made every millisecond.
pub fn during(
  change: concurrent fn(Int),
  command: concurrent fn() -> CommandResult,
) -> CommandResult {
  (printed, _) = tasks.all(
    command,
    () => for n in 0..1000 {
      change(n)
      _ = tasks.sleep(1ms)
    },
  )

  printed
}

pub fn code_in(printed: CommandResult) -> Text {
  printed.stdout.lines().first_where(line => code.try_read(line) is not none)
    else panic("no code in {printed}")
}

pub fn clinic_starts() -> Text { code_in(at(:clinic, "start", "--as clinic")) }

pub fn both_skip(patterns: Str) {
  for side in Side.all { expect at(side, "skip", patterns).exit_code == 0 }
}

pub fn reply_at(side: Side, typed: Str) -> CommandResult { at(side, "reply", typed) }

// Passes codes back and forth until there's none to send, beginning with the one that `sender` has
// just printed. Returns all that's printed, from `first` on.
pub fn play(
  sender: Side,
  first: CommandResult,
  type_in: fn(Side, Str) -> CommandResult = reply_at,
) -> List<CommandResult> {
  var printed: List<CommandResult> = [first], side = sender
  while printed.last() is some(latest) and latest.stdout.contains("Send message") {
    side = side.other()
    next = type_in(side, code_in(latest))
    printed.push(next)
  }

  printed
}

// Plays an exchange that the clinic begins.
pub fn whole_exchange(options: Str = "") -> List<CommandResult> {
  play(:clinic, at(:clinic, "start", "--as clinic {options}"))
}

pub fn expect_refused(printed: CommandResult, words: Str) {
  expect printed.exit_code == 1 and printed.stdout == "" and printed.stderr.contains(words)
}

pub fn expect_earlier(printed: CommandResult) { expect_refused(printed, "earlier") }

pub fn expect_state_in_folder(refused: CommandResult) {
  expect refused.exit_code == 2 and refused.stderr.contains("can't be kept inside the folder")
}

test "an exchange ends with the courier's list" with scenarios {
  with_folders(() => {
    first = at(:clinic, "start", "--as clinic")
    expect first.stdout.starts_with("Send message 1 to the district:\n\n")

    second = at(:district, "reply", code_in(first))
    third = at(:clinic, "reply", code_in(second))
    expect third.exit_code == 0
    expect third.stdout.contains("to replace the copy here (1 file):\n  forms/intake\n")
    expect third.stdout.contains("send to the district (1 file):\n  notes\n")

    last = at(:district, "reply", code_in(third))
    expect last == CommandResult {
      stdout: """
        The folders differ, with 1 file alike at both ends.

        For the courier, missing at the clinic (1 file):
          guides/malaria

        For the courier, different at the clinic (1 file):
          forms/intake

        Only at the clinic: 1 file, named in the clinic's list.

        """,
    }

    expect at(:district, "show") == last and at(:clinic, "show") == third
  })
}

test "slips cost an exchange nothing, and a cancel stops it at both ends" with scenarios {
  with_empty_disk(() => {
    for side in Side.all { write_two_forms(side) }
    expect at(:clinic, "start", "--as clinic --limit 60") == CommandResult {
      stdout: "Send message 1 to the district:\n\n4G2F4 ABQ03 EQNBP NAG00 3SZFM\n\n"
        + "When the district answers, type its code in with `foldertext reply`.\n",
    }

    expect_refused(at(:district, "reply", "4G2F4 ABQ03 EQMBP NAG00 3SZFM"), "group 3")
    answer = "Y72AH 9EPGT WC70A NE8Y3 50000 8BGFB"
    typed = "4g2f4-abqo3-eqnbp\nnagoo 3szfm\n"
    expect run_command("--state district.state reply district", input: typed) == CommandResult {
      stdout: "Send message 2 to the clinic:\n\n{answer}\n\n"
        + "When the clinic answers, type its code in with `foldertext reply`.\n",
    }

    expect_refused(at(:district, "reply", answer), "that code is from the district")
    expect_refused(run_command("--state district.state show clinic"), "is about the folder")

    stopped = "Stopped: the district canceled the exchange.\n\n"
    advice = "This exchange has no result, so don't use any list that it gave.\n"
      + "When both folders are ready, begin again with `foldertext start`.\n"
    expect cancel_at(:district) == CommandResult {
      exit_code: 3,
      stdout: "{stopped}Send this to the clinic, so that they know:\n\nK3H58 WCK6B\n\n{advice}",
    }

    expect at(:clinic, "reply", "K3H58 WCK6B")
      == CommandResult { exit_code: 3, stdout: "{stopped}{advice}" }

    inside = run_command("--state clinic/kept start clinic --as clinic")
    expect_state_in_folder(inside)
    expect inside.stdout == "" and read_file_bytes("clinic/kept") is none
  })
}
