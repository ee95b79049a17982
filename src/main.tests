// The scenario tests run the real main on a simulated machine, which has both sides' folders. This
// file has the helpers that they share, and the tests of a whole exchange. The others are in
// scenes/, by subject.
import file_details
import system { Disks }
import tasks
import server/scenarios {
  CommandResult, check_concurrent, main_host, read_file, read_file_bytes, remove_file, run_command,
  write_file,
}
import ./scenes/clinics { under, with_two_clinics }
import ./scenes/earlier_builds { state_without_history }
import ./scenes/staff { Staff, Steps }
import ./scenes/trees { Place, Tree, plant }

// A command runs in /here, unless it begins with PWD= and another working folder.
fn main_in_working_folder() -> u8 {
  _ = Disks.enters(Env.get("PWD") else "")
  main()
}

pub fn with_folders(scene: fn()) {
  scenarios.run(
    main_in_working_folder,
    autostart: false,
    settings: ["HOME=home"],
    files: [
      ("clinic/forms/intake", "2026"),
      ("clinic/forms/referral", "same"),
      ("clinic/notes", "local"),
      ("district/forms/intake", "2027"),
      ("district/forms/referral", "same"),
      ("district/guides/malaria", "new"),
    ],
    scene,
  )
}

pub fn with_empty_disk(scene: fn()) { scenarios.run(main, autostart: false, scene) }

// The folder that most of the recorded codes are about. The two sides' differ in `intake`.
pub fn write_two_forms(side: Side) {
  write_file("{side.name}/intake", if side is :clinic { "2026\n" } else { "2027\n" })
  write_file("{side.name}/referral", "2027\n")
}

pub fn make_link(target: Str, path: Str) {
  main_host().edit_disk(disk => {
    with Fs, Disk, FileInfo, FileControl = edit disk {
      file_details.make_symlink(system.any_path(target), system.any_path(path))
    }
  })
}

// Denies access to those paths, and allows any that were denied before.
pub fn deny_only(paths: List<Text>) {
  main_host().edit_disk(disk => { disk.denied = paths })
}

pub fn state_of(side: Side) -> List<u8> {
  read_file_bytes("{side.name}.state") else panic("that side has a state file")
}

// Runs a command at one end, whose folder and state file are named after it.
pub fn at(side: Side, command: Str, rest: Str = "") -> CommandResult {
  run_command("--state {side.name}.state {command} {side.name} {rest}")
}

pub fn cancel_at(side: Side) -> CommandResult { run_command("--state {side.name}.state cancel") }

// Runs a command while a change is made every millisecond.
pub fn during(
  change: concurrent fn(Int),
  command: concurrent fn() -> CommandResult,
) -> CommandResult {
  (printed, _) = tasks.all(
    command,
    () => for n in 0..1000 {
      change(n)
      _ = tasks.sleep(1ms)
    },
  )

  printed
}

pub fn code_in(printed: CommandResult) -> Text {
  printed.stdout.lines().first_where(line => code.try_read(line) is not none)
    else panic("no code in {printed}")
}

pub fn clinic_starts() -> Text { code_in(at(:clinic, "start", "--as clinic")) }

pub fn both_skip(patterns: Str) {
  for side in Side.all { expect at(side, "skip", patterns).exit_code == 0 }
}

pub fn reply_at(side: Side, typed: Str) -> CommandResult { at(side, "reply", typed) }

// Passes codes back and forth until there's none to send, beginning with the one that `sender` has
// just printed. Returns all that's printed, from `first` on.
pub fn play(
  sender: Side,
  first: CommandResult,
  type_in: fn(Side, Str) -> CommandResult = reply_at,
) -> List<CommandResult> {
  var printed: List<CommandResult> = [first], side = sender
  while printed.last() is some(latest) and latest.stdout.contains("Send message") {
    side = side.other()
    next = type_in(side, code_in(latest))
    printed.push(next)
  }

  printed
}

// Plays an exchange that the clinic begins.
pub fn whole_exchange(options: Str = "") -> List<CommandResult> {
  play(:clinic, at(:clinic, "start", "--as clinic {options}"))
}

pub fn expect_refused(printed: CommandResult, words: Str) {
  expect printed.exit_code == 1 and printed.stdout == "" and printed.stderr.contains(words)
}

pub fn expect_earlier(printed: CommandResult) { expect_refused(printed, "earlier") }

pub fn expect_state_in_folder(refused: CommandResult) {
  expect refused.exit_code == 2 and refused.stderr.contains("can't be kept inside the folder")
}

test "an exchange ends with the courier's list" with scenarios {
  with_folders(() => {
    first = at(:clinic, "start", "--as clinic")
    expect first.stdout.starts_with("Send message 1 to the district:\n\n")

    second = at(:district, "reply", code_in(first))
    third = at(:clinic, "reply", code_in(second))
    expect third.exit_code == 0
    expect third.stdout.contains("to replace the copy here (1 file):\n  forms/intake\n")
    expect third.stdout.contains("send to the district (1 file):\n  notes\n")

    last = at(:district, "reply", code_in(third))
    expect last == CommandResult {
      stdout: """
        The folders differ, with 1 file alike at both ends.

        For the courier, missing at the clinic (1 file):
          guides/malaria

        For the courier, different at the clinic (1 file):
          forms/intake

        Only at the clinic: 1 file, named in the clinic's list.

        """,
    }

    expect at(:district, "show") == last and at(:clinic, "show") == third
  })
}

test "slips cost an exchange nothing, and a cancel stops it at both ends" with scenarios {
  with_empty_disk(() => {
    for side in Side.all { write_two_forms(side) }
    expect at(:clinic, "start", "--as clinic --limit 60") == CommandResult {
      stdout: "Send message 1 to the district:\n\n4G2F4 ABQ03 EQNBP NAG00 3SZFM\n\n"
        + "When the district answers, type its code in with `foldertext reply`.\n",
    }

    expect_refused(at(:district, "reply", "4G2F4 ABQ03 EQMBP NAG00 3SZFM"), "group 3")
    answer = "Y72AH 9EPGT WC70A NE8Y3 50000 8BGFB"
    typed = "4g2f4-abqo3-eqnbp\nnagoo 3szfm\n"
    expect run_command("--state district.state reply district", input: typed) == CommandResult {
      stdout: "Send message 2 to the clinic:\n\n{answer}\n\n"
        + "When the clinic answers, type its code in with `foldertext reply`.\n",
    }

    expect_refused(at(:district, "reply", answer), "that code is from the district")
    expect_refused(run_command("--state district.state show clinic"), "is about the folder")

    stopped = "Stopped: the district canceled the exchange.\n\n"
    advice = "This exchange has no result, so don't use any list that it gave.\n"
      + "When both folders are ready, begin again with `foldertext start`.\n"
    expect cancel_at(:district) == CommandResult {
      exit_code: 3,
      stdout: "{stopped}Send this to the clinic, so that they know:\n\nK3H58 WCK6B\n\n{advice}",
    }

    expect at(:clinic, "reply", "K3H58 WCK6B")
      == CommandResult { exit_code: 3, stdout: "{stopped}{advice}" }

    inside = run_command("--state clinic/kept start clinic --as clinic")
    expect_state_in_folder(inside)
    expect inside.stdout == "" and read_file_bytes("clinic/kept") is none
  })
}

pub fn save(file: Str, side: Side = :district) -> CommandResult {
  at(side, "show", "--save {file}")
}

fn expect_no_list(printed: CommandResult) {
  expect_refused(printed, "there's no courier's list here")
}

fn not_saved(file: Str, why: Str) -> CommandResult {
  CommandResult {
    exit_code: 2,
    stderr: "foldertext: the list can't be saved to \"{file}\": {why}.\n",
  }
}

test "the district saves the courier's list, once it has a result" with scenarios {
  with_empty_disk(() => {
    for path in ["intake", "referral", "guides/malaria care", "stock"] {
      write_file("district/{path}", "2027\n")
    }

    for path in ["intake", "rota"] { write_file("clinic/{path}", "2026\n") }
    write_file("clinic/referral", "2027\n")

    first = "4G384 BBQ03 4NXAX NAMT8 V0000 DDJ6E"
    second = "ZF0VH SN92R TWC70 ANE8Y 35000 PCTVT"
    third = "DWHRA TWC70 ANE8Y 35000 W2CK3"
    expect code_in(at(:district, "reply", first)) == second
    expect_no_list(save("courier.txt"))
    expect read_file("courier.txt") is none

    list = at(:district, "reply", third).stdout
    expect list == """
      The folders differ, with 1 file alike at both ends.

      For the courier, missing at the clinic (2 files):
        guides/malaria care
        stock

      For the courier, different at the clinic (1 file):
        intake

      Only at the clinic: 1 file, named in the clinic's list.

      """
    expect save("nowhere/courier.txt") == not_saved("nowhere/courier.txt", "no such file or folder")
    expect save("courier.txt")
      == CommandResult { stdout: "{list}\nSaved 3 paths to courier.txt.\n" }

    expect clinic_starts() == first
    expect_no_list(save("courier.txt", :clinic))
    expect code_in(at(:clinic, "reply", second)) == third
    expect_no_list(save("courier.txt", :clinic))
    expect read_file("courier.txt") == "guides/malaria care\nintake\nstock\n"
  })
}

const old_list = "an earlier list, which is longer than the new one\n"
const new_list = "forms/intake\nguides/malaria\n"

fn with_result(scene: fn()) {
  with_folders(() => {
    write_file("list", old_list)
    _ = whole_exchange()
    scene()
  })
}

test "a list replaces the whole file, even with one path or none" with scenarios {
  with_result(() => {
    expect save("list").exit_code == 0 and read_file("list") == new_list

    write_file("clinic/forms/intake", "2027")
    _ = whole_exchange()
    expect save("list").stdout.ends_with(".\n\nSaved 1 path to list.\n")
    expect read_file("list") == "guides/malaria\n"

    both_skip(each("guides", "guides notes"))
    _ = whole_exchange()
    expect save("list").stdout == at(:district, "show").stdout + "\nSaved 0 paths to list.\n"
    expect read_file("list") == ""
  })
}

test "a list's file is from the working folder, and is named like a listed path" with scenarios {
  with_result(() => {
    write_file("desk/memo", "")
    saved = run_command(`PWD=/here/desk --state ../district.state show ../district --save './a\b'`)
    expect saved.stdout.ends_with("Saved 2 paths to ./a\\\\b.\n")
    expect read_file(`desk/a\b`) == new_list
  })
}

test "a saved list has just the paths that are printed for the courier" (tree: Tree)
    with scenarios {
  with_empty_disk(() => {
    for side in Side.all { _ = plant(tree, side) }
    write_file("list", old_list)
    _ = whole_exchange()
    shown = at(:district, "show").stdout
    lines = shown.split_text("\n\n")
      .filter(paragraph => paragraph.starts_with("For the courier"))
      .flat_map(paragraph => paragraph.lines())
    places =
      Place.all.filter(place => lines.has("  {place.printed}")).sorted_by(place => place.path)

    saved = save("list")
    if places.has(:awkward) {
      expect saved.exit_code == 1 and saved.stdout == ""
      expect saved.stderr.contains(Place.awkward.printed) and read_file("list") == old_list
    } else {
      expect saved.exit_code == 0 and saved.stdout.starts_with("{shown}\nSaved {places.size} path")
      expect read_file("list") == places.map(place => "{place.path}\n").join("")
    }
  })
}

// Gives the district a reason to stop or to refuse, and returns the `show` that would.
fn troubled_show() -> Text {
  var folder = "district"
  match each(0..6) {
    0 => write_file("district/added", "")
    1 => deny_only(["district/guides/malaria"])
    2 => { _ = at(:district, "reply", code_in(cancel_at(:clinic))) }
    3 => remove_file("district.state")
    4 => write_file("district.state", "damaged")
    else => folder = "clinic"
  }

  "--state district.state show {folder}"
}

test "a FILE that's a folder is refused before all else, and nothing changes" with scenarios {
  with_result(() => {
    make_link("clinic", "to_folder")
    shows = [
      troubled_show(),
      "--state clinic.state show clinic",
      "--state district/state show district",
      "show district",
    ]

    before = read_file_bytes("district.state")
    for show in shows {
      for file in [".", "clinic", "district/forms/", "to_folder"] {
        expect run_command("{show} --save {file}") == not_saved(file, "it's a folder")
      }
    }

    expect read_file_bytes("district.state") == before
    expect run_command("--state trial start home --as clinic").stdout.contains("no such file")
  })
}

test "a stop or another refusal comes before a save, and is as without one" with scenarios {
  with_result(() => {
    show = troubled_show()
    printed = run_command("{show} --save {each("list", "nowhere/list", "district/list")}")
    expect printed.exit_code != 0 and printed == run_command(show)
    expect read_file("list") == old_list
  })
}

test "a list isn't saved in the folder, or over the exchange" with scenarios {
  with_result(() => {
    both_skip("*.tmp")
    _ = whole_exchange()
    shown = at(:district, "show")
    make_link("district/list", "to_file")
    make_link("district", "to_folder")
    make_link("district.state", "to_state")
    for file in [
      "district/list", "district/forms/intake", "district/a.tmp", "to_file", "to_folder/list",
    ] {
      expect save(file) == not_saved(file, "it's inside the folder that's compared")
    }

    for file in ["district.state", "clinic/../district.state", "to_state"] {
      expect save(file) == not_saved(file, "that file keeps the exchange")
    }

    expect at(:district, "show") == shown and read_file("district/a.tmp") is none
  })
}

test "whatever fails, the list's file is the old one or the new one" with scenarios {
  with_result(() => {
    printed = simulate(() => save("list"))
    expect read_file("list") == new_list or read_file("list") == old_list
    if printed.exit_code == 0 { expect read_file("list") == new_list }
    if printed.exit_code is 1 | 3 { expect read_file("list") == old_list }
  })
}

test "a save and another command at once act as if one ran after the other" with scenarios {
  with_result(() => {
    show = "--state district.state show district --save {each("list", "new")}"
    check_concurrent(show, each(show, "--state district.state cancel"))
  })
}

fn keeps_an_exchange(file: Str) -> CommandResult {
  not_saved(file, "it's another exchange's state file")
}

test "one clinic's list isn't saved over another's exchange" with scenarios {
  with_two_clinics(() => {
    for state in ["for-a", "for-b"] { _ = under(state, "start", "--as district") }
    expect under("for-b", "show", "--save a") == not_saved("a", "it's a folder")
    list = under("for-b", "reply", "8FAWH 9EPGZ 13N6K JB3KN JC000 VDXAF")
    expect under("for-b", "show", "--save for-a") == keeps_an_exchange("for-a")
    expect under("for-b", "show") == list
    expect under("./for-a", "reply", "D226H 9EP34 QYE02 3E2Z4 TR000 BM5D6").stdout
      .starts_with("The folders match (2 files).")
  })
}

test "whatever a state file holds, and however it's named, no list replaces it" (steps: Steps)
    with scenarios {
  set_time_limit(120s)
  with_result(() => {
    shown = at(:district, "show")
    with_list = state_of(:district)
    for side in Side.all { remove_file("{side.name}.state") }
    var staff = Staff {}
    for step in steps { staff.take_step(step) }
    states = Side.all
      .filter_map(side => read_file_bytes("{side.name}.state"))
      .filter(state => not state.is_empty())

    write_file("district/forms/referral", "same")
    write_file("district.state", with_list)
    make_link("kept/other", "to_file")
    make_link("kept", "to_folder")
    for state in states + [state_without_history(:clinic)] {
      write_file("kept/other", state)
      for file in ["kept/other", "to_file", "to_folder/other"] {
        expect save(file) == keeps_an_exchange(file) and read_file_bytes("kept/other") == state
      }
    }

    expect at(:district, "show") == shown
  })
}

test "a list replaces what doesn't open as a state file, even an empty list" with scenarios {
  with_result(() => {
    state = state_of(:clinic)
    write_file("list", state[..each(0, 1, state.size - 1)])
    expect save("list").exit_code == 0 and read_file("list") == new_list
  })
}

test "whatever fails, a new list's file is whole or isn't there" with scenarios {
  with_result(() => {
    printed = simulate(() => save("new"))
    expect read_file("new") == new_list or (read_file("new") is none and printed.exit_code != 0)
  })
}

test "whatever fails, no list replaces a state file" with scenarios {
  with_result(() => {
    kept = read_file_bytes("clinic.state")
    printed = simulate(() => save("clinic.state"))
    expect printed.exit_code != 0 and read_file_bytes("clinic.state") == kept
  })
}

test "no list replaces a state file that another run is making" with scenarios {
  with_result(
    () => check_concurrent(
      "--state district.state show district --save other",
      "--state other start district --as district",
    )
  )
}
