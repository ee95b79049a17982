// `show --save`: what's saved, what's refused, and what a failure leaves.
import server/scenarios {
  CommandResult, check_concurrent, read_file, read_file_bytes, remove_file, run_command, write_file,
}
import /src/main {
  at, both_skip, cancel_at, clinic_starts, code_in, deny_only, expect_refused, make_link, state_of,
  whole_exchange, with_empty_disk, with_folders,
}
import /src/message { Side }
import ./clinics { under, with_two_clinics }
import ./earlier_builds { state_without_history }
import ./staff { Staff, Steps }
import ./trees { Place, Tree, plant }

pub fn save(file: Str, side: Side = :district) -> CommandResult {
  at(side, "show", "--save {file}")
}

fn expect_no_list(printed: CommandResult) {
  expect_refused(printed, "there's no courier's list here")
}

fn not_saved(file: Str, why: Str) -> CommandResult {
  CommandResult {
    exit_code: 2,
    stderr: "foldertext: the list can't be saved to \"{file}\": {why}.\n",
  }
}

fn keeps_an_exchange(file: Str) -> CommandResult {
  not_saved(file, "it's another exchange's state file")
}

const old_list = "an earlier list, which is longer than the new one\n"
const new_list = "forms/intake\nguides/malaria\n"

fn with_result(scene: fn()) {
  with_folders(() => {
    write_file("list", old_list)
    _ = whole_exchange()
    scene()
  })
}

test "the district saves the courier's list, once it has a result" with scenarios {
  with_empty_disk(() => {
    for path in ["intake", "referral", "guides/malaria care", "stock"] {
      write_file("district/{path}", "2027\n")
    }

    for path in ["intake", "rota"] { write_file("clinic/{path}", "2026\n") }
    write_file("clinic/referral", "2027\n")

    first = "4G384 BBQ03 4NXAX NAMT8 V0000 DDJ6E"
    second = "ZF0VH SN92R TWC70 ANE8Y 35000 PCTVT"
    third = "DWHRA TWC70 ANE8Y 35000 W2CK3"
    expect code_in(at(:district, "reply", first)) == second
    expect_no_list(save("courier.txt"))
    expect read_file("courier.txt") is none

    list = at(:district, "reply", third).stdout
    expect list == """
      The folders differ, with 1 file alike at both ends.

      For the courier, missing at the clinic (2 files):
        guides/malaria care
        stock

      For the courier, different at the clinic (1 file):
        intake

      Only at the clinic: 1 file, named in the clinic's list.

      """
    expect save("nowhere/courier.txt") == not_saved("nowhere/courier.txt", "no such file or folder")
    expect save("courier.txt")
      == CommandResult { stdout: "{list}\nSaved 3 paths to courier.txt.\n" }

    expect clinic_starts() == first
    expect_no_list(save("courier.txt", :clinic))
    expect code_in(at(:clinic, "reply", second)) == third
    expect_no_list(save("courier.txt", :clinic))
    expect read_file("courier.txt") == "guides/malaria care\nintake\nstock\n"
  })
}

test "a list replaces the whole file, even with one path or none" with scenarios {
  with_result(() => {
    expect save("list").exit_code == 0 and read_file("list") == new_list

    write_file("clinic/forms/intake", "2027")
    _ = whole_exchange()
    expect save("list").stdout.ends_with(".\n\nSaved 1 path to list.\n")
    expect read_file("list") == "guides/malaria\n"

    both_skip(each("guides", "guides notes"))
    _ = whole_exchange()
    expect save("list").stdout == at(:district, "show").stdout + "\nSaved 0 paths to list.\n"
    expect read_file("list") == ""
  })
}

test "a list's file is from the working folder, and is named like a listed path" with scenarios {
  with_result(() => {
    write_file("desk/memo", "")
    saved = run_command(`PWD=/here/desk --state ../district.state show ../district --save './a\b'`)
    expect saved.stdout.ends_with("Saved 2 paths to ./a\\\\b.\n")
    expect read_file(`desk/a\b`) == new_list
  })
}

test "a saved list has just the paths that are printed for the courier" (tree: Tree)
    with scenarios {
  with_empty_disk(() => {
    for side in Side.all { _ = plant(tree, side) }
    write_file("list", old_list)
    _ = whole_exchange()
    shown = at(:district, "show").stdout
    lines = shown.split_text("\n\n")
      .filter(paragraph => paragraph.starts_with("For the courier"))
      .flat_map(paragraph => paragraph.lines())
    places =
      Place.all.filter(place => lines.has("  {place.printed}")).sorted_by(place => place.path)

    saved = save("list")
    if places.has(:awkward) {
      expect saved.exit_code == 1 and saved.stdout == ""
      expect saved.stderr.contains(Place.awkward.printed) and read_file("list") == old_list
    } else {
      expect saved.exit_code == 0 and saved.stdout.starts_with("{shown}\nSaved {places.size} path")
      expect read_file("list") == places.map(place => "{place.path}\n").join("")
    }
  })
}

test "a list replaces what doesn't open as a state file, even an empty list" with scenarios {
  with_result(() => {
    state = state_of(:clinic)
    write_file("list", state[..each(0, 1, state.size - 1)])
    expect save("list").exit_code == 0 and read_file("list") == new_list
  })
}

// Gives the district a reason to stop or to refuse, and returns the `show` that would.
fn troubled_show() -> Text {
  var folder = "district"
  match each(0..6) {
    0 => write_file("district/added", "")
    1 => deny_only(["district/guides/malaria"])
    2 => { _ = at(:district, "reply", code_in(cancel_at(:clinic))) }
    3 => remove_file("district.state")
    4 => write_file("district.state", "damaged")
    else => folder = "clinic"
  }

  "--state district.state show {folder}"
}

test "a FILE that's a folder is refused before all else, and nothing changes" with scenarios {
  with_result(() => {
    make_link("clinic", "to_folder")
    shows = [
      troubled_show(),
      "--state clinic.state show clinic",
      "--state district/state show district",
      "show district",
    ]

    before = read_file_bytes("district.state")
    for show in shows {
      for file in [".", "clinic", "district/forms/", "to_folder"] {
        expect run_command("{show} --save {file}") == not_saved(file, "it's a folder")
      }
    }

    expect read_file_bytes("district.state") == before
    expect run_command("--state trial start home --as clinic").stdout.contains("no such file")
  })
}

test "a stop or another refusal comes before a save, and is as without one" with scenarios {
  with_result(() => {
    show = troubled_show()
    printed = run_command("{show} --save {each("list", "nowhere/list", "district/list")}")
    expect printed.exit_code != 0 and printed == run_command(show)
    expect read_file("list") == old_list
  })
}

test "a list isn't saved in the folder, or over the exchange" with scenarios {
  with_result(() => {
    both_skip("*.tmp")
    _ = whole_exchange()
    shown = at(:district, "show")
    make_link("district/list", "to_file")
    make_link("district", "to_folder")
    make_link("district.state", "to_state")
    for file in [
      "district/list", "district/forms/intake", "district/a.tmp", "to_file", "to_folder/list",
    ] {
      expect save(file) == not_saved(file, "it's inside the folder that's compared")
    }

    for file in ["district.state", "clinic/../district.state", "to_state"] {
      expect save(file) == not_saved(file, "that file keeps the exchange")
    }

    expect at(:district, "show") == shown and read_file("district/a.tmp") is none
  })
}

test "one clinic's list isn't saved over another's exchange" with scenarios {
  with_two_clinics(() => {
    for state in ["for-a", "for-b"] { _ = under(state, "start", "--as district") }
    expect under("for-b", "show", "--save a") == not_saved("a", "it's a folder")
    list = under("for-b", "reply", "8FAWH 9EPGZ 13N6K JB3KN JC000 VDXAF")
    expect under("for-b", "show", "--save for-a") == keeps_an_exchange("for-a")
    expect under("for-b", "show") == list
    expect under("./for-a", "reply", "D226H 9EP34 QYE02 3E2Z4 TR000 BM5D6").stdout
      .starts_with("The folders match (2 files).")
  })
}

test "whatever a state file holds, and however it's named, no list replaces it" (steps: Steps)
    with scenarios {
  set_time_limit(120s)
  with_result(() => {
    shown = at(:district, "show")
    with_list = state_of(:district)
    for side in Side.all { remove_file("{side.name}.state") }
    var staff = Staff {}
    for step in steps { staff.take_step(step) }
    states = Side.all
      .filter_map(side => read_file_bytes("{side.name}.state"))
      .filter(state => not state.is_empty())

    write_file("district/forms/referral", "same")
    write_file("district.state", with_list)
    make_link("kept/other", "to_file")
    make_link("kept", "to_folder")
    for state in states + [state_without_history(:clinic)] {
      write_file("kept/other", state)
      for file in ["kept/other", "to_file", "to_folder/other"] {
        expect save(file) == keeps_an_exchange(file) and read_file_bytes("kept/other") == state
      }
    }

    expect at(:district, "show") == shown
  })
}

test "whatever fails, the list's file is the old one or the new one" with scenarios {
  with_result(() => {
    printed = simulate(() => save("list"))
    expect read_file("list") == new_list or read_file("list") == old_list
    if printed.exit_code == 0 { expect read_file("list") == new_list }
    if printed.exit_code is 1 | 3 { expect read_file("list") == old_list }
  })
}

test "whatever fails, a new list's file is whole or isn't there" with scenarios {
  with_result(() => {
    printed = simulate(() => save("new"))
    expect read_file("new") == new_list or (read_file("new") is none and printed.exit_code != 0)
  })
}

test "whatever fails, no list replaces a state file" with scenarios {
  with_result(() => {
    kept = read_file_bytes("clinic.state")
    printed = simulate(() => save("clinic.state"))
    expect printed.exit_code != 0 and read_file_bytes("clinic.state") == kept
  })
}

test "a save and another command at once act as if one ran after the other" with scenarios {
  with_result(() => {
    show = "--state district.state show district --save {each("list", "new")}"
    check_concurrent(show, each(show, "--state district.state cancel"))
  })
}

test "no list replaces a state file that another run is making" with scenarios {
  with_result(
    () => check_concurrent(
      "--state district.state show district --save other",
      "--state other start district --as district",
    )
  )
}
