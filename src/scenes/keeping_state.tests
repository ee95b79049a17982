// Where the state file may go, and what it holds after a failure or two runs at once.
import server/scenarios {
  check_all_or_nothing, check_concurrent, read_file, read_file_bytes, run_command, write_file,
}
import /src/main {
  at, cancel_at, clinic_starts, code_in, expect_state_in_folder, state_of, with_folders,
}

test "the exchange is kept under HOME, never in the folder or over another file" with scenarios {
  with_folders(() => {
    expect run_command("start clinic --as clinic").stdout == run_command("show clinic").stdout
    expect read_file_bytes("home/.local/state/foldertext/exchange") is not none
    expect run_command("start home --as clinic").exit_code == 2

    expect run_command("--state clinic/state start clinic --as clinic").exit_code == 2
    expect read_file_bytes("clinic/state") is none

    refused = run_command("--state clinic/notes start district --as district")
    expect refused.exit_code == 2 and refused.stderr.contains(`"clinic/notes" is damaged`)
    expect read_file("clinic/notes") == "local"
  })
}

test "a missing folder isn't made, to keep the exchange in" with scenarios {
  with_folders(() => {
    expect_state_in_folder(run_command("start {each("home", "home/.local")} --as clinic"))
    expect run_command("--state trial start home --as clinic").stdout.contains("no such file")
  })
}

test "no command writes a state file that has been moved into its folder" with scenarios {
  with_folders(() => {
    answer = code_in(at(:district, "reply", clinic_starts()))
    saved = state_of(:clinic)
    write_file("clinic/forms/state", saved)
    command = each(
      "reply clinic {answer}",
      "show clinic",
      "start clinic --as clinic",
      "cancel",
      "skip clinic state",
    )
    expect_state_in_folder(run_command("--state clinic/forms/state {command}"))
    expect read_file_bytes("clinic/forms/state") == saved
  })
}

test "an exchange keeps its folder, though another is named as it stops or after" with scenarios {
  with_folders(() => {
    _ = at(:district, "reply", clinic_starts())
    stop = code_in(cancel_at(:district))
    if each(true, false) { _ = cancel_at(:clinic) }
    _ = run_command("--state clinic.state {each("show district", "reply clnic {stop}")}")
    write_file("clinic/forms/state", state_of(:clinic))
    expect_state_in_folder(run_command("--state clinic/forms/state cancel"))
  })
}

test "answering a first code doesn't make a state file in the folder" with scenarios {
  with_folders(() => {
    expect_state_in_folder(run_command("--state district/state reply district {clinic_starts()}"))
    expect_state_in_folder(run_command("--state district/state show district"))
    expect read_file_bytes("district/state") is none
  })
}

// A failing disk may make the folder unreadable, so there are three states that this can leave.
test "whatever fails, a code is taken, can be typed again or stops the exchange" with scenarios {
  with_folders(() => {
    _ = run_command("--state trial start clinic --as clinic")
    answer = code_in(at(:district, "reply", clinic_starts()))
    before = at(:clinic, "show")
    after = run_command("--state trial reply clinic {answer}")
    printed = simulate(() => at(:clinic, "reply", answer))
    now = at(:clinic, "show")
    expect now == before
      or now == after
      or now.stdout.starts_with("Stopped: the clinic's folder can't be fully read.")

    // A code that was shown is the one that was saved.
    if printed.exit_code is 0 | 3 { expect code_in(printed) == code_in(now) }
  })
}

test "whatever fails, the state file is the old one or the new one" with scenarios {
  with_folders(() => {
    _ = clinic_starts()
    check_all_or_nothing("--state clinic.state cancel")
  })
}

test "two commands at once act as if one ran after the other" with scenarios {
  with_folders(() => {
    reply = "--state clinic.state reply clinic {code_in(at(:district, "reply", clinic_starts()))}"
    check_concurrent(reply, each(reply, "--state clinic.state cancel"))
  })
}
