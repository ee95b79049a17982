// Whatever came before, the two ends can begin a new exchange and finish it.
import server/scenarios { remove_file }
import /src/main { at, cancel_at, clinic_starts, code_in, expect_earlier, with_folders }
import /src/message { Side }
import ./staff { Staff, Step, Steps }

test "canceling tells the other side, and makes way for a new exchange" with scenarios {
  with_folders(() => {
    _ = at(:district, "reply", clinic_starts())
    expect at(:district, "start", "--as district").stderr.contains("already under way")
    told = at(:clinic, "reply", code_in(cancel_at(:district)))
    expect told.stdout.starts_with("Stopped: the district canceled the exchange.")
    expect at(:district, "start", "--as district").exit_code == 0
  })
}

test "the refusal's steps get an end that lost its exchange going again" with scenarios {
  with_folders(() => {
    lost = each(Side.all)
    var staff = Staff {}
    staff.compare(lost)
    remove_file("{lost.name}.state")
    again = code_in(at(lost, "start", "--as {lost.name}"))
    refused = at(lost.other(), "reply", again)
    expect_earlier(refused)
    expect refused.stderr.contains("use `foldertext cancel` at both ends")
    expect refused.stderr.contains("`foldertext start FOLDER --as {lost.other().name}` here")

    // Each of these cancels at both ends, and starts at the one that's named.
    staff.compare(lost.other())
    staff.compare(lost)
  })
}

test "whatever came before, an exchange works and old codes don't" (steps: Steps, opener: Side)
    with scenarios {
  with_folders(() => {
    var staff = Staff {}
    for step in steps { staff.take_step(step) }
    staff.compare(opener)
    for side in Side.all {
      for sms in copy staff.desks[Int(side)].outdated { _ = staff.type_in(side, sms) }
    }
  })
}

test "two ends that both lost their exchange can have the same one again" with scenarios {
  with_folders(() => {
    var staff = Staff {}
    staff.compare(:district)
    for side in Side.all { staff.take_step(:lose_state(side)) }
    for step in [Step.start(:clinic, 160), :cancel(:clinic), :type_in(:clinic, 0)] {
      staff.take_step(step)
    }

    staff.compare(:district)
  })
}

test "an end that lost its exchange, and then took the wrong role, gets going" with scenarios {
  with_folders(() => {
    var staff = Staff {}
    for _ in 0..2 { staff.compare(:clinic) }
    for step in [Step.lose_state(:clinic), :start_in_wrong_role(:clinic)] { staff.take_step(step) }
    staff.compare(:district)
  })
}
