// A folder that changes or can't be read stops the exchange, and both sides are told.
import sim
import server/scenarios { read_file_bytes, remove_file, run_command, write_file }
import /src/main {
  at, cancel_at, clinic_starts, code_in, deny_only, during, with_empty_disk, with_folders,
  write_two_forms,
}
import /src/message { Side }
import ./staff { Staff, Steps }

test "both sides are told of a folder that changes between rounds" with scenarios {
  with_folders(() => {
    answer = code_in(at(:district, "reply", clinic_starts()))
    match each(0..3) {
      0 => write_file("clinic/forms/referral", "SAME")
      1 => write_file("clinic/added", "")
      else => remove_file("clinic/notes")
    }

    here = at(:clinic, "reply", answer)
    for told in [at(:district, "reply", code_in(here)), at(:clinic, "show"), here] {
      expect told.exit_code == 3
      expect told.stdout.starts_with("Stopped: the clinic's folder changed during the exchange.")
    }

    expect at(:district, "reply", clinic_starts()).stdout.starts_with("Send message 2")
  })
}

test "both sides are told of a file that can't be read" with scenarios {
  with_folders(() => {
    opening = clinic_starts()
    deny_only(["district/guides/malaria"])
    here = at(:district, "reply", opening)
    expect here.stdout.contains(`"guides/malaria": `)
    for told in [at(:clinic, "reply", code_in(here)), here] {
      expect told.exit_code == 3
      expect told.stdout.starts_with("Stopped: the district's folder can't be fully read.")
    }
  })
}

// Makes the change just before each of a run's file operations in turn.
fn expect_before_or_after(change: concurrent fn()) {
  before = code_in(run_command("--state before start clinic --as clinic"))
  operation = each(1..=100)
  (during, edits) = sim.pause_at_file_operation(operation, 1m, () => clinic_starts(), _ => change())
  if operation == 100 { expect edits is none }  // So no operation was left out.
  after = code_in(run_command("--state after start clinic --as clinic"))
  expect during == before or during == after
}

test "a change during a survey gives the code of the folder before it or after it" with scenarios {
  with_folders(() => expect_before_or_after(() => {
    write_file("clinic/forms/intake", "edited first")
    write_file("clinic/notes", "edited second")
  }))
}

test "a survey isn't misled by edits that keep the files' sizes" with scenarios {
  with_folders(() => expect_before_or_after(() => {
    write_file("clinic/forms/intake", "2028")
    write_file("clinic/notes", "LOCAL")
  }))
}

test "a survey doesn't lose a file that's moved to where it has already looked" with scenarios {
  with_folders(() => expect_before_or_after(() => {
    remove_file("clinic/notes")
    write_file("clinic/forms/annex", "local")
  }))
}

test "a survey doesn't leave out what's denied while it runs" with scenarios {
  path = each("clinic/forms", "clinic/notes")
  with_folders(() => expect_before_or_after(() => { deny_only([path]) }))
}

test "both sides are told of a folder that never holds still" with scenarios {
  with_folders(() => {
    opening = clinic_starts()
    here =
      during(n => write_file("district/download", "{n}"), () => at(:district, "reply", opening))
    for told in [at(:clinic, "reply", code_in(here)), here] {
      expect told.exit_code == 3
      expect told.stdout.starts_with("Stopped: the district's folder changed")
    }
  })
}

test "a disk that fails differently in each try isn't called a changing folder" with scenarios {
  with_folders(() => {
    answer = code_in(at(:district, "reply", clinic_starts()))
    printed = simulate(
      replay: "error(Disk.stat_file, 5, failed(other)), error(FileInfo.stat, 7, failed(other)), error(Disk.open, 13, failed(other))",
      () => at(:clinic, "reply", answer),
    )
    expect printed.stdout.starts_with("Stopped: the clinic's folder can't be fully read.")
  })
}

test "a stop that's typed in after a new start withdraws the earlier list" with scenarios {
  with_empty_disk(() => {
    write_two_forms(:district)
    _ = at(:district, "start", "--as district --limit 70")
    list = at(:district, "reply", "BBKFH 9EPGT WC70A NE8Y3 50000 GRTNZ")
    expect list.stdout.contains("For the courier")
    expect code_in(at(:district, "start", "--as district")) == "N000F 13EG8 MQE06 XFAQD 9MG00 2TECP"

    before = read_file_bytes("district.state")
    refused = at(:district, "reply", "0V2ZG MGNM7")
    expect refused.exit_code == 1 and refused.stdout == ""
    expect refused.stderr.ends_with(
      "nothing here has changed. If it's from an earlier exchange, don't use any list that you kept"
        + " from that one.\n"
    )
    expect read_file_bytes("district.state") == before
  })
}

test "however late a stop comes, it warns against its exchange's list" (
  since: Steps,
  from: Side,
  reason: message.StopReason,
) with scenarios {
  with_folders(() => {
    var staff = Staff {}
    staff.compare(from)
    if reason is :changed { staff.take_step(:edit_form(from)) }
    if reason is :unreadable { deny_only([from.name]) }

    stop = code_in(if reason is :canceled { cancel_at(from) } else { at(from, "show") })
    deny_only([])

    // An end in the wrong role takes the stop for its own code, and says how to put that right.
    for step in since {
      if step is not :start_in_wrong_role(_) { staff.take_step(step) }
    }

    told = at(from.other(), "reply", stop)
    expect told.exit_code is 1 | 3 and (told.stdout + told.stderr).contains("don't use any list")
  })
}
