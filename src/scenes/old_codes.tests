// Old codes, and a message 1 that's put off and may later become one.
import server/scenarios { CommandResult, check_concurrent, read_file_bytes, write_file }
import /src/main {
  at, cancel_at, clinic_starts, code_in, deny_only, expect_earlier, with_empty_disk, with_folders,
  write_two_forms,
}
import /src/message { Side }
import ./staff { Staff }

test "an old first code costs neither the list nor a new exchange" with scenarios {
  with_empty_disk(() => {
    write_two_forms(:district)
    (first, second) = ("4G384 ABQ03 EQNBP NAG00 6E9ES", "4G584 ABQ03 EQHRP MT800 1BVA1")
    first_end = "AKKBA TWC70 ANE8Y 35000 W28G1"
    expect code_in(at(:district, "reply", first)) == "WTQ5H 9EPGT WC70A NE8Y3 50000 8Q8WS"
    expect at(:district, "reply", first_end).stdout.ends_with("(1 file):\n  intake\n")
    expect code_in(at(:district, "reply", second)) == "S32EH 9EQ1C AMASF 9AAJK 1C000 DKWVJ"
    list = at(:district, "reply", "8R6MB CAMAS F9AAJ K1C00 FYPC1")
    expect list == CommandResult {
      stdout: """
        The folders differ, with 1 file alike at both ends.

        For the courier, different at the clinic (1 file):
          referral

        """,
    }

    before = read_file_bytes("district.state")
    expect_earlier(at(:district, "reply", first))
    expect at(:district, "reply", first_end).exit_code == 1
    expect read_file_bytes("district.state") == before
    expect at(:district, "show") == list

    waiting = at(:district, "start", "--as district")
    expect code_in(waiting) == "N0007 13EG8 MQE06 XFAQD 9MG00 2ZXSX"
    expect_earlier(at(:district, "reply", second))
    expect at(:district, "show") == waiting
  })
}

test "a first code is refused however its exchange ended" with scenarios {
  with_folders(() => {
    old_opening = clinic_starts()
    ending = each("concluded", "canceled here", "canceled there", "changed", "unreadable")
    if ending == "unreadable" { deny_only(["district"]) }

    answer = code_in(at(:district, "reply", old_opening))
    deny_only([])
    if ending == "changed" { write_file("district/added", "") }
    _ = match ending {
      "canceled here" => at(:clinic, "reply", code_in(cancel_at(:district)))
      "canceled there" => at(:district, "reply", code_in(cancel_at(:clinic)))
      "changed" => at(:clinic, "reply", code_in(at(:district, "show")))
      "unreadable" => at(:clinic, "reply", answer)
      else => at(:district, "reply", code_in(at(:clinic, "reply", answer)))
    }

    under_way = at(:district, "reply", clinic_starts())
    expect under_way.stdout.starts_with("Send message 2")
    expect_earlier(at(:district, "reply", old_opening))
    expect at(:district, "show") == under_way
  })
}

test "a first code that this end sent in the wrong role doesn't cost it the list" with scenarios {
  with_folders(() => {
    own = code_in(at(:district, "start", "--as clinic"))
    var staff = Staff {}
    staff.compare(:district)
    list = at(:district, "show")
    expect_earlier(at(:district, "reply", own))
    expect at(:district, "show") == list
    staff.compare(:clinic)
  })
}

test "a first code that was refused for its role doesn't cost a later list" with scenarios {
  with_folders(() => {
    _ = at(:district, "start", "--as clinic")
    refused = clinic_starts()
    expect at(:district, "reply", refused).stderr
      .contains("from the clinic, and this is the clinic")
    var staff = Staff {}
    staff.compare(:district)
    list = at(:district, "show")
    expect_earlier(at(:district, "reply", refused))
    expect at(:district, "show") == list
  })
}

test "a first code that was refused for its role is answered once that's put right" with scenarios {
  with_folders(() => {
    _ = at(:district, "start", "--as clinic")
    opening = clinic_starts()
    expect at(:district, "reply", opening).exit_code == 1
    _ = cancel_at(:district)
    _ = at(:district, "start", "--as district")
    expect at(:district, "reply", opening).stdout.starts_with("Send message 2")
  })
}

test "a first code that came too soon is answered once the exchange has ended" with scenarios {
  with_folders(() => {
    last = code_in(at(:clinic, "reply", code_in(at(:district, "reply", clinic_starts()))))
    next = clinic_starts()
    expect at(:district, "reply", next).stderr.contains("already under way")
    _ = if each(true, false) { at(:district, "reply", last) } else { cancel_at(:district) }
    answer = at(:district, "reply", next)
    expect answer.stdout.starts_with("Send message 2") and at(:district, "reply", next) == answer
  })
}

test "a first code that came too soon doesn't cost a later exchange's list" with scenarios {
  with_folders(() => {
    _ = at(:district, "reply", clinic_starts())
    _ = cancel_at(:clinic)
    early = clinic_starts()
    expect at(:district, "reply", early).stderr.contains("already under way")
    var staff = Staff {}
    staff.compare(each(Side.all))
    list = at(:district, "show")
    expect_earlier(at(:district, "reply", early))
    expect at(:district, "show") == list
  })
}

test "a first code that overtakes the stop before it is answered after that stop" with scenarios {
  with_folders(() => {
    _ = at(:district, "reply", clinic_starts())
    stop = code_in(cancel_at(:district))
    next = code_in(at(:district, "start", "--as district"))
    expect at(:clinic, "reply", next).stderr.contains("both sides have started")
    expect at(:clinic, "reply", stop).exit_code == 3
    expect at(:clinic, "reply", next).stdout.starts_with("Send message 2")
  })
}

test "a first code that's put off doesn't undo a command that runs with it" with scenarios {
  with_folders(() => {
    _ = clinic_starts()
    dropped = code_in(at(:district, "start", "--as district"))
    check_concurrent("--state clinic.state reply clinic {dropped}", "--state clinic.state cancel")
  })
}

test "an end with no exchange yet remembers a first code that it refused" with scenarios {
  with_folders(() => {
    var staff = Staff {}
    staff.skip(:clinic, :notes)
    opening = clinic_starts()
    refused = at(:district, "reply", opening)
    expect refused.exit_code == 1 and refused.stdout == ""
    expect refused.stderr.starts_with("foldertext: the two ends don't leave out the same things")
    expect refused.stderr.contains("At this end:\n\nNothing is left out.\n\n")
    for printed in [at(:district, "show"), cancel_at(:district)] {
      expect printed.exit_code == 1 and printed.stderr.contains("no exchange has begun")
    }

    staff.skip(:district, :notes)
    staff.compare(each(Side.all))
    list = at(:district, "show")
    expect_earlier(at(:district, "reply", opening))
    expect at(:district, "show") == list
  })
}
