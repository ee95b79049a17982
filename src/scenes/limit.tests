// The limit on a code's length, and which end gives way when both start.
import server/scenarios { CommandResult, write_file }
import /src/main {
  at, clinic_starts, code_in, expect_earlier, whole_exchange, with_empty_disk, with_folders,
  write_two_forms,
}
import /src/message { Side }

test "a lower limit holds for both sides" with scenarios {
  with_folders(() => {
    for n in 0..40 { write_file("district/form {n}", "") }
    for n in 20..60 { write_file("clinic/form {n}", "") }
    var printed = whole_exchange("--limit 60")
    last = printed.pop() else panic("it has begun")
    for sent in printed { expect code_in(sent).size <= 60 }
    expect last.stdout.starts_with("The folders differ, with 21 files alike")
    expect at(:clinic, "start", "--as clinic --limit {each(59, 161)}").exit_code == 2
  })
}

test "if both start, the district's lower limit isn't dropped" with scenarios {
  with_empty_disk(() => {
    for side in Side.all { write_two_forms(side) }
    (lower, higher) = ("N0007 13D38 MQE06 XFAQD 9MG00 V582R", "4G384 ABQ03 EQNBP NAG00 6E9ES")
    expect code_in(at(:district, "start", "--as district --limit 70")) == lower
    expect clinic_starts() == higher
    expect at(:district, "reply", higher) == CommandResult {
      exit_code: 1,
      stderr: "foldertext: both sides have started, and the district's code goes first. Send it to"
        + " the clinic, and wait for the answer. `foldertext show` prints it again.\n",
    }

    answer = code_in(at(:clinic, "reply", lower))
    expect answer == "BBKFH 9EPGT WC70A NE8Y3 50000 GRTNZ"
    list = at(:district, "reply", answer)
    expect list.exit_code == 0 and list.stdout.contains("at the clinic (1 file):\n  intake\n")
    expect code_in(list) == "ZJ48A TWC70 ANE8Y 35000 PHY1F"
    expect_earlier(at(:district, "reply", higher))
    expect at(:district, "show") == list
  })
}

test "the code that was dropped, when both started, doesn't cost the list" with scenarios {
  with_folders(() => {
    (first, limit) = each((Side.clinic, 160), (Side.clinic, 159), (Side.district, 159))
    second = first.other()
    dropped = code_in(at(second, "start", "--as {second.name}"))
    opening = code_in(at(first, "start", "--as {first.name} --limit {limit}"))
    expect at(first, "reply", dropped).stderr
      .contains("both sides have started, and the {first.name}'s code goes first")
    list = at(first, "reply", code_in(at(second, "reply", opening)))
    expect_earlier(at(first, "reply", dropped))
    expect at(first, "show") == list
  })
}
