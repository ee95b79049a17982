// Typing a code in: slips, spacing and options.
import server/scenarios { read_file_bytes, run_command }
import /src/main { at, clinic_starts, code_in, with_folders }

test "a mistyped code changes nothing, and can be typed again" with scenarios {
  with_folders(() => {
    answer = code_in(at(:district, "reply", clinic_starts()))
    before = read_file_bytes("clinic.state")
    refused = at(:clinic, "reply", "{if answer[0] == '7' { 8 } else { 7 }}{answer[1..]}")
    expect refused.exit_code == 1 and refused.stdout == ""
    expect refused.stderr.starts_with("foldertext: that code is mistyped")
    expect refused.stderr.contains("Check group 1 against the message")
    expect read_file_bytes("clinic.state") == before

    typed = answer.lower_ascii().replace(" ", "\n")
    expect run_command("--state clinic.state reply clinic", input: typed).stdout.contains("differ")
  })
}

test "a hyphen anywhere in a code is ignored, and one in place of a character is a slip"
    with scenarios {
  with_folders(() => {
    printed = "4G384 ABQ03 EQNBP NAG00 6E9ES"
    place = each(0..printed.size)
    expect at(:district, "reply", "{printed[..place]}-{printed[place..]}").exit_code == 0
    replaced = at(:district, "reply", "{printed[..place]}-{printed[place + 1..]}")
    expect replaced.stderr.contains("that code is mistyped") == (printed[place] != ' ')
  })
}

test "an option isn't taken for part of the code" with scenarios {
  with_folders(() => {
    opening = clinic_starts()
    expect at(:district, "reply", "--limit 70 {opening}").exit_code == 2
    expect run_command("reply district {opening} --state elsewhere").exit_code == 0
    expect read_file_bytes("elsewhere") is not none
  })
}

test "a refusal says what kind of slip it was, and where if it can" with scenarios {
  with_folders(() => {
    (typed, mistake, place) = each(
      ("4G384 ABQ03 EQNBP NAGU0 6E9ES", "a character that's in no code", "group 4"),
      ("4G384 ABQ3 EQNBP NAG00 6E9ES", "too few or too many", "group 2"),
      ("4G384 ABQ03 NAG00 6E9ES", "a group is missing", "it"),
    )

    refused = at(:district, "reply", typed)
    expect refused.exit_code == 1 and refused.stderr.contains(mistake)
    expect refused.stderr.contains("Check {place} against the message")
  })
}
