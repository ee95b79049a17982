// The `skip` command, and exchanges that leave things out.
import bytes
import sim
import server/scenarios {
  CommandResult, check_all_or_nothing, check_concurrent, read_file_bytes, remove_file, run_command,
  write_file,
}
import /src/exchange
import /src/main {
  at, both_skip, cancel_at, clinic_starts, code_in, deny_only, during, expect_refused, make_link,
  play, state_of, whole_exchange, with_empty_disk, with_folders, write_two_forms,
}
import /src/message { Side }
import /src/patterns
import /src/state_file
import ./save { save }

test "skip prints the patterns and what they match, and keeps them" with scenarios {
  with_empty_disk(() => {
    for path in [
      "intake", "filled/amina", "filled/2026/joseph", "filled/draft.tmp", "guides/draft.tmp",
      "guides/filled", "guides/old/notes.tmp", "unfilled", "notes.TMP", ".tmp", "a.tmp.pdf",
    ] {
      write_file("clinic/{path}", "2026\n")
    }

    printed = at(:clinic, "skip", "filled/ '*.tmp' filled")
    expect at(:clinic, "skip") == printed
    expect printed == CommandResult {
      stdout: """
        Left out (2 patterns):
          *.tmp
          filled

        Matching here (5 paths):
          .tmp
          filled/
          guides/draft.tmp
          guides/filled
          guides/old/notes.tmp

        """,
    }

    expect at(:clinic, "skip", "'old/*' 'guides/*.tmp' '*/2026' 'intak?'") == CommandResult {
      stdout: """
        Left out (4 patterns):
          */2026
          guides/*.tmp
          intak?
          old/*

        Matching here (2 paths):
          filled/2026/
          guides/draft.tmp

        """,
    }
  })
}

test "a first code that's refused for its patterns is answered once they agree" with scenarios {
  with_empty_disk(() => {
    write_two_forms(:district)
    opening = "4G384 ABQ03 EQNBP NAG00 6E9ES"
    expect at(:district, "skip", "filled")
      == CommandResult { stdout: "Left out (1 pattern):\n  filled\n\nNothing here matches.\n" }

    refused = at(:district, "reply", opening)
    expect_refused(refused, "don't leave out the same things")
    expect refused.stderr.contains("\n\nLeft out (1 pattern):\n  filled\n\n")

    expect at(:district, "skip", "--none") == CommandResult { stdout: "Nothing is left out.\n" }
    expect at(:district, "reply", opening) == CommandResult {
      stdout: "Send message 2 to the clinic:\n\nWTQ5H 9EPGT WC70A NE8Y3 50000 8Q8WS\n\n"
        + "When the clinic answers, type its code in with `foldertext reply`.\n",
    }

    before = read_file_bytes("district.state")
    expect_refused(at(:district, "skip", each("filled", "--none")), "under way")
    expect at(:district, "skip") == CommandResult { stdout: "Nothing is left out.\n" }
    expect read_file_bytes("district.state") == before
  })
}

test "a look at the patterns, or a wrong one, saves nothing" with scenarios {
  with_folders(() => {
    expect at(:clinic, "skip") == CommandResult { stdout: "Nothing is left out.\n" }
    wrong = at(
      :clinic,
      "skip",
      each("a /home/forms", "a/../b", "./a", "''", "--none a", "a --none", "--non"),
    )
    expect wrong.exit_code == 2 and wrong.stdout == ""
    expect read_file_bytes("clinic.state") is none
    expect run_command("--state clinic/notes skip district").stderr.contains("is damaged")
  })
}

test "skip is refused if what it wouldn't leave out can't be listed" with scenarios {
  with_folders(() => {
    deny_only(["clinic/forms", "clinic/notes"])
    kept = at(:clinic, "skip", "forms")
    expect kept.stdout.ends_with("Matching here (1 path):\n  forms/\n")

    before = read_file_bytes("clinic.state")
    refused = run_command(
      "--state clinic.state skip {each("clinic notes", "clinic --none", "clnic", "clnic forms")}"
    )
    expect_refused(refused, "can't be fully listed")
    expect read_file_bytes("clinic.state") == before and at(:clinic, "skip") == kept
  })
}

test "whatever fails or runs with it, skip is done whole or not at all" with scenarios {
  set_time_limit(120s)
  with_folders(() => {
    skip = "--state clinic.state skip clinic notes"
    match each(0..3) {
      0 => check_all_or_nothing(skip)
      1 => check_concurrent(skip, "--state clinic.state skip clinic forms")
      else => check_concurrent(skip, "--state clinic.state start clinic --as clinic")
    }
  })
}

test "the patterns are printed before message 1, and in each result" with scenarios {
  with_folders(() => {
    for link in ["clinic/link", "clinic/link.tmp"] { make_link("nothing", link) }
    both_skip("guides '*.tmp'")
    paragraph = "Left out (2 patterns):\n  *.tmp\n  guides\n"
    [first, second, third, last] = whole_exchange() else panic("it takes three messages")
    expect first.stdout.starts_with("{paragraph}\nSend message 1 to the district:\n\n")
    expect second.stdout.starts_with("Send message 2")
    expect third.stdout.contains("weren't read (1 link):\n  link\n\n{paragraph}\nSend message 3")
    expect last.stdout == """
      The folders differ, with 1 file alike at both ends.

      For the courier, different at the clinic (1 file):
        forms/intake

      Only at the clinic: 2 files, named in the clinic's list.

      {paragraph}
      """
  })
}

test "a later skip is for the next exchange, and doesn't alter this one's result" with scenarios {
  with_folders(() => {
    (earlier, later) = each(("guides", "--none"), ("--none", "guides"), ("guides", "forms"))
    both_skip(earlier)
    [_, _, third, last] = whole_exchange() else panic("it takes three messages")
    both_skip(later)
    expect at(:clinic, "show") == third and at(:district, "show") == last
    expect at(:district, "reply", code_in(third)) == last

    _ = whole_exchange()
    list = at(:district, "show").stdout
    expect list.contains("  guides/malaria\n") == (later != "guides")
    expect list.contains("  forms/intake\n") == (later != "forms")
  })
}

test "a first code with other patterns costs no result, and no exchange" with scenarios {
  with_folders(() => {
    _ = whole_exchange()
    has_started = each(true, false)
    if has_started { _ = at(:district, "start", "--as district") }
    standing = at(:district, "show")
    _ = at(:clinic, "skip", "notes")
    opening = clinic_starts()
    refused = at(:district, "reply", opening)
    expect refused.exit_code == 1 and refused.stderr.contains("don't leave out the same things")
    expect at(:district, "show") == standing

    expect refused.stderr.contains("here, use `foldertext cancel`") == has_started
    if has_started { _ = cancel_at(:district) }
    _ = at(:district, "skip", "notes")
    expect at(:clinic, "reply", code_in(at(:district, "reply", opening))).stdout.contains("differ")
  })
}

test "a start surveys with the patterns that are saved with it" with scenarios {
  with_folders(() => {
    operation = each(1..=100)
    (begun, skipped) = sim.pause_at_file_operation(
      operation,
      1m,
      () => at(:clinic, "start", "--as clinic"),
      _ => {
        saved = state_file.Saved {
          ..state_file.nothing_saved,
          setup: exchange.Setup { patterns: patterns.patterns_of(["notes"]) },
        }

        if read_file_bytes("clinic.state") is none {
          write_file("clinic.state", bytes.encode(saved))
        }
      },
    )
    if operation == 100 { expect skipped is none }  // So no operation was left out.
    expect begun.exit_code == 0 and at(:clinic, "show") == begun
  })
}

// Each of these is left out by `filled`, `*.tmp` or `forms/old*`.
table Spot | path: Str {
  top      | "draft.tmp"
  beside   | "forms/draft.tmp"
  by_path  | "forms/old intake"
  under    | "filled/amina"
  deep     | "forms/filled/2026/joseph"
}

type Mishap = save(u8) | remove | link | deny | deny_subfolder

// `number` gives a link a name of its own.
fn Mishap.befall(self, path: Str, number: Int) {
  deny_only([])
  write_file(path, "")
  match self {
    :save(contents) => write_file(path, "{contents}")
    :remove => remove_file(path)
    :link => make_link("/here/clinic", "{path} {number}.tmp")
    :deny | :deny_subfolder => {
      denied = if self is :deny_subfolder and path.contains("filled") {
        path.cut_last('/').0
      } else {
        path
      }

      deny_only([denied])
    }
  }
}

type Mishaps = List<(Side, Spot, Mishap)> where it.size <= 4

fn befall_all(mishaps: Mishaps, round: Int) {
  for n, (side, spot, mishap) in mishaps { mishap.befall("{side.name}/{spot.path}", 4 * round + n) }
}

test "nothing that happens to a left-out path changes what's printed" (rounds: [Mishaps; 4])
    with scenarios {
  with_folders(() => {
    both_skip("filled '*.tmp' 'forms/old*'")
    fresh = Side.all.map(side => state_of(side))
    quiet = whole_exchange()
    for side in Side.all { write_file("{side.name}.state", fresh[Int(side)]) }

    var round = 0
    befall_all(rounds[round], round)
    expect quiet == play(:clinic, at(:clinic, "start", "--as clinic"), (side, typed) => {
      round += 1
      befall_all(rounds[round], round)
      at(side, "reply", typed)
    })
  })
}

test "left-out files that never stop coming and going don't stop an exchange" with scenarios {
  with_folders(() => {
    both_skip("filled '*.tmp' 'forms/old*'")
    answer = code_in(at(:district, "reply", clinic_starts()))
    list = at(:clinic, "reply", answer)
    path = "clinic/{each(Spot.all).path}"
    expect list == during(
      n => if n % 2 == 0 { write_file(path, "") } else { remove_file(path) },
      () => at(:clinic, "show"),
    )
  })
}

test "with patterns, a file that never holds still still stops an exchange" with scenarios {
  with_folders(() => {
    both_skip("filled")
    opening = clinic_starts()
    here = during(
      n => write_file("district/forms/download", "{n}"),
      () => at(:district, "reply", opening),
    )
    expect here.stdout.starts_with("Stopped: the district's folder changed")
  })
}
