// A district that keeps a state file for each of several clinics.
import server/scenarios { CommandResult, read_file_bytes, run_command, write_file }
import /src/code
import /src/main { code_in, expect_refused, with_empty_disk, with_folders }
import /src/message { Side }

// Clinic A's folder matches the district's, and clinic B's doesn't.
pub fn with_two_clinics(scene: fn()) {
  with_empty_disk(() => {
    for folder in ["district", "a", "b"] {
      for form in ["intake", "stock"] { write_file("{folder}/{form}", "2027\n") }
    }

    write_file("b/intake", "2026\n")
    scene()
  })
}

// Runs a command at the district, with the state file that it keeps for one clinic.
pub fn under(state: Str, command: Str, rest: Str = "") -> CommandResult {
  run_command("--state {state} {command} district {rest}")
}

test "one clinic's answer or stop isn't taken for another's" with scenarios {
  with_two_clinics(() => {
    to_a = code_in(under("for-a", "start", "--as district"))
    to_b = code_in(under("for-b", "start", "--as district"))
    from_a = code_in(run_command("--state a.state reply a {to_a}"))
    from_b = code_in(run_command("--state b.state reply b {to_b}"))
    stop = code_in(run_command("--state a.state cancel"))

    before = read_file_bytes("for-b")
    for (typed, why) in [(from_a, "another exchange"), (stop, "nothing here has changed")] {
      expect_refused(under("for-b", "reply", typed), why)
      expect read_file_bytes("for-b") == before
    }

    expect to_a == "N0003 FAJG8 MQE06 VZS9D 9MG00 5V493"
    expect to_b == "N0001 DAEG8 MQE06 VZS9D 9MG00 YC1C1"
    expect from_a == "D226H 9EP34 QYE02 3E2Z4 TR000 BM5D6" and stop == "2H138 0J8KM"
    expect from_b == "8FAWH 9EPGZ 13N6K JB3KN JC000 VDXAF"

    list = under("for-b", "reply", from_b)
    expect list.stdout.contains("different at the clinic (1 file):\n  intake\n")
    expect code_in(list) == "TZY8A Z13N6 KJB3K NJC00 06Y9K"
    matched = under("./for-a", "reply", from_a)
    expect matched.stdout.starts_with("The folders match (2 files).")
    expect code_in(matched) == "S2E3B JBZ70 11Q1F JDC00 B5DE7"
  })
}

fn number_in(opening: Str) -> Int {
  :opening(read) = message.decode(code.read(opening)).body else panic("it's a message 1")
  read.number
}

test "an exchange repeats its first code, however its state file is spelled" with scenarios {
  with_two_clinics(() => {
    begun = under("for-a", "start", "--as district")
    spelling = each("for-a", "./for-a", "/here/for-a")
    expect under(spelling, "start", "--as district") == begun and under(spelling, "show") == begun
    _ = run_command("--state {spelling} cancel")
    expect number_in(code_in(under("for-a", "start", "--as district"))) == 94_036
  })
}

// The marks are from sha256sum. The last two are the lowest and the highest.
table Kept   | option: Str          | mark: Int? {
  by_default | ""                   | none
  for_a      | "--state for-a"      | 28500
  for_b      | "--state=for-b"      | 11603
  dotted     | "--state ./for-c"    | 47724
  from_root  | "--state /here//año" | 2221
  lowest     | "--state for-24455"  | 0
  highest    | "--state for-20399"  | 65535
}

// How an exchange begins: this end starts in that role, or answers the other's message 1.
type Beginning = start(Side) | answer
type Beginnings = List<(Kept, Beginning)> where it.size <= 16

// One state file's history.
data Count { highest: Int = 0, side: Side = :district }

test "whatever came before, a district's state files give different first codes" (
  beginnings: Beginnings,
) with scenarios {
  set_time_limit(120s)
  with_folders(() => {
    var counts = Kept.all.map(_ => Count {}), sent = List<Text>()
    for (kept, beginning) in beginnings + Kept.all.map(each => (each, Beginning.start(:district))) {
      edit count = counts[Int(kept)]
      _ = run_command("{kept.option} cancel")
      :start(side) = beginning else {
        far = "--state far-{kept.name}"
        opening = code_in(run_command("{far} start clinic --as {count.side.other().name}"))
        expect run_command("{kept.option} reply district {opening}").exit_code == 0
        _ = run_command("{far} cancel")
        count.highest = max(count.highest, number_in(opening))
        continue
      }

      opening = code_in(run_command("{kept.option} start district --as {side.name}"))
      count = Count { highest: count.highest + 1, side }
      if side is :district and kept.mark is some(mark) {
        expect not sent.has(opening)
        sent.push(opening)
        while count.highest % 65_536 != mark { count.highest += 1 }
      }

      expect number_in(opening) == count.highest
    }
  })
}
