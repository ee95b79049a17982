import ./exchange { Status }

fn paths(names: [Str]) -> List<List<u8>> { names.map(name => copy name.bytes) }

fn some_of_each() -> Status {
  found = Differences {
    changed: paths(["forms/intake"]),
    only_here: paths(["a", "b"]),
    only_there: 3,
    identical: 40,
  }

  :concluded(found, none)
}

test "the district's list is the courier's" {
  expect describe(Outcome { side: :district, status: some_of_each() }) == """
    The folders differ, with 40 files alike at both ends.

    For the courier, missing at the clinic (2 files):
      a
      b

    For the courier, different at the clinic (1 file):
      forms/intake

    Only at the clinic: 3 files, named in the clinic's list.

    """
}

test "the clinic's list says what to expect, and what's left over" {
  expect describe(Outcome { side: :clinic, status: some_of_each() }) == """
    The folders differ, with 40 files alike at both ends.

    Coming by courier, missing here: 3 files, named in the district's list.

    Coming by courier, to replace the copy here (1 file):
      forms/intake

    Only here, to remove or to send to the district (2 files):
      a
      b

    """
}

test "links are named after the lists and counts, even one that's in a list" {
  outcome = Outcome { side: :district, status: some_of_each(), links: paths(["a", "guides"]) }
  expect describe(outcome).ends_with("""
    Only at the clinic: 3 files, named in the clinic's list.

    Links here, whose targets weren't read (2 links):
      a
      guides

    """)
}

test "the folders only match if nothing differs" (found: Differences, side: Side) {
  differing = found.changed.size + found.only_here.size + i128(found.only_there)
  expect describe(Outcome { side, status: :concluded(found, none) })
      .starts_with("The folders match")
    == (differing == 0)
}

test "a stop names whose folder it was, and what couldn't be read" {
  status = Status.stopped_here(:unreadable, "CODE")
  expect describe(Outcome { side: :clinic, status, problems: ["a: denied"] })
    .starts_with("Stopped: the clinic's folder can't be fully read.\n  a: denied\n\nSend this")
  expect describe(Outcome { side: :clinic, status: :stopped_there(:changed) })
    .starts_with("Stopped: the district's folder changed during the exchange.\n")
}

expect printable("guías/año 1.pdf") == "guías/año 1.pdf"
expect printable(concat(["a\nb\\", [0x1b, 0xff]])) == `a\x0ab\\\x1b\xff`
