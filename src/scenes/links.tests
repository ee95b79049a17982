// A result names the links in this side's folder.
import server/scenarios { CommandResult }
import /src/main { at, play, with_empty_disk }
import /src/message { Side }
import ./trees { Tree, plant }

fn is_result(printed: CommandResult) -> Bool { printed.stdout.starts_with("The folders ") }

// Runs a command, and expects that paragraph of links just if it gives a result.
fn naming_links(side: Side, command: Str, rest: Str, links: Text?) -> CommandResult {
  printed = at(side, command, rest)
  expect printed.exit_code == 0 and at(side, "show") == printed
  if is_result(printed) and links is some(paragraph) {
    expect printed.stdout.cut_text("Send message").0.trim_end().ends_with("\n\n{paragraph}")
  } else {
    expect not printed.stdout.contains("Links here")
  }

  printed
}

test "every result ends by naming this side's links, and nothing else does" (
  tree: Tree,
  opener: Side,
) with scenarios {
  with_empty_disk(() => {
    expected = Side.all.map(side => plant(tree, side))
    first = naming_links(opener, "start", "--as {opener.name}", expected[Int(opener)])
    printed =
      play(opener, first, (side, typed) => naming_links(side, "reply", typed, expected[Int(side)]))
    expect printed.count(is_result) == 2
  })
}
