import /test/training { Change, numbered }
import ./code { Limit }
import ./patterns { patterns_of }

// How one path stands between the two folders.
type Case = identical | changed | first_only | second_only

data Pair { first: Inventory, second: Inventory }

fn file(path: Str, contents: Str) -> File {
  File { path: path.bytes, digest: sha256.sha256(contents) }
}

// The seed goes in each name, so that the same cases can be tried with other checksums. Paths are
// dealt out to seven subfolders, or if `is_sorted`, to seven for each case.
fn folders_of(cases: [Case], seed: Int = 0, is_sorted: Bool = false) -> Pair {
  var first = List<File>(), second = List<File>()
  for at, case in cases {
    path = "{if is_sorted { case.name } else { "forms" }}/shelf {seed}-{at % 7}/form {at}"
    if case is not :second_only { first.push(file(path, "old")) }
    if case is not :first_only {
      second.push(file(path, if case is :changed { "new" } else { "old" }))
    }
  }

  Pair { first: Inventory.of(first), second: Inventory.of(second) }
}

// The answer that somebody with both folders in front of them would give.
fn plain_differences(here: Inventory, there: Inventory) -> Differences {
  theirs = Map.of(there.files, file => (file.path, file.digest))
  ours = Set.of(here.files.map(file => file.path))
  changed =
    here.files.filter(file => theirs.get(file.path) is some(digest) and digest != file.digest)
  Differences {
    changed: changed.map(file => file.path),
    only_here: here.files.filter(file => not theirs.has(file.path)).map(file => file.path),
    only_there: there.files.count(file => not ours.has(file.path)),
    identical: here.files.count(file => theirs.get(file.path) == file.digest),
  }
}

data Played { messages: Int, failed_passes: Int }

// Plays a whole exchange, and checks each turn's size and both sides' conclusions.
fn play(pair: Pair, limit: Limit = 160, has_patterns: Bool = false, number: u32 = 1) -> Played {
  room = message.reply_room(limit)
  opening_room = message.opening_room(limit, number, if has_patterns { 0 } else { none })
  lost = plan.groups_lost_to(number)
  var sides = [pair.first, pair.second].map(folder => Comparison.new(folder, lost_groups: lost))
  expected = [
    plain_differences(pair.first, pair.second),
    plain_differences(pair.second, pair.first),
  ]
  var turn = sides[0].open(opening_room), messages = 1
  expect turn.bit_size() <= opening_room
  loop {
    match sides[messages % 2].respond(turn, room) {
      :continues(next) => turn = next
      :concluded(found, last_turn) => {
        expect found == expected[messages % 2]
        turn = last_turn else return Played { messages, failed_passes: sides[0].failed_passes }
      }
    }

    expect turn.bit_size() <= room
    messages += 1
  }
}

// A folder of `size` paths, of which `differing` are spread over the three ways to differ.
fn scattered(size: Int, differing: Int) -> List<Case> {
  List.filled_by(size, at => if at < differing { Case.all[1 + at % 3] } else { :identical })
}

fn average_messages(cases: [Case], tries: Int = 10, is_sorted: Bool = false) -> F64 {
  counts = List.filled_by(tries, seed => play(folders_of(cases, seed, is_sorted)).messages)
  F64(counts.sum()) / F64(tries)
}

test "both sides find just what a plain comparison does" (
  runs: List<(Case, u8)>,
  seed: u16,
  is_sorted: Bool,
  limit: Limit,
) {
  cases = runs.first_items(4).flat_map(((case, count)) => List.filled(count, case))
  _ = play(folders_of(cases, seed, is_sorted), limit)
}

test "what short checksums miss is found by another pass" {
  played = List.filled_by(20, seed => play(folders_of(scattered(600, 300), seed)))
  expect played.any(each => each.failed_passes > 0)
}

// Finds two folders of one file each, whose tags in the first pass agree by chance in that part.
fn colliding(file_for: fn(Int) -> File, part: fn(Tag) -> (Int, Int)) -> Pair {
  var seen = Map<(Int, Int), File>()
  for n in 0..10_000 {
    next = file_for(n)
    key = part(Item.of(0, 0, next.path, next.digest).tag(plan.widths_for(0, [1], 0)))
    if seen.get(key) is some(earlier) {
      return Pair { first: Inventory.of([earlier]), second: Inventory.of([next]) }
    }

    seen[key] = next
  }

  panic("no two tags agreed")
}

test "a changed file with the same checksum is still listed" {
  pair = colliding(n => file("intake", "{n}"), tag => (tag.name, tag.contents))
  expect play(pair).failed_passes == 1
}

test "two files with the same tag aren't taken for one" {
  pair = colliding(n => file("form {n}", "blank"), tag => (tag.name, tag.contents))
  expect play(pair).failed_passes == 1
}

test "a missing file whose path has another's checksum isn't listed as different" {
  pair = colliding(n => file("form {n}", "blank"), tag => (tag.name, 0))
  expect play(pair).failed_passes == 1
}

test "every way for four paths to differ gives the plain comparison's lists" {
  cases = [each(Case.all), each(Case.all), each(Case.all), each(Case.all)]
  _ = play(folders_of(cases), limit: 60)
}

test "new subfolders among scattered changes leave the files that are alike unlisted" (seed: u16) {
  near = folders_of(scattered(300, 60), seed)
  apart = folders_of(scattered(90, 90), seed, is_sorted: true)
  _ = play(Pair {
    first: Inventory.of(near.first.files + apart.first.files),
    second: Inventory.of(near.second.files + apart.second.files),
  })
}

test "a few differences take a few messages" {
  expect average_messages(scattered(1000, 0)) == 3.0
  expect average_messages(scattered(20, 5)) <= 3.5
  expect average_messages(scattered(1000, 1)) <= 4.5
  expect average_messages(scattered(1000, 5)) <= 5.5
  expect average_messages(scattered(1000, 20)) <= 8.5
}

test "whole subfolders that one side lacks take a few messages, however many files they have" {
  cases = List.filled(1000, Case.identical)
    + List.filled(each(0, 500), Case.first_only)
    + List.filled(500, Case.second_only)
  expect average_messages(cases, is_sorted: true) <= 5.5
  expect play(folders_of(cases, is_sorted: true), limit: 60).messages <= 10
}

test "a large new subfolder takes a few messages in a folder of any size, at either end" {
  cases = List.filled(each(0, 1, 10, 30, 40, 60, 100, 149, 150, 300), Case.identical)
    + List.filled(each(50, 500), each(Case.first_only, Case.second_only))
  expect average_messages(cases, is_sorted: true) <= 5.5
}

fn with_training(change: Change, name: Int) -> Pair {
  Pair { first: training.clinic_folder(change), second: training.district_folder(name) }
}

test "a renamed subfolder takes a few messages, though a group's checksum agrees by chance" {
  expect play(with_training(:renamed, each(28, 29)), 60).messages <= 6
  expect play(with_training(:renamed, 20), 70, has_patterns: true).messages <= 6
}

test "a new subfolder takes a few messages, though the subfolders' checksum agrees by chance" {
  pair = with_training(:new, each(30, 31))
  expect play(pair).messages <= 5
  expect play(pair, 70).messages <= 6
}

// The first name with which the opening has that misleading sign.
fn unlucky(misleads: fn(Turn, Comparison) -> Bool) -> Pair {
  for name in 0..2000 {
    pair = with_training(:renamed, name)
    opening = Comparison.new(pair.first).open(message.opening_room(60, 1))
    if misleads(opening, Comparison.new(pair.second)) { return pair }
  }

  panic("no name was unlucky")
}

test "if the opening hides a renamed subfolder, finding it takes one more message" {
  set_time_limit(120s)
  hides_names = each(true, false)
  pair = unlucky((opening, other) => {
    if hides_names { return opening.census == other.all_subfolders().census() }
    var trial = copy other
    progress = trial.respond(opening, 600) catch Malformed {} { panic("it's a real opening") }
    progress is :continues(turn) and turn.answers.count(answer => answer is :same) == 2
  })

  expect play(pair, 60).messages <= 7
}

// These are the averages with no pass over subfolders.
test "many differences in the same subfolders cost no look at those" {
  cases = List.filled(1000, Case.identical)
  expect average_messages(cases + List.filled(100, Case.changed)) <= 22.3
  expect average_messages(cases + List.filled(500, Case.second_only)) <= 44.8
}

test "a long number, which leaves fewer groups, doesn't hide a small renamed subfolder" {
  alike = numbered(1000, n => "forms/{n / 5}")
  var extra = 0
  for name in 0..20 {
    pair = Pair {
      first: Inventory.of(alike + numbered(30, _ => "old-{name}")),
      second: Inventory.of(alike + numbered(30, _ => "new-{name}")),
    }

    extra += play(pair, 70, number: 28_500).messages - play(pair, 70).messages
  }

  expect extra <= 2 * 20
}

type Name = Int where 0 <= it < 1000

// slow/names.stet tries all of these.
test "no name makes a large subfolder take over 12 messages" (
  name: Name,
  change: Change,
  has_patterns: Bool,
) {
  set_time_limit(120s)
  pair = with_training(change, name)
  limits: List<Limit> = [60, 70, 160]
  for limit in limits { expect play(pair, limit, has_patterns).messages <= 12 }
}

test "an empty folder is settled at once, whichever side begins" {
  expect average_messages(List.filled(1000, each(Case.first_only, Case.second_only))) == 3.0
}

test "a turn that doesn't fit the exchange is refused" {
  pair = folders_of(scattered(100, 3))
  opening = Comparison.new(pair.first).open(600)
  var second = Comparison.new(pair.second)
  wrong = each(
    Turn { ..opening, census: none },
    Turn { ..opening, answers: [:same] },
    Turn { ..opening, move: :propose(second.summary()) },
    Turn { ..opening, move: :agree(second.summary()) },
    Turn { ..opening, move: :ask(Questions { widths: Widths { checksum: 9, name: 9 } }) },
  )

  expect second.respond(wrong, 600) fails Malformed {}
}

test "a proposal can only be agreed to with its own summary" {
  pair = folders_of(scattered(5, 1))
  var second = Comparison.new(pair.second)
  expect second.respond(Comparison.new(pair.first).open(600), 600) is :continues(turn)
    and turn.move is :propose(_)
  wrong = each(message.Move.agree([0; 8]), message.Move.propose(second.summary()))
  expect second.respond(Turn { move: wrong }, 600) fails Malformed {}
}

test "sides with other patterns never conclude, though their files are the same" {
  same = folders_of(scattered(each(0, 5, 100), 0)).first
  others = each(no_patterns, patterns_of(["*.tmp"]))
  var sides = [patterns_of(["filled"]), others].map(patterns => Comparison.new(same, [], patterns))
  var turn = sides[0].open(600)
  for number in 1..30 {
    progress = sides[number % 2].respond(turn, 600)
    expect progress is :continues(_)
    if progress is :continues(next) { turn = next }
  }
}
