import /test/training
import ./inventory { File }
import ./patterns { patterns_of }

// One end of an exchange, which keeps it between calls as the program does.
type End { survey: Survey, saved: Exchange? = none, setup: Setup = Setup {} }

// A folder of 300 forms, which are alike at both ends but for the first.
fn folder(first_form: u8) -> Survey { :complete(Inventory.of(forms(first_form))) }

fn forms(first_form: u8) -> List<File> {
  List.filled_by(300, n => File {
    path: "form {n}".bytes,
    digest: [if n == 0 { first_form } else { 0 }; 32],
  })
}

fn one_form(name: Str) -> Survey {
  :complete(Inventory.of([File { path: name.bytes, digest: [0; 32] }]))
}

// A folder of 600 forms, of which 30 are this side's own version. So codes fill their limit.
fn much_edited(side: Side) -> Survey {
  :complete(Inventory.of(List.filled_by(600, n => File {
    path: "form {n}".bytes,
    digest: [if n < 30 { u8(Int(side)) } else { 0 }; 32],
  })))
}

fn End.settle(edit self, take exchange: Exchange) -> Status {
  status = exchange.advance(@survey)
  @saved = exchange
  status
}

fn End.begin(edit self, side: Side, limit: Limit = 160) -> Status {
  @settle(start(@saved, @setup, side, limit, @survey))
}

fn End.enter(edit self, text: Str) -> Status {
  @settle(receive(@saved, @setup, code.read(text), @survey))
}

fn End.show(edit self) -> Status { @settle(copy @saved else panic("it has begun")) }

fn End.cancel(edit self) {
  edit exchange = @saved else panic("it has begun")
  exchange.stop(exchange.side, :canceled)
}

fn code_in(status: Status) -> Text {
  match status {
    :waiting(outgoing) | :concluded(_, some(outgoing)) => outgoing.code
    :stopped_here(_, text) => text
    else => panic("there's no code to send")
  }
}

// Passes codes back and forth until there's none to send, beginning with the one that `sender` has
// just given, and expects each to be within the limit. Returns the last status.
fn play_on(edit ends: [End], sender: Side, given: Status, limit: Int) -> Status {
  var side = sender, status = copy given
  while status is :waiting(sent) | :concluded(_, some(sent)) {
    expect sent.code.size <= limit
    side = side.other()
    status = ends[Int(side)].enter(sent.code)
  }

  status
}

// Plays a whole exchange between folders that differ in their one file.
fn finish(edit opener: End, edit other: End, side: Side) {
  answer = code_in(other.enter(code_in(opener.begin(side))))
  expect opener.enter(answer) is :concluded(_, some(last))
    and other.enter(last.code) is :concluded(found, none)
    and found.only_here.size == 1
}

// The clinic and the district, and the codes that have been printed.
type Conversation { ends: [End; 2], sent: List<Text> }

// Plays until that many codes have been printed. The whole exchange takes four.
fn played_to(count: Int) -> Conversation {
  var ends = [End { survey: folder(1) }, End { survey: folder(2) }]
  var sent: List<Text> = [code_in(ends[0].begin(:clinic))]
  for at in 1..count { sent.push(code_in(ends[at % 2].enter(sent[at - 1]))) }
  Conversation { ends, sent }
}

test "both sides reach the conclusion" {
  var both = played_to(3)
  expect both.ends[1].enter(both.sent[2]) is :concluded(theirs, some(last))
    and last.number == 4
    and theirs.changed == [copy "form 0".bytes]
    and both.ends[0].enter(last.code) == :concluded(theirs, none)
}

test "a code that's typed in again gets the same reply" {
  count = each(2..=4)
  var both = played_to(count)
  expect code_in(both.ends[(count - 1) % 2].enter(both.sent[count - 2])) == both.sent[count - 1]
}

test "a change or an unreadable folder, in any round, leaves neither side with a conclusion" {
  count = each(2..=4)
  (survey, reason) = each(
    (folder(3), StopReason.changed),
    (Survey.still_changing, StopReason.changed),
    (Survey.unreadable(["denied"]), StopReason.unreadable),
  )

  var both = played_to(count)
  (here, there) = (count % 2, 1 - count % 2)
  original = replace(edit both.ends[here].survey, survey)
  status = both.ends[here].enter(both.sent[count - 1])
  expect status is :stopped_here(given, _) and given == reason
  expect both.ends[there].enter(code_in(status)) == :stopped_there(reason)

  both.ends[here].survey = original
  expect both.ends[here].enter(both.sent[count - 1]) == status
  if count == 2 {
    expect both.ends[there].enter(both.sent[0]) fails :earlier_opening(:clinic)
    expect both.ends[there].enter(code_in(status)) == :stopped_there(reason)
  } else {
    expect both.ends[there].enter(both.sent[count - 2]) == :stopped_there(reason)
  }
}

test "a side that can't read its folder for the first code says so" {
  var both = played_to(1)
  both.ends[1].survey = :unreadable(["denied"])
  expect both.ends[0].enter(code_in(both.ends[1].enter(both.sent[0])))
    == :stopped_there(:unreadable)

  var opener = End { survey: :unreadable(["denied"]) }, other = End { survey: folder(1) }
  stop = code_in(opener.begin(:clinic))
  expect other.enter(stop) fails :unknown_stop(:clinic, :unreadable)
}

test "a stop is understood when it crosses a reply" {
  var both = played_to(2)
  both.ends[0].survey = folder(3)
  stop = both.ends[0].begin(:clinic)
  expect both.ends[1].enter(code_in(stop)) == :stopped_there(:changed)
  expect both.ends[0].enter(both.sent[1]) == stop
}

test "this side's own codes and old codes are refused" {
  var both = played_to(4)
  expect both.ends[0].enter(both.sent[each(0, 2)]) fails :from_this_side(:clinic)
  expect both.ends[1].enter(both.sent[0]) fails :earlier_opening(:clinic)
  _ = both.ends[0].enter(both.sent[3])
  expect both.ends[0].enter(both.sent[1]) fails :out_of_turn
}

test "the last exchange's codes don't fit the next, though the folders are as they were" {
  var both = played_to(4)
  _ = both.ends[0].enter(both.sent[3])
  expect code_in(both.ends[0].begin(:clinic)) != both.sent[0]
  expect both.ends[0].enter(both.sent[each(1, 3)]) fails :out_of_turn
}

test "another exchange's stop doesn't end this one" {
  var both = played_to(2), other = End { survey: folder(3) }
  _ = other.begin(:clinic)
  other.survey = folder(4)
  expect both.ends[1].enter(code_in(other.begin(:clinic))) fails :unknown_stop(:clinic, :changed)
}

test "if both sides start with the same limit, the clinic's code goes first" {
  var both = played_to(1)
  expect both.ends[0].enter(code_in(both.ends[1].begin(:district))) fails :both_started(:clinic)
  expect both.ends[0].enter(code_in(both.ends[1].enter(both.sent[0]))) is :waiting(_)
}

test "if both start, one gives way and they finish within both limits" (limits: [Limit; 2]) {
  var ends = Side.all.map(side => End { survey: much_edited(side) })
  openings = Side.all.map(side => code_in(ends[Int(side)].begin(side, limits[Int(side)])))

  // Neither end sees the other's state, so it can't matter which of these comes first.
  var answers = List<(Side, Status)>()
  for side in Side.all {
    answer = ends[Int(side)].enter(openings[Int(side.other())]) catch Refusal(_) { continue }
    answers.push((side, answer))
  }

  expect answers.size == 1
  (side, status) = answers[0]
  expect (side == :clinic) == (limits[1] < limits[0])
  _ = play_on(edit ends, side, status, min(limits[0], limits[1]))
  for edit end in ends {
    expect end.show() is :concluded(found, _) and found.changed.size == 30
  }
}

test "an exchange that's under way isn't replaced" {
  var both = played_to(3), other = End { survey: folder(3) }
  expect both.ends[0].begin(:clinic) fails :under_way
  expect both.ends[1].enter(code_in(other.begin(:clinic))) fails :under_way
}

test "a reply needs an exchange" {
  var fresh = End { survey: folder(1) }
  expect fresh.enter(played_to(2).sent[1]) fails :no_exchange
}

test "saved codes that this side couldn't have sent are noticed" {
  both = played_to(3)
  var saved = copy both.ends[0].saved else panic("it has begun")
  saved.codes[2][10] ^= 1
  expect saved.advance(folder(1)) fails :damaged
}

test "an exchange goes on as it began, though this build would have compared subfolders" {
  alike = copy forms(1)[..20]
  guides = List.filled_by(60, n => File { path: "guides/{n}".bytes, digest: [0; 32] })
  var clinic = End { survey: :complete(Inventory.of(alike)) }
  var district = End { survey: :complete(Inventory.of(alike + guides)) }
  opening = code_in(clinic.settle(start(none, Setup {}, :clinic, 60, clinic.survey)))
  earlier_answer = "WJ8GK T3AHD AN581 NJBC2 FRXDF RP8D6 ATMAH 6PPCT 03V00 7DRCB"
  expect code_in(district.enter(opening)) != earlier_answer
  if edit district.saved is some(saved) { saved.codes[1] = code.read(earlier_answer) }

  var ends = [clinic, district]
  status = ends[1].enter(opening)
  expect play_on(edit ends, :district, status, 60) is :concluded(found, none)
    and found.identical == 20
    and found.only_here.size + found.only_there == 60
}

// How an earlier build began, with these subfolders at the clinic and the district.
data Recorded { subfolders: [Str?; 2], codes: [Str; 3] }

const recorded: List<Recorded> = [
  Recorded {
    subfolders: ["training", "training-28"],
    codes: [
      "4G2F5 EXSBP 0N152 W1VR6 2QTW5 6HPVG 4G5EH T7QA6 8M7VG XT5BX",
      "W338N VQ0C1 9ANAN AAN83 5H07K 0JXFV CBV38 BGCY6 N9000 XTKC2",
      "826F1 PNANA M1JSM BRFNT PFPSW MR5SQ HS0DD CZSE4 D0000 CKRTE",
    ],
  },
  Recorded {
    subfolders: ["training", "training-29"],
    codes: [
      "4G2F5 EXSBP 0N152 W1VR6 2QTW5 6HPVG 4G5EH T7QA6 8M7VG XT5BX",
      "W338N VQ171 9ANAN ANAP0 TA02A S532M VR000 TZBCP",
      "90B73 H306R Q4CAX S0000 JXR02",
    ],
  },
  Recorded {
    subfolders: [none, "training-30"],
    codes: [
      "4G2F5 BX1XW 1A293 ED3Z6 FYHGH M4PJK N6GHC PBYWE J1XN0 XQR31",
      "VW7HN VQ3V1 9ANAN ANAM1 ARTFR JE0Q9 H5VVG 5XRPJ 46M00 FKW54",
      "8HZM1 PNANA M1JZ0 YAZ5E QTYYC 9ANWD P3GJS FAH1F B7000 BZCX2",
    ],
  },
]

test "an exchange goes on from an earlier build's codes, whenever the ends are updated" {
  set_time_limit(120s)
  (began, count) = (each(recorded), each(1..=3))
  var ends =
    began.subfolders.map(subfolder => End { survey: :complete(training.forms_with(subfolder)) })
  expect code_in(ends[0].begin(:clinic, 60)) == began.codes[0]
  for at in 1..count {
    _ = ends[at % 2].enter(began.codes[at - 1])
    if edit ends[at % 2].saved is some(saved) { saved.codes[at] = code.read(began.codes[at]) }
    expect code_in(ends[at % 2].enter(began.codes[at - 1])) == began.codes[at]
  }

  status = ends[count % 2].enter(began.codes[count - 1])
  expect play_on(edit ends, Side.all[count % 2], status, 60) is :concluded(found, none)
    and found.identical == 1000
    and found.changed.is_empty()
}

type CodeNumber = Int where 1 <= it <= 4

// Such codes pass the check for typing, as one from a faulty or hostile program would.
test "a code with any contents is taken or refused" (count: CodeNumber, edits: List<(u8, Symbol)>) {
  var both = played_to(count)
  var payload = code.read(both.sent[count - 1])
  for (at, symbol) in edits { payload[Int(at) % payload.size] = symbol }
  _ = both.ends[count % 2].enter(code.write(payload, 160)) catch Refusal(refusal) {
    expect refusal != :damaged
    return
  }
}

test "a code that's longer than its own limit is refused" {
  long = Comparison.new(Inventory.of(forms(1))).open(message.opening_room(160, 1))
  opening = Message { from: :clinic, body: :opening(Opening { number: 1, limit: 60, turn: long }) }
  var district = End { survey: folder(2) }
  expect district.enter(code.write(opening.symbols(), 160)) fails :not_understood
}

test "a side doesn't repeat a first code after the other has lost count" {
  var both = played_to(4)
  _ = both.ends[0].enter(both.sent[3])
  own = code_in(both.ends[1].begin(:district))
  var reinstalled = End { survey: folder(3) }
  _ = both.ends[1].enter(code_in(reinstalled.begin(:clinic)))
  both.ends[1].cancel()
  expect code_in(both.ends[1].begin(:district)) != own
}

test "hundreds of exchanges about the same folders don't use up the first codes" {
  var clinic = End { survey: one_form("a") }, district = End { survey: one_form("b") }
  for _ in 0..300 { finish(edit clinic, edit district, :clinic) }
  for _ in 0..300 { finish(edit district, edit clinic, :district) }
}

// The clinic's first code for the exchange with that number.
fn opening_numbered(number: u32, limit: Limit) -> Text {
  var sender = End { survey: folder(2) }
  fingerprint = fingerprint_of(sender.survey)
  code_in(sender.settle(Exchange { side: :clinic, opened_by: :clinic, number, limit, fingerprint }))
}

type Numbers = List<u32> where it.size <= 8

test "whatever numbers the other side sends, each first code is new" (
  numbers: Numbers,
  limit: Limit,
) {
  var district = End { survey: one_form("a") }, sent = Set<Text>()
  for at, number in numbers {
    if not numbers[..at].has(number) { _ = district.enter(opening_numbered(number, limit)) }
    district.cancel()
    own = code_in(district.begin(:district))
    expect not sent.has(own)
    sent.add(own)
    district.cancel()
  }
}

test "a long number leaves room for the rest, and even the last one doesn't use them up" {
  var district = End { survey: folder(1) }
  expect district.enter(opening_numbered(each(255, 256, 1 << 31, 0xffff_ffff), 60)) is :waiting(_)
  district.cancel()
  expect district.begin(:district) is :waiting(_)
}

test "a district that has used up its mark's numbers says so, and the clinic can start" {
  var clinic = End { survey: one_form("a") }, district = End { survey: one_form("b") }
  finish(edit district, edit clinic, :district)
  if edit district.saved is some(ended) { ended.number = 0xfffe_0007 }
  last = start(district.saved, Setup {}, :district, 160, district.survey, 7)
  expect last.number == 0xffff_0007
  _ = district.settle(last)
  finish(edit district, edit clinic, :district)

  expect start(district.saved, Setup {}, :district, 160, district.survey, 7) fails :no_number_left
  finish(edit clinic, edit district, :clinic)
}

// Starts an exchange at the clinic, as if there had been others up to that number.
fn End.begin_numbered(edit self, number: u32) -> Text {
  if edit @saved is some(ended) { ended.number = number - 1 }
  code_in(@begin(:clinic))
}

// A reply names the code that it answers by just 18 bits, so two openings can share a name.
fn numbers_with_one_link(clinic: End) -> (u32, u32) {
  var numbers = Map<Link, u32>()
  for number in u32(2)..5000 {
    var trial = copy clinic
    link = link_to(code.read(trial.begin_numbered(number)))
    if numbers.get(link) is some(earlier) { return (earlier, number) }
    numbers[link] = number
  }

  panic("no two openings shared a link")
}

test "an old reply is refused even if its hash fits, and the real one is taken" {
  var clinic = End { survey: one_form("a") }, district = End { survey: one_form("b") }
  finish(edit clinic, edit district, :clinic)
  (earlier, later) = numbers_with_one_link(clinic)
  old_reply = code_in(district.enter(clinic.begin_numbered(earlier)))
  _ = district.enter(code_in(clinic.enter(old_reply)))

  is_mended = each(true, false)
  if is_mended { district.survey = one_form("a") }
  opening = clinic.begin_numbered(later)
  expect clinic.enter(old_reply) fails :out_of_turn
  answer = code_in(district.enter(opening))
  expect clinic.enter(answer) is :concluded(found, some(last))
    and found.only_here.is_empty() == is_mended
    and district.enter(last.code) is :concluded(..)
}

fn leaving_out(typed: [Str], survey: Survey = one_form("a")) -> End {
  End { survey, setup: Setup { patterns: patterns_of(typed) } }
}

const pattern_lists: List<List<Str>> = [[], ["filled"], ["Filled"], ["filled", "*.tmp"]]

test "a first code is answered just if the patterns are the same" {
  var clinic = leaving_out(each(pattern_lists)), district = leaving_out(each(pattern_lists))
  opening = code_in(clinic.begin(:clinic))
  if clinic.setup != district.setup {
    expect district.enter(opening) fails :other_patterns(:clinic, ours, false)
      and ours == district.setup.patterns
    district.setup = clinic.setup
  }

  expect clinic.enter(code_in(district.enter(opening))) is :concluded(_, some(last))
    and district.enter(last.code) is :concluded(_, none)
}

test "every other refusal of a first code comes before the one for its patterns" {
  var clinic = leaving_out(["filled"]), district = leaving_out([])
  opening = code_in(clinic.begin(:clinic))
  expect clinic.enter(code_in(district.begin(:district))) fails :both_started(:clinic)
  expect district.enter(opening) fails :other_patterns(:clinic, _, true)

  var twin = leaving_out([]), both = played_to(2)
  expect clinic.enter(code_in(twin.begin(:clinic))) fails :same_role(:clinic)
  expect both.ends[1].enter(opening) fails :under_way
  both.ends[1].cancel()
  _ = both.ends[1].begin(:district)
  both.ends[1].setup = clinic.setup
  expect both.ends[1].enter(both.sent[0]) fails :earlier_opening(:clinic)
}

test "with any number of patterns, every code fits" (limit: Limit, number: u32) {
  typed = List.filled_by(100, n => "filled {n}")
  var ends = Side.all.map(side => leaving_out(typed.map(text => text[..]), much_edited(side)))
  fingerprint = fingerprint_of(ends[0].survey)
  patterns = ends[0].setup.patterns
  status = ends[0].settle(Exchange {
    side: :clinic,
    opened_by: :clinic,
    number,
    limit,
    fingerprint,
    patterns,
  })

  expect play_on(edit ends, :clinic, status, limit) is :concluded(found, none)
    and found.changed.size == 30
}

// Two patterns that the first exchange's message 1 doesn't tell apart.
fn patterns_with_one_checksum() -> (Text, Text) {
  var seen = Map<u16, Text>()
  for n in 0..5000 {
    checksum = patterns_of(["{n}"]).checksum(1) else panic("there's a pattern")
    if seen.get(checksum) is some(earlier) { return (earlier, "{n}") }
    seen[checksum] = "{n}"
  }

  panic("no two checksums agreed")
}

test "other patterns that get past message 1 are refused at message 2, and in the next exchange" {
  (ours, theirs) = patterns_with_one_checksum()
  survey = each(one_form("a"), folder(1))
  var clinic = leaving_out([ours], survey), district = leaving_out([theirs], survey)
  answer = district.enter(code_in(clinic.begin(:clinic)))
  expect answer is :waiting(_)
  expect clinic.enter(code_in(answer)) fails :out_of_turn

  clinic.cancel()
  expect district.enter(code_in(clinic.show())) == :stopped_there(:canceled)
  expect district.enter(code_in(clinic.begin(:clinic))) fails :other_patterns(..)
}

test "other patterns give no result even if the reply's link fits too" {
  (ours, theirs) = patterns_with_one_checksum()
  var clinic = leaving_out([ours]), district = leaving_out([theirs])
  opening = code_in(clinic.begin(:clinic))
  answer = message.decode(code.read(code_in(district.enter(opening))))
  :reply(reply) = answer.body else panic("it was answered")
  expect reply.turn.move is :propose(_)

  waiting = copy clinic.saved else panic("it has begun")
  fitting = waiting.reply_from(:district, code.read(opening), reply.turn)
  next = clinic.enter(code.write(fitting, 160))
  expect next is :waiting(_)
  expect district.enter(code_in(next)) fails :out_of_turn
}
