// How a turn is packed into bits.
//
// A spec function gives each piece's bits. Its writer claims to add those, and its reader claims
// that if they come next, it returns that piece and moves past them. A piece "fits" if its
// checksums are within their widths, as they are in any that has been written.
part of message

// ## A turn

spec fn turn_bits(turn: Turn) -> [Bool] {
  census_bits(turn.census) + answers_bits(turn.answers) + move_bits(turn.move)
}

spec fn turn_fits(turn: Turn) -> Bool { turn.answers.size < count_limit and move_fits(turn.move) }

fn write_turn(edit out: Writer, turn: Turn) {
  claim turn_fits(turn) and out.bits == old out.bits + turn_bits(turn)

  write_census(edit out, turn.census)
  write_answers(edit out, turn.answers)
  write_move(edit out, turn.move)
}

fn read_turn(edit input: Reader) -> Turn {
  claim every turn: Turn {
    if turn_fits(turn) and turn_bits(turn).is_prefix_of(old input.rest()) {
      succeeds and result == turn and old input.rest() == turn_bits(turn) + input.rest()
    }
  }

  census = read_census(edit input)
  answers = read_answers(edit input)
  Turn { census, answers, move: read_move(edit input) }
}

// ## Its census

spec fn census_bits(given: Census?) -> [Bool] {
  census = given else return [false]
  width = digits_in(census.files)
  [true]
    + number_bits(width, 5)
    + number_bits(census.files, width)
    + number_bits(census.subfolders, 8)
}

fn write_census(edit out: Writer, given: Census?) {
  claim out.bits == old out.bits + census_bits(given)

  out.flag(given is not none)
  census = given else return
  out.number(width_of(census.files), 5)
  out.number(census.files, width_of(census.files))
  out.number(census.subfolders, 8)
}

fn read_census(edit input: Reader) -> Census? {
  claim every census: Census? {
    if census_bits(census).is_prefix_of(old input.rest()) {
      succeeds and result == census and old input.rest() == census_bits(census) + input.rest()
    }
  }

  if not input.flag() { return none }
  width = input.number(5)
  Census { files: input.number(width), subfolders: u8(input.number(8)) }
}

// ## Its answers

spec fn answer_bits(answer: Answer) -> [Bool] {
  if answer is :same { [false] } else { [true, answer is :absent] }
}

spec fn answers_bits(answers: [Answer]) -> [Bool] {
  count_bits(answers.size) + answers.flat_map(answer_bits)
}

fn write_answers(edit out: Writer, answers: [Answer]) {
  claim answers.size < count_limit and out.bits == old out.bits + answers_bits(answers)

  out.count(answers.size)
  for at, answer in answers {
    invariant out.bits
      == old out.bits + count_bits(answers.size) + answers[..at].flat_map(answer_bits)

    out.flag(answer is not :same)
    if answer is not :same { out.flag(answer is :absent) }
  }
}

fn read_answers(edit input: Reader) -> List<Answer> {
  claim every answers: List<Answer> {
    if answers.size < count_limit and answers_bits(answers).is_prefix_of(old input.rest()) {
      succeeds and result == answers and old input.rest() == answers_bits(answers) + input.rest()
    }
  }

  count = input.count()
  var found = List<Answer>()
  for at in 0..count {
    invariant every answers: List<Answer> {
      if answers.size < count_limit and answers_bits(answers).is_prefix_of(old input.rest()) {
        count == answers.size
          and found == answers[..at]
          and old input.rest()
            == count_bits(count) + answers[..at].flat_map(answer_bits) + input.rest()
      }
    }

    found.push(read_answer(edit input))
  }

  found
}

fn read_answer(edit input: Reader) -> Answer {
  claim every answer: Answer {
    if answer_bits(answer).is_prefix_of(old input.rest()) {
      succeeds and result == answer and old input.rest() == answer_bits(answer) + input.rest()
    }
  }

  if not input.flag() { :same } else if input.flag() { :absent } else { :differs }
}

// ## Its move

spec fn move_bits(move: Move) -> [Bool] {
  match move {
    :ask(questions) => [true] + questions_bits(questions)
    :propose(summary) => [false, false] + bytes_bits(summary)
    :agree(summary) => [false, true] + bytes_bits(summary)
  }
}

spec fn move_fits(move: Move) -> Bool {
  if move is :ask(questions) { items_fit(questions.items, questions.widths) }
}

spec fn bytes_bits(bytes: [u8]) -> [Bool] { bytes.flat_map(byte => number_bits(byte, 8)) }

fn write_move(edit out: Writer, move: Move) {
  claim move_fits(move) and out.bits == old out.bits + move_bits(move)

  out.flag(move is :ask(_))
  match move {
    :ask(questions) => write_questions(edit out, questions)
    :propose(summary) | :agree(summary) => {
      out.flag(move is :agree(_))
      write_summary(edit out, summary)
    }
  }
}

fn read_move(edit input: Reader) -> Move {
  claim every move: Move {
    if move_fits(move) and move_bits(move).is_prefix_of(old input.rest()) {
      succeeds and result == move and old input.rest() == move_bits(move) + input.rest()
    }
  }

  if input.flag() { return :ask(read_questions(edit input)) }
  agrees = input.flag()
  summary = read_summary(edit input)
  if agrees { :agree(summary) } else { :propose(summary) }
}

fn write_summary(edit out: Writer, summary: Summary) {
  claim out.bits == old out.bits + bytes_bits(summary)

  for at, byte in summary {
    invariant out.bits == old out.bits + bytes_bits(summary[..at])

    out.number(byte, 8)
  }
}

fn read_summary(edit input: Reader) -> Summary {
  claim every summary: Summary {
    if bytes_bits(summary).is_prefix_of(old input.rest()) {
      succeeds and result == summary and old input.rest() == bytes_bits(summary) + input.rest()
    }
  }

  var found: Summary = [0; 8]
  for at in 0..8 {
    invariant every summary: Summary {
      if bytes_bits(summary).is_prefix_of(old input.rest()) {
        found[..at] == summary[..at]
          and old input.rest() == bytes_bits(summary[..at]) + input.rest()
      }
    }

    found[at] = u8(input.number(8))
  }

  found
}

// ## Questions

spec fn questions_bits(questions: Questions) -> [Bool] {
  [questions.about is :subfolders]
    + number_bits(questions.widths.checksum - 8, 4)
    + number_bits(questions.widths.name - 8, 4)
    + (items_bits(questions.items, questions.widths) + item_bits(none, questions.widths))
}

spec fn items_bits(items: [Question], widths: Widths) -> [Bool] {
  items.flat_map(item => item_bits(item, widths))
}

// A list begins with the bit 1 and a division with 01, and 00 ends the questions.
spec fn item_bits(item: Question?, widths: Widths) -> [Bool] {
  match item {
    some(:list(tags)) => [true] + list_bits(tags, widths)
    some(:divide(checksums)) => [false, true] + division_bits(checksums, widths)
    none => [false, false]
  }
}

spec fn items_fit(items: [Question], widths: Widths) -> Bool {
  every item in items { item_fits(item, widths) }
}

spec fn item_fits(item: Question?, widths: Widths) -> Bool {
  match item {
    some(:list(tags)) => tags_fit(tags, widths)
    some(:divide(checksums)) => checksums_fit(checksums, widths)
    none => true
  }
}

fn write_questions(edit out: Writer, questions: Questions) {
  claim items_fit(questions.items, questions.widths)
  claim out.bits == old out.bits + questions_bits(questions)

  widths = questions.widths
  out.flag(questions.about is :subfolders)
  out.number(widths.checksum - 8, 4)
  out.number(widths.name - 8, 4)
  spec start = out.bits
  for at, item in questions.items {
    invariant out.bits == start + items_bits(questions.items[..at], widths)

    write_item(edit out, item, widths)
  }

  out.number(0b00, 2)
}

fn write_item(edit out: Writer, item: Question, widths: Widths) {
  claim item_fits(item, widths) and out.bits == old out.bits + item_bits(item, widths)

  out.flag(item is :list(_))
  match item {
    :list(tags) => write_tags(edit out, tags, widths)
    :divide(checksums) => {
      out.flag(true)
      write_checksums(edit out, checksums, widths)
    }
  }
}

fn read_questions(edit input: Reader) -> Questions {
  claim every questions: Questions {
    if items_fit(questions.items, questions.widths)
        and questions_bits(questions).is_prefix_of(old input.rest()) {
      succeeds
        and result == questions
        and old input.rest() == questions_bits(questions) + input.rest()
    }
  }

  about: Subject = if input.flag() { :subfolders } else { :files }
  widths = Widths { checksum: input.number(4) + 8, name: input.number(4) + 8 }
  Questions { about, widths, items: read_items(edit input, widths) }
}

fn read_items(edit input: Reader, widths: Widths) -> List<Question> {
  claim every items: List<Question> {
    if items_fit(items, widths)
        and (items_bits(items, widths) + item_bits(none, widths)).is_prefix_of(old input.rest()) {
      succeeds
        and result == items
        and old input.rest() == items_bits(items, widths) + item_bits(none, widths) + input.rest()
    }
  }

  var found = List<Question>()
  loop {
    decreases input.rest().size
    invariant every items: List<Question> {
      if items_fit(items, widths)
          and (items_bits(items, widths) + item_bits(none, widths)).is_prefix_of(old input.rest()) {
        found.size <= items.size
          and found == items[..found.size]
          and old input.rest() == items_bits(items[..found.size], widths) + input.rest()
          and item_bits(items.get(found.size), widths).is_prefix_of(input.rest())
      }
    }

    item = read_item(edit input, widths) else return found
    found.push(item)
  }
}

fn read_item(edit input: Reader, widths: Widths) -> Question? {
  claim if succeeds { input.rest().size < old input.rest().size }
  claim every item: Question? {
    if item_fits(item, widths) and item_bits(item, widths).is_prefix_of(old input.rest()) {
      succeeds and result == item and old input.rest() == item_bits(item, widths) + input.rest()
    }
  }

  if input.flag() { return :list(read_tags(edit input, widths)) }
  if input.flag() { :divide(read_checksums(edit input, widths)) } else { none }
}

// ## The tags of a list

spec fn tag_bits(tag: Tag, widths: Widths) -> [Bool] {
  number_bits(tag.name, widths.name) + number_bits(tag.contents, widths.checksum)
}

spec fn tags_bits(tags: [Tag], widths: Widths) -> [Bool] {
  tags.flat_map(tag => tag_bits(tag, widths))
}

spec fn list_bits(tags: [Tag], widths: Widths) -> [Bool] {
  count_bits(tags.size) + tags_bits(tags, widths)
}

spec fn tag_fits(tag: Tag, widths: Widths) -> Bool {
  0 <= tag.name < (1 << widths.name) and 0 <= tag.contents < (1 << widths.checksum)
}

spec fn tags_fit(tags: [Tag], widths: Widths) -> Bool {
  tags.size < count_limit and every tag in tags { tag_fits(tag, widths) }
}

fn write_tags(edit out: Writer, tags: [Tag], widths: Widths) {
  claim tags_fit(tags, widths)
  claim out.bits == old out.bits + list_bits(tags, widths)

  out.count(tags.size)
  for at, tag in tags {
    invariant out.bits == old out.bits + count_bits(tags.size) + tags_bits(tags[..at], widths)

    out.number(tag.name, widths.name)
    out.number(tag.contents, widths.checksum)
  }
}

fn read_tags(edit input: Reader, widths: Widths) -> List<Tag> {
  claim every tags: List<Tag> {
    if tags_fit(tags, widths) and list_bits(tags, widths).is_prefix_of(old input.rest()) {
      succeeds and result == tags and old input.rest() == list_bits(tags, widths) + input.rest()
    }
  }

  count = input.count()
  var found = List<Tag>()
  for at in 0..count {
    invariant every tags: List<Tag> {
      if tags_fit(tags, widths) and list_bits(tags, widths).is_prefix_of(old input.rest()) {
        count == tags.size
          and found == tags[..at]
          and old input.rest() == count_bits(count) + tags_bits(tags[..at], widths) + input.rest()
      }
    }

    found.push(read_tag(edit input, widths))
  }

  found
}

fn read_tag(edit input: Reader, widths: Widths) -> Tag {
  claim every tag: Tag {
    if tag_fits(tag, widths) and tag_bits(tag, widths).is_prefix_of(old input.rest()) {
      succeeds and result == tag and old input.rest() == tag_bits(tag, widths) + input.rest()
    }
  }

  Tag { name: input.number(widths.name), contents: input.number(widths.checksum) }
}

// ## The checksums of a division

spec fn checksums_bits(checksums: [Int], widths: Widths) -> [Bool] {
  checksums.flat_map(checksum => number_bits(checksum, widths.checksum))
}

spec fn division_bits(checksums: [Int], widths: Widths) -> [Bool] {
  count_bits(checksums.size - 2) + checksums_bits(checksums, widths)
}

spec fn checksums_fit(checksums: [Int], widths: Widths) -> Bool {
  0 <= checksums.size - 2 < count_limit
    and every checksum in checksums { 0 <= checksum < (1 << widths.checksum) }
}

fn write_checksums(edit out: Writer, checksums: Checksums, widths: Widths) {
  claim checksums_fit(checksums, widths)
  claim out.bits == old out.bits + division_bits(checksums, widths)

  out.count(checksums.size - 2)
  for at, checksum in checksums {
    invariant every i in 0..at { 0 <= checksums[i] < (1 << widths.checksum) }
    invariant out.bits
      == old out.bits + count_bits(checksums.size - 2) + checksums_bits(checksums[..at], widths)

    out.number(checksum, widths.checksum)
  }
}

fn read_checksums(edit input: Reader, widths: Widths) -> Checksums {
  claim every checksums: Checksums {
    if checksums_fit(checksums, widths)
        and division_bits(checksums, widths).is_prefix_of(old input.rest()) {
      succeeds
        and result == checksums
        and old input.rest() == division_bits(checksums, widths) + input.rest()
    }
  }

  count = input.count() + 2
  var found = List<Int>()
  for at in 0..count {
    invariant every checksums: Checksums {
      if checksums_fit(checksums, widths)
          and division_bits(checksums, widths).is_prefix_of(old input.rest()) {
        count == checksums.size
          and found == checksums[..at]
          and old input.rest()
            == count_bits(count - 2) + checksums_bits(checksums[..at], widths) + input.rest()
      }
    }

    found.push(input.number(widths.checksum))
  }

  found
}
