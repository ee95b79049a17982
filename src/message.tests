// Generated numbers are cut down to the widths that the message gives for them.
fn fitted(question: Question, widths: Widths) -> Question {
  match question {
    :divide(checksums) => :divide(checksums.map(sum => sum.floor_mod(1 << widths.checksum)))
    :list(tags) => :list(tags.map(tag => Tag {
      name: tag.name.floor_mod(1 << widths.name),
      contents: tag.contents.floor_mod(1 << widths.checksum),
    }))
  }
}

fn fit(edit turn: Turn) {
  if turn.move is :ask(questions) {
    items = questions.items.map(question => fitted(question, questions.widths))
    turn.move = :ask(Questions { ..questions, items })
  }
}

fn asking(widths: Widths, items: List<Question>) -> Turn {
  Turn { move: :ask(Questions { widths, items }) }
}

test "a message reads back" (generated: Message) {
  var message = copy generated
  match edit message.body {
    :opening(opening) => fit(edit opening.turn)
    :reply(reply) => fit(edit reply.turn)
    :stop(_) => {}
  }

  expect decode(message.symbols()) == message
}

test "a question's size is known before it's written" (question: Question, widths: Widths) {
  added = asking(widths, [fitted(question, widths)]).bit_size() - asking(widths, []).bit_size()
  expect added == match question {
    :divide(checksums) => division_size(checksums.size, widths)
    :list(tags) => list_size(tags.size, widths)
  }
}

test "a turn has all the room that its header leaves" (limit: Limit, number: u32, patterns: u16?) {
  turn = Turn { move: :propose([0; 8]) }
  opening = Message { from: :clinic, body: :opening(Opening { number, limit, patterns, turn }) }
  reply = Message { from: :clinic, body: :reply(Reply { follows: 0, turn }) }
  expect opening.written().size() - turn.bit_size() + opening_room(limit, number, patterns)
    == bit_capacity(limit)
  expect reply.written().size() - turn.bit_size() + reply_room(limit) == bit_capacity(limit)
}

test "any symbols are read or refused" (symbols: List<Symbol>) {
  _ = decode(symbols) catch Malformed {} { return }
}

test "a stop takes one group" (from: Side, stop: Stop) {
  expect Message { from, body: :stop(stop) }.symbols().size == code.group_size
}

test "an opening from another version is refused" {
  turn = Turn { move: :propose([0; 8]) }
  opening = Opening { number: 1, limit: 160, turn }
  var symbols = Message { from: :clinic, body: :opening(opening) }.symbols()
  symbols[0] ^= 1
  expect decode(symbols) fails Malformed {}
}

// Earlier builds refuse every version but 1 and 2.
test "an opening has a new version just if it has patterns" (number: u32, patterns: u16?) {
  opening = Opening { number, limit: 160, patterns, turn: Turn { move: :propose([0; 8]) } }
  var input = Reader.new(Message { from: :clinic, body: :opening(opening) }.symbols())
  _ = input.number(3)
  expect (input.number(3) is 1 | 2) == (patterns is none)
}
