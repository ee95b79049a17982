// What the two sides say to each other, and how it's packed into a code.
import ./bit_string { Malformed, Reader, Width, Writer, count_size, width_of }
import ./code { Limit, Symbol }

pub type Side = clinic | district

pub fn Side.other(self) -> Side {
  if self is :clinic { :district } else { :clinic }
}

pub data Message { from: Side, body: Body }

pub type Body = opening(Opening) | reply(Reply) | stop(Stop)

// `number` counts the exchanges, so that last month's codes don't fit this month's.
pub data Opening { number: u32, limit: Limit, turn: Turn }

// `follows` comes from a hash of the code that this one answers.
pub data Reply { follows: Link, turn: Turn }

// `exchange` is a hash of the opening alone, so a stop is understood even if it crosses a reply.
pub data Stop { exchange: Link, reason: StopReason }

pub type StopReason = changed | unreadable | canceled

pub const link_bits = 18
pub type Link = Int where 0 <= it < (1 << link_bits)

// One side's turn. It answers all that the other side last asked, and then makes a move. Each side
// gives its census on its first turn.
pub data Turn { census: Census? = none, answers: List<Answer> = [], move: Move }

// `subfolders` is a checksum of the names of the subfolders that have files.
pub data Census { files: FileCount, subfolders: u8 }
pub type FileCount = Int where 0 <= it < (1 << 31)

pub type Move =
  | ask(Questions)
  | propose(Summary)  // No group is left to examine. Is this your summary too?
  | agree(Summary)

// A strong hash of what the folders should have in common, given the differences that were found.
pub type Summary = [u8; 8]

// There's one question for each of the next groups that are known to differ.
pub data Questions { about: Subject = :files, widths: Widths, items: List<Question> = [] }

// A change of subject begins a new pass.
pub type Subject = files | subfolders

pub data Widths { checksum: ChecksumWidth, name: NameWidth }
pub type ChecksumWidth = Int where 8 <= it <= 23
pub type NameWidth = Int where 8 <= it <= 23

// Each checksum and each tag gets one answer.
pub type Question = divide(checksums: Checksums) | list(tags: List<Tag>)
pub type Checksums = List<Int> where it.size >= 2

// Stands for one file, by a checksum of its path and a checksum of its path and contents.
pub data Tag { name: Int, contents: Int }

pub type Answer = same | differs | absent

// Use new ones with any change to what codes mean, so that two versions refuse each other's
// openings. These two differ only in the width of the exchange's number.
const short_version = 1
const long_version = 2

fn version_for(number: u32) -> Int {
  if number < 256 { short_version } else { long_version }
}

fn number_width(version: Int) -> Width {
  if version == short_version { 8 } else { 32 }
}

pub fn Message.symbols(self) -> List<Symbol> { @written().symbols() }

pub fn Turn.bit_size(self) -> Int {
  var out = Writer.new()
  write_turn(edit out, self)
  out.size()
}

// The number of bits that a turn may take in a code of this length.
pub fn opening_room(limit: Limit, number: u32) -> Int {
  bit_capacity(limit) - opening_header_bits(number)
}

pub fn reply_room(limit: Limit) -> Int { bit_capacity(limit) - reply_header_bits }

fn opening_header_bits(number: u32) -> Int { 3 + 3 + number_width(version_for(number)) + 8 }
const reply_header_bits = 2 + link_bits

fn bit_capacity(limit: Limit) -> Int { code.capacity(limit) * code.bits_per_symbol }

// The number of bits that a question adds to a message.
pub fn division_size(parts: Size, widths: Widths) -> Int {
  2 + count_size(parts - 2) + parts * widths.checksum
}

pub fn list_size(files: Size, widths: Widths) -> Int {
  1 + count_size(files) + files * (widths.name + widths.checksum)
}

fn Message.written(self) -> Writer {
  var out = Writer.new()
  out.flag(@from is :district)
  out.flag(@body is :reply(_))
  match @body {
    :reply(reply) => {
      out.number(reply.follows, link_bits)
      write_turn(edit out, reply.turn)
    }
    :opening(opening) => {
      out.flag(true)
      version = version_for(opening.number)
      out.number(version, 3)
      out.number(opening.number, number_width(version))
      out.number(opening.limit, 8)
      write_turn(edit out, opening.turn)
    }
    :stop(stop) => {
      out.flag(false)
      out.number(stop.exchange, link_bits)
      out.number(Int(stop.reason), 2)
    }
  }

  out
}

pub fn decode(symbols: [Symbol]) -> Message {
  var input = Reader.new(symbols)
  from: Side = if input.flag() { :district } else { :clinic }
  body: Body = if input.flag() {
    :reply(Reply { follows: input.number(link_bits), turn: read_turn(edit input) })
  } else if input.flag() {
    version = input.number(3)
    number = u32(input.number(number_width(version)))
    if version != version_for(number) { fail Malformed {} }
    limit = Limit.of(input.number(8)) else fail Malformed {}
    :opening(Opening { number, limit, turn: read_turn(edit input) })
  } else {
    exchange = input.number(link_bits)
    reason = StopReason.all.get(input.number(2)) else fail Malformed {}
    :stop(Stop { exchange, reason })
  }

  input.finish()
  Message { from, body }
}

fn write_turn(edit out: Writer, turn: Turn) {
  out.flag(turn.census is not none)
  if turn.census is some(census) {
    out.number(width_of(census.files), 5)
    out.number(census.files, width_of(census.files))
    out.number(census.subfolders, 8)
  }

  out.count(turn.answers.size)
  for answer in turn.answers {
    out.flag(answer is not :same)
    if answer is not :same { out.flag(answer is :absent) }
  }

  out.flag(turn.move is :ask(_))
  match turn.move {
    :ask(questions) => write_questions(edit out, questions)
    :propose(summary) | :agree(summary) => {
      out.flag(turn.move is :agree(_))
      for byte in summary { out.number(byte, 8) }
    }
  }
}

fn read_turn(edit input: Reader) -> Turn {
  var census: Census? = none
  if input.flag() {
    width = input.number(5)
    census = Census { files: input.number(width), subfolders: u8(input.number(8)) }
  }

  var answers = List<Answer>()
  for _ in 0..input.count() {
    answers.push(if not input.flag() { :same } else if input.flag() { :absent } else { :differs })
  }

  if input.flag() {
    return Turn { census, answers, move: :ask(read_questions(edit input)) }
  }

  agrees = input.flag()
  var summary: Summary = [0; 8]
  for edit byte in summary { byte = u8(input.number(8)) }
  Turn { census, answers, move: if agrees { :agree(summary) } else { :propose(summary) } }
}

// A list begins with the bit 1 and a division with 01, and 00 ends the questions.
fn write_questions(edit out: Writer, questions: Questions) {
  widths = questions.widths
  out.flag(questions.about is :subfolders)
  out.number(widths.checksum - 8, 4)
  out.number(widths.name - 8, 4)
  for question in questions.items {
    match question {
      :list(tags) => {
        out.flag(true)
        out.count(tags.size)
        for tag in tags {
          out.number(tag.name, widths.name)
          out.number(tag.contents, widths.checksum)
        }
      }
      :divide(checksums) => {
        out.number(0b01, 2)
        out.count(checksums.size - 2)
        for checksum in checksums { out.number(checksum, widths.checksum) }
      }
    }
  }

  out.number(0b00, 2)
}

fn read_questions(edit input: Reader) -> Questions {
  about: Subject = if input.flag() { :subfolders } else { :files }
  widths = Widths { checksum: input.number(4) + 8, name: input.number(4) + 8 }
  var items = List<Question>()
  loop {
    if input.flag() {
      var tags = List<Tag>()
      for _ in 0..input.count() {
        tags.push(Tag { name: input.number(widths.name), contents: input.number(widths.checksum) })
      }

      items.push(:list(tags))
    } else if input.flag() {
      var checksums = List<Int>()
      for _ in 0..input.count() + 2 { checksums.push(input.number(widths.checksum)) }
      items.push(:divide(checksums))
    } else {
      return Questions { about, widths, items }
    }
  }
}
