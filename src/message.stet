// What the two sides say to each other, and how it's packed into a code.
import ./bit_string {
  Malformed, Reader, Width, Writer, count_bits, count_limit, count_size, digits_in, is_padded,
  number_bits, symbol_bits, width_of,
}
import ./code { Limit, Symbol }

part turn_format

pub type Side = clinic | district

pub fn Side.other(self) -> Side {
  if self is :clinic { :district } else { :clinic }
}

pub data Message { from: Side, body: Body }

pub type Body = opening(Opening) | reply(Reply) | stop(Stop)

// `number` is above any that the sender has started with, so that last month's codes don't fit this
// month's. A district's also tells its clinics apart. `patterns` is a checksum of the sender's, and
// is none if it leaves nothing out.
pub data Opening { number: u32, limit: Limit, patterns: u16? = none, turn: Turn }

// `follows` comes from a hash of the code that this one answers.
pub data Reply { follows: Link, turn: Turn }

// `exchange` is a hash of the opening alone, so a stop is understood even if it crosses a reply.
pub data Stop { exchange: Link, reason: StopReason }

pub type StopReason = changed | unreadable | canceled

pub const link_bits = 18
pub type Link = Int where 0 <= it < (1 << link_bits)

// One side's turn. It answers all that the other side last asked, and then makes a move. Each side
// gives its census on its first turn.
pub data Turn { census: Census? = none, answers: List<Answer> = [], move: Move }

// `subfolders` is a checksum of the names of the subfolders that have files. A reply may have a
// second checksum of them in its place, as src/subfolder_choice.stet explains.
pub data Census { files: FileCount, subfolders: u8 }
pub type FileCount = Int where 0 <= it < (1 << 31)

pub type Move =
  | ask(Questions)
  | propose(Summary)  // No group is left to examine. Is this your summary too?
  | agree(Summary)

// A strong hash of what the folders should have in common, given the differences that were found.
pub type Summary = [u8; 8]

// There's one question for each of the next groups that are known to differ.
pub data Questions { about: Subject = :files, widths: Widths, items: List<Question> = [] }

// A change of subject begins a new pass.
pub type Subject = files | subfolders

pub data Widths { checksum: ChecksumWidth, name: NameWidth }
pub type ChecksumWidth = Int where 8 <= it <= 23
pub type NameWidth = Int where 8 <= it <= 23

// Each checksum and each tag gets one answer.
pub type Question = divide(checksums: Checksums) | list(tags: List<Tag>)
pub type Checksums = List<Int> where it.size >= 2

// Stands for one file, by a checksum of its path and a checksum of its path and contents.
pub data Tag { name: Int, contents: Int }

pub type Answer = same | differs | absent

// Use new ones with any change to what codes mean, so that two versions refuse each other's
// openings. These differ only in the width of the exchange's number, and in whether there's a
// checksum of patterns.
const short_version = 1
const long_version = 2
const short_patterns_version = 3
const long_patterns_version = 4

fn version_for(number: u32, patterns: u16?) -> Int {
  if patterns is none {
    if number < 256 { short_version } else { long_version }
  } else {
    if number < 256 { short_patterns_version } else { long_patterns_version }
  }
}

fn number_width(version: Int) -> Width {
  if version == short_version or version == short_patterns_version { 8 } else { 32 }
}

fn has_patterns(version: Int) -> Bool {
  version == short_patterns_version or version == long_patterns_version
}

const patterns_width = 16

// A code's first symbol says who sent it and what kind it is, so claims needn't decode the rest.
pub spec fn is_from(symbols: [Symbol], side: Side) -> Bool {
  symbols.size > 0 and (symbols[0] >= 16) == (side is :district)
}

pub spec fn is_stop(symbols: [Symbol]) -> Bool { symbols.size > 0 and symbols[0] % 16 < 4 }
pub spec fn is_opening(symbols: [Symbol]) -> Bool { symbols.size > 0 and 4 <= symbols[0] % 16 < 8 }
pub spec fn is_reply(symbols: [Symbol]) -> Bool { symbols.size > 0 and symbols[0] % 16 >= 8 }

spec fn Message.has_header(self, symbols: [Symbol]) -> Bool {
  is_from(symbols, @from) and match @body {
    :stop(_) => is_stop(symbols)
    :opening(_) => is_opening(symbols)
    :reply(_) => is_reply(symbols)
  }
}

pub fn Message.symbols(self) -> List<Symbol> {
  // The other side reads just what this one wrote.
  claim decode(result) == self
  claim @has_header(result) and @is_written_as(result)

  symbols = @written().symbols()
  proof bit_string.first_bits(symbols)
  symbols
}

pub fn Turn.bit_size(self) -> Int {
  var out = Writer.new()
  write_turn(edit out, self)
  out.size()
}

// The number of bits in a turn that asks, apart from its questions. Any widths take the same room.
pub fn size_before_questions(census: Census?, answers: [Answer]) -> Int {
  widths = Widths { checksum: 8, name: 8 }
  Turn { census, answers, move: :ask(Questions { widths }) }.bit_size()
}

// The number of bits that a turn may take in a code of this length.
pub fn opening_room(limit: Limit, number: u32, patterns: u16? = none) -> Int {
  bit_capacity(limit) - opening_header_bits(version_for(number, patterns))
}

pub fn reply_room(limit: Limit) -> Int { bit_capacity(limit) - reply_header_bits }

// The bits that an opening with this number loses to it, beyond the fewest.
pub fn extra_number_bits(number: u32) -> Int {
  number_width(version_for(number, none)) - number_width(short_version)
}

fn opening_header_bits(version: Int) -> Int {
  3 + 3 + number_width(version) + 8 + (if has_patterns(version) { patterns_width } else { 0 })
}

const reply_header_bits = 2 + link_bits

fn bit_capacity(limit: Limit) -> Int { code.capacity(limit) * code.bits_per_symbol }

// The number of bits that a question adds to a message.
pub fn division_size(parts: Size, widths: Widths) -> Int {
  2 + count_size(parts - 2) + parts * widths.checksum
}

pub fn list_size(files: Size, widths: Widths) -> Int {
  1 + count_size(files) + files * (widths.name + widths.checksum)
}

// The claims below take the same form as those in turn_format.
spec fn message_bits(message: Message) -> [Bool] {
  [message.from is :district] + body_bits(message.body)
}

spec fn body_bits(body: Body) -> [Bool] {
  match body {
    :reply(reply) => [true] + number_bits(reply.follows, link_bits) + turn_bits(reply.turn)
    :opening(opening) => [false, true] + opening_bits(opening)
    :stop(stop) =>
      [false, false] + number_bits(stop.exchange, link_bits) + number_bits(Int(stop.reason), 2)
  }
}

spec fn opening_bits(opening: Opening) -> [Bool] {
  version = version_for(opening.number, opening.patterns)
  number_bits(version, 3)
    + number_bits(opening.number, number_width(version))
    + number_bits(opening.limit, 8)
    + (if opening.patterns is some(checksum) { number_bits(checksum, patterns_width) } else { [] })
    + turn_bits(opening.turn)
}

spec fn body_fits(body: Body) -> Bool {
  match body {
    :reply(reply) => turn_fits(reply.turn)
    :opening(opening) => turn_fits(opening.turn)
    :stop(_) => true
  }
}

pub spec fn Message.is_written_as(self, symbols: [Symbol]) -> Bool {
  body_fits(@body) and is_padded(symbol_bits(symbols), message_bits(self))
}

fn Message.written(self) -> Writer {
  claim body_fits(@body) and result.bits == message_bits(self)

  var out = Writer.new()
  out.flag(@from is :district)
  out.flag(@body is :reply(_))
  match @body {
    :reply(reply) => {
      out.number(reply.follows, link_bits)
      write_turn(edit out, reply.turn)
    }
    :opening(opening) => {
      out.flag(true)
      version = version_for(opening.number, opening.patterns)
      out.number(version, 3)
      out.number(opening.number, number_width(version))
      out.number(opening.limit, 8)
      if opening.patterns is some(checksum) { out.number(checksum, patterns_width) }
      write_turn(edit out, opening.turn)
    }
    :stop(stop) => {
      out.flag(false)
      out.number(stop.exchange, link_bits)
      out.number(Int(stop.reason), 2)
    }
  }

  out
}

pub fn decode(symbols: [Symbol]) -> Message {
  claim never panics
  claim terminates
  claim if succeeds { result.has_header(symbols) }
  claim every message: Message {
    if message.is_written_as(symbols) { succeeds and result == message }
  }

  proof bit_string.first_bits(symbols)
  var input = Reader.new(symbols)
  from: Side = if input.flag() { :district } else { :clinic }
  body = read_body(edit input)
  input.finish()
  Message { from, body }
}

fn read_body(edit input: Reader) -> Body {
  claim if succeeds {
    match result {
      :reply(_) => [true].is_prefix_of(old input.rest())
      :opening(_) => [false, true].is_prefix_of(old input.rest())
      :stop(_) => [false, false].is_prefix_of(old input.rest())
    }
  }

  claim every body: Body {
    if body_fits(body) and body_bits(body).is_prefix_of(old input.rest()) {
      succeeds and result == body and old input.rest() == body_bits(body) + input.rest()
    }
  }

  if input.flag() {
    return :reply(Reply { follows: input.number(link_bits), turn: read_turn(edit input) })
  }

  if input.flag() { return :opening(read_opening(edit input)) }
  exchange = input.number(link_bits)
  reason = StopReason.all.get(input.number(2)) else fail Malformed {}
  :stop(Stop { exchange, reason })
}

fn read_opening(edit input: Reader) -> Opening {
  claim every opening: Opening {
    if turn_fits(opening.turn) and opening_bits(opening).is_prefix_of(old input.rest()) {
      succeeds and result == opening and old input.rest() == opening_bits(opening) + input.rest()
    }
  }

  version = input.number(3)
  number = u32(input.number(number_width(version)))
  limit = Limit.of(input.number(8)) else fail Malformed {}
  patterns: u16? = if has_patterns(version) { u16(input.number(patterns_width)) } else { none }
  if version != version_for(number, patterns) { fail Malformed {} }
  Opening { number, limit, patterns, turn: read_turn(edit input) }
}
