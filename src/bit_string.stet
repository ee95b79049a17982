// Numbers packed into the symbols of a code, bit by bit, since each bit has to be typed by hand.
import ./code { Symbol, bits_per_symbol, group_size }

pub type Width = Int where 0 <= it <= 32

// The bits ran out, or don't hold what they should.
pub data Malformed {}

pub type Writer { bits: List<Bool> }

pub fn Writer.new() -> Writer { Writer { bits: [] } }

pub fn Writer.size(self) -> Int { @bits.size }

pub fn Writer.flag(edit self, is_set: Bool) { @bits.push(is_set) }

pub fn Writer.number(edit self, value: Int, width: Width) {
  require 0 <= value < (1 << width)

  for place in reverse 0..width { @bits.push(((value >> place) & 1) == 1) }
}

// Writes a number in Elias's gamma code, in which small numbers are short.
pub fn Writer.count(edit self, value: Size) {
  width = width_of(value + 1)
  @number(0, width - 1)
  @number(value + 1, width)
}

// Pads the bits with zeros to a whole number of groups.
pub fn Writer.symbols(self) -> List<Symbol> {
  var padded = copy @bits
  padded.grow_to(@bits.size.round_up(bits_per_symbol * group_size), false)
  padded.chunks(bits_per_symbol).map(bits => Symbol(value_of(bits)))
}

pub type Reader { bits: List<Bool>, position: Size = 0 }

pub fn Reader.new(symbols: [Symbol]) -> Reader {
  var writer = Writer.new()
  for symbol in symbols { writer.number(symbol, bits_per_symbol) }
  Reader { bits: writer.bits }
}

pub fn Reader.flag(edit self) -> Bool { @number(1) == 1 }

pub fn Reader.number(edit self, width: Width) -> Int {
  if width > @bits.size - @position { fail Malformed {} }
  @position += width
  value_of(@bits[@position - width..@position])
}

pub fn Reader.count(edit self) -> Int {
  var zeros = 0
  while not @flag() { zeros += 1 }
  width = Width.of(zeros) else fail Malformed {}
  (1 << width) + @number(width) - 1
}

// Fails unless only padding is left.
pub fn Reader.finish(self) {
  rest = @bits[@position..]
  if rest.size >= bits_per_symbol * group_size or rest.has(true) { fail Malformed {} }
}

// The number of bits that `Writer.count` writes.
pub fn count_size(value: Size) -> Int { 2 * width_of(value + 1) - 1 }

// The number of binary digits in the value, which is 0 for 0.
pub fn width_of(value: Size) -> Int {
  var width = 0
  while (value >> width) > 0 { width += 1 }
  width
}

fn value_of(bits: [Bool]) -> Int {
  var value = 0
  for bit in bits {
    value = 2 * value + (if bit { 1 } else { 0 })
  }

  value
}

test "numbers read back" (small: u16, large: u32, is_set: Bool) {
  var writer = Writer.new()
  writer.count(small)
  expect writer.size() == count_size(small)
  writer.number(large, 32)
  writer.flag(is_set)

  var reader = Reader.new(writer.symbols())
  expect reader.count() == small
  expect reader.number(32) == large
  expect reader.flag() == is_set
  reader.finish()
}

expect Reader.new([0, 0, 0, 0, 1]).finish() fails Malformed {}
