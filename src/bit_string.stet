// Numbers packed into the symbols of a code, bit by bit, since each bit has to be typed by hand.
//
// Spec functions give the bits of each kind of number. The writer claims to add those bits, and the
// reader claims that if they come next, it returns that number and moves past them.
import ./code { Symbol, bits_per_symbol, group_size }

part proofs/bit_string

pub type Width = Int where 0 <= it <= 32

// Any count that can be written is below this.
pub const count_limit = 1 << 32

// The bits ran out, or don't hold what they should.
pub data Malformed {}

// The value's last `width` binary digits, with the highest first.
pub spec fn number_bits(value: Int, width: Int) -> [Bool] {
  claim result.size == max(width, 0)

  if width <= 0 { [] } else { number_bits(value / 2, width - 1) + [value % 2 == 1] }
}

pub spec fn count_bits(value: Int) -> [Bool] {
  width = digits_in(value + 1)
  number_bits(0, width - 1) + number_bits(value + 1, width)
}

pub spec fn digits_in(value: Int) -> Int {
  claim result >= 0

  if value <= 0 { 0 } else { digits_in(value / 2) + 1 }
}

pub spec fn symbol_bits(symbols: [Symbol]) -> [Bool] {
  symbols.flat_map(symbol => number_bits(symbol, bits_per_symbol))
}

// Whether `whole` is those bits, and then only padding.
pub spec fn is_padded(whole: [Bool], bits: [Bool]) -> Bool {
  bits.is_prefix_of(whole) and is_padding(whole[bits.size..])
}

pub spec fn is_padding(bits: [Bool]) -> Bool {
  bits.size < bits_per_symbol * group_size and not bits.has(true)
}

pub type Writer { pub readonly bits: List<Bool> }

pub fn Writer.new() -> Writer { Writer { bits: [] } }

pub fn Writer.size(self) -> Int { @bits.size }

pub fn Writer.flag(edit self, is_set: Bool) { @bits.push(is_set) }

pub fn Writer.number(edit self, value: Int, width: Width) {
  require 0 <= value < (1 << width)
  claim @bits == old @bits + number_bits(value, width)

  for place in reverse 0..width {
    invariant @bits == old @bits + number_bits(value >> place, width - place)

    @bits.push(((value >> place) & 1) == 1)
  }
}

// Writes a number in Elias's gamma code, in which small numbers are short.
pub fn Writer.count(edit self, value: Size) {
  claim @bits == old @bits + count_bits(value)

  width = width_of(value + 1)
  @number(0, width - 1)
  @number(value + 1, width)
}

// Pads the bits with zeros to a whole number of groups.
pub fn Writer.symbols(self) -> List<Symbol> {
  claim is_padded(symbol_bits(result), @bits)

  var padded = copy @bits
  padded.grow_to(@bits.size.round_up(bits_per_symbol * group_size), false)
  symbols = padded.chunks(bits_per_symbol).map(bits => Symbol(value_of(bits)))
  prove symbols.size * 5 == padded.size
  prove every at in 0..symbols.size { symbols[at] == number_in(padded[5 * at..5 * at + 5]) }
  prove every count in 0..=symbols.size { symbol_bits(symbols[..count]) == padded[..5 * count] }
  symbols
}

pub type Reader { bits: List<Bool>, position: Size = 0 }
  claim @position <= @bits.size

// The bits that haven't been read.
pub spec fn Reader.rest(self) -> [Bool] { @bits[@position..] }

pub fn Reader.new(symbols: [Symbol]) -> Reader {
  claim result.rest() == symbol_bits(symbols)

  var writer = Writer.new()
  for symbol in symbols { writer.number(symbol, bits_per_symbol) }
  Reader { bits: writer.bits }
}

pub fn Reader.flag(edit self) -> Bool {
  claim succeeds == (old @rest().size > 0)
  claim if succeeds { old @rest() == [result] + @rest() }

  @number(1) == 1
}

pub fn Reader.number(edit self, width: Width) -> Int {
  claim succeeds == (old @rest().size >= width)
  claim if succeeds {
    0 <= result < (1 << width) and old @rest() == number_bits(result, width) + @rest()
  }

  claim every value in 0..(1 << width) {
    if number_bits(value, width).is_prefix_of(old @rest()) { succeeds and result == value }
  }

  if width > @bits.size - @position { fail Malformed {} }
  @position += width
  value_of(@bits[@position - width..@position])
}

pub fn Reader.count(edit self) -> Int {
  claim every value in 0..count_limit {
    if count_bits(value).is_prefix_of(old @rest()) {
      succeeds and result == value and old @rest() == count_bits(value) + @rest()
    }
  }

  var zeros = 0
  while not @flag() {
    invariant zeros >= 0 and old @rest() == number_bits(0, zeros) + @rest()

    zeros += 1
  }

  spec after_one = @rest()
  prove old @rest() == number_bits(0, zeros) + [true] + after_one
  prove every value in 0..count_limit {
    if count_bits(value).is_prefix_of(old @rest()) {
      zeros <= 32
        and 0 <= value + 1 - (1 << zeros) < (1 << zeros)
        and count_bits(value)
          == number_bits(0, zeros) + [true] + number_bits(value + 1 - (1 << zeros), zeros)
        and number_bits(value + 1 - (1 << zeros), zeros).is_prefix_of(after_one)
    }
  } by {
    zeros_give_width(value, zeros, after_one)
  }

  width = Width.of(zeros) else fail Malformed {}
  (1 << width) + @number(width) - 1
}

// Fails unless only padding is left.
pub fn Reader.finish(self) {
  claim succeeds == is_padding(@rest())

  rest = @bits[@position..]
  if rest.size >= bits_per_symbol * group_size or rest.has(true) { fail Malformed {} }
}

// The number of bits that `Writer.count` writes.
pub fn count_size(value: Size) -> Int { 2 * width_of(value + 1) - 1 }

// The number of binary digits in the value, which is 0 for 0.
pub fn width_of(value: Size) -> Int {
  claim result == digits_in(value)

  var width = 0
  while (value >> width) > 0 { width += 1 }

  width
}

fn value_of(bits: [Bool]) -> Int {
  claim result == number_in(bits)

  var value = 0
  for at, bit in bits {
    invariant value == number_in(bits[..at])

    value = 2 * value + (if bit { 1 } else { 0 })
  }

  value
}

spec fn number_in(bits: [Bool]) -> Int {
  claim 0 <= result < (1 << bits.size) and number_bits(result, bits.size) == bits

  last = bits.last() else return 0
  2 * number_in(bits[..bits.size - 1]) + (if last { 1 } else { 0 })
}

test "numbers read back" (small: u16, large: u32, is_set: Bool) {
  var writer = Writer.new()
  writer.count(small)
  expect writer.size() == count_size(small)
  writer.number(large, 32)
  writer.flag(is_set)

  var reader = Reader.new(writer.symbols())
  expect reader.count() == small
  expect reader.number(32) == large
  expect reader.flag() == is_set
  reader.finish()
}

expect Reader.new([0, 0, 0, 0, 1]).finish() fails Malformed {}
expect Reader.new([0, 0, 0, 0, 0, 0, 0, 31]).count() fails Malformed {}
