// Lemmas about binary digits.
part of bit_string

proof fn number_reads_back(value: Int, width: Int) {
  require width >= 0 and 0 <= value < (1 << width)
  decreases width

  about number_bits(value, width)
  claim number_in(number_bits(value, width)) == value

  if width > 0 { number_reads_back(value / 2, width - 1) }
}

pub proof fn fits_its_digits(value: Int) {
  require value >= 0

  about digits_in(value)
  claim value < (1 << digits_in(value))
  claim if value > 0 {
    digits_in(value) > 0 and (1 << (digits_in(value) - 1)) <= value
  }

  if value > 0 { fits_its_digits(value / 2) }
}

proof fn begins_with_one(value: Int, width: Int) {
  require width >= 0 and (1 << width) <= value < 2 * (1 << width)
  claim number_bits(value, width + 1) == [true] + number_bits(value - (1 << width), width)

  if width > 0 { begins_with_one(value / 2, width - 1) }
}

proof fn zero_has_no_ones(width: Int) {
  claim every bit in number_bits(0, width) { not bit }
}

// The zeros that a count begins with say how many digits follow its first 1.
proof fn zeros_give_width(value: Int, zeros: Int, rest: [Bool]) {
  require 0 <= value < count_limit and zeros >= 0
  require count_bits(value).is_prefix_of(number_bits(0, zeros) + [true] + rest)

  claim zeros <= 32 and 0 <= value + 1 - (1 << zeros) < (1 << zeros)
  claim count_bits(value)
    == number_bits(0, zeros) + [true] + number_bits(value + 1 - (1 << zeros), zeros)

  width = digits_in(value + 1) - 1
  begins_with_one(value + 1, width)
  zero_has_no_ones(width)
  zero_has_no_ones(zeros)
  prove count_bits(value)[width]
  prove zeros == width  // Each is the place of the first one.
}

pub proof fn first_bits(symbols: [Symbol]) {
  claim match symbols.first() {
    some(first) => [first >= 16, first % 16 >= 8, first % 8 >= 4].is_prefix_of(symbol_bits(symbols))
    none => symbol_bits(symbols).is_empty()
  }

  if symbols.first() is some(first) { prove symbols == [first] + symbols[1..] }
}
