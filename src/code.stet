// Codes as people see and type them: groups of five characters, of which the last group checks the
// others. This module doesn't know what a code says.
import sha256

// One character's worth of a code.
pub type Symbol = Int where 0 <= it < 32

pub const bits_per_symbol = 5
pub const group_size = 5

// The most characters that a message may have, counting spaces. One text message holds 160.
pub type Limit = Int where 60 <= it <= 160

// Crockford's base 32, which has no I, L, O or U. Each of these takes one place in a text message.
const alphabet = "0123456789ABCDEFGHJKMNPQRSTVWXYZ"

// What a typed character stands for: a symbol, or `stray` if it's in no code.
type Value = Int where 0 <= it <= stray
const stray = 32

pub type Typo = stray_character | wrong_length | wrong_character

// The number of symbols that one code can carry, apart from its check group.
pub fn capacity(limit: Limit) -> Int { ((limit + 1) / (group_size + 1) - 1) * group_size }

// Returns the code that carries the payload.
pub fn write(payload: [Symbol], limit: Limit) -> Text {
  require payload.size % group_size == 0 and 0 < payload.size <= capacity(limit)

  // It fits in one text message, and needs no character that would take more than one place there.
  claim result.size <= limit
  claim every byte in result.bytes { byte is '0'..='9' | 'A'..='Z' | ' ' }

  // Typed in as it's printed, it's accepted, and says what it was meant to.
  claim read(result) == payload

  symbols = sealed(payload)
  var text = ""
  for at, symbol in symbols {
    invariant text.size == if at == 0 { 0 } else { at + (at - 1) / group_size }
    invariant values_of(text) == symbols[..at]

    if at > 0 and at % group_size == 0 { text.push(' ') }
    text.push_char(Char(alphabet[symbol]))
  }

  text
}

// Returns the payload of a code that somebody typed, or fails if they made a mistake.
pub fn read(typed: [u8]) -> List<Symbol> {
  values = values_of(typed)
  if find_typo(values) is some(typo) { fail typo }
  values[..values.size - group_size].map(value => Symbol(value))
}

// Returns the group, counting from 1, in which one slip would explain why a code was refused. This
// only tells people where to look. A guess is never used in place of what they type.
pub fn suspect_group(typed: [u8]) -> Int? {
  values = values_of(typed)
  if values.find(stray) is some(at) { return at / group_size + 1 }
  if values.size > capacity(160) + group_size + 1 { return none }
  for at in 0..=values.size {
    if repairs(values[..at], values[at..]).any(repair => find_typo(repair) is none) {
      return at / group_size + 1
    }
  }

  none
}

// What may have been meant, if a character was dropped, mistyped, added or swapped where `tail`
// begins.
fn repairs(head: [Value], tail: [Value]) -> List<List<Value>> {
  var found: List<List<Value>> = [balanced(head, tail)]
  if tail.size >= 1 { found.append([balanced(head, tail[1..]), head + tail[1..]]) }
  if tail.size >= 2 { found.push(head + [tail[1], tail[0]] + tail[2..]) }
  found
}

// Joins the two with the one value between them that makes the sum right.
fn balanced(head: [Value], tail: [Value]) -> List<Value> {
  head + [Value((-head.sum() - tail.sum()).floor_mod(32))] + tail
}

// Typing one character wrongly, leaving one out or adding one never turns a code into another. The
// result is refused, unless the slip makes no difference, as with a small letter for a capital.
pub proof fn one_slip_is_caught(head: [u8], meant: [u8], typed: [u8], tail: [u8]) {
  require meant.size <= 1
  require typed.size <= 1 or typed[0] >= 128  // A character beyond ASCII takes several bytes.
  require head.size + meant.size + typed.size + tail.size <= Size.max_items()

  claim if try_read(head + meant + tail) is some(payload) {
    try_read(head + typed + tail) is none or try_read(head + typed + tail) == payload
  }

  claim if try_read(head + meant + tail) is not none and values_of(typed) != values_of(meant) {
    try_read(head + typed + tail) is none
  }

  values_join(head, meant)
  values_join(head, typed)
  if typed.size > 1 {
    values_join(typed[..1], typed[1..])
    prove values_of(typed[..1]) == [stray]
  } else {
    one_value_is_caught(values_of(head), values_of(meant), values_of(typed), values_of(tail))
  }
}

// The only slips that make no difference are those of case, and a letter that looks like the digit.
pub proof fn only_look_alikes_pass(meant: u8, typed: u8) {
  require alphabet.has(meant)

  claim (values_of([typed]) == values_of([meant])) == match meant {
    '0' => typed is '0' | 'O' | 'o'
    '1' => typed is '1' | 'I' | 'i' | 'L' | 'l'
    else => typed == meant or typed == meant.lower_ascii()
  }
}

proof fn values_join(a: [u8], b: [u8]) {
  require a.size + b.size <= Size.max_items()
  claim values_of(a + b) == values_of(a) + values_of(b)
}

proof fn one_value_is_caught(head: [Value], meant: [Value], typed: [Value], tail: [Value]) {
  require meant.size <= 1 and typed.size <= 1
  require head.size + meant.size + typed.size + tail.size <= Size.max_items()

  claim if find_typo(head + meant + tail) is none and find_typo(head + typed + tail) is none {
    meant == typed
  }
}

pub fn try_read(typed: [u8]) -> List<Symbol>? {
  read(typed) catch _ { none }
}

// Adds the check group. Its last symbol makes the sum a multiple of 32, which no single wrong
// character can leave true. The other four are a hash, for swaps and for several mistakes at once.
fn sealed(payload: [Symbol]) -> List<Symbol> {
  proved require payload.size % group_size == 0 and payload.size > 0
  claim result.size == payload.size + group_size and result[..payload.size] == payload
  claim find_typo(result.map(symbol => Value(symbol))) is none

  var symbols = copy payload
  symbols.extend(hash_of(payload.map(symbol => Value(symbol))))
  symbols.push((-symbols.sum(symbol => Int(symbol))).floor_mod(32))
  symbols
}

fn hash_of(payload: [Value]) -> [Symbol; 4] {
  digest = sha256.sha256(payload.map(value => u8(value)))
  [digest[0] % 32, digest[1] % 32, digest[2] % 32, digest[3] % 32]
}

fn find_typo(values: [Value]) -> Typo? {
  claim never panics

  if values.has(stray) { return :stray_character }
  if values.size % group_size != 0 or values.size < 2 * group_size { return :wrong_length }
  if values.sum() % 32 != 0 or not has_right_hash(values) { return :wrong_character }
  none
}

fn has_right_hash(values: [Value]) -> Bool {
  require values.size >= group_size

  end = values.size - group_size
  hash = hash_of(values[..end])
  every i in 0..4 { values[end + i] == hash[i] }
}

fn values_of(typed: [u8]) -> List<Value> {
  typed.filter(byte => not is_separator(byte)).map(byte => value_of(byte))
}

fn is_separator(byte: u8) -> Bool { byte is ' ' | '-' | '\t' | '\r' | '\n' }

// Case doesn't matter, and letters that look like 0 or 1 are read as those.
fn value_of(byte: u8) -> Value {
  match byte.upper_ascii() {
    'O' => 0
    'I' | 'L' => 1
    else => alphabet.find(byte.upper_ascii()) else stray
  }
}
