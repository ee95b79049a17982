const sample: List<Symbol> = [0, 1, 2, 3, 4, 31, 30, 29, 28, 27]

// Repeats the symbols until they fill the groups.
fn payload_of(first: Symbol, rest: [Symbol], groups: Int) -> List<Symbol> {
  symbols = [first] + rest
  List.filled_by(groups * group_size, at => symbols[at % symbols.size])
}

test "a code is written in groups of five" {
  expect write(sample, 160).starts_with("01234 ZYXWV ")
  expect write(sample, 160).size == 17
}

test "the fullest code fits the limit, and another group wouldn't" (limit: Limit) {
  text = write(List.filled(capacity(limit), Symbol(7)), limit)
  expect limit - 6 < text.size <= limit
}

test "a code reads back" (first: Symbol, rest: List<Symbol>, groups: u8) {
  payload = payload_of(first, rest, 1 + Int(groups) % 25)
  expect read(write(payload, 160)) == payload
}

test "case, spacing and letters that look like digits don't matter" {
  text = write(sample, 160)
  expect read(text.lower_ascii()) == sample
  expect read(text.replace(" ", "")) == sample
  expect read(" {text.replace(" ", " - ")}\r\n") == sample
  expect read(text.replace("0", "O").replace("1", each("I", "l"))) == sample
}

test "each kind of mistake is named" {
  text = write(sample, 160)
  expect read("U{text[1..]}") fails :stray_character
  expect read("é{text[1..]}") fails :stray_character
  expect read(each(text[1..], "7{text}", "", "00000")) fails :wrong_length
  expect read("7{text[1..]}") fails :wrong_character
}

test "any other character, anywhere in the longest code, is caught" {
  typed = copy write(payload_of(5, sample, 25), 160).bytes
  for at in 0..typed.size {
    for other in "0123456789ABCDEFGHJKMNPQRSTUVWXYZ ?".bytes {
      if other == typed[at] { continue }
      expect read(concat([typed[..at], [other], typed[at + 1..]])) fails _
    }
  }
}

test "a single slip is traced to its group" {
  text = write(payload_of(5, sample, 25), 160)
  at = 6 * 11 + 2
  slip = each(
    "7{text[at + 1..at + 2]}",
    "?{text[at + 1..at + 2]}",
    text[at..at + 1],
    "7{text[at..at + 2]}",
    "{text[at + 1..at + 2]}{text[at..at + 1]}",
  )
  expect suspect_group("{text[..at]}{slip}{text[at + 2..]}") == 12
  expect suspect_group("77{text[2..at]}77{text[at + 2..]}") is none
}

test "swapped neighbors and a missing group are caught" {
  typed = copy write(payload_of(5, sample, 25), 160).replace(" ", "").bytes
  for at in 1..typed.size {
    if typed[at - 1] == typed[at] { continue }
    var swapped = copy typed
    swapped.swap(at - 1, at)
    expect read(swapped) fails :wrong_character
  }

  for at in 0..typed.size by group_size {
    expect read(concat([typed[..at], typed[at + group_size..]])) fails :wrong_character
  }
}
