// Tries 1,000 names for a large subfolder that's new or renamed. None may take over 12 messages.
//
// A short checksum agrees by one chance in 256, so these names meet that at every step on the way.
// They're too many for the gate, so use `stet run slow/names.stet`.
import cores
import sha256
import /src/code { Limit }
import /src/comparison { Comparison }
import /src/inventory { File, Inventory }
import /src/message

const most_messages = 12
const limits: List<Limit> = [60, 70, 160]

// Each holds its own number, to which a survey adds the "f".
fn numbered(count: Int, subfolder_of: fn(Int) -> Text) -> List<File> {
  List.filled_by(count, n => File {
    path: "{subfolder_of(n)}/f{n}".bytes,
    digest: sha256.sha256("f{n}"),
  })
}

fn is_quick(
  opener: Inventory,
  other: Inventory,
  limit: Limit,
  number: u32,
  patterns: u16?,
) -> Bool {
  var sides = [Comparison.new(opener, number: number), Comparison.new(other, number: number)]
  var turn = sides[0].open(message.opening_room(limit, number, patterns))
  for sent in 1..most_messages {
    :continues(next) = sides[sent % 2].respond(turn, message.reply_room(limit)) else return true
    turn = next
  }

  false
}

fn slow_exchanges(name: Int) -> List<Text> {
  forms = numbered(1000, n => "forms/{n / 100}")
  district = Inventory.of(forms + numbered(500, _ => "training-{name}"))
  var slow = List<Text>()
  for (change, at_clinic) in [("new", 0), ("renamed", 500)] {
    clinic = Inventory.of(copy forms + numbered(at_clinic, _ => "training"))
    for limit in limits {
      for has_patterns in [false, true] {
        patterns: u16? = if has_patterns { 0 } else { none }
        case = "training-{name}, {change}, limit {limit}, patterns {has_patterns}"
        if not is_quick(clinic, district, limit, 1, patterns) {
          slow.push("{case}, from the clinic")
        }

        if not is_quick(district, clinic, limit, 28_500, patterns) {
          slow.push("{case}, from the district")
        }
      }
    }
  }

  slow
}

fn main() -> u8 {
  slow = cores.map(List.filled_by(1000, name => name), slow_exchanges).flat_map(each => each)
  for exchange in slow.first_items(10) { Console.print(exchange) }
  Console.print("{slow.size} exchanges took over {most_messages} messages")
  if slow.is_empty() { 0 } else { 1 }
}
