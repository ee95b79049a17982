// Tries 1,000 names for a large subfolder that's new or renamed. None may take over 12 messages.
//
// A short checksum agrees by one chance in 256, so these names meet that at every step on the way.
// They're too many for the gate, so use `stet run slow/names.stet`.
import cores
import /src/code { Limit }
import /src/comparison { Comparison }
import /src/inventory { Inventory }
import /src/message
import /src/plan
import /test/training { Change }

const most_messages = 12
const limits: List<Limit> = [60, 70, 160]

fn is_quick(
  opener: Inventory,
  other: Inventory,
  limit: Limit,
  number: u32,
  patterns: u16?,
) -> Bool {
  lost = plan.groups_lost_to(number)
  var sides = [Comparison.new(opener, lost_groups: lost), Comparison.new(other, lost_groups: lost)]
  var turn = sides[0].open(message.opening_room(limit, number, patterns))
  for sent in 1..most_messages {
    :continues(next) = sides[sent % 2].respond(turn, message.reply_room(limit)) else return true
    turn = next
  }

  false
}

fn slow_exchanges(name: Int) -> List<Text> {
  district = training.district_folder(name)
  var slow = List<Text>()
  for change in Change.all {
    clinic = training.clinic_folder(change)
    for limit in limits {
      for has_patterns in [false, true] {
        patterns: u16? = if has_patterns { 0 } else { none }
        case = "training-{name}, {change.name}, limit {limit}, patterns {has_patterns}"
        if not is_quick(clinic, district, limit, 1, patterns) {
          slow.push("{case}, from the clinic")
        }

        if not is_quick(district, clinic, limit, 28_500, patterns) {
          slow.push("{case}, from the district")
        }
      }
    }
  }

  slow
}

fn main() -> u8 {
  slow = cores.map(List.filled_by(1000, name => name), slow_exchanges).flat_map(each => each)
  for exchange in slow.first_items(10) { Console.print(exchange) }
  Console.print("{slow.size} exchanges took over {most_messages} messages")
  if slow.is_empty() { 0 } else { 1 }
}
