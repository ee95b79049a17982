// Chooses what to ask about each group that's known to differ, to make the most of one message.
//
// Listing a group settles it, but costs a tag for each file. Dividing it costs a checksum for each
// part, and takes another message. So while there's room, this lists or divides finely, to save
// turns. Once there's more to ask than fits, it asks in the way that takes the fewest bits in all.
import ./bit_string { width_of }
import ./message { Widths, division_size, list_size }

pub type Step = list | divide(parts: Parts)
pub type Parts = Int where 2 <= it <= most_parts

// No message has room for more checksums, or for more tags.
const most_parts = 80
const most_tags = 40

// No message has room for more questions, since the shortest takes two bits.
pub const most_steps = 320

// These three were chosen by counting the messages of many exchanges.
const thriftiest_parts = 4
const largest_cheap_list = 3
const smallest_useful_part = 2

const first_checksum_width = 8

// Subfolders get longer checksums, up to this many groups and this many subfolders in all. With 50
// subfolders, the longer ones cost up to three more messages.
const most_long_groups = 4
const most_long_subfolders = 32

// All of a subfolder's tag comes from its name, so the other part can be as short as is allowed.
const long_widths = Widths { checksum: 20, name: 8 }

// Short checksums let a message cover more groups, and the summary catches what they miss. Each
// pass that's needed after the first uses longer ones. A name has to stand out among the files of
// its group, of which the other side has about `their_size`.
pub fn widths_for(failed_passes: Size, sizes: [Size], their_size: Size) -> Widths {
  crowd = max(min(sizes.max() else 0, most_tags), their_size)
  Widths {
    checksum: min(first_checksum_width + 2 * failed_passes, 23),
    name: (7 + width_of(crowd) + 2 * failed_passes).clamp(8, 23),
  }
}

// A subfolder that's missed has all its files found one by one, and a short checksum misses it far
// more often than a tag does. So long ones are used, unless there's so much to ask that they'd cost
// more than a message or so.
pub fn widths_for_subfolders(sizes: [Size], usual: Widths, room: Int) -> Widths {
  can_list = fitting(sizes, usual, room, _ => :list).size == sizes.size
  are_many = sizes.size > most_long_groups or sizes.sum() > most_long_subfolders
  if can_list or are_many { usual } else { long_widths }
}

// How many fewer groups message 1 has room for with that exchange number than with a short one.
pub fn groups_lost_to(number: u32) -> Size {
  message.extra_number_bits(number) / first_checksum_width
}

// Returns steps for the first of the groups, in which this side has `sizes` files.
pub fn plan(sizes: [Size], widths: Widths, room: Int) -> List<Step> {
  require sizes.size > 0 and division_size(2, widths) <= room
  claim 0 < result.size <= sizes.size

  lists = fitting(sizes, widths, room, _ => :list)
  if lists.size == sizes.size { return lists }

  for parts in reverse thriftiest_parts..=most_parts {
    steps = fitting(sizes, widths, room, size => step_for(size, parts))
    if steps.size == sizes.size { return steps }
  }

  steps = fitting(sizes, widths, room, size => step_for(size, thriftiest_parts))
  if steps.is_empty() { [:divide(2)] } else { steps }
}

fn step_for(size: Size, max_parts: Parts) -> Step {
  if size <= largest_cheap_list { return :list }
  :divide(min(size.ceil_div(smallest_useful_part), max_parts))
}

// Takes a step for each group in turn, until there's no room for the next.
fn fitting(sizes: [Size], widths: Widths, room: Int, choose: fn(Size) -> Step) -> List<Step> {
  var steps = List<Step>(), used = 0
  for size in sizes {
    step = choose(size)
    used += cost(step, size, widths)
    if used > room { break }
    steps.push(step)
  }

  steps
}

fn cost(step: Step, size: Size, widths: Widths) -> Int {
  match step {
    :list => list_size(size, widths)
    :divide(parts) => division_size(parts, widths)
  }
}
