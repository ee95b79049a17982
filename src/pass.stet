// One pass over a folder's files, arranged so that any group of paths has a quick checksum.
//
// A hash of each path gives it a place, and a group is a range of places. So both sides agree on
// the groups without naming a path, and the groups are even whatever the tree's shape. Each pass
// hashes differently, so that checksums which agree by chance in one are unlikely to in the next.
import sha256
import ./message { Answer, ChecksumWidth, Tag, Widths }

const places = 1 << 48

pub data Group { start: Int, end: Int } where 0 <= start <= end <= places

pub const every_path = Group { start: 0, end: places }

// Divides a group into parts that are as even as can be.
pub fn Group.part(self, index: Int, parts: Int) -> Group {
  require 0 <= index < parts <= 1 << 12

  Group { start: @boundary(index, parts), end: @boundary(index + 1, parts) }
}

fn Group.boundary(self, index: Int, parts: Int) -> Int { @start + (@end - @start) * index / parts }

// About how many of a folder's files are in this group.
pub fn Group.share_of(self, file_count: Size) -> Int {
  Int(i128(file_count) * (@end - @start) / places)
}

// A file's hashes in one pass. `id` is the caller's number for it.
pub data Item { id: Size, place: Int, name: u32, contents: u32 }

pub fn Item.of(id: Size, pass_number: Size, path: [u8], contents: [u8]) -> Item {
  of_path = sha256.sha256(concat([u64(pass_number).be_bytes(), path]))
  of_both = sha256.sha256(concat([of_path, contents]))
  Item {
    id,
    place: big_endian(of_path[..6]),
    name: u32(big_endian(of_path[6..10])),
    contents: u32(big_endian(of_both[..4])),
  }
}

pub fn Item.tag(self, widths: Widths) -> Tag {
  Tag { name: Int(@name) % (1 << widths.name), contents: Int(@contents) % (1 << widths.checksum) }
}

// The items are sorted by place, and `totals[n]` is the sum of the contents of the first n.
pub type Pass { items: List<Item>, totals: List<Size> }

pub fn Pass.of(take items: List<Item>) -> Pass {
  items.sort_by_int(item => item.place)
  var totals: List<Size> = [0]
  for at, item in items { totals.push(totals[at] + item.contents) }
  Pass { items, totals }
}

pub fn Pass.items_in(self, group: Group) -> [Item] {
  @items[@count_before(group.start)..@count_before(group.end)]
}

// No group that has a file gets this checksum, so it says for certain that a group is empty.
pub const empty_checksum = 0

pub fn Pass.checksum(self, group: Group, width: ChecksumWidth) -> Int {
  claim if @items_in(group) returns items { (result == empty_checksum) == items.is_empty() }

  start = @count_before(group.start)
  end = @count_before(group.end)
  if start == end { return empty_checksum }
  1 + (@totals[end] - @totals[start]).floor_mod((1 << width) - 1)
}

fn Pass.count_before(self, place: Int) -> Int { @items.partition_point(item => item.place < place) }

// Says what one side's file is to the other side, which has these tags in the same group. Short
// tags can agree by chance, so `same` may be wrong, and `differs` may stand for `absent`. A later
// pass puts those right.
pub fn look_up(tag: Tag, others: [Tag]) -> Answer {
  // A file is never called different if there's an identical one, or absent if its path is there.
  claim (result is :same) == others.has(tag)
  claim (result is :absent) == (every other in others { other.name != tag.name })

  if others.has(tag) { return :same }
  if others.any(other => other.name == tag.name) { :differs } else { :absent }
}

fn big_endian(bytes: [u8]) -> Int {
  var value = 0
  for byte in bytes { value = value * 256 + byte }
  value
}
