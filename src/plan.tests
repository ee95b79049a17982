const usual = Widths { checksum: 9, name: 10 }

type Room = Int where 60 <= it <= 625
type Sizes = List<u16> where it.size > 0

test "a plan fits its room, and takes at least one step" (
  sizes: Sizes,
  widths: Widths,
  room: Room,
) {
  steps = plan(sizes.map(size => Size(size)), widths, room)
  var used = 0
  for at, step in steps { used += cost(step, sizes[at], widths) }
  expect steps.size > 0 and used <= room
}

test "groups are listed if they all fit" {
  expect plan([12, 0, 15], usual, 600) == [:list, :list, :list]
}

test "otherwise they're divided as finely as fits, but no finer than helps" {
  expect plan([5000], usual, 600) == [:divide(65)]
  expect plan([5000, 3, 5000], usual, 600) == [:divide(28), :list, :divide(28)]
  expect plan([60], usual, 600) == [:divide(30)]
}

test "with too many groups for one message, the first ones are divided in four" {
  expect plan(List.filled(100, Size(50)), usual, 600) == List.filled(14, Step.divide(4))
}

test "tags are longer in a crowd, and after a pass that missed something" {
  expect widths_for(0, [3], 3) == Widths { checksum: 8, name: 9 }
  expect widths_for(0, [3], 1000) == Widths { checksum: 8, name: 17 }
  expect widths_for(1, [3], 3) == Widths { checksum: 10, name: 11 }
}

test "subfolders get long checksums, unless they can be listed or are many" {
  expect widths_for_subfolders([each(11, 32)], usual, 120).checksum == 20
  expect widths_for_subfolders([11], usual, 600) == usual
  expect widths_for_subfolders([33], usual, 120) == usual
  expect widths_for_subfolders([4, 4, 4, 4, 4], usual, 120) == usual
}
