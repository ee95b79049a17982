type Parts = Int where 2 <= it <= 80

fn pass_over(names: [u16], pass_number: Size = 0) -> Pass {
  Pass.of(names.map(name => Item.of(name, pass_number, "form {name}", "blank")))
}

test "dividing a group puts each of its files in one part" (
  names: List<u16>,
  outer: Parts,
  inner: Parts,
) {
  pass = pass_over(names)
  var ids = List<Int>()
  for i in 0..outer {
    for j in 0..inner {
      for item in pass.items_in(every_path.part(i, outer).part(j, inner)) { ids.push(item.id) }
    }
  }

  expect ids.sorted() == names.map(name => Int(name)).sorted()
}

test "a file changes only its own group's checksum" {
  names = List.filled_by(100, n => u16(n))
  (before, after) = (pass_over(names), pass_over(names + [100]))
  groups = List.filled_by(20, index => every_path.part(index, 20))
  differing = groups.filter(group => before.checksum(group, 20) != after.checksum(group, 20))
  expect differing is [group] and after.items_in(group).any(item => item.id == 100)
}

test "new contents keep a file's place and name, and a new pass doesn't" {
  item = Item.of(0, 0, "intake", "old")
  edited = Item.of(0, 0, "intake", "new")
  expect edited.place == item.place and edited.name == item.name
  expect edited.contents != item.contents

  later = Item.of(0, 1, "intake", "old")
  expect later.place != item.place and later.name != item.name and later.contents != item.contents
}

expect every_path.part(3, 8).share_of(800) == 100
