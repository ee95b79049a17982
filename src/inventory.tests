import random

fn file(path: Str, contents: u8) -> File { File { path: path.bytes, digest: [contents; 32] } }

test "the order of the listing doesn't matter" (names: Set<u8>, seed: u64) {
  files = names.map(name => file("form {name}", name))
  var shuffled = copy files, rng = random.new(seed)
  rng.shuffle(edit shuffled)
  expect Inventory.of(shuffled) == Inventory.of(files)
}

test "a new name, new contents or another file changes the fingerprint" {
  before = Inventory.of([file("a", 1)]).fingerprint()
  expect Inventory.of([file("b", 1)]).fingerprint() != before
  expect Inventory.of([file("a", 2)]).fingerprint() != before
  expect Inventory.of([file("a", 1), file("b", 1)]).fingerprint() != before
}
