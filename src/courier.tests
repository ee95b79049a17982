import ./comparison { Differences }

fn result_with(missing: [[u8]], different: [[u8]]) -> Status {
  found = Differences {
    changed: different.map(path => copy path),
    only_here: missing.map(path => copy path),
    only_there: 3,
    identical: 40,
  }

  :concluded(found, none)
}

fn list_of(missing: [[u8]], different: [[u8]]) -> List<u8> {
  as_lines(paths_to_send(result_with(missing, different), :district))
}

test "missing and different paths are sorted together, by their bytes" {
  expect list_of(["a", "a/b", "é"], ["Z", "a\tb", "a.b", "z"])
    == "Z\na\na\tb\na.b\na/b\nz\né\n".bytes
}

test "nothing is escaped" {
  path = concat([" a\\b", [0x1b, 0xff]])
  expect list_of([path], []) == concat([path, "\n"])
}

expect list_of([], []).is_empty()

test "the first path with a line break is named" {
  broken = each("b\nc", "b\r")
  expect list_of(["a", "z\n"], [broken]) fails NoList.line_break(path) and path == broken.bytes
}

test "only the district's result has a list" {
  expect paths_to_send(result_with(["a"], []), :clinic) fails :at_the_clinic
  expect paths_to_send(:stopped_there(:changed), :district) fails :no_result
}
