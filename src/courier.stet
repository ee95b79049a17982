// The courier's list, in a form that a copying tool can read.
import ./exchange { Status }
import ./message { Side }

// Why there's no such list.
pub type NoList = at_the_clinic | no_result | line_break(path: List<u8>)

spec fn is_one_line(path: [u8]) -> Bool {
  every byte in path { byte != 10 and byte != 13 }
}

// The paths that are missing or different at the clinic, sorted by their bytes.
pub fn paths_to_send(status: Status, side: Side) -> List<List<u8>> {
  // The district's result always gives a list, unless a path couldn't be read back as one line.
  claim succeeds
    == (side is :district
      and status is :concluded(found, _)
      and every path in found.only_here + found.changed { is_one_line(path) })

  // No path is lost, added or repeated.
  claim if succeeds {
    status is :concluded(found, _) and is_permutation(result, found.only_here + found.changed)
  }

  claim if succeeds {
    every at in 1..result.size { result[at - 1] <= result[at] }
  }

  claim if succeeds {
    every path in result { is_one_line(path) }
  }

  if side is :clinic { fail NoList.at_the_clinic }
  :concluded(found, _) = status else fail NoList.no_result
  paths = (found.only_here + found.changed).sorted()
  if paths.first_where(path => path.has('\n') or path.has('\r')) is some(broken) {
    fail NoList.line_break(broken)
  }

  paths
}

pub fn as_lines(paths: [List<u8>]) -> List<u8> {
  // A tool that splits the file at line feeds gets just these paths, and nothing after the last.
  claim if paths.all(path => is_one_line(path)) { result.parts('\n') == paths + [[]] }

  proof lines_read_back(paths)
  paths.flat_map(path => path + ['\n'])
}

proof fn lines_read_back(paths: [List<u8>]) {
  claim if paths.all(path => is_one_line(path)) {
    paths.flat_map(path => path + ['\n']).parts('\n') == paths + [[]]
  }

  if paths.first() is some(first) {
    lines_read_back(paths[1..])
    prove paths == [first] + paths[1..]

    // The first line feed parts the first path from the other lines.
    parts_join(first, '\n', paths[1..].flat_map(path => path + ['\n']))
  }
}
