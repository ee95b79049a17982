// The courier's list, in a form that a copying tool can read.
import ./exchange { Status }
import ./message { Side }

// Why there's no such list.
pub type NoList = at_the_clinic | no_result | line_break(path: List<u8>)

// The paths that are missing or different at the clinic, sorted by their bytes.
pub fn paths_to_send(status: Status, side: Side) -> List<List<u8>> {
  if side is :clinic { fail NoList.at_the_clinic }
  :concluded(found, _) = status else fail NoList.no_result
  paths = (found.only_here + found.changed).sorted()
  if paths.first_where(path => path.has('\n') or path.has('\r')) is some(broken) {
    fail NoList.line_break(broken)
  }

  paths
}

pub fn as_lines(paths: [List<u8>]) -> List<u8> { paths.flat_map(path => path + ['\n']) }
