// Rule 3 of NOTES.md: the list has every file that differs.
part of comparison

// The paths that have that mark, among the first `count` files.
spec fn Comparison.paths_marked(self, mark: Mark, count: Int) -> [List<u8>] {
  require 0 <= count <= @files.size

  range_list(0, count).filter(id => @marks[id] == mark).map(id => @files[id].path)
}

spec fn Comparison.is_listed_by(self, found: Differences) -> Bool {
  found.changed == @paths_marked(:changed, @files.size)
    and found.only_here == @paths_marked(:only_here, @files.size)
    and found.identical + found.changed.size + found.only_here.size == @files.size
    and @their_census is some(theirs)
    and found.identical + found.changed.size + found.only_there == theirs.files
}

spec data Compared { path: List<u8>, contents: List<u8> }

// What a summary stands for: each file that isn't only here, with its digest unless it has changed.
spec fn Comparison.compared(self) -> [Compared] { @compared_ids().map(id => @compared_file(id)) }

spec fn Comparison.compared_ids(self) -> [Int] {
  range_list(0, @files.size).filter(id => @marks[id] is not :only_here)
}

spec fn Comparison.compared_file(self, id: Int) -> Compared {
  require 0 <= id < @files.size

  Compared {
    path: @files[id].path,
    contents: if @marks[id] is :changed { [] } else { @files[id].digest[..] },
  }
}

spec fn hashed_form(files: [Compared]) -> [u8] {
  files.flat_map(file => sha256.sha256_of(file.path) + sha256.sha256_of(file.contents))
}

spec fn Comparison.has_summary(self, summary: Summary) -> Bool {
  summary[..] == sha256.sha256_of(@patterns.hashed() + hashed_form(@compared()))[..8]
}

// Rule 13 of NOTES.md. If two summaries hash the same bytes, as equal ones do unless hashes
// collide, then they have the same digest of patterns. No files can pass for patterns.
pub proof fn a_summary_covers_the_patterns(here: Comparison, there: Comparison) {
  require here.patterns.hashed() + hashed_form(here.compared())
    == there.patterns.hashed() + hashed_form(there.compared())

  claim here.patterns.hashed() == there.patterns.hashed()
  claim here.patterns.sorted.is_empty() == there.patterns.sorted.is_empty()
  claim hashed_form(here.compared()) == hashed_form(there.compared())

  each_file_takes_64_bytes(here.compared())
  each_file_takes_64_bytes(there.compared())
}

proof fn each_file_takes_64_bytes(files: [Compared]) {
  claim hashed_form(files).size == 64 * files.size

  if not files.is_empty() { each_file_takes_64_bytes(files[..files.size - 1]) }
}

// If two summaries stand for the same thing, as equal ones do unless hashes collide, then a file is
// listed unless the other side has it too, with the same digest.
pub proof fn every_difference_is_listed(
  here: Comparison,
  there: Comparison,
  found: Differences,
  id: Size,
) {
  require here.compared() == there.compared() and here.is_listed_by(found) and id < here.files.size

  spec file = here.files[id]
  claim found.changed.has(file.path)
    or found.only_here.has(file.path)
    or any other in there.files { other.path == file.path and other.digest == file.digest }

  if here.marks[id] is :unmarked {
    has_a_counterpart(here, there, id)
  } else {
    is_among_marked(here, id)
  }
}

// And a file that's listed as different is in the other side's folder, and in its list too.
pub proof fn both_sides_list_a_changed_file(
  here: Comparison,
  there: Comparison,
  ours: Differences,
  theirs: Differences,
  path: List<u8>,
) {
  require here.compared() == there.compared()
    and here.is_listed_by(ours)
    and there.is_listed_by(theirs)
  require ours.changed.has(path)

  claim theirs.changed.has(path) and any file in there.files { file.path == path }

  if range_list(0, here.files.size)
        .first_where(id => here.marks[id] is :changed and here.files[id].path == path)
      is some(found) {
    has_a_counterpart(here, there, found)
  }
}

proof fn has_a_counterpart(here: Comparison, there: Comparison, id: Int) {
  require here.compared() == there.compared()
  require 0 <= id < here.files.size and here.marks[id] is not :only_here

  claim any other in 0..there.files.size {
    there.files[other].path == here.files[id].path
      and there.marks[other] == here.marks[id]
      and (here.marks[id] is :changed or there.files[other].digest == here.files[id].digest)
  }

  // The counterpart is at the same position among the files that the other side compares.
  prove here.compared_ids().has(id)
}

proof fn is_among_marked(here: Comparison, id: Size) {
  require id < here.files.size

  claim here.paths_marked(here.marks[id], here.files.size).has(here.files[id].path)
}
