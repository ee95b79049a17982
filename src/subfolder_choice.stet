// Decides whether to compare the names of subfolders before the files. That costs two messages or
// more. It pays if a subfolder has been added or renamed, and its files would otherwise be found
// one by one.
//
// The signs of that come from short checksums, which may agree by chance. So if the side that
// answers the opening decides against it, the opener looks again, with what message 2 adds.
import sha256
import ./message { Answer, Census, Widths }

// One side's subfolders that have files, and how many each has.
pub type Subfolders { sizes: List<Size>, checksum: u8, second_checksum: u8 }

pub fn Subfolders.of(members: Map<List<u8>, List<Size>>) -> Subfolders {
  var hash = sha256.Sha256.new()
  for name in members.keys().sorted() { hash.add(sha256.sha256(name)) }
  digest = hash.digest()
  Subfolders {
    sizes: members.map((_, ids) => ids.size),
    checksum: digest[0],
    second_checksum: digest[0] ^ max(digest[1], 1),  // It's never taken for the first.
  }
}

pub fn Subfolders.census(self) -> Census { Census { files: @sizes.sum(), subfolders: @checksum } }

// All that a turn leaves to its sender's judgment.
pub data Choice {
  census: Census? = none,
  compares_subfolders: Bool = false,
  widths: Widths? = none,  // none until the turn has been sent, since they depend on what it asks
}

// The answers to the opening, and how many more groups it would have had with a short number.
pub data Opened { answers: List<Answer>, lost_groups: Size }

// These were chosen by counting the messages of many exchanges.
const large_subfolder = 50  // files
const large_folder = 150    // files
const many_groups = 20      // of the opening's that differ
const few_subfolders = 20
const answers_per_same = 6  // with at most one `same` in this many, nearly all differ

// The choice for message 2.
pub fn Subfolders.first_look(self, theirs: Census, opened: Opened) -> Choice {
  ours = @census()
  if not @much_differs(theirs, opened) { return Choice { census: ours } }
  if theirs.subfolders != @checksum or @one_accounts_for(ours.files - theirs.files) {
    return Choice { census: ours, compares_subfolders: true }
  }

  // The same checksum would tell the opener nothing. An earlier build doesn't look at this one.
  Choice { census: Census { ..ours, subfolders: @second_checksum } }
}

// The choice for message 3, whose answers are `to_reply`.
pub fn Subfolders.second_look(self, theirs: Census, opened: Opened, to_reply: [Answer]) -> Choice {
  if theirs.subfolders == @checksum or theirs.subfolders == @second_checksum { return Choice {} }
  answers = opened.answers + to_reply
  nearly_all_differ = answers_per_same * answers.count(answer => answer is :same) <= answers.size
  Choice {
    compares_subfolders: @much_differs(theirs, opened)
      or (nearly_all_differ and @are_both_large(theirs)),
  }
}

fn Subfolders.much_differs(self, theirs: Census, opened: Opened) -> Bool {
  if (@sizes.sum() - theirs.files).abs() >= large_subfolder { return true }

  // A long exchange number leaves the opening fewer groups, so the same renamed subfolder makes
  // fewer of them differ. What counts as many shrinks in proportion, or it would be missed.
  groups = opened.answers.size
  many = many_groups * groups / (groups + opened.lost_groups)

  // One group may agree by chance. With many subfolders, it costs too much to be wrong about that.
  excused = if @sizes.size <= few_subfolders { 1 } else { 0 }
  needed = min(many, groups - excused)
  opened.answers.count(answer => answer is :differs) >= needed and @are_both_large(theirs)
}

fn Subfolders.are_both_large(self, theirs: Census) -> Bool {
  min(@sizes.sum(), theirs.files) >= large_folder
}

// One that has just as many files as this side has extra is likely new, whatever the checksums say.
fn Subfolders.one_accounts_for(self, extra_files: Int) -> Bool {
  extra_files >= large_subfolder and @sizes.count(size => size == extra_files) == 1
}
