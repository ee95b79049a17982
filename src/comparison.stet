// One side of a comparison: it takes the other side's turns, and works out its own.
//
// Both sides keep the same queue of groups that are known to differ. A turn answers the other
// side's questions, and then asks about the groups at the front of the queue. When the queue is
// empty, the pass is over, and the sides compare summaries. If those differ, a short checksum has
// hidden something, and another pass looks for it, leaving aside what has been found.
//
// If the first turns show that much differs, and that the subfolders aren't the same, the first
// pass gives way to one over the names of subfolders. That settles all the files of a new one at
// once.
import sha256
import ./bit_string { Malformed }
import ./inventory { File, Inventory }
import ./message { Answer, Census, Question, Questions, Subject, Summary, Tag, Turn, Widths }
import ./pass { Group, Item, Pass, empty_checksum, every_path, look_up }
import ./patterns { Patterns, no_patterns }
import ./plan
import ./subfolder_choice { Choice, Opened, Subfolders }

part rules/lists

// What has been found out about one of this side's files. `only_here` is certain. `changed` is
// certain to have no identical file on the other side, but may turn out to be `only_here`.
type Mark = unmarked | changed | only_here

// What one of the answers in the other side's next turn will be about.
type Asked = part(Group) | item(id: Size)

pub type Comparison {
  files: List<File>,
  marks: List<Mark>,
  patterns: Patterns,  // what was left out of the files
  subject: Subject = :files,
  pass: Pass,
  members: List<List<Size>> = [],  // the files behind each item of a pass over subfolders
  failed_passes: Size = 0,
  queue: Deque<Group> = Deque(),
  asked: List<Asked> = [],
  has_proposed: Bool = false,
  turns_taken: Size = 0,
  their_census: Census? = none,
  sent: List<Turn>,
  lost_groups: Size,
}
  claim @marks.size == @files.size

// The paths are this side's, in order. Those that only the other side has are just counted.
pub data Differences {
  changed: List<List<u8>>,
  only_here: List<List<u8>>,
  only_there: Size,
  identical: Size,
}

pub type Progress = continues(Turn) | concluded(Differences, last_turn: Turn?)

// `sent` has the turns that this side has already sent. What they chose stands, even if that was by
// a build that weighed things differently. `lost_groups` is how many the opening lost to a long
// exchange number, which only matters to the choice of whether to compare subfolders.
pub fn Comparison.new(
  inventory: Inventory,
  sent: [Turn] = [],
  patterns: Patterns = no_patterns,
  lost_groups: Size = 0,
) -> Comparison {
  claim result.patterns == patterns
  claim result.files == inventory.files and every mark in result.marks { mark is :unmarked }

  marks = List.filled(inventory.files.size, Mark.unmarked)
  var comparison = Comparison {
    files: inventory.files,
    marks,
    patterns,
    pass: Pass.of([]),
    sent,
    lost_groups,
  }

  comparison.begin_pass(:files)
  comparison
}

// The first turn of an exchange. It takes at most `room` bits, as every turn does.
pub fn Comparison.open(edit self, room: Int) -> Turn {
  @take_turn(Choice { census: @all_subfolders().census() }, [], room)
}

// Fails with Malformed if no side could have taken that turn, and is then of no further use.
pub fn Comparison.respond(edit self, turn: Turn, room: Int) -> Progress {
  // There's only a conclusion if their summary is this side's, and it lists just the marked files.
  claim if succeeds and result is :concluded(found, _) {
    turn.move is :propose(theirs) | :agree(theirs) and @has_summary(theirs) and @is_listed_by(found)
  }

  // A summary that this side sends is its own.
  claim if succeeds and result is :continues(sent) | :concluded(_, some(sent)) {
    if sent.move is :propose(ours) | :agree(ours) { @has_summary(ours) }
  }

  claim @files == old @files and @patterns == old @patterns

  if (turn.census is none) == (@their_census is none) { fail Malformed {} }
  @their_census = @their_census else turn.census
  @record_answers(turn.answers)

  match turn.move {
    :ask(questions) => {
      if @has_proposed { @begin_another_pass() }
      if questions.about != @subject { @begin_pass(questions.about) }
      answers = @answer(questions)
      :continues(@take_turn(@choose(turn, answers), answers, room))
    }
    :propose(summary) => {
      if @has_proposed or not @queue.is_empty() { fail Malformed {} }
      if summary == @summary() {
        return :concluded(@differences(), Turn { move: :agree(summary) })
      }

      @begin_another_pass()
      :continues(@take_turn(Choice {}, [], room))
    }
    :agree(summary) => {
      if not @has_proposed or summary != @summary() { fail Malformed {} }
      :concluded(@differences(), none)
    }
  }
}

fn Comparison.begin_pass(edit self, subject: Subject) {
  @subject = subject
  @queue = Deque()
  @queue.push_back(every_path)
  var items = List<Item>()
  match subject {
    :files => for id in @remaining() {
      items.push(Item.of(id, @failed_passes, @files[id].path, @compared_contents(id)))
    }
    :subfolders => {
      @members = []
      for name, ids in @by_subfolder(@remaining()) {
        items.push(Item.of(@members.size, @failed_passes, name, []))
        @members.push(ids)
      }
    }
  }

  @pass = Pass.of(items)
}

fn Comparison.begin_another_pass(edit self) {
  @failed_passes += 1
  @has_proposed = false
  @begin_pass(:files)
}

// A pass leaves out the files that are only here, and the contents of those that have changed. So
// the two sides' passes are alike just when every difference has been marked on both.
fn Comparison.remaining(self) -> List<Size> {
  claim result == @compared_ids()

  @all_ids().filter(id => @marks[id] is not :only_here)
}

fn Comparison.compared_contents(self, id: Size) -> [u8] {
  if @marks[id] is :changed { [] } else { @files[id].digest[..] }
}

fn Comparison.all_ids(self) -> List<Size> { List.filled_by(@files.size, id => id) }

fn Comparison.by_subfolder(self, ids: [Size]) -> Map<List<u8>, List<Size>> {
  var members = Map<List<u8>, List<Size>>()
  for id in ids { members.get_or_insert(@files[id].subfolder(), []).push(id) }
  members
}

fn Comparison.all_subfolders(self) -> Subfolders { Subfolders.of(@by_subfolder(@all_ids())) }

// A strong hash of the patterns, and of all that another pass would compare.
fn Comparison.summary(self) -> Summary {
  claim @has_summary(result)

  var hashed = @patterns.digest()
  remaining = @remaining()
  for at, id in remaining {
    invariant hashed == @patterns.hashed() + hashed_form(@compared()[..at])

    prove @compared()[at] == @compared_file(id)
    hashed.extend(sha256.sha256(@files[id].path))
    hashed.extend(sha256.sha256(@compared_contents(id)))
  }

  digest = sha256.sha256(hashed)
  var summary: Summary = [0; 8]
  for at, edit byte in summary { byte = digest[at] }
  summary
}

fn Comparison.differences(self) -> Differences {
  claim if succeeds { @is_listed_by(result) }

  var changed = List<List<u8>>(), only_here = List<List<u8>>(), identical = 0
  for id, file in @files {
    invariant changed == @paths_marked(:changed, id) and only_here == @paths_marked(:only_here, id)
    invariant identical == id - changed.size - only_here.size

    match @marks[id] {
      :unmarked => identical += 1
      :changed => changed.push(file.path)
      :only_here => only_here.push(file.path)
    }
  }

  theirs = @their_census else panic("the other side's first turn gave its census")
  only_there = Size.of(theirs.files - identical - changed.size) else fail Malformed {}
  Differences { changed, only_here, only_there, identical }
}

fn Comparison.record_answers(edit self, answers: [Answer]) {
  if answers.size != @asked.size { fail Malformed {} }
  for at, asked in replace(edit @asked, []) {
    match asked {
      :item(id) => @mark(id, answers[at])
      :part(group) => match answers[at] {
        :same => {}
        :differs => @queue.push_back(group)
        :absent => @mark_absent(group)
      }
    }
  }
}

fn Comparison.mark(edit self, id: Size, answer: Answer) {
  if answer is :same { return }
  match @subject {
    :files => @marks[id] = if answer is :differs { :changed } else { :only_here }
    // A subfolder's tag depends on its name alone, so it can only differ by being absent.
    :subfolders => for member in @members[id] { @marks[member] = :only_here }
  }
}

fn Comparison.mark_absent(edit self, group: Group) {
  for item in copy @pass.items_in(group) { @mark(item.id, :absent) }
}

fn Comparison.answer(edit self, questions: Questions) -> List<Answer> {
  if not 0 < questions.items.size <= @queue.size { fail Malformed {} }

  var answers = List<Answer>()
  for question in questions.items {
    group = @queue.pop_front() else panic("the queue has a group for each question")
    match question {
      :list(tags) => answers.append(@answer_list(group, tags, questions.widths))
      :divide(checksums) => for index, checksum in checksums {
        answers.push(@answer_part(group.part(index, checksums.size), checksum, questions.widths))
      }
    }
  }

  answers
}

fn Comparison.answer_part(edit self, part: Group, theirs: Int, widths: Widths) -> Answer {
  if theirs == empty_checksum {
    @mark_absent(part)
    return :same  // They have nothing there to mark, and this is the shortest answer.
  }

  ours = @pass.checksum(part, widths.checksum)
  if ours == theirs { return :same }
  if ours == empty_checksum { return :absent }
  @queue.push_back(part)
  :differs
}

fn Comparison.answer_list(edit self, group: Group, theirs: [Tag], widths: Widths) -> List<Answer> {
  items = copy @pass.items_in(group)
  ours = items.map(item => item.tag(widths))
  for at, item in items { @mark(item.id, look_up(ours[at], theirs)) }
  theirs.map(tag => look_up(tag, ours))
}

// Only the turn that answers a census, which is message 2 or 3, may turn to the subfolders.
fn Comparison.choose(self, answered: Turn, answers: [Answer]) -> Choice {
  theirs = answered.census else return Choice {}
  ours = @all_subfolders()
  has_files_to_find = @subject is :files and not @queue.is_empty()
  match (@turns_taken, has_files_to_find) {
    (0, true) => ours.first_look(theirs, Opened { answers, lost_groups: @lost_groups })
    (0, false) => Choice { census: ours.census() }
    (_, true) => ours.second_look(
      theirs,
      Opened { answers: answered.answers, lost_groups: @lost_groups },
      answers,
    )
    (_, false) => Choice {}
  }
}

// What this side chose for its next turn, if that has already been sent.
fn Comparison.sent_choice(self) -> Choice? {
  turn = try @sent.get(@turns_taken)
  :ask(questions) = turn.move else return Choice { census: turn.census }
  Choice {
    census: turn.census,
    compares_subfolders: questions.about is :subfolders,
    widths: questions.widths,
  }
}

fn Comparison.take_turn(edit self, preferred: Choice, answers: [Answer], room: Int) -> Turn {
  claim result.move is :ask(_) or (result.move is :propose(ours) and @has_summary(ours))

  Choice { census, compares_subfolders, widths } = (@sent_choice() else preferred)
  @turns_taken += 1
  @settle_subject(compares_subfolders)
  if @queue.is_empty() {
    @has_proposed = true
    return Turn { census, answers, move: :propose(@summary()) }
  }

  questions = @next_questions(widths, room - message.size_before_questions(census, answers))
  Turn { census, answers, move: :ask(questions) }
}

// A pass over subfolders interrupts the one over files, which begins again when that's over.
fn Comparison.settle_subject(edit self, compares_subfolders: Bool) {
  if compares_subfolders and @subject is :files { @begin_pass(:subfolders) }
  if @queue.is_empty() and @subject is :subfolders { @begin_pass(:files) }
}

// Asks about as many groups from the front of the queue as there's room for.
fn Comparison.next_questions(edit self, chosen: Widths?, room: Int) -> Questions {
  considered = min(@queue.size, plan.most_steps)
  sizes: List<Size> = List.filled_by(considered, at => @pass.items_in(@queue[at]).size)
  widths = chosen else @planned_widths(sizes, room)
  var questions = Questions { about: @subject, widths }
  for step in plan.plan(sizes, widths, room) { questions.items.push(@ask(step, widths)) }
  questions
}

fn Comparison.planned_widths(self, sizes: [Size], room: Int) -> Widths {
  match @subject {
    :files =>
      plan.widths_for(@failed_passes, sizes, @queue[0].share_of(@their_census?.files else 0))
    :subfolders =>
      plan.widths_for_subfolders(sizes, plan.widths_for(@failed_passes, sizes, 0), room)
  }
}

// Takes the next group off the queue, and notes what the answers will be about.
fn Comparison.ask(edit self, step: plan.Step, widths: Widths) -> Question {
  group = @queue.pop_front() else panic("the queue has a group for each step")
  match step {
    :list => {
      items = @pass.items_in(group)
      for item in items { @asked.push(:item(item.id)) }
      :list(items.map(item => item.tag(widths)))
    }
    :divide(count) => {
      parts = List.filled_by(count, index => group.part(index, count))
      for part in parts { @asked.push(:part(part)) }
      :divide(parts.map(part => @pass.checksum(part, widths.checksum)))
    }
  }
}
