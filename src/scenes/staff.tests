// A plain model of the staff at both ends, who check each answer against what they've typed before.
import server/scenarios { CommandResult, read_file_bytes, write_file }
import /src/code { Limit }
import /src/main { at, cancel_at, code_in, expect_earlier, play }
import /src/message { Side }

// What staff may do at either end, in any order.
pub type Step =
  | start(Side, Limit)
  | start_in_wrong_role(Side)
  | cancel(Side)
  | edit_form(Side)
  | lose_state(Side)
  | skip(Side, Choice)
  | type_in(Side, age: u8)  // any code in the phone's thread, counting back from the latest
  | compare(opener: Side)   // a whole exchange

pub table Choice | typed: Str {
  nothing        | "--none"
  notes          | "notes"
  two            | "notes guides"
}

pub type Steps = List<Step> where it.size <= 16

pub data Sms { code: Text, is_first: Bool }

// What the staff at one end know. They forget what they typed only if the program has lost it too.
pub data Desk {
  thread: List<Sms> = [],
  typed: List<Sms> = [],  // those that were taken, and every first code
  taken: List<Sms> = [],
  outdated: List<Sms> = [],  // typed in before the latest whole exchange
  is_edited: Bool = false,
  skipped: Choice = :nothing,
}

pub data Staff { desks: [Desk; 2] = [Desk {}, Desk {}], has_lost_state: Bool = false }

fn Staff.send(edit self, from: Side, printed: CommandResult) {
  if printed.stdout.contains("Send ") {
    sms = Sms { code: code_in(printed), is_first: printed.stdout.contains("Send message 1 ") }
    @desks[Int(from.other())].thread.push_unique(sms)
  }
}

// A code has its effect once. After that it's refused, or prints where this side already stands.
pub fn Staff.type_in(edit self, side: Side, sms: Sms) -> CommandResult {
  edit desk = @desks[Int(side)]
  is_old = desk.taken.has(sms) or desk.outdated.has(sms)
  before: CommandResult? = if is_old { at(side, "show") } else { none }
  saved = read_file_bytes("{side.name}.state")
  printed = at(side, "reply", sms.code)
  if before is some(standing) {
    expect at(side, "show") == standing
    expect printed == standing or (printed.exit_code == 1 and printed.stdout == "")
  }

  if desk.outdated.has(sms) {
    if sms.is_first { expect_earlier(printed) } else { expect printed.exit_code != 0 }
  }

  // A stopped exchange ignores any reply. Once a state is lost, that one may really be sent again.
  may_recur = @has_lost_state and read_file_bytes("{side.name}.state") == saved
  is_taken = printed.exit_code != 1 and not may_recur
  if is_taken { desk.taken.push_unique(sms) }
  if is_taken or sms.is_first { desk.typed.push_unique(sms) }
  @send(side, printed)
  printed
}

// A later `skip` doesn't alter where this side stands.
pub fn Staff.skip(edit self, side: Side, choice: Choice) {
  standing = at(side, "show")
  printed = at(side, "skip", choice.typed)
  expect printed.exit_code == 0 or printed.stderr.contains("under way")
  expect at(side, "show") == standing
  if printed.exit_code == 0 { @desks[Int(side)].skipped = choice }
}

// Cancels at both ends and starts at one. Returns what the other end says to message 1, once it has
// the same patterns.
fn Staff.begin_afresh(edit self, opener: Side) -> CommandResult {
  for side in Side.all { _ = cancel_at(side) }
  started = at(opener, "start", "--as {opener.name}")
  @send(opener, started)
  opening = Sms { code: code_in(started), is_first: true }
  printed = @type_in(opener.other(), opening)
  theirs = @desks[Int(opener)].skipped
  if @desks[Int(opener.other())].skipped == theirs { return printed }

  expect printed.exit_code != 0
  if not printed.stderr.contains("don't leave out the same things") { return printed }
  @skip(opener.other(), theirs)
  @type_in(opener.other(), opening)
}

// Takes the steps that the refusal at that end gives, and moves to the other end.
fn Staff.follow_refusal(edit self, edit side: Side, refused: CommandResult) -> CommandResult {
  if refused.exit_code == 3 {
    // It was the latest code over again, so it gets the stop that has followed it.
    expect refused.stdout.contains("begin again with `foldertext start`")
  } else {
    expect refused.stderr.contains("`foldertext start FOLDER --as {side.name}` here")
  }

  side = side.other()
  @begin_afresh(side.other())
}

pub fn Staff.compare(edit self, opener: Side) {
  typed_before = @desks.map(desk => desk.typed)
  var side = opener.other(), printed = @begin_afresh(opener)

  // A wrong role and a lost state may each cost one refusal.
  if printed.stderr.contains("and this is the {opener.name}") {
    printed = @follow_refusal(edit side, printed)
  }

  if @has_lost_state and printed.exit_code != 0 { printed = @follow_refusal(edit side, printed) }

  _ = play(side, printed, (end, typed) => @type_in(end, Sms { code: typed, is_first: false }))
  for end in Side.all {
    list = at(end, "show").stdout
    expect list.contains("  forms/intake\n")
    expect list.contains("Left out") == (@desks[Int(end.other())].skipped != :nothing)
    expect list.contains("  forms/referral\n") == (@desks[0].is_edited != @desks[1].is_edited)
    @desks[Int(end)].outdated = typed_before[Int(end)]
  }
}

pub fn Staff.take_step(edit self, step: Step) {
  match step {
    :start(side, limit) => @send(side, at(side, "start", "--as {side.name} --limit {limit}"))
    :start_in_wrong_role(side) => @send(side, at(side, "start", "--as {side.other().name}"))
    :cancel(side) => @send(side, cancel_at(side))
    :edit_form(side) => {
      edit desk = @desks[Int(side)]
      desk.is_edited = not desk.is_edited
      write_file("{side.name}/forms/referral", if desk.is_edited { "edited" } else { "same" })
    }
    :lose_state(side) => {
      write_file("{side.name}.state", "")
      @desks[Int(side)] = Desk {
        ..@desks[Int(side)],
        typed: [],
        taken: [],
        outdated: [],
        skipped: :nothing,
      }

      @has_lost_state = true
    }
    :skip(side, choice) => @skip(side, choice)
    :type_in(side, age) => {
      thread = @desks[Int(side)].thread.reversed()
      if not thread.is_empty() { _ = @type_in(side, thread[Int(age) % thread.size]) }
    }
    :compare(opener) => @compare(opener)
  }
}
