// The words that staff read. A code always has a line to itself, and a path is always indented, so
// that no file's name can pass for a code.
import system { FsError }
import ./code { Typo }
import ./commands { Outcome }
import ./comparison { Differences }
import ./courier { NoList }
import ./exchange { Outgoing, Refusal }
import ./list_file { NotSaved }
import ./message { Side, StopReason }
import ./patterns { Patterns }

pub fn describe(outcome: Outcome) -> Text {
  Outcome { side, status, problems, links, patterns } = outcome
  other = side.other().name
  match status {
    :waiting(outgoing) => {
      var parts = List<Text>()
      if outgoing.number == 1 and not patterns.is_empty() { parts.push(left_out(patterns)) }
      parts.push(request_to_send(outgoing, other))
      parts.push("When the {other} answers, type its code in with `foldertext reply`.")
      paragraphs(parts)
    }
    :concluded(differences, last) => {
      var parts = conclusion(differences, side)
      add_list(edit parts, "Links here, whose targets weren't read", links, noun: "link")
      if not patterns.is_empty() { parts.push(left_out(patterns)) }
      if last is some(outgoing) {
        parts.push(request_to_send(outgoing, other))
        parts.push(
          "That's the last message, and gives the {other} its result. If a code comes back,"
            + " type it in:\nit means that their folder has changed or can't be read, and withdraws"
            + " this result."
        )
      }

      paragraphs(parts)
    }
    :stopped_here(reason, code) => paragraphs([
      with_problems("Stopped: {cause(reason, side)}.", problems),
      "Send this to the {other}, so that they know:\n\n{code}",
      no_result,
    ])
    :stopped_there(reason) => paragraphs(["Stopped: {cause(reason, side.other())}.", no_result])
  }
}

// `paths` are those that the patterns match.
pub fn describe_left_out(patterns: Patterns, paths: [List<u8>]) -> Text {
  if patterns.is_empty() { return paragraphs([left_out(patterns)]) }
  matching = if paths.is_empty() {
    "Nothing here matches."
  } else {
    listing("Matching here", paths, "path")
  }

  paragraphs([left_out(patterns), matching])
}

pub fn describe_unlisted(problems: [Text]) -> Text {
  with_problems("the folder can't be fully listed, so nothing here has changed.", problems)
}

pub fn describe_other_folder(expected: Str) -> Text {
  "this exchange is about the folder \"{expected}\". Name that one, or use --state for a second"
    + " exchange."
}

pub const state_in_folder =
  "the exchange can't be kept inside the folder. Name a file outside it with --state."

pub fn describe_damaged_state(file: Str) -> Text {
  "\"{file}\" is damaged, or isn't a saved exchange. Remove it, or name another file with --state."
}

pub fn describe_saved(file: [u8], count: Size) -> Text {
  paragraphs(["Saved {count.with_noun("path", "paths")} to {printable(file)}."])
}

pub fn describe_no_list(reason: NoList) -> Text {
  match reason {
    :at_the_clinic => "there's no courier's list here. Only the district gets one."
    :no_result => "there's no courier's list here, since the exchange is still under way."
    :line_break(path) => "the list wasn't saved, since \"{printable(path)}\" has a line feed or a"
      + " carriage return. `foldertext show FOLDER` still prints the list."
  }
}

pub fn describe_not_saved(file: NotSaved) -> Text {
  why = match file.reason {
    :is_folder => "{FsError.is_folder}"
    :in_compared_folder => "it's inside the folder that's compared"
    :is_state_file => "that file keeps the exchange"
    :not_ordinary => "{FsError.not_file}"
    :is_other_state_file => "it's another exchange's state file"
    :failed(reason) => "{reason}"
  }

  "the list can't be saved to \"{printable(file.name)}\": {why}."
}

fn with_problems(heading: Text, problems: [Text]) -> Text {
  ([heading] + problems.map(problem => "  {problem}")).join("\n")
}

const no_result = "This exchange has no result, so don't use any list that it gave.\n"
  + "When both folders are ready, begin again with `foldertext start`."

fn paragraphs(parts: [Text]) -> Text { parts.join("\n\n") + "\n" }

fn request_to_send(outgoing: Outgoing, to: Str) -> Text {
  "Send message {outgoing.number} to the {to}:\n\n{outgoing.code}"
}

fn cause(reason: StopReason, side: Side) -> Text {
  match reason {
    :changed => "the {side.name}'s folder changed during the exchange"
    :unreadable => "the {side.name}'s folder can't be fully read"
    :canceled => "the {side.name} canceled the exchange"
  }
}

fn conclusion(found: Differences, side: Side) -> List<Text> {
  if found.changed.is_empty() and found.only_here.is_empty() and found.only_there == 0 {
    return ["The folders match ({files(found.identical)}). There's nothing for the courier."]
  }

  var parts: List<Text> = ["The folders differ, with {files(found.identical)} alike at both ends."]
  match side {
    :district => {
      add_list(edit parts, "For the courier, missing at the clinic", found.only_here)
      add_list(edit parts, "For the courier, different at the clinic", found.changed)
      add_count(edit parts, "Only at the clinic", found.only_there, :clinic)
    }
    :clinic => {
      add_count(edit parts, "Coming by courier, missing here", found.only_there, :district)
      add_list(edit parts, "Coming by courier, to replace the copy here", found.changed)
      add_list(edit parts, "Only here, to remove or to send to the district", found.only_here)
    }
  }

  parts
}

fn left_out(patterns: Patterns) -> Text {
  if patterns.is_empty() { return "Nothing is left out." }
  listing("Left out", patterns.sorted, "pattern")
}

fn add_list(edit parts: List<Text>, title: Str, paths: [List<u8>], noun: Str = "file") {
  if not paths.is_empty() { parts.push(listing(title, paths, noun)) }
}

fn listing(title: Str, paths: [List<u8>], noun: Str) -> Text {
  lines = paths.map(path => "  {printable(path)}")
  count = paths.size.with_noun(noun, "{noun}s")
  "{title} ({count}):\n{lines.join("\n")}"
}

fn add_count(edit parts: List<Text>, title: Str, count: Int, holder: Side) {
  if count > 0 {
    parts.push("{title}: {files(count)}, named in the {holder.name}'s list.")
  }
}

fn files(count: Int) -> Text { count.with_noun("file", "files") }

// Escapes what a terminal would act on or couldn't show, so that each path is one line and no two
// are printed alike.
fn printable(path: [u8]) -> Text {
  var text = "", at = 0
  while at < path.size {
    if path.decode_char(at) is some((char, size)) and not char.is_unsafe_to_print() {
      if char == '\\' { text.push('\\') }
      text.push_char(char)
      at += size
    } else {
      text.add("\\x{Int(path[at]).hex(2)}")
      at += 1
    }
  }

  text
}

pub fn describe_typo(typo: Typo, group: Int?) -> Text {
  mistake = match typo {
    :stray_character =>
      "it has a character that's in no code. Codes have digits, and letters but no U"
    :wrong_length => "it has too few or too many characters. Each group has five"
    :wrong_character => "a character is wrong, or a group is missing"
  }

  place = if group is some(number) { "group {number}" } else { "it" }
  "that code is mistyped: {mistake}. Check {place} against the message, and type the code again."
}

pub fn describe_refusal(refusal: Refusal) -> Text {
  match refusal {
    :no_exchange => "no exchange has begun here. Type in message 1, or use `foldertext start`."
    :under_way => "an exchange is already under way. To go on with it, use `foldertext show`."
      + " To give it up for a new one, use `foldertext cancel` first."
    :no_number_left => "this state file has used up its exchange numbers. Have the other end start."
    :both_started(first) => "both sides have started, and the {first.name}'s code goes first."
      + " Send it to the {first.other().name}, and wait for the answer."
      + " `foldertext show` prints it again."
    :from_this_side(side) | :same_role(side) =>
      "that code is from the {side.name}, and this is the {side.name}."
        + " Type in the code that the {side.other().name} sent."
        + " If this is really the {side.other().name}, {steps_to_begin(side.other())}"
    :other_patterns(from, ours, has_started) => describe_mismatch(from, ours, has_started)
    :out_of_turn => "that isn't the answer to this side's latest code. It's an old message, or is"
      + " from another exchange. `foldertext show` prints where this one stands."
      + " A district needs a separate --state file for each clinic."
    :earlier_opening(from) =>
      "that's message 1 of an earlier exchange, so nothing here has changed."
        + " `foldertext show` prints where this side stands. If the {from.name} really has just sent"
        + " it, {steps_to_begin(from.other())}"
    :unknown_stop(from, reason) => "that code says that {cause(reason, from)}."
      + " It isn't from an exchange that's known here, so nothing here has changed."
      + " If it's from an earlier exchange, don't use any list that you kept from that one."
    :not_understood => "that code is typed correctly, but makes no sense here."
      + " Check that both sides have the same version of foldertext."
    :damaged => "the saved exchange is damaged, or is from another version of foldertext."
      + " Use `foldertext cancel`, and start again."
  }
}

// Patterns can't be changed while an exchange is under way, as it is here if both sides started.
fn describe_mismatch(from: Side, ours: Patterns, has_started: Bool) -> Text {
  cancel = "use `foldertext cancel`, and don't send the code that it prints. Then"
  skip = "use `foldertext skip FOLDER PATTERN...`, or `--none` in place of the patterns,"
  [
    "the two ends don't leave out the same things, so that code wasn't answered. At this end:",
    left_out(ours),
    "Agree on the patterns with the {from.name}, where `foldertext skip FOLDER` prints theirs.",
    "To change them here,{if has_started { " {cancel}" } else { "" }} {skip} and type this code in again.",
    "To change them at the {from.name}, staff there {cancel} they {skip} and `foldertext start`, and send the new code.",
  ].join("\n\n")
}

fn steps_to_begin(side: Side) -> Text {
  "begin from this end: use `foldertext cancel` at both ends, and don't send the codes that it"
    + " prints. Then use `foldertext start FOLDER --as {side.name}` here, and send that code."
}
