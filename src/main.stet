// foldertext: finds where two distant folders differ, by codes that fit in text messages.
import cli
import io
import settings
import system
import ./code { Limit }
import ./commands { Mistyped, OtherFolder, Outcome }
import ./courier { NoList }
import ./exchange { Exchange, Refusal }
import ./list_file { ListFile, NotSaved }
import ./message { Side }
import ./patterns { Patterns }
import ./places { Folder, StateInFolder }
import ./report
import ./state_file { NotAStateFile }
import ./survey { Unlisted }

// Finds where a clinic's folder differs from the district's, by codes that fit in text messages.
// One side runs start. Then each types in the other's codes with reply, until there's a list.
data Options {
  state: cli.File?,  // keep the exchange in this file, as for one of several clinics
  command: Command,
}

type Command =
  | start(folder: cli.File, Start)        // begin an exchange, and print its first code
  | reply(folder: cli.File, code: Words)  // type in the other side's code, here or when asked
  | show(folder: cli.File, Show)          // print the latest code or the result again
  | cancel                                // give up, and print a code that says so
  | skip(folder: cli.File, Skip)          // set what's left out of exchanges, or print that

// A group may begin with a hyphen, but two make it an option.
type Words = List<cli.AnyText>
  where not it.any(word => word.text().starts_with("--")), "has an option that reply doesn't take"

data Start {
  side: Side,          // which end this is
  limit: Limit = 160,  // the most characters in a message
}

data Show {
  save: cli.File?,  // also save the courier's paths in this file, one on each line
}

data Skip {
  patterns: Typed,  // a name at any depth, or with a / a whole path; * stands for any characters
  clears: Bool,     // leave nothing out
} where patterns.is_empty() or not clears, "--none can't be given with patterns"

type Typed = List<Text> where read_patterns(it) is not none, "can't have an empty, . or .. part"

fn read_patterns(typed: [Text]) -> Patterns? {
  Patterns.of(typed.map(pattern => system.raw_name_bytes(pattern)))
}

Options is cli.Cli { state as "--state FILE", command as "COMMAND" }
Start is cli.Cli { side as "--as" }
Show is cli.Cli { save as "--save FILE" }
Skip is cli.Cli { patterns as "PATTERN", clears as "--none" }

data Output { text: Text, exit_code: u8 = 0 }

const exit_refused = 1
const exit_trouble = 2
const exit_stopped = 3

// Only the state file, its folders and the courier's list are ever written, and only once that file
// has been found to be outside the folder that's compared.
claim never uses files except [files.read, io.update, io.make_folders, io.save]
claim before io.save(path, _, _) { places.is_compared(path, _) returned false }
claim before io.update(path, _, _, _) { places.is_compared(path, _) returned false }

claim before io.make_folders(path, _) {
  places.is_compared returned false
    and last state_file.default_folder returned home
    and home == path
}

// What's saved is the whole list, from the result that this run has put into words.
claim before ListFile.replace_unless_state(_, contents) {
  last report.describe(outcome) returned _
    and last courier.paths_to_send(outcome.status, outcome.side) returned paths
    and last courier.as_lines(paths) returned lines
    and contents == lines
}

// It's never saved over the exchange that it came from.
claim before ListFile.replace_unless_state(file, _) {
  last commands.show(state, _) returned _ and io.is_same_file(file.path, state) returned false
}

// Or over any other, since there's no other way to write a file.
claim never uses files except [
  files.read,
  state_file.update,
  io.make_folders,
  ListFile.replace_unless_state,
]

// An exchange only goes on with a survey that was made with its own patterns.
claim before Exchange.advance(chosen, found) {
  last survey.survey(_, chosen.patterns) returned surveyed and surveyed == found
}

fn main() -> u8 {
  options = cli.read<Options>("foldertext") catch e { return cli.report(e) }
  output = run(options) catch e {
    return match e {
      Mistyped(slip) => one_line_error(exit_refused, report.describe_typo(slip.typo, slip.group))
      Refusal(refusal) if refusal is :other_patterns(..) =>
        multiline_error(exit_refused, report.describe_refusal(refusal))
      Refusal(refusal) => one_line_error(exit_refused, report.describe_refusal(refusal))
      Unlisted(unlisted) =>
        multiline_error(exit_refused, report.describe_unlisted(unlisted.problems))
      NoList(reason) => one_line_error(exit_refused, report.describe_no_list(reason))
      OtherFolder(other) =>
        one_line_error(exit_refused, report.describe_other_folder(other.expected))
      NotSaved(file) => one_line_error(exit_trouble, report.describe_not_saved(file))
      StateInFolder(_) => one_line_error(exit_trouble, report.state_in_folder)
      NotAStateFile(file) => one_line_error(exit_trouble, report.describe_damaged_state(file.name))
      settings.Invalid(invalid) => one_line_error(exit_trouble, "{invalid}")
      io.Error(failure) => one_line_error(exit_trouble, "{failure}")
    }
  }

  io.write_stdout(output.text) catch e {
    again = if options.command is :skip(..) { "skip FOLDER" } else { "show" }
    return one_line_error(exit_trouble, "{e}. `foldertext {again}` prints the output again.")
  }

  output.exit_code
}

fn run(options: Options) -> Output {
  // A FILE that's found to be a folder is refused as one, with nothing surveyed or written.
  claim if list_file.is_folder returned true {
    fails NotSaved { reason: :is_folder, .. }
      and survey.survey never called
      and io.update never called
      and io.make_folders never called
      and io.save never called
  }

  if options.command is :show(folder, Show { save: some(file) }) {
    return show_and_save(options.state, folder, ListFile.of(file))
  }

  state = places.prepare_state(options.state, options.command.folder())
  outcome = match options.command {
    :start(folder, start) => {
      mark = options.state.map(file => state_file.mark_of(system.raw_name_bytes(file.text())))
      commands.start(state, Folder.of(folder), start.side, start.limit, mark)
    }
    :reply(folder, words) => {
      typed = if words.is_empty() {
        ask_for_code()
      } else {
        copy words.map(word => word.text()).join(" ").bytes
      }

      commands.reply(state, Folder.of(folder), typed)
    }
    :show(folder, _) => commands.show(state, Folder.of(folder))
    :cancel => commands.cancel(state)
    :skip(folder, skip) => {
      left_out = commands.skip(state, folder.path(), skip.replacement())
      return Output { text: report.describe_left_out(left_out.patterns, left_out.paths) }
    }
  }

  output_of(outcome)
}

fn show_and_save(named_state: cli.File?, folder: cli.File, file: ListFile) -> Output {
  file.refuse_if_folder()
  state = places.prepare_state(named_state, folder)
  outcome = commands.show(state, Folder.of(folder))
  shown = output_of(outcome)
  if shown.exit_code == exit_stopped { return shown }

  paths = courier.paths_to_send(outcome.status, outcome.side)
  file.save(courier.as_lines(paths), folder, state)
  Output { text: "{shown.text}\n{report.describe_saved(file.name, paths.size)}" }
}

fn output_of(outcome: Outcome) -> Output {
  has_stopped = outcome.status is :stopped_here(..) | :stopped_there(_)
  Output { text: report.describe(outcome), exit_code: if has_stopped { exit_stopped } else { 0 } }
}

fn Skip.replacement(self) -> Patterns? {
  if @patterns.is_empty() and not @clears { return none }
  read_patterns(@patterns) else panic("the command line has been checked")
}

fn Command.folder(self) -> cli.File? {
  match self {
    :start(folder, _) | :reply(folder, _) | :show(folder, _) | :skip(folder, _) => folder
    :cancel => none
  }
}

// A person ends the code with Enter. A file or a pipe may break it over several lines.
fn ask_for_code() -> List<u8> {
  if not Terminal.is_terminal(:input) { return io.read_stdin() }
  io.print_error("Type the other side's code, and press Enter:")
  io.read_stdin_line(system.no_limit) else []
}

// Any line break is escaped, so a name in the message can't add a line. Returns the exit code.
fn one_line_error(exit_code: u8, message: Str) -> u8 {
  io.report(exit_code, "foldertext: {system.unquoted_line(message)}")
}

// The message's line breaks are kept. Returns the exit code.
fn multiline_error(exit_code: u8, message: Str) -> u8 {
  io.print_error("foldertext: {message}")
  exit_code
}
