// The commands. Each one surveys the folder afresh, moves the exchange on, and saves it before
// there's anything to print, so a code that's shown is never one that this side has forgotten.
import io
import ./code { Limit, Symbol, Typo }
import ./exchange { Exchange, Refusal, Status }
import ./message { Side }
import ./patterns { Patterns, no_patterns }
import ./places { Folder }
import ./state_file { FolderName, Saved }
import ./survey { Survey }

// Where a command has left the exchange, and what else staff are told with that.
pub data Outcome {
  side: Side,
  status: Status,
  problems: List<Text> = [],         // what couldn't be read in this run
  links: List<List<u8>> = [],        // the folder's
  patterns: Patterns = no_patterns,  // the exchange's
}

// This end's patterns, and the paths that they match in the folder.
pub data LeftOut { patterns: Patterns, paths: List<List<u8>> }

pub data Mistyped { typo: Typo, group: Int? }

// The command named another folder than the exchange's. That's a slip, and not a reason to stop.
pub data OtherFolder { expected: Text }

pub fn start(state: Path, folder: Folder, side: Side, limit: Limit, mark: u16?) -> Outcome {
  carry_out(:start(side, limit, mark), state, folder)
}

pub fn reply(state: Path, folder: Folder, typed: [u8]) -> Outcome {
  // A mistyped code is refused as one, and the saved exchange isn't touched.
  claim if code.read(typed) fails _ { fails Mistyped and io.update never called }

  payload = code.read(typed) catch typo { fail Mistyped { typo, group: code.suspect_group(typed) } }
  carry_out(:reply(payload), state, folder) catch Refusal(refusal) {
    if refusal.puts_off() { save_as_put_off(state, payload) }
    fail refusal
  }
}

fn save_as_put_off(state: Path, opening: [Symbol]) {
  proved require message.is_opening(opening)

  state_file.update(state, found => {
    var saved = copy found
    exchange.put_off(edit saved.exchange, edit saved.setup, opening)
    (saved, ())
  })
}

pub fn show(state: Path, folder: Folder) -> Outcome { carry_out(:show, state, folder) }

pub fn cancel(state: Path) -> Outcome {
  state_file.update(state, saved => {
    var current = saved.exchange else fail Refusal.no_exchange
    side = current.side
    current.stop(side, :canceled)
    status = current.stopped_status() else panic("it has just been stopped")
    (Saved { ..saved, exchange: current }, Outcome { side, status })
  })
}

// Replaces this end's patterns, if there are new ones.
pub fn skip(state: Path, folder: Path, replacement: Patterns?) -> LeftOut {
  // Nothing is saved just to look, or for a folder that can't be listed.
  claim if replacement is none { io.update never called }
  claim before io.update(_, _, _, _) { survey.find_left_out returned _ }

  patterns = replacement else state_file.read(state).setup.patterns
  paths = survey.find_left_out(folder, patterns)
  if replacement is not none {
    state_file.update(state, saved => (with_patterns(saved, patterns), ()))
  }

  LeftOut { patterns, paths }
}

fn with_patterns(saved: Saved, patterns: Patterns) -> Saved {
  // They're refused just while an exchange is under way, and don't touch one that has ended.
  claim fails == (saved.exchange?.phase is some(:under_way))
  claim if succeeds {
    result.setup.patterns == patterns and identical(result.exchange, saved.exchange)
  }

  if saved.exchange?.phase is some(:under_way) { fail Refusal.under_way }
  var next = copy saved
  next.setup.patterns = patterns
  next
}

// What a command asks of the saved exchange.
type Request = start(Side, Limit, mark: u16?) | reply(payload: List<Symbol>) | show

// The exchange to go on with, which may be the saved one or a new one.
fn Request.choose_exchange(self, saved: Saved, found: Survey) -> Exchange {
  match self {
    :start(side, limit, mark) =>
      exchange.start(saved.exchange, saved.setup, side, limit, found, mark)
    :reply(payload) => exchange.receive(saved.exchange, saved.setup, payload, found)
    :show => saved.exchange else fail Refusal.no_exchange
  }
}

// The patterns of the exchange that would be chosen now. One that has ended keeps those that it
// began with. A new one has this end's, and so has one that's under way.
fn Request.expected_patterns(self, state: Path) -> Patterns {
  claim io.update never called

  saved = state_file.read(state) catch _ { return no_patterns }  // The update will report this.
  ours = saved.setup.patterns
  match self {
    :start(..) => ours
    :reply(payload) => {
      effect = exchange.effect_of(saved.exchange, saved.setup, payload) catch _ { return ours }
      if effect is :goes_on(known) { known.patterns } else { ours }
    }
    :show => saved.exchange?.patterns else ours
  }
}

// A survey is slow, so it's made before this run takes its turn with the state file. If another run
// changes the patterns meanwhile, it has to be made again.
fn carry_out(request: Request, state: Path, folder: Folder) -> Outcome {
  // The only code that's ever put off is an opening.
  claim if request is :reply(payload) and fails Refusal(refusal) and refusal.puts_off() {
    message.is_opening(payload)
  }

  var patterns = request.expected_patterns(state)
  loop {
    match take survey_and_save(request, state, folder, patterns) {
      :done(outcome) => return outcome
      :needs_patterns(needed) => patterns = needed
    }
  }
}

type Attempt = done(Outcome) | needs_patterns(Patterns)

fn survey_and_save(request: Request, state: Path, folder: Folder, patterns: Patterns) -> Attempt {
  claim if request is :reply(payload) and fails Refusal(refusal) and refusal.puts_off() {
    message.is_opening(payload)
  }

  found = survey.survey(folder.path, patterns)
  problems = if found is :unreadable(listed) { listed } else { [] }
  links = if found is :complete(inventory) { inventory.links() } else { [] }
  state_file.update(state, saved => {
    var next = request.choose_exchange(saved, found)
    next_folder = folder_of(next, saved, folder.name)
    if next.patterns != patterns { return (saved, Attempt.needs_patterns(next.patterns)) }
    status = next.advance(found)
    outcome = Outcome { side: next.side, status, problems, links, patterns }
    (Saved { ..saved, folder: next_folder, exchange: next }, Attempt.done(outcome))
  })
}

// An exchange keeps the folder that it began with.
fn folder_of(next: Exchange, saved: Saved, named: FolderName) -> FolderName {
  (some(earlier), some(folder)) = (saved.exchange, saved.folder) else return named
  if not next.continues(earlier) { return named }

  // A stop doesn't depend on the folder, so a wrong name mustn't hold it up.
  if next.phase is not :stopped(..) and not named.is_same_as(folder) {
    fail OtherFolder { expected: folder.place() }
  }

  folder
}
