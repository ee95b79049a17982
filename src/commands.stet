// The commands. Each one surveys the folder afresh, moves the exchange on, and saves it before
// there's anything to print, so a code that's shown is never one that this side has forgotten.
import io
import ./code { Limit, Symbol, Typo }
import ./exchange { Exchange, Refusal, Setup, Status }
import ./message { Side }
import ./patterns { no_patterns }
import ./state_file { FolderName, Saved }
import ./survey { Survey }

pub data Outcome {
  side: Side,
  status: Status,
  problems: List<Text> = [],
  links: List<List<u8>> = [],
}

pub data Mistyped { typo: Typo, group: Int? }

// The command named another folder than the exchange's. That's a slip, and not a reason to stop.
pub data OtherFolder { expected: Text }

pub fn start(state: Path, folder: Path, name: FolderName, side: Side, limit: Limit) -> Outcome {
  advance(
    state,
    folder,
    name,
    (saved, survey) => exchange.start(saved, Setup {}, side, limit, survey),
  )
}

pub fn reply(state: Path, folder: Path, name: FolderName, typed: [u8]) -> Outcome {
  // A mistyped code is refused as one, and the saved exchange isn't touched.
  claim if code.read(typed) fails _ { fails Mistyped and io.update never called }

  payload = code.read(typed) catch typo { fail Mistyped { typo, group: code.suspect_group(typed) } }
  advance(
    state,
    folder,
    name,
    (saved, survey) => exchange.receive(saved, Setup {}, payload, survey),
  ) catch Refusal(refusal) {
    if refusal.puts_off() { put_off(state, payload) }
    fail refusal
  }
}

// Notes an opening that couldn't be answered now, so that it isn't taken for a new one later.
fn put_off(state: Path, opening: [Symbol]) {
  proved require message.is_opening(opening)

  state_file.update(state, found => {
    var saved = found else fail Refusal.no_exchange
    saved.exchange.history.put_off.push_unique(copy opening)
    (saved, ())
  })
}

pub fn show(state: Path, folder: Path, name: FolderName) -> Outcome {
  advance(state, folder, name, (saved, _) => saved else fail Refusal.no_exchange)
}

pub fn cancel(state: Path) -> Outcome {
  state_file.update(state, found => {
    var saved = found else fail Refusal.no_exchange
    side = saved.exchange.side
    saved.exchange.stop(side, :canceled)
    status = saved.exchange.stopped_status() else panic("it has just been stopped")
    (saved, Outcome { side, status })
  })
}

// `choose` gives the exchange to go on with, which may be the saved one or a new one.
fn advance(
  state: Path,
  folder: Path,
  name: FolderName,
  choose: pure fn(Exchange?, Survey) -> Exchange fails Refusal,
) -> Outcome {
  found = survey.survey(folder, no_patterns)
  problems = if found is :unreadable(listed) { listed } else { [] }
  links = if found is :complete(inventory) { inventory.links() } else { [] }
  state_file.update(state, saved => {
    var next = Saved { folder: name, exchange: choose(saved?.exchange, found) }
    if saved is some(earlier) and next.exchange.continues(earlier.exchange) {
      // A stop doesn't depend on the folder, so a wrong name mustn't hold it up.
      if next.exchange.phase is not :stopped(..) and not name.is_same_as(earlier.folder) {
        fail OtherFolder { expected: earlier.folder.place() }
      }

      next.folder = earlier.folder
    }

    status = next.exchange.advance(found)
    (next, Outcome { side: next.exchange.side, status, problems, links })
  })
}
