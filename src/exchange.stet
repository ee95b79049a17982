// An exchange of codes, from one side, as it's kept between runs.
//
// Only the codes are kept, with a fingerprint of the folder. Each run surveys the folder again, and
// if that still matches, replays the codes to get back to where the comparison stood.
import sha256
import ./bit_string { Malformed }
import ./code { Limit, Symbol }
import ./comparison { Comparison, Differences }
import ./history { History }
import ./inventory { Digest, Inventory }
import ./message {
  Body, Link, Message, Opening, Reply, Side, Stop, StopReason, Turn, is_from, is_opening, is_reply,
  is_stop,
}
import ./patterns { Patterns, no_patterns }
import ./plan
import ./survey { Survey }

part exchange/code_links, exchange/memory, exchange/receiving, exchange/replay
part rules/agreement, rules/beginning, rules/both_start, rules/old_codes, rules/replies, rules/stops

pub data Exchange {
  side: Side,
  opened_by: Side,
  number: u32,
  limit: Limit,
  fingerprint: Digest?,            // none if the folder couldn't be read when the exchange began
  codes: List<List<Symbol>> = [],  // both sides' codes in order, apart from a stop
  phase: Phase = :under_way,
  history: History = History {},     // of the exchanges other than this one
  patterns: Patterns = no_patterns,  // this end's, when the exchange began
}

// What an end keeps apart from its exchange.
pub data Setup {
  patterns: Patterns = no_patterns,  // for each exchange that begins from now on
  put_off: List<List<Symbol>> = [],  // see exchange/memory.stet
}

pub type Phase = under_way | concluded | stopped(by: Side, reason: StopReason)

// A code for this side to send. `number` counts both sides' messages, from 1.
pub data Outgoing { number: Int, code: Text }

pub type Status =
  | waiting(Outgoing)
  | concluded(Differences, last: Outgoing?)
  | stopped_here(StopReason, code: Text)
  | stopped_there(StopReason)

// Why a code or a command wasn't acted on. An exchange mustn't be saved after one of these.
pub type Refusal =
  | no_exchange
  | under_way
  | no_number_left
  | both_started(first: Side)
  | from_this_side(Side)
  | same_role(Side)  // a message 1 in this side's role, which this end didn't send
  | other_patterns(from: Side, ours: Patterns, has_started: Bool)
  | out_of_turn
  | earlier_opening(from: Side)
  | unknown_stop(from: Side, reason: StopReason)
  | not_understood
  | damaged

// Whether what was refused is a message 1 that could be answered later.
pub fn Refusal.puts_off(self) -> Bool {
  self is :under_way | :both_started(_) | :same_role(_) | :other_patterns(..)
}

// Begins an exchange, in place of one that has ended. Starting again before any reply has been
// typed in just gives the same code. `mark` is the state file's, if that was named.
pub fn start(
  previous: Exchange?,
  setup: Setup,
  side: Side,
  limit: Limit,
  survey: Survey,
  mark: u16? = none,
) -> Exchange {
  // Only an exchange that's under way can keep a new one from beginning, until the numbers run out.
  claim if previous?.phase is not some(:under_way) and has_number_left(previous, side, mark) {
    succeeds
      and result.is_new(side, side, limit, survey)
      and result.codes.is_empty()
      and result.patterns == setup.patterns
  }

  claim if succeeds and previous is some(earlier) { remembers(result, earlier) }
  claim if succeeds and previous is none { remembers_put_off(result, setup) }
  claim if succeeds and holds_no_stop(previous) and setup.holds_no_stop() { holds_no_stop(result) }

  if previous is some(earlier) and earlier.phase is :under_way {
    is_repeat = earlier.is_unanswered() and earlier.side == side and earlier.limit == limit
    return if is_repeat { earlier } else { fail Refusal.under_way }
  }

  history = history_after(previous, setup)
  number = next_number(history.highest_number, side, mark)
  Exchange {
    side,
    opened_by: side,
    number,
    limit,
    fingerprint: fingerprint_of(survey),
    history,
    patterns: setup.patterns,
  }
}

// A district has the same folder for all its clinics, so only the number tells their codes apart.
fn next_number(highest: Int, side: Side, mark: u16?) -> u32 {
  var number = highest + 1
  if side is :district and mark is some(wanted) { number += (wanted - number).floor_mod(1 << 16) }
  u32.of(number) else fail Refusal.no_number_left
}

fn Exchange.is_unanswered(self) -> Bool { @opened_by == @side and @codes.size == 1 }

// Whether this is a later state of the same exchange.
pub fn Exchange.continues(self, earlier: Exchange) -> Bool {
  @number == earlier.number and @codes.first() == earlier.codes.first()
}

// The first reason to stop is the one that's kept.
pub fn Exchange.stop(edit self, by: Side, reason: StopReason) {
  claim @phase is :stopped(..)

  if @phase is not :stopped(..) { @phase = :stopped(by, reason) }
}

// Works out where the exchange stands, and adds this side's next code if it's due. This is the only
// way to a conclusion.
pub fn Exchange.advance(edit self, survey: Survey) -> Status {
  // Nothing is concluded, and no comparing is done, unless the folder is as it was at the start.
  claim if succeeds and result is :waiting(_) | :concluded(..) {
    survey is :complete(inventory) and old @fingerprint == inventory.fingerprint()
  }

  // A result is the one that the comparison of that survey gave, with this exchange's patterns.
  claim before Comparison.new(compared, _, patterns, _) {
    survey == :complete(compared) and patterns == old @patterns
  }

  claim if succeeds and result is :concluded(found, _) { has_concluded(found) }

  // If the folder isn't as it was, there's a code to tell the other side, unless they stopped
  // first.
  claim if old @phase is not :stopped(..) and not old @matches(survey) {
    succeeds and result is :stopped_here(..) and @phase is :stopped(..)
  }

  // A stop is final, even if the folder is put back as it was.
  claim if old @phase is :stopped(..) {
    succeeds and result is :stopped_here(..) | :stopped_there(_) and @phase == old @phase
  }

  claim if @phase is :stopped(..) { succeeds and result == @stopped_status() }

  // Codes from this side are added, and nothing else changes but the phase.
  claim (old @codes).is_prefix_of(@codes)
  claim every payload in @codes { (old @codes).has(payload) or is_from(payload, @side) }
  claim identical(self, Exchange { ..old self, codes: @codes, phase: @phase })

  // A code to send reads back as the latest one that's kept.
  claim if succeeds and result is :waiting(sent) | :concluded(_, some(sent)) {
    @codes.last() is some(latest) and code.read(sent.code) == latest
  }

  // And it's within this exchange's limit, as a stop is.
  claim if succeeds and result is :waiting(sent) | :concluded(_, some(sent)) {
    sent.code.size <= @limit
  }

  claim if succeeds and result is :stopped_here(_, text) { text.size <= @limit }

  // A new exchange whose folder is as it was gets its message 1.
  claim if old @is_new(@side, @side, @limit, survey)
      and old @codes.is_empty()
      and survey is :complete(_) {
    succeeds
      and result is :waiting(first)
      and @codes == [code.read(first.code)]
      and @is_opened_with(@codes[0])
  }

  claim if fails { fails :damaged | :not_understood }
  claim remembers(self, old self)
  claim if holds_no_stop(old self) { holds_no_stop(self) }

  if not @matches(survey) {
    @stop(@side, if survey is :unreadable(_) { :unreadable } else { :changed })
  }

  if @stopped_status() is some(status) { return status }
  :complete(inventory) = survey else panic("only a complete survey matches")
  played = @replay(inventory)
  @codes = played.codes
  last = @outgoing()
  differences = played.differences else return :waiting(last else fail Refusal.damaged)
  @phase = :concluded
  :concluded(differences, last)
}

spec fn has_concluded(found: Differences) -> Bool {
  last Comparison.respond returned progress and progress is :concluded(given, _) and given == found
}

fn Exchange.matches(self, survey: Survey) -> Bool {
  survey is :complete(inventory) and @fingerprint == inventory.fingerprint()
}

pub fn Exchange.stopped_status(self) -> Status? {
  claim if result is some(:stopped_here(reason, text)) {
    message.decode(code.read(text)) == @stop_message(reason)
  }

  :stopped(by, reason) = @phase else return none
  if by != @side { return :stopped_there(reason) }
  :stopped_here(reason, code.write(@symbols(:stop(Stop { exchange: @id(), reason })), @limit))
}

// The latest code, if it's this side's.
fn Exchange.outgoing(self) -> Outgoing? {
  latest = try @codes.last()
  sender = if @codes.size % 2 == 1 { @opened_by } else { @opened_by.other() }
  if sender != @side { return none }
  Outgoing { number: @codes.size, code: code.write(latest, @limit) }
}

fn Exchange.symbols(self, body: Body) -> List<Symbol> { Message { from: @side, body }.symbols() }

fn fingerprint_of(survey: Survey) -> Digest? {
  if survey is :complete(inventory) { inventory.fingerprint() } else { none }
}
