// An exchange of codes, from one side, as it's kept between runs.
//
// Only the codes are kept, with a fingerprint of the folder. Each run surveys the folder again, and
// if that still matches, replays the codes to get back to where the comparison stood.
import sha256
import ./bit_string { Malformed }
import ./code { Limit, Symbol }
import ./comparison { Comparison, Differences }
import ./history { History }
import ./inventory { Digest, Inventory }
import ./message {
  Body, Link, Message, Opening, Reply, Side, Stop, StopReason, Turn, is_from, is_opening, is_reply,
  is_stop,
}
import ./patterns { Patterns, no_patterns }
import ./plan
import ./survey { Survey }

part rules/agreement, rules/beginning, rules/both_start, rules/old_codes, rules/replies, rules/stops

pub data Exchange {
  side: Side,
  opened_by: Side,
  number: u32,
  limit: Limit,
  fingerprint: Digest?,            // none if the folder couldn't be read when the exchange began
  codes: List<List<Symbol>> = [],  // both sides' codes in order, apart from a stop
  phase: Phase = :under_way,
  history: History = History {},     // of the exchanges other than this one
  patterns: Patterns = no_patterns,  // this end's, when the exchange began
}

// What an end keeps apart from its exchange.
pub data Setup {
  patterns: Patterns = no_patterns,  // for each exchange that begins from now on
  // openings from before the first exchange, which takes them over
  put_off: List<List<Symbol>> = [],
}

pub type Phase = under_way | concluded | stopped(by: Side, reason: StopReason)

// A code for this side to send. `number` counts both sides' messages, from 1.
pub data Outgoing { number: Int, code: Text }

pub type Status =
  | waiting(Outgoing)
  | concluded(Differences, last: Outgoing?)
  | stopped_here(StopReason, code: Text)
  | stopped_there(StopReason)

// Why a code or a command wasn't acted on. An exchange mustn't be saved after one of these.
pub type Refusal =
  | no_exchange
  | under_way
  | no_number_left
  | both_started(first: Side)
  | from_this_side(Side)
  | same_role(Side)  // a message 1 in this side's role, which this end didn't send
  | other_patterns(from: Side, ours: Patterns, has_started: Bool)
  | out_of_turn
  | earlier_opening(from: Side)
  | unknown_stop(from: Side, reason: StopReason)
  | not_understood
  | damaged

// Whether what was refused is a message 1 that could be answered later.
pub fn Refusal.puts_off(self) -> Bool {
  self is :under_way | :both_started(_) | :same_role(_) | :other_patterns(..)
}

// Begins an exchange, in place of one that has ended. Starting again before any reply has been
// typed in just gives the same code. `mark` is the state file's, if that was named.
pub fn start(
  previous: Exchange?,
  setup: Setup,
  side: Side,
  limit: Limit,
  survey: Survey,
  mark: u16? = none,
) -> Exchange {
  // Only an exchange that's under way can keep a new one from beginning, until the numbers run out.
  claim if previous?.phase is not some(:under_way) and has_number_left(previous, side, mark) {
    succeeds
      and result.is_new(side, side, limit, survey)
      and result.codes.is_empty()
      and result.patterns == setup.patterns
  }

  claim if succeeds and previous is some(earlier) { remembers(result, earlier) }
  claim if succeeds and previous is none { remembers_put_off(result, setup) }
  claim if succeeds and holds_no_stop(previous) and setup.holds_no_stop() { holds_no_stop(result) }

  if previous is some(earlier) and earlier.phase is :under_way {
    is_repeat = earlier.is_unanswered() and earlier.side == side and earlier.limit == limit
    return if is_repeat { earlier } else { fail Refusal.under_way }
  }

  history = history_after(previous, setup)
  number = next_number(history.highest_number, side, mark)
  Exchange {
    side,
    opened_by: side,
    number,
    limit,
    fingerprint: fingerprint_of(survey),
    history,
    patterns: setup.patterns,
  }
}

// A district has the same folder for all its clinics, so only the number tells their codes apart.
fn next_number(highest: Int, side: Side, mark: u16?) -> u32 {
  var number = highest + 1
  if side is :district and mark is some(wanted) { number += (wanted - number).floor_mod(1 << 16) }
  u32.of(number) else fail Refusal.no_number_left
}

// Returns the exchange with the other side's code added, or a new one if that's an opening. A code
// that's typed in twice running is only added once.
pub fn receive(current: Exchange?, setup: Setup, payload: [Symbol], survey: Survey) -> Exchange {
  // This side's own codes are refused.
  claim if current is some(known) and is_from(payload, known.side) { fails }

  // Until an exchange has ended, no code can raise this side's limit.
  claim if succeeds and current is some(known) and known.phase is :under_way {
    result.limit <= known.limit
  }

  // A new opening begins an exchange, unless another is in the way or the patterns differ.
  claim if message.decode(payload) returns typed and typed.body is :opening(opening) {
    if is_ready_for(current, payload, opening.limit)
        and opening.patterns == setup.patterns.checksum(opening.number) {
      succeeds
        and result.codes == [payload]
        and result.number == opening.number
        and result.is_new(typed.from.other(), typed.from, opening.limit, survey)
        and result.patterns == setup.patterns
    }
  }

  // A new reply to the latest code is taken, if it's written as this program would write it.
  claim if current is some(known) and message.decode(payload) returns typed {
    if typed.symbols() returns written {
      if written == payload and known.awaits(typed) and not known.knows(payload) {
        succeeds and result.codes == known.codes + [payload]
      }
    }
  }

  // A remembered opening or reply never begins an exchange, adds to one or ends one.
  claim if succeeds and current is some(known) and known.is_old_opening(payload) {
    identical(result, known)
  }

  claim if succeeds and current is some(known) and known.history.has_reply(payload) {
    if message.decode(payload).body is :reply(_) { identical(result, known) }
  }

  // An opening that's answered is remembered, and nothing is forgotten.
  claim if succeeds and message.decode(payload).body is :opening(_) {
    result.is_old_opening(payload) or (current is some(known) and identical(result, known))
  }

  claim if succeeds and current is some(known) { remembers(result, known) }
  claim if succeeds and current is none { remembers_put_off(result, setup) }

  // A new opening that's refused is put off, whatever the reason, so that it's remembered too.
  claim if fails refusal and not (current is some(known) and known.knows(payload)) {
    if message.decode(payload) returns typed and typed.body is :opening(_) { refusal.puts_off() }
  }

  // A stop is never remembered or put off.
  claim if succeeds and holds_no_stop(current) and setup.holds_no_stop() { holds_no_stop(result) }
  claim if fails refusal and refusal.puts_off() { is_opening(payload) }

  received = message.decode(payload) catch Malformed {} { fail Refusal.not_understood }
  if current is some(known) {
    is_theirs = received.from != known.side
    if is_theirs and known.is_repeat(payload) { return known }
    if known.is_old_opening(payload) { fail Refusal.earlier_opening(received.from) }
    if not is_theirs {
      is_from_elsewhere = received.body is :opening(_) and not known.has_sent_opening(payload)
      fail if is_from_elsewhere {
        Refusal.same_role(known.side)
      } else {
        Refusal.from_this_side(known.side)
      }
    }

    if known.history.has_own_opening(payload) { fail Refusal.earlier_opening(received.from) }
    if known.codes.any(earlier => earlier == payload) { fail Refusal.out_of_turn }
  }

  match received.body {
    :opening(opening) => {
      if current is some(known) and known.opening_refusal(opening) is some(refusal) { fail refusal }
      if opening.patterns != setup.patterns.checksum(opening.number) {
        has_started = current?.phase is some(:under_way)
        fail Refusal.other_patterns(received.from, setup.patterns, has_started)
      }

      var history = history_after(current, setup)
      history.close_put_off()
      Exchange {
        side: received.from.other(),
        opened_by: received.from,
        number: opening.number,
        limit: opening.limit,
        fingerprint: fingerprint_of(survey),
        codes: [copy payload],
        history,
        patterns: setup.patterns,
      }
    }
    :reply(reply) => {
      known = current else fail Refusal.no_exchange
      prove identical(received, Message { from: known.side.other(), body: :reply(reply) })
      known.with_reply(reply, payload)
    }
    :stop(stop) => {
      unknown = Refusal.unknown_stop(received.from, stop.reason)
      var known = current else fail unknown
      if stop.exchange != known.id() { fail unknown }
      known.stop(received.from, stop.reason)
      known
    }
  }
}

// Only a faulty program sends a higher number, and following it could use up this side's numbers.
const highest_followed = 1 << 31

// What a new exchange has to remember, when it takes this one's place.
fn history_after(previous: Exchange?, setup: Setup) -> History {
  ended = previous else return History { put_off: setup.put_off }
  var history = ended.history
  if ended.their_opening() is some(opening) { history.openings.push(opening) }
  if ended.own_opening() is some(opening) { history.own_openings.push(opening) }
  if not ended.codes.is_empty() { history.replies.extend(ended.codes[1..]) }

  // The other side's numbers count too, so that an end that has lost count catches up.
  if ended.opened_by == ended.side or ended.number <= highest_followed {
    history.highest_number = max(history.highest_number, ended.number)
  }

  history
}

fn Exchange.their_opening(self) -> read List<Symbol>? {
  if @opened_by == @side { none } else { @codes.first() }
}

fn Exchange.own_opening(self) -> read List<Symbol>? {
  if @opened_by == @side { @codes.first() } else { none }
}

fn Exchange.has_sent_opening(self, payload: [Symbol]) -> Bool {
  @history.has_own_opening(payload) or (@own_opening() is some(opening) and opening == payload)
}

// Whether this is their latest code. An opening that they've since stopped isn't.
fn Exchange.is_repeat(self, payload: [Symbol]) -> Bool {
  if @phase is :stopped(by, _) and by != @side and @is_old_opening(payload) { return false }
  @codes.last_items(2).any(latest => latest == payload)
}

fn Exchange.is_old_opening(self, payload: [Symbol]) -> Bool {
  @history.has_opening(payload) or (@their_opening() is some(opening) and opening == payload)
}

// If both sides start at once, the opening with the lower limit goes first, or on a tie the
// clinic's.
fn Exchange.opening_refusal(self, theirs: Opening) -> Refusal? {
  if @phase is not :under_way { return none }
  if not @is_unanswered() { return :under_way }
  goes_first = if @limit == theirs.limit { @side is :clinic } else { @limit < theirs.limit }
  if goes_first { :both_started(@side) } else { none }
}

fn Exchange.with_reply(self, reply: Reply, payload: [Symbol]) -> Exchange {
  spec typed = Message { from: @side.other(), body: :reply(reply) }
  claim if typed.symbols() returns written {
    if written == payload and @awaits(typed) and not @history.has_reply(payload) { succeeds }
  }

  claim if succeeds and @history.has_reply(payload) { identical(result, self) }

  if @phase is :stopped(..) { return self }  // The reply crossed the stop, which still stands.

  is_next = @phase is :under_way
    and @codes.last() is some(sent)
    and payload == @reply_from(@side.other(), sent, reply.turn)
  if not is_next { fail Refusal.out_of_turn }
  var next = Exchange { ..self, codes: @codes + [copy payload] }
  if @is_unanswered() { next.history.close_put_off() }
  next
}

fn Exchange.is_unanswered(self) -> Bool { @opened_by == @side and @codes.size == 1 }

// Whether this is a later state of the same exchange.
pub fn Exchange.continues(self, earlier: Exchange) -> Bool {
  @number == earlier.number and @codes.first() == earlier.codes.first()
}

// The first reason to stop is the one that's kept.
pub fn Exchange.stop(edit self, by: Side, reason: StopReason) {
  claim @phase is :stopped(..)

  if @phase is not :stopped(..) { @phase = :stopped(by, reason) }
}

// Works out where the exchange stands, and adds this side's next code if it's due. This is the only
// way to a conclusion.
pub fn Exchange.advance(edit self, survey: Survey) -> Status {
  // Nothing is concluded, and no comparing is done, unless the folder is as it was at the start.
  claim if succeeds and result is :waiting(_) | :concluded(..) {
    survey is :complete(inventory) and old @fingerprint == inventory.fingerprint()
  }

  // A result is the one that the comparison of that survey gave, with this exchange's patterns.
  claim before Comparison.new(compared, _, patterns, _) {
    survey == :complete(compared) and patterns == old @patterns
  }

  claim if succeeds and result is :concluded(found, _) { has_concluded(found) }

  // If the folder isn't as it was, there's a code to tell the other side, unless they stopped
  // first.
  claim if old @phase is not :stopped(..) and not old @matches(survey) {
    succeeds and result is :stopped_here(..) and @phase is :stopped(..)
  }

  // A stop is final, even if the folder is put back as it was.
  claim if old @phase is :stopped(..) {
    succeeds and result is :stopped_here(..) | :stopped_there(_) and @phase == old @phase
  }

  claim if @phase is :stopped(..) { succeeds and result == @stopped_status() }

  // Codes from this side are added, and nothing else changes but the phase.
  claim (old @codes).is_prefix_of(@codes)
  claim every payload in @codes { (old @codes).has(payload) or is_from(payload, @side) }
  claim identical(self, Exchange { ..old self, codes: @codes, phase: @phase })

  // A code to send reads back as the latest one that's kept.
  claim if succeeds and result is :waiting(sent) | :concluded(_, some(sent)) {
    @codes.last() is some(latest) and code.read(sent.code) == latest
  }

  // And it's within this exchange's limit, as a stop is.
  claim if succeeds and result is :waiting(sent) | :concluded(_, some(sent)) {
    sent.code.size <= @limit
  }

  claim if succeeds and result is :stopped_here(_, text) { text.size <= @limit }

  // A new exchange whose folder is as it was gets its message 1.
  claim if old @is_new(@side, @side, @limit, survey)
      and old @codes.is_empty()
      and survey is :complete(_) {
    succeeds
      and result is :waiting(first)
      and @codes == [code.read(first.code)]
      and @is_opened_with(@codes[0])
  }

  claim if fails { fails :damaged | :not_understood }
  claim remembers(self, old self)
  claim if holds_no_stop(old self) { holds_no_stop(self) }

  if not @matches(survey) {
    @stop(@side, if survey is :unreadable(_) { :unreadable } else { :changed })
  }

  if @stopped_status() is some(status) { return status }
  :complete(inventory) = survey else panic("only a complete survey matches")
  played = @replay(inventory)
  @codes = played.codes
  last = @outgoing()
  differences = played.differences else return :waiting(last else fail Refusal.damaged)
  @phase = :concluded
  :concluded(differences, last)
}

spec fn has_concluded(found: Differences) -> Bool {
  last Comparison.respond returned progress and progress is :concluded(given, _) and given == found
}

fn Exchange.matches(self, survey: Survey) -> Bool {
  survey is :complete(inventory) and @fingerprint == inventory.fingerprint()
}

pub fn Exchange.stopped_status(self) -> Status? {
  claim if result is some(:stopped_here(reason, text)) {
    message.decode(code.read(text)) == @stop_message(reason)
  }

  :stopped(by, reason) = @phase else return none
  if by != @side { return :stopped_there(reason) }
  :stopped_here(reason, code.write(@symbols(:stop(Stop { exchange: @id(), reason })), @limit))
}

// The latest code, if it's this side's.
fn Exchange.outgoing(self) -> Outgoing? {
  latest = try @codes.last()
  sender = if @codes.size % 2 == 1 { @opened_by } else { @opened_by.other() }
  if sender != @side { return none }
  Outgoing { number: @codes.size, code: code.write(latest, @limit) }
}

data Played { codes: List<List<Symbol>> = [], differences: Differences? = none }

// Answers each of the other side's codes in turn. The answers have to be those that were sent.
fn Exchange.replay(self, inventory: Inventory) -> Played {
  claim if succeeds and result.differences is some(found) { has_concluded(found) }
  claim if succeeds { @codes.is_prefix_of(result.codes) }
  claim if @opened_by == @side and @codes.is_empty() {
    succeeds and result.differences is none and result.codes is [first] and @is_opened_with(first)
  }

  claim if succeeds {
    every payload in result.codes {
      @codes.has(payload) or (is_from(payload, @side) and not is_stop(payload))
    }
  }

  var comparison = Comparison.new(inventory, @sent_turns(), @patterns, plan.groups_lost_to(@number))
  var played = Played {}
  if @opened_by == @side {
    patterns = @patterns.checksum(@number)
    turn = comparison.open(message.opening_room(@limit, @number, patterns))
    played.codes.push(@symbols(:opening(Opening {
      number: @number,
      limit: @limit,
      patterns,
      turn,
    })))
  }

  while played.differences is none and @codes.get(played.codes.size) is some(theirs) {
    played.codes.push(theirs)
    progress = comparison.respond(@turn_in(theirs), message.reply_room(@limit)) catch Malformed {} {
      fail if played.codes.size == @codes.size { Refusal.not_understood } else { Refusal.damaged }
    }

    match progress {
      :continues(turn) => played.codes.push(@reply_to(theirs, turn))
      :concluded(differences, last_turn) => {
        if last_turn is some(turn) { played.codes.push(@reply_to(theirs, turn)) }
        played.differences = differences
      }
    }
  }

  if played.codes.first_items(@codes.size) != @codes { fail Refusal.damaged }
  played
}

fn Exchange.sent_turns(self) -> List<Turn> {
  first = if @opened_by == @side { 0 } else { 1 }
  var turns = List<Turn>()
  for at in first..@codes.size by 2 {
    turns.push(@turn_in(@codes[at]) catch Malformed {} { fail Refusal.damaged })
  }

  turns
}

// A longer code than the limit allows could ask for more answers than a reply can hold.
fn Exchange.turn_in(self, payload: [Symbol]) -> Turn {
  if payload.size > code.capacity(@limit) { fail Malformed {} }
  match message.decode(payload).body {
    :opening(opening) => opening.turn
    :reply(reply) => reply.turn
    :stop(_) => fail Malformed {}
  }
}

fn Exchange.reply_to(self, theirs: [Symbol], turn: Turn) -> List<Symbol> {
  @reply_from(@side, theirs, turn)
}

// The code that answers another with that turn. A link is short, so by chance this could be a code
// of an earlier exchange. Both sides then go on to the next link.
fn Exchange.reply_from(self, from: Side, answered: [Symbol], turn: Turn) -> List<Symbol> {
  claim not @history.has_reply(result) and is_reply(result) and is_from(result, from)
  claim message.decode(result).body is :reply(reply)
    and reply.turn == turn
    and @is_answer(reply, from, answered)

  spec plain = Message { from, body: :reply(Reply { follows: @link_after(answered), turn }) }
  claim if plain.symbols() returns first { result == first or @history.has_reply(first) }

  link = @link_after(answered)
  for skipped in 0..link_count {
    invariant if skipped > 0 {
      any earlier in @history.replies { plain.is_written_as(earlier) }
    }

    invariant if plain.symbols() returns first { skipped == 0 or @history.has_reply(first) }

    follows = (link + skipped) % link_count
    payload = Message { from, body: :reply(Reply { follows, turn: copy turn }) }.symbols()
    if not @history.has_reply(payload) { return payload }
  }

  panic("there have been fewer exchanges than there are links")
}

const link_count = 1 << message.link_bits

fn Exchange.symbols(self, body: Body) -> List<Symbol> { Message { from: @side, body }.symbols() }

fn Exchange.id(self) -> Link { link_to(@codes.first() else []) }

// The link in a reply to that code. It depends on the patterns, so that ends whose checksums agreed
// by chance refuse each other's replies. Their summaries never agree, so they'd go on for ever.
fn Exchange.link_after(self, answered: [Symbol]) -> Link { link_to(answered, @patterns.digest()) }

fn link_to(payload: [Symbol], salt: [u8] = []) -> Link {
  digest = sha256.sha256(concat(["link", salt, payload.map(symbol => u8(symbol))]))
  Int(digest.be32(0) else panic("a digest has 32 bytes")) % link_count
}

fn fingerprint_of(survey: Survey) -> Digest? {
  if survey is :complete(inventory) { inventory.fingerprint() } else { none }
}
