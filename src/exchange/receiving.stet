// What a code from the other side does to an exchange, or why it's refused.
part of exchange

// Returns the exchange with the other side's code added, or a new one if that's an opening. A code
// that's typed in twice running is only added once.
pub fn receive(current: Exchange?, setup: Setup, payload: [Symbol], survey: Survey) -> Exchange {
  // This side's own codes are refused.
  claim if current is some(known) and is_from(payload, known.side) { fails }

  // Until an exchange has ended, no code can raise this side's limit.
  claim if succeeds and current is some(known) and known.phase is :under_way {
    result.limit <= known.limit
  }

  // A new opening begins an exchange, unless another is in the way or the patterns differ.
  claim if message.decode(payload) returns typed and typed.body is :opening(opening) {
    if is_ready_for(current, payload, opening.limit)
        and opening.patterns == setup.patterns.checksum(opening.number) {
      succeeds
        and result.codes == [payload]
        and result.number == opening.number
        and result.is_new(typed.from.other(), typed.from, opening.limit, survey)
        and result.patterns == setup.patterns
    }
  }

  // A new reply to the latest code is taken, if it's written as this program would write it.
  claim if current is some(known) and message.decode(payload) returns typed {
    if typed.symbols() returns written {
      if written == payload and known.awaits(typed) and not known.knows(payload) {
        succeeds and result.codes == known.codes + [payload]
      }
    }
  }

  // A remembered opening or reply never begins an exchange, adds to one or ends one.
  claim if succeeds and current is some(known) and known.is_old_opening(payload) {
    identical(result, known)
  }

  claim if succeeds and current is some(known) and known.history.has_reply(payload) {
    if message.decode(payload).body is :reply(_) { identical(result, known) }
  }

  // An opening that's answered is remembered, and nothing is forgotten.
  claim if succeeds and message.decode(payload).body is :opening(_) {
    result.is_old_opening(payload) or (current is some(known) and identical(result, known))
  }

  claim if succeeds and current is some(known) { remembers(result, known) }
  claim if succeeds and current is none { remembers_put_off(result, setup) }

  // A new opening that's refused is put off, whatever the reason, so that it's remembered too.
  claim if fails refusal and not (current is some(known) and known.knows(payload)) {
    if message.decode(payload) returns typed and typed.body is :opening(_) { refusal.puts_off() }
  }

  // A stop is never remembered or put off.
  claim if succeeds and holds_no_stop(current) and setup.holds_no_stop() { holds_no_stop(result) }
  claim if fails refusal and refusal.puts_off() { is_opening(payload) }

  match take effect_of(current, setup, payload) {
    :goes_on(next) => next
    :begins(from, opening) =>
      begun_by(from, opening, payload, history_after(current, setup), setup.patterns, survey)
  }
}

// A code that isn't refused either belongs to the present exchange, or begins another.
pub type Effect = goes_on(Exchange) | begins(from: Side, Opening)

// What a code does, or why it's refused. Neither depends on the folder.
pub fn effect_of(current: Exchange?, setup: Setup, payload: [Symbol]) -> Effect {
  received = message.decode(payload) catch Malformed {} { fail Refusal.not_understood }
  if current is some(known) {
    if received.from != known.side and known.is_repeat(payload) { return :goes_on(known) }
    known.refuse_own_or_old(received, payload)
  }

  match received.body {
    :opening(opening) => {
      refuse_unanswerable(current, setup, received.from, opening)
      :begins(received.from, opening)
    }
    :reply(reply) => {
      known = current else fail Refusal.no_exchange

      // The claims of `receive` need those of `with_reply`, which are about this message.
      prove identical(received, Message { from: known.side.other(), body: :reply(reply) })
      :goes_on(known.with_reply(reply, payload))
    }
    :stop(stop) => :goes_on(with_stop(current, received.from, stop))
  }
}

// Whether this is their latest code. An opening that they've since stopped isn't.
fn Exchange.is_repeat(self, payload: [Symbol]) -> Bool {
  if @phase is :stopped(by, _) and by != @side and @is_old_opening(payload) { return false }
  @codes.last_items(2).any(latest => latest == payload)
}

fn Exchange.refuse_own_or_old(self, received: Message, payload: [Symbol]) {
  if @is_old_opening(payload) { fail Refusal.earlier_opening(received.from) }
  if received.from == @side {
    is_from_elsewhere = received.body is :opening(_) and not @has_sent_opening(payload)
    fail if is_from_elsewhere { Refusal.same_role(@side) } else { Refusal.from_this_side(@side) }
  }

  if @history.has_own_opening(payload) { fail Refusal.earlier_opening(received.from) }
  if @codes.any(earlier => earlier == payload) { fail Refusal.out_of_turn }
}

// A new opening has to wait if an exchange is in its way, or the patterns differ.
fn refuse_unanswerable(current: Exchange?, setup: Setup, from: Side, opening: Opening) {
  if current is some(known) and known.opening_refusal(opening) is some(refusal) { fail refusal }
  if opening.patterns != setup.patterns.checksum(opening.number) {
    has_started = current?.phase is some(:under_way)
    fail Refusal.other_patterns(from, setup.patterns, has_started)
  }
}

// If both sides start at once, the opening with the lower limit goes first, or on a tie the
// clinic's.
fn Exchange.opening_refusal(self, theirs: Opening) -> Refusal? {
  if @phase is not :under_way { return none }
  if not @is_unanswered() { return :under_way }
  goes_first = if @limit == theirs.limit { @side is :clinic } else { @limit < theirs.limit }
  if goes_first { :both_started(@side) } else { none }
}

// The exchange that the other side's opening begins here.
fn begun_by(
  from: Side,
  opening: Opening,
  payload: [Symbol],
  take history: History,
  patterns: Patterns,
  survey: Survey,
) -> Exchange {
  history.close_put_off()
  Exchange {
    side: from.other(),
    opened_by: from,
    number: opening.number,
    limit: opening.limit,
    fingerprint: fingerprint_of(survey),
    codes: [copy payload],
    history,
    patterns,
  }
}

fn Exchange.with_reply(self, reply: Reply, payload: [Symbol]) -> Exchange {
  spec typed = Message { from: @side.other(), body: :reply(reply) }
  claim if typed.symbols() returns written {
    if written == payload and @awaits(typed) and not @history.has_reply(payload) { succeeds }
  }

  claim if succeeds and @history.has_reply(payload) { identical(result, self) }

  if @phase is :stopped(..) { return self }  // The reply crossed the stop, which still stands.

  is_next = @phase is :under_way
    and @codes.last() is some(sent)
    and payload == @reply_from(@side.other(), sent, reply.turn)
  if not is_next { fail Refusal.out_of_turn }
  var next = Exchange { ..self, codes: @codes + [copy payload] }
  if @is_unanswered() { next.history.close_put_off() }
  next
}

fn with_stop(current: Exchange?, from: Side, stop: Stop) -> Exchange {
  unknown = Refusal.unknown_stop(from, stop.reason)
  var known = current else fail unknown
  if stop.exchange != known.id() { fail unknown }
  known.stop(from, stop.reason)
  known
}
