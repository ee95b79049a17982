// Rule 5 of NOTES.md: if a folder changes or can't be read, neither side has a conclusion.
// `Exchange.advance` claims that such a folder stops the exchange, and that a stop gives no result.
part of exchange

// A stop that was remembered would be refused as an old code. state_file proves that none is saved.
pub spec fn holds_no_stop(current: Exchange?) -> Bool {
  known = current else return true
  (every payload in known.codes { not is_stop(payload) })
    and (every payload in known.history.openings { not is_stop(payload) })
    and (every payload in known.history.own_openings { not is_stop(payload) })
    and (every payload in known.history.put_off { not is_stop(payload) })
}

pub spec fn Setup.holds_no_stop(self) -> Bool {
  every payload in @put_off { not is_stop(payload) }
}

// Whether `later` has the fingerprint and the patterns that `earlier` began with, and its stop if
// it had one.
spec fn carries_on(later: Exchange, earlier: Exchange) -> Bool {
  later.fingerprint == earlier.fingerprint
    and later.patterns == earlier.patterns
    and later.side == earlier.side
    and later.limit == earlier.limit
    and later.codes.first() == earlier.codes.first()
    and (if earlier.phase is :stopped(..) { later.phase == earlier.phase })
}

spec fn Exchange.began_with(self, survey: Survey) -> Bool {
  if survey is :complete(inventory) {
    @fingerprint == inventory.fingerprint()
  } else {
    @fingerprint is none
  }
}

// A code can only change the fingerprint or the patterns, or lift a stop, by being message 1 of
// another exchange, which then has the folder's present fingerprint.
pub proof fn a_code_keeps_fingerprint_and_stop(
  known: Exchange,
  setup: Setup,
  payload: [Symbol],
  survey: Survey,
) {
  claim if receive(known, setup, payload, survey) returns next {
    carries_on(next, known)
      or (is_opening(payload)
        and not known.codes.has(payload)
        and next.codes == [payload]
        and next.began_with(survey))
  }
}

// Repeating `start` doesn't take a changed folder for the first one.
pub proof fn start_keeps_fingerprint(
  known: Exchange,
  setup: Setup,
  side: Side,
  limit: Limit,
  survey: Survey,
) {
  claim if start(known, setup, side, limit, survey) returns next {
    if known.phase is :under_way { identical(next, known) } else { next.began_with(survey) }
  }
}

// What `Exchange.stopped_status` claims that its code says.
spec fn Exchange.stop_message(self, reason: StopReason) -> Message {
  Message { from: @side, body: :stop(Stop { exchange: @id(), reason }) }
}

// That code is taken by the other side of the exchange, however far each has got, and stops it too.
// So it withdraws any result.
pub proof fn a_stop_reaches_the_other_side(
  here: Exchange,
  there: Exchange,
  setup: Setup,
  payload: [Symbol],
  reason: StopReason,
  survey: Survey,
) {
  require here.side != there.side and here.codes.first() == there.codes.first()
  require holds_no_stop(there)
  require message.decode(payload) returns typed and typed == here.stop_message(reason)

  claim receive(there, setup, payload, survey).phase
    == if there.phase is :stopped(..) { there.phase } else { :stopped(here.side, reason) }

  // Both sides know the exchange by a hash of its message 1.
  prove here.id() == there.id()
}
