// Rule 8 of NOTES.md: a code of an earlier exchange gives no list, and costs nothing. `receive`
// claims that of the codes that are remembered, so none may be forgotten.
part of exchange

// Whether `later` still knows every code and number that `earlier` did.
pub spec fn remembers(later: Exchange, earlier: Exchange) -> Bool {
  remembers_openings(later, earlier)
    and remembers_replies(later, earlier)
    and later.highest_number() >= earlier.highest_number()
}

spec fn remembers_openings(later: Exchange, earlier: Exchange) -> Bool {
  (every opening in earlier.history.openings { later.history.openings.has(opening) })
    and (if earlier.their_opening() is some(opening) { later.is_old_opening(opening) })
    and (every opening in earlier.history.own_openings { later.history.own_openings.has(opening) })
    and (if earlier.own_opening() is some(opening) {
      later.history.own_openings.has(opening)
        or (later.own_opening() is some(own) and own == opening)
    })
    and (every opening in earlier.history.put_off {
      later.history.put_off.has(opening) or later.history.openings.has(opening)
    })
}

spec fn remembers_replies(later: Exchange, earlier: Exchange) -> Bool {
  (every reply in earlier.history.replies { later.history.replies.has(reply) })
    and (every at in 1..earlier.codes.size {
      later.codes.get(at) == earlier.codes[at] or later.history.replies.has(earlier.codes[at])
    })
}

// Whether an end's first exchange knows the openings that were put off before it.
pub spec fn remembers_put_off(first: Exchange, setup: Setup) -> Bool {
  every opening in setup.put_off {
    first.history.put_off.has(opening) or first.history.openings.has(opening)
  }
}

// The highest number of any exchange that this side has begun, or of any sound one that it has
// answered.
spec fn Exchange.highest_number(self) -> Int {
  counts = @opened_by == @side or @number <= 1 << 31
  if counts { max(@history.highest_number, @number) } else { @history.highest_number }
}

// An opening that was put off counts as an old one once the other side joins another exchange.
pub proof fn joining_closes_what_was_put_off(
  known: Exchange,
  setup: Setup,
  payload: [Symbol],
  survey: Survey,
) {
  require is_opening(payload) or (known.opened_by == known.side and known.codes.size == 1)

  claim if receive(known, setup, payload, survey) returns next and next.codes != known.codes {
    every opening in known.history.put_off { next.is_old_opening(opening) }
  }
}

// So does one that was put off before this end had any exchange.
pub proof fn a_first_answer_closes_what_was_put_off(
  setup: Setup,
  payload: [Symbol],
  survey: Survey,
) {
  claim if receive(none, setup, payload, survey) returns first {
    every opening in setup.put_off { first.is_old_opening(opening) }
  }
}

// No code replaces an exchange that's under way, unless both sides started and it's the message 1
// that goes first.
pub proof fn no_code_replaces_a_live_exchange(
  known: Exchange,
  setup: Setup,
  payload: [Symbol],
  survey: Survey,
) {
  claim if receive(known, setup, payload, survey) returns next {
    (carries_on(next, known) and known.codes.is_prefix_of(next.codes))
      or (message.decode(payload).body is :opening(opening) and known.makes_way_for(opening.limit))
  }
}

// Whether a new message 1 with that limit takes this exchange's place.
spec fn Exchange.makes_way_for(self, limit: Limit) -> Bool {
  is_behind = limit < @limit or (limit == @limit and @side is :district)
  @phase is not :under_way or (@opened_by == @side and @codes.size == 1 and is_behind)
}

// A result is only lost to its own exchange's stop, or to a message 1 that's new here.
pub proof fn no_other_code_costs_the_list(
  known: Exchange,
  setup: Setup,
  payload: [Symbol],
  survey: Survey,
) {
  require known.phase is :concluded

  claim if receive(known, setup, payload, survey) returns next and not identical(next, known) {
    match message.decode(payload).body {
      :stop(stop) => stop.exchange == known.id()
      :opening(_) => not known.is_old_opening(payload)
      :reply(_) => false
    }
  }
}

pub proof fn memory_lasts(first: Exchange, second: Exchange, third: Exchange) {
  require remembers(second, first) and remembers(third, second)

  about remembers(second, first), remembers(third, second)

  claim remembers(third, first)
}
