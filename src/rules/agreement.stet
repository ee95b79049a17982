// Rule 13 of NOTES.md: the two ends have the same patterns. This is the check at message 1. The one
// that a result rests on is in the summary, in rules/lists.
part of exchange

// A code only begins an exchange if it's a message 1 with the checksum of this end's patterns. So
// an end with patterns never answers one without, nor the other way around.
pub proof fn only_agreeing_ends_begin(
  current: Exchange?,
  setup: Setup,
  payload: [Symbol],
  survey: Survey,
) {
  claim if receive(current, setup, payload, survey) returns next {
    (current is some(known) and carries_on(next, known))
      or (next.patterns == setup.patterns
        and message.decode(payload).body is :opening(opening)
        and opening.patterns == setup.patterns.checksum(opening.number)
        and (opening.patterns is none) == setup.patterns.sorted.is_empty())
  }
}

// A code is only refused for its patterns if it would otherwise have begun an exchange.
pub proof fn other_refusals_come_first(
  current: Exchange?,
  setup: Setup,
  payload: [Symbol],
  survey: Survey,
) {
  claim if receive(current, setup, payload, survey) fails :other_patterns(_, ours, _) {
    ours == setup.patterns
      and message.decode(payload).body is :opening(opening)
      and if current is some(known) {
        known.makes_way_for(opening.limit)
          and not is_from(payload, known.side)
          and not known.is_old_opening(payload)
      }
  }
}
