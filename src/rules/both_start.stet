// Rules 10 and 11 of NOTES.md: when both sides start, one gives way, and both limits are kept.
part of exchange

// Whether this side has started with that message 1, and hasn't taken a reply.
spec fn Exchange.has_only_sent(self, opening: [Symbol]) -> Bool {
  @phase is :under_way and @opened_by == @side and @codes == [opening] and @is_opened_with(opening)
}

// Each call only sees its own end, so it doesn't matter which comes first. The exchange that goes
// on is within both limits.
pub proof fn exactly_one_end_gives_way(
  here: Exchange,
  there: Exchange,
  ours: [Symbol],
  theirs: [Symbol],
  our_survey: Survey,
  their_survey: Survey,
) {
  require here.side != there.side and here.has_only_sent(ours) and there.has_only_sent(theirs)
  require not here.knows(theirs) and not there.knows(ours)

  // They don't both refuse, and they don't both answer.
  claim if receive(here, theirs, our_survey) fails _
      and receive(there, ours, their_survey) fails _ {
    false
  }

  claim if receive(here, theirs, our_survey) returns next {
    next.codes == [theirs]
      and next.limit == there.limit
      and there.limit <= here.limit
      and not receive(there, ours, their_survey) returns _
  }
}
