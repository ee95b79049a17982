// Rules 10 and 11 of NOTES.md: when both sides start, one gives way, and both limits are kept.
part of exchange

// Whether this side has started with that message 1, and hasn't taken a reply.
spec fn Exchange.has_only_sent(self, opening: [Symbol]) -> Bool {
  @phase is :under_way and @opened_by == @side and @codes == [opening] and @is_opened_with(opening)
}

// Each call only sees its own end, so it doesn't matter which comes first. The exchange that goes
// on is within both limits.
pub proof fn exactly_one_end_gives_way(
  here: Exchange,
  there: Exchange,
  our_setup: Setup,
  their_setup: Setup,
  ours: [Symbol],
  theirs: [Symbol],
  our_survey: Survey,
  their_survey: Survey,
) {
  require here.side != there.side and here.has_only_sent(ours) and there.has_only_sent(theirs)
  require not here.knows(theirs) and not there.knows(ours)

  // If their patterns agree, they don't both refuse. And they never both answer.
  claim if [there.patterns, our_setup.patterns, their_setup.patterns].all(
    each => each == here.patterns
  )
      and receive(here, our_setup, theirs, our_survey) fails _
      and receive(there, their_setup, ours, their_survey) fails _ {
    false
  }

  claim if receive(here, our_setup, theirs, our_survey) returns next {
    next.codes == [theirs]
      and next.limit == there.limit
      and there.limit <= here.limit
      and not receive(there, their_setup, ours, their_survey) returns _
  }
}
