// Rule 9 of NOTES.md: whatever came before, the two ends can begin a new exchange.
part of exchange

// Once an exchange has ended, `start` begins another, with a number above all that came before.
pub proof fn start_takes_a_new_number(
  ended: Exchange,
  setup: Setup,
  side: Side,
  limit: Limit,
  survey: Survey,
) {
  require ended.phase is not :under_way

  claim if start(ended, setup, side, limit, survey) returns next {
    next.number == ended.highest_number() + 1 and next.highest_number() == next.number
  }
}

spec fn Exchange.is_new(self, side: Side, opened_by: Side, limit: Limit, survey: Survey) -> Bool {
  @phase is :under_way
    and @side == side
    and @opened_by == opened_by
    and @limit == limit
    and @began_with(survey)
}

// Whether that's a message 1 with this exchange's number, limit and patterns. No other exchange of
// this side's has the number, so none has that code.
spec fn Exchange.is_opened_with(self, payload: [Symbol]) -> Bool {
  any turn: Turn {
    Message {
      from: @side,
      body: :opening(Opening {
        number: @number,
        limit: @limit,
        patterns: @patterns.checksum(@number),
        turn,
      }),
    }.is_written_as(payload)
  }
}

// Whether a side in this state has to answer that message 1, which has that limit.
spec fn is_ready_for(current: Exchange?, opening: [Symbol], limit: Limit) -> Bool {
  known = current else return true
  known.makes_way_for(limit) and not is_from(opening, known.side) and not known.knows(opening)
}
