// Rules 9 and 17 of NOTES.md: whatever came before, the two ends can begin a new exchange, and it
// isn't another clinic's.
part of exchange

// Once an exchange has ended, `start` begins another, with the lowest number that suits it above
// all that came before.
pub proof fn start_takes_a_new_number(
  ended: Exchange?,
  setup: Setup,
  side: Side,
  limit: Limit,
  survey: Survey,
  mark: u16?,
) {
  require ended?.phase is not some(:under_way)

  claim if start(ended, setup, side, limit, survey, mark) returns next {
    next.number > highest_of(ended)
      and next.highest_number() == next.number
      and suits(next.number, side, mark)
      and every lower in highest_of(ended) + 1..next.number { not suits(lower, side, mark) }
  }
}

spec fn highest_of(previous: Exchange?) -> Int {
  if previous is some(known) { known.highest_number() } else { 0 }
}

spec fn suits(number: Int, side: Side, mark: u16?) -> Bool {
  if side is :district and mark is some(remainder) { number % 65_536 == remainder }
}

// A message 1 has 32 bits for its number.
spec fn has_number_left(previous: Exchange?, side: Side, mark: u16?) -> Bool {
  any number in highest_of(previous) + 1..(1 << 32) { suits(number, side, mark) }
}

// Whatever their folders, limits, patterns and pasts, a district's state files with different marks
// don't give the same message 1.
pub proof fn different_marks_give_different_openings(
  first: Exchange,
  second: Exchange,
  first_mark: u16,
  second_mark: u16,
  opening: [Symbol],
) {
  require first_mark != second_mark
  require suits(first.number, :district, first_mark)
    and suits(second.number, :district, second_mark)

  claim if message.decode(opening) returns _ {
    not (first.is_opened_with(opening) and second.is_opened_with(opening))
  }
}

spec fn Exchange.is_new(self, side: Side, opened_by: Side, limit: Limit, survey: Survey) -> Bool {
  @phase is :under_way
    and @side == side
    and @opened_by == opened_by
    and @limit == limit
    and @began_with(survey)
}

// Whether that's a message 1 with this exchange's number, limit and patterns. No other exchange of
// this side's has the number, so none has that code.
spec fn Exchange.is_opened_with(self, payload: [Symbol]) -> Bool {
  any turn: Turn {
    Message {
      from: @side,
      body: :opening(Opening {
        number: @number,
        limit: @limit,
        patterns: @patterns.checksum(@number),
        turn,
      }),
    }.is_written_as(payload)
  }
}

// Whether a side in this state has to answer that message 1, which has that limit.
spec fn is_ready_for(current: Exchange?, opening: [Symbol], limit: Limit) -> Bool {
  known = current else return true
  known.makes_way_for(limit) and not is_from(opening, known.side) and not known.knows(opening)
}
