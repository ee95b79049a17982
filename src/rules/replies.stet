// Rule 6 of NOTES.md: an old code, this side's own or another exchange's is never taken for the
// reply.
part of exchange

// A code of this exchange, or a message 1 that this end sent in either role, changes nothing.
pub proof fn no_code_is_taken_twice(
  known: Exchange,
  setup: Setup,
  payload: [Symbol],
  survey: Survey,
) {
  require known.codes.has(payload) or known.history.own_openings.has(payload)

  claim if receive(known, setup, payload, survey) returns next { identical(next, known) }
}

// A reply carries the link to the code that it answers, unless that would make it an old reply.
spec fn Exchange.is_answer(self, reply: Reply, from: Side, answered: [Symbol]) -> Bool {
  plain = Message { from, body: :reply(Reply { ..reply, follows: @link_after(answered) }) }
  reply.follows == @link_after(answered)
    or any earlier in @history.replies { plain.is_written_as(earlier) }
}

// A reply only has an effect if it answers the latest code, and is then added after that code.
pub proof fn a_reply_answers_the_latest_code(
  known: Exchange,
  setup: Setup,
  payload: [Symbol],
  reply: Reply,
  survey: Survey,
) {
  require message.decode(payload) returns typed and typed.body == :reply(reply)

  claim if receive(known, setup, payload, survey) returns next and not identical(next, known) {
    known.phase is :under_way
      and next.codes == known.codes + [payload]
      and known.codes.last() is some(latest)
      and known.is_answer(reply, known.side.other(), latest)
  }
}

// Whether this side has sent or taken that code, or has ruled it out as an old message 1.
spec fn Exchange.knows(self, payload: [Symbol]) -> Bool {
  (@codes + @history.openings + @history.own_openings + @history.replies).has(payload)
}

spec fn Exchange.awaits(self, typed: Message) -> Bool {
  @phase is :under_way
    and typed.from != @side
    and typed.body is :reply(reply)
    and @codes.last() is some(latest)
    and reply.follows == @link_after(latest)
}
