// A link is a short hash of a code. It ties a reply to the code that it answers, and a stop to its
// exchange.
part of exchange

fn Exchange.reply_to(self, theirs: [Symbol], turn: Turn) -> List<Symbol> {
  @reply_from(@side, theirs, turn)
}

// The code that answers another with that turn. A link is short, so by chance this could be a code
// of an earlier exchange. Both sides then go on to the next link.
fn Exchange.reply_from(self, from: Side, answered: [Symbol], turn: Turn) -> List<Symbol> {
  claim not @history.has_reply(result) and is_reply(result) and is_from(result, from)
  claim message.decode(result).body is :reply(reply)
    and reply.turn == turn
    and @is_answer(reply, from, answered)

  spec plain = Message { from, body: :reply(Reply { follows: @link_after(answered), turn }) }
  claim if plain.symbols() returns first { result == first or @history.has_reply(first) }

  link = @link_after(answered)
  for skipped in 0..link_count {
    invariant if skipped > 0 {
      any earlier in @history.replies { plain.is_written_as(earlier) }
    }

    invariant if plain.symbols() returns first { skipped == 0 or @history.has_reply(first) }

    follows = (link + skipped) % link_count
    payload = Message { from, body: :reply(Reply { follows, turn: copy turn }) }.symbols()
    if not @history.has_reply(payload) { return payload }
  }

  panic("there have been fewer exchanges than there are links")
}

const link_count = 1 << message.link_bits

fn Exchange.id(self) -> Link { link_to(@codes.first() else []) }

// The link in a reply to that code. It depends on the patterns, so that ends whose checksums agreed
// by chance refuse each other's replies. Their summaries never agree, so they'd go on for ever.
fn Exchange.link_after(self, answered: [Symbol]) -> Link { link_to(answered, @patterns.digest()) }

fn link_to(payload: [Symbol], salt: [u8] = []) -> Link {
  digest = sha256.sha256(concat(["link", salt, payload.map(symbol => u8(symbol))]))
  Int(digest.be32(0) else panic("a digest has 32 bytes")) % link_count
}
