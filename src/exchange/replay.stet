// Gets back to where the comparison stood, from the codes that were kept.
part of exchange

data Played { codes: List<List<Symbol>> = [], differences: Differences? = none }

// Answers each of the other side's codes in turn. The answers have to be those that were sent.
fn Exchange.replay(self, inventory: Inventory) -> Played {
  claim if succeeds and result.differences is some(found) { has_concluded(found) }
  claim if succeeds { @codes.is_prefix_of(result.codes) }
  claim if @opened_by == @side and @codes.is_empty() {
    succeeds and result.differences is none and result.codes is [first] and @is_opened_with(first)
  }

  claim if succeeds {
    every payload in result.codes {
      @codes.has(payload) or (is_from(payload, @side) and not is_stop(payload))
    }
  }

  var comparison = Comparison.new(inventory, @sent_turns(), @patterns, plan.groups_lost_to(@number))
  var played = Played {}
  if @opened_by == @side {
    patterns = @patterns.checksum(@number)
    turn = comparison.open(message.opening_room(@limit, @number, patterns))
    played.codes.push(@symbols(:opening(Opening {
      number: @number,
      limit: @limit,
      patterns,
      turn,
    })))
  }

  while played.differences is none and @codes.get(played.codes.size) is some(theirs) {
    played.codes.push(theirs)
    progress = comparison.respond(@turn_in(theirs), message.reply_room(@limit)) catch Malformed {} {
      fail if played.codes.size == @codes.size { Refusal.not_understood } else { Refusal.damaged }
    }

    match progress {
      :continues(turn) => played.codes.push(@reply_to(theirs, turn))
      :concluded(differences, last_turn) => {
        if last_turn is some(turn) { played.codes.push(@reply_to(theirs, turn)) }
        played.differences = differences
      }
    }
  }

  if played.codes.first_items(@codes.size) != @codes { fail Refusal.damaged }
  played
}

fn Exchange.sent_turns(self) -> List<Turn> {
  first = if @opened_by == @side { 0 } else { 1 }
  var turns = List<Turn>()
  for at in first..@codes.size by 2 {
    turns.push(@turn_in(@codes[at]) catch Malformed {} { fail Refusal.damaged })
  }

  turns
}

// A longer code than the limit allows could ask for more answers than a reply can hold.
fn Exchange.turn_in(self, payload: [Symbol]) -> Turn {
  if payload.size > code.capacity(@limit) { fail Malformed {} }
  match message.decode(payload).body {
    :opening(opening) => opening.turn
    :reply(reply) => reply.turn
    :stop(_) => fail Malformed {}
  }
}
