// How an end comes to remember codes, from one exchange to the next.
//
// The history is saved inside the exchange. So until an end has had one, the openings that it puts
// off are saved in its setup, and its first exchange takes them over. Only this file has to know.
part of exchange

// Notes an opening that couldn't be answered now, so that it isn't taken for a new one later.
pub fn put_off(edit current: Exchange?, edit setup: Setup, opening: [Symbol]) {
  if edit current is some(known) {
    known.history.put_off.push_unique(copy opening)
  } else {
    setup.put_off.push_unique(copy opening)
  }
}

// Only a faulty program sends a higher number, and following it could use up this side's numbers.
const highest_followed = 1 << 31

// What a new exchange has to remember, when it takes this one's place.
fn history_after(previous: Exchange?, setup: Setup) -> History {
  ended = previous else return History { put_off: setup.put_off }
  var history = ended.history
  if ended.their_opening() is some(opening) { history.openings.push(opening) }
  if ended.own_opening() is some(opening) { history.own_openings.push(opening) }
  if not ended.codes.is_empty() { history.replies.extend(ended.codes[1..]) }

  // The other side's numbers count too, so that an end that has lost count catches up.
  if ended.opened_by == ended.side or ended.number <= highest_followed {
    history.highest_number = max(history.highest_number, ended.number)
  }

  history
}

fn Exchange.their_opening(self) -> read List<Symbol>? {
  if @opened_by == @side { none } else { @codes.first() }
}

fn Exchange.own_opening(self) -> read List<Symbol>? {
  if @opened_by == @side { @codes.first() } else { none }
}

fn Exchange.has_sent_opening(self, payload: [Symbol]) -> Bool {
  @history.has_own_opening(payload) or (@own_opening() is some(opening) and opening == payload)
}

fn Exchange.is_old_opening(self, payload: [Symbol]) -> Bool {
  @history.has_opening(payload) or (@their_opening() is some(opening) and opening == payload)
}
