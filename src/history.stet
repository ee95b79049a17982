// What one side remembers of other exchanges. Old codes stay in the phone's thread, and look just
// like new ones, so none is ever forgotten.
import ./code { Symbol }

pub data History {
  openings: List<List<Symbol>> = [],  // the other side's, which mustn't be answered from now on
  put_off: List<List<Symbol>> = [],  // openings that were typed in while an exchange was under way
  replies: List<List<Symbol>> = [],  // both sides', which mustn't be sent or taken again
  highest_number: u32 = 0,  // a new exchange takes the next, so no opening is sent twice
  own_openings: List<List<Symbol>> = [],  // which would pass for theirs if the roles were swapped
}

pub fn History.has_opening(self, payload: [Symbol]) -> Bool {
  @openings.any(opening => opening == payload)
}

pub fn History.has_own_opening(self, payload: [Symbol]) -> Bool {
  @own_openings.any(opening => opening == payload)
}

pub fn History.has_reply(self, payload: [Symbol]) -> Bool {
  @replies.any(reply => reply == payload)
}

// An opening that was put off may still be answered, until the other side joins another exchange.
pub fn History.close_put_off(edit self) { @openings.append(replace(edit @put_off, [])) }
