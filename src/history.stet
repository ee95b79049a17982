// What one side remembers of other exchanges. Old codes stay in the phone's thread, and look just
// like new ones, so none is ever forgotten.
import ./code { Symbol }

pub data History {
  // The other side's openings, which mustn't be answered from now on.
  openings: List<List<Symbol>> = [],

  // Openings that were refused for now, and may yet be answered. An exchange was under way, both
  // sides had started, or they had this side's role or other patterns.
  put_off: List<List<Symbol>> = [],

  // Both sides' replies, which mustn't be sent or taken again.
  replies: List<List<Symbol>> = [],

  // An exchange that this side starts is numbered above this, so no opening is sent twice. A
  // district may skip many numbers, to reach one with its state file's mark.
  highest_number: u32 = 0,

  // This end's openings, which would pass for theirs if the roles were swapped.
  own_openings: List<List<Symbol>> = [],
}

pub fn History.has_opening(self, payload: [Symbol]) -> Bool {
  @openings.any(opening => opening == payload)
}

pub fn History.has_own_opening(self, payload: [Symbol]) -> Bool {
  @own_openings.any(opening => opening == payload)
}

pub fn History.has_reply(self, payload: [Symbol]) -> Bool {
  @replies.any(reply => reply == payload)
}

// An opening that was put off may still be answered, until the other side joins another exchange.
pub fn History.close_put_off(edit self) { @openings.append(replace(edit @put_off, [])) }
