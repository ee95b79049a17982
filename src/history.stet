// What one side remembers of its earlier exchanges. Old codes stay in the phone's thread, and look
// just like new ones, so none is ever forgotten.
import ./code { Symbol }

pub data History {
  openings: List<List<Symbol>> = [],  // the other side's, which mustn't be answered again
  replies: List<List<Symbol>> = [],   // both sides', which mustn't be sent or taken again
  highest_number: u32 = 0,            // a new exchange takes the next, so no opening is sent twice
}

pub fn History.has_reply(self, payload: [Symbol]) -> Bool {
  @replies.any(reply => reply == payload)
}
