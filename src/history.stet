// What one side remembers of its earlier exchanges. Old codes stay in the phone's thread, and look
// just like new ones, so none is ever forgotten.
import ./code { Symbol }

pub data History {
  openings: List<List<Symbol>> = [],  // the other side's, which mustn't be answered again
  highest_number: u32 = 0,            // a new exchange takes the next, so no opening is sent twice
}
