// What one side remembers of its earlier exchanges. Old codes stay in the phone's thread, and look
// just like new ones, so none is ever forgotten.
import ./code { Symbol }

pub data History {
  openings: List<List<Symbol>> = [],  // the other side's, which mustn't be answered again
}
