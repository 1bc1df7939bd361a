// What the coordinator has told donors.
import ./food { Pallets }
import ./offer { Offer }

pub type Answer =
  | promised(pallets: Pallets)
  | received(pallets: Pallets)  // it has arrived, and stock.csv now accounts for it
  | referred(to: Text)          // empty if she named nobody

// A decision holds its own copy of the offer, so that a promise outlives its row in offers.csv.
pub data Decision { offer: Offer, answer: Answer }
