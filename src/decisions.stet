// What the coordinator has told donors.
import json { Json }
import time { Date }
import ./food { Cases, Lot, Pallets }
import ./offer { Offer }
import ./sheets { Sheets }

// A received load keeps the pallets that were promised. In an undated area she adds the load to
// stock.csv herself, and in a dated one its receipt is added to the count.
pub type Answer =
  | promised(pallets: Pallets)
  | received_undated(pallets: Pallets)
  | referred(to: Text)  // empty if she named nobody
  | received_dated(pallets: Pallets, receipt: Receipt)

// These are the names that decisions.json has always had.
pub Answer is Json {
  received_undated as "received"
  received_dated as "came"
}

// What really came, and when.
pub data Receipt { day: Date, cases: Cases, use_by: Date }
  where @cases >= 1, "must have at least one case"

pub fn Receipt.load(self, offered: Offer) -> Lot {
  // The desk's claims call this, so it has its own.
  claim result.cases == @cases and result.cases_per_pallet == offered.cases_per_pallet
  claim result.food == offered.food and Date.from_day_number(result.use_by) == @use_by
  claim not result.is_on_hand and Date.from_day_number(result.arrives) == @day

  Lot {
    food: offered.food,
    cases: @cases,
    cases_per_pallet: offered.cases_per_pallet,
    arrives: @day.day_number(),
    is_on_hand: false,
    use_by: @use_by.day_number(),
  }
}

// A decision holds its own copy of the offer, so that a promise outlives its row in offers.csv.
// That copy still has the day first offered, and `moved_to` is any other day that the load is due.
pub data Decision { offer: Offer, answer: Answer, moved_to: Date? = none }
  where @answer.is_within(@offer), "must take from one pallet to all that were offered"

// The claims check the code's due days against this, so it doesn't call Offer.due.
pub spec fn Decision.due(self) -> Date { @moved_to else @offer.arrives }

fn Answer.is_within(self, offered: Offer) -> Bool {
  pallets = @pallets() else return true
  1 <= pallets <= offered.pallets
}

// The pallets that were promised, unless the offer was referred.
pub fn Answer.pallets(self) -> Pallets? {
  match self {
    :promised(pallets) | :received_undated(pallets) | :received_dated(pallets, _) => pallets
    :referred(_) => none
  }
}

// Whether the load has been received and stock.csv accounts for it, so that it isn't added again.
pub fn Answer.is_in_stock(self, area_name: Str, current: Sheets) -> Bool {
  match self {
    :received_undated(_) => true
    :received_dated(_, receipt) => not current.awaits_count(area_name, receipt.day)
    :promised(_) | :referred(_) => false
  }
}

// A partner's name as it may go in a reply. A paste can hold anything.
pub fn tidy_partner(typed: Str) -> Text {
  var name = ""
  for char in typed.chars {
    name.push_char(if char.is_unsafe_to_print() { ' ' } else { char })
  }

  name.trim()
}

// In the order that the offers were accepted or referred.
data Saved { decisions: List<Decision> }
Saved is Json { is_saved = true }

pub fn to_json(decisions: List<Decision>) -> Text {
  json.pretty(json.encode(Saved { decisions })) + "\n"
}

// Earlier versions saved a partner's name just as it was pasted.
pub fn from_json(bytes: [u8]) -> List<Decision> {
  json.decode_saved<Saved>(bytes).decisions.map(decision => {
    :referred(to) = decision.answer else return decision
    Decision { ..decision, answer: :referred(tidy_partner(to)) }
  })
}
