// A donor's offer of food.
import time { Date }
import ./food { CasesPerPallet, Lot, Pallets }

pub data Offer {
  donor: Text,
  food: Text,
  area: Text,
  pallets: Pallets,
  cases_per_pallet: CasesPerPallet,
  arrives: Date,
  use_by: Date,
}

// The load that would arrive if this many pallets were taken.
pub fn Offer.load(self, pallets: Pallets) -> Lot {
  Lot {
    food: @food,
    cases: pallets * @cases_per_pallet,
    cases_per_pallet: @cases_per_pallet,
    arrives: @arrives.day_number(),
    is_on_hand: false,
    use_by: @use_by.day_number(),
  }
}
