// A donor's offer of food.
import time { Date }
import ./food { CasesPerPallet, Lot, Pallets }

pub data Offer {
  donor: Text,
  food: Text,
  area: Text,
  pallets: Pallets,
  cases_per_pallet: CasesPerPallet,
  arrives: Date,
  use_by: Date,
}

// The latest day that was agreed with the donor, or else the day offered.
pub fn Offer.due(self, moved_to: Date?) -> Date { moved_to else @arrives }

// The load that would arrive if this many pallets were taken.
pub fn Offer.load(self, pallets: Pallets) -> Lot {
  // The claims about suggestions and promises call this, so it has its own. The load is just that
  // many full pallets of the offered food, which come by truck on the offer's day.
  claim result.cases == pallets * @cases_per_pallet and result.cases_per_pallet == @cases_per_pallet
  claim result.food == @food and Date.from_day_number(result.use_by) == @use_by
  claim not result.is_on_hand and Date.from_day_number(result.arrives) == @arrives

  Lot {
    food: @food,
    cases: pallets * @cases_per_pallet,
    cases_per_pallet: @cases_per_pallet,
    arrives: @arrives.day_number(),
    is_on_hand: false,
    use_by: @use_by.day_number(),
  }
}
