// What a plan is made from: lots of food, the areas that store them, and the routes to pantries.
import ./days { Day, Weekday }

// These ranges are far beyond any food bank. They're here so that totals can't overflow.
pub type Pallets = Int where 0 <= it <= 1_000_000
pub type CasesPerPallet = Int where 1 <= it <= 1_000_000
pub type Cases = Int where 0 <= it <= 1_000_000_000_000

// Cases of one food that share a use-by date.
pub data Lot {
  food: Text,
  cases: Cases,
  cases_per_pallet: CasesPerPallet,
  arrives: Day,      // the first day that it takes up space
  is_on_hand: Bool,  // it was there for the count, and didn't come by truck after it
  use_by: Day,
}

// A donor's truck may come after the pantries' have left, so a load waits until the next day.
pub fn Lot.first_day_out(self) -> Int {
  if @is_on_hand { @arrives } else { @arrives + 1 }
}

// Whether it had come by that morning, before any truck.
pub fn Lot.has_come_by(self, day: Day) -> Bool { @first_day_out() <= day }

// What's left is thrown out at the end of this day. Food that's already out of date when it's
// counted still takes up space on that day.
pub fn Lot.discard_day(self) -> Day { max(@use_by, @arrives) }

// One pantry's weekly deliveries from one storage area.
pub data Route {
  pantry: Text,
  weekdays: List<Weekday>,
  cases: Cases,             // the most that it can take in one delivery
  min_days_left: Size = 0,  // how long it needs to hand food out before the use-by date
}

pub fn Route.cases_on(self, day: Day) -> Cases {
  if @weekdays.has(days.weekday(day)) { @cases } else { 0 }
}

pub data Area {
  name: Text,
  pallets: Pallets,
  routes: List<Route>,
  counted: Day? = none,  // the morning that its stock was counted, if storage.csv says
}

pub fn Area.count_day(self, today: Day) -> Day { @counted else today }
