// Small inputs for generated tests, and a slow model of a warehouse to compare plans with. The
// model lives through each day and moves one case at a time. It calls none of the program's code.
import time { Date }
import ./days { Day, Weekday }
import ./food { Cases, Lot, Pallets, Route }
import ./offer { Offer }

// Day 4 is a Monday, and every small lot is gone before `end_day`.
pub const monday = 4
pub const end_day = 24

pub fn on_hand(food: Str, cases: Cases, use_by: Day) -> Lot {
  Lot { food, cases, cases_per_pallet: 10, arrives: monday, is_on_hand: true, use_by }
}

pub fn arriving(food: Str, cases: Cases, arrives: Day, use_by: Day) -> Lot {
  Lot { food, cases, cases_per_pallet: 10, arrives, is_on_hand: false, use_by }
}

pub fn offer_of(lot: Lot, pallets: Pallets) -> Offer {
  Offer {
    donor: "Dairy",
    food: lot.food,
    area: "Cooler",
    pallets,
    cases_per_pallet: lot.cases_per_pallet,
    arrives: Date.from_day_number(lot.arrives),
    use_by: Date.from_day_number(lot.use_by),
  }
}

pub fn daily(cases: Cases) -> Route { Route { pantry: "Daily", weekdays: copy Weekday.all, cases } }

pub type UpTo3 = Int where 0 <= it <= 3
pub type UpTo10 = Int where 0 <= it <= 10

pub data SmallLot { cases: UpTo10, pallet: UpTo3, delay: UpTo10, life: UpTo10, is_on_hand: Bool }
pub data SmallRoute { weekdays: List<Weekday>, cases: UpTo3, min_days_left: UpTo3 }
pub type SmallLots = List<SmallLot> where it.size <= 8
pub type SmallRoutes = List<SmallRoute> where it.size <= 3

// A life of 0 makes a lot that's out of date when it arrives.
pub fn SmallLot.lot(self, food: Str) -> Lot {
  arrives = if @is_on_hand { monday } else { monday + @delay }
  Lot {
    food,
    cases: @cases,
    cases_per_pallet: @pallet + 1,
    arrives,
    is_on_hand: @is_on_hand,
    use_by: arrives + @life - 1,
  }
}

pub fn lots_of(small: [SmallLot]) -> List<Lot> {
  List.filled_by(small.size, i => small[i].lot("food {i}"))
}

pub fn routes_of(small: [SmallRoute]) -> List<Route> {
  List.filled_by(small.size, i => Route {
    pantry: "pantry {i}",
    weekdays: small[i].weekdays,
    cases: small[i].cases,
    min_days_left: small[i].min_days_left,
  })
}

// One lot on one day. `sent_to` has a route for each case.
pub data LotDay { pallets: Int = 0, sent_to: List<Int> = [], wasted: Int = 0, left: Int = 0 }

// Returns each lot's history by its food, with an entry for each day from 0.
pub fn live_through(lots: [Lot], routes: [Route]) -> Map<Text, List<LotDay>> {
  var left: List<Int> = lots.map(lot => Int(lot.cases))
  var history = List.filled(lots.size, List.filled(end_day, LotDay {}))
  for day in monday..end_day {
    for i, lot in lots {
      while lot.arrives <= day and history[i][day].pallets * lot.cases_per_pallet < left[i] {
        history[i][day].pallets += 1
      }
    }

    for position, route in routes {
      if not route.weekdays.has(Weekday.all[(day - monday) % 7]) { continue }
      for _ in 0..route.cases {
        i = earliest_dated(lots, left, day, route) else break
        left[i] -= 1
        history[i][day].sent_to.push(position)
      }
    }

    for i, lot in lots {
      if lot.arrives <= day and lot.use_by <= day {
        history[i][day].wasted = replace(edit left[i], 0)
      }

      history[i][day].left = left[i]
    }
  }

  Map.of_pairs(List.filled_by(lots.size, i => (lots[i].food, history[i])))
}

fn earliest_dated(lots: [Lot], left: [Int], day: Int, route: Route) -> Int? {
  var best: Int? = none
  for i, lot in lots {
    is_here = lot.arrives < day or (lot.is_on_hand and lot.arrives == day)
    if left[i] == 0 or not is_here or day + route.min_days_left > lot.use_by { continue }
    if best is some(other) and lots[other].use_by <= lot.use_by { continue }
    best = i
  }

  best
}
