import ./food { Area, Lot }
import ./model {
  SmallLot, SmallLots, SmallRoutes, UpTo10, arriving, daily, monday, offer_of, on_hand,
}

// The pantries take a pallet a day, and the yogurt can go out on four days.
fn for_yogurt(offered: Pallets, capacity: Pallets, stock: [Lot]) -> Suggestion {
  cooler = Plan.new(Area { name: "Cooler", pallets: capacity, routes: [daily(10)] }, monday, stock)
  suggest(cooler, offer_of(arriving("Yogurt", 0, monday, use_by: monday + 4), offered))
}

test "an offer that does no harm is suggested whole" {
  expect for_yogurt(4, capacity: 4, stock: []) == Suggestion { pallets: 4, harm_of_more: none }
}

test "the suggestion stops at the date, the space or the other food" {
  expect for_yogurt(1_000_000, capacity: 20, stock: [])
    == Suggestion { pallets: 4, harm_of_more: :spoils(10) }
  expect for_yogurt(9, capacity: 3, stock: [])
    == Suggestion { pallets: 3, harm_of_more: :overfills(Overflow { day: monday, pallets: 4 }) }
  expect for_yogurt(9, capacity: 20, stock: [on_hand("Milk", 35, use_by: monday + 5)])
    == Suggestion { pallets: 2, harm_of_more: :crowds_out(5) }
}

test "waste that would happen anyway doesn't lower the suggestion" {
  expect for_yogurt(4, capacity: 20, stock: [on_hand("Milk", 50, use_by: monday)]).pallets == 4
}

test "it's the most that the model finds harmless, of all amounts" (
  small: SmallLots,
  small_routes: SmallRoutes,
  new: SmallLot,
  spare_pallets: UpTo10,
) {
  (lots, routes) = (model.lots_of(small), model.routes_of(small_routes) + [daily(2)])
  before = model.live_through(lots, routes)
  capacity = peak_pallets(before) + spare_pallets
  offered = offer_of(new.lot("new"), new.cases)

  var most = 0
  for pallets in 1..=offered.pallets {
    load = Lot { ..new.lot("new"), cases: pallets * (new.pallet + 1), is_on_hand: false }
    after = model.live_through(lots + [load], routes)
    if peak_pallets(after) <= capacity and waste(after) == waste(before) { most = pallets }
  }

  cooler = Plan.new(Area { name: "Cooler", pallets: capacity, routes }, monday, lots)
  expect suggest(cooler, offered).pallets == most
}

fn peak_pallets(history: Map<Text, List<model.LotDay>>) -> Int {
  var peak = 0
  for day in 0..model.end_day {
    peak = max(peak, history.values().sum(days => days[day].pallets))
  }

  peak
}

fn waste(history: Map<Text, List<model.LotDay>>) -> Int {
  history.values().sum(days => days.sum(day => day.wasted))
}
