import ./model { SmallLot, SmallLots, SmallRoutes, arriving, daily, monday, on_hand }

fn cooler(pallets: food.Pallets, lots: [Lot]) -> Plan {
  Plan.new(Area { name: "Cooler", pallets, routes: [daily(10)] }, monday, lots)
}

test "there's no plan for more than the area holds" {
  expect cooler(2, [on_hand("Milk", 21, monday + 9)]) fails Overflow { day: monday, pallets: 3 }
}

test "only the waste that a load adds is counted against it" {
  milk = on_hand("Milk", 45, use_by: monday + 3)
  plan = cooler(9, [milk])
  trial = plan.try_adding(arriving("Yogurt", 20, monday, use_by: monday + 2))
  expect plan.outcomes[0].wasted == 5 and trial.load().wasted == 0
  expect trial.losses == [Loss { lot: milk, cases: 20 }]
}

test "on the same date, promised food goes before a new load" {
  plan = cooler(9, [on_hand("Milk", 30, use_by: monday + 2)])
  trial = plan.try_adding(arriving("Yogurt", 20, monday, use_by: monday + 2))
  expect trial.losses == [] and trial.load().wasted == 20
}

test "extra waste is found even if it's years away" {
  plan = cooler(2000, [on_hand("Beans", 10_000, use_by: monday + 999)])
  expect plan.outcomes[0].wasted == 0
  expect plan.try_adding(arriving("Soup", 10, monday, use_by: monday + 9)).extra_waste() == 10
}

test "a load that's gone in time can still hold other food back, so that a later one can't fit" {
  bulky = Lot { ..on_hand("Lettuce", 20, use_by: monday + 9), cases_per_pallet: 5 }
  plan = cooler(5, [bulky, arriving("Eggs", 50, monday + 2, use_by: monday + 19)])
  trial = plan.try_adding(arriving("Yogurt", 10, monday, use_by: monday + 1))
  expect trial.overflow == Overflow { day: monday + 2, pallets: 7 }
}

test "the losses are the model's" (small: SmallLots, small_routes: SmallRoutes, new: SmallLot) {
  (lots, routes, load) = (model.lots_of(small), model.routes_of(small_routes), new.lot("new"))
  trial = Plan.new(Area { name: "Cooler", pallets: 99, routes }, monday, lots).try_adding(load)
  (before, after) = (model.live_through(lots, routes), model.live_through(lots + [load], routes))
  for lot in lots {
    expect trial.losses.filter(loss => loss.lot == lot).sum(loss => loss.cases)
      == after[lot.food].sum(day => day.wasted) - before[lot.food].sum(day => day.wasted)
  }
}

test "each day's delivery list is the model's" (small: SmallLots, small_routes: SmallRoutes) {
  (lots, routes) = (model.lots_of(small), model.routes_of(small_routes))
  plan = Plan.new(Area { name: "Cooler", pallets: 99, routes }, monday, lots)
  history = model.live_through(lots, routes)
  for day in monday..model.end_day {
    listed = plan.picks_on(day)
      .flat_map(pick => List.filled(pick.cases, "{pick.pantry}, {pick.food}, {pick.use_by}"))
    sent = lots.flat_map(
      lot => history[lot.food][day].sent_to.map(
        route => "{routes[route].pantry}, {lot.food}, {lot.use_by}"
      )
    )
    expect listed.sorted() == sent.sorted()
  }
}
