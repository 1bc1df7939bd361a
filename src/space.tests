import ./model { SmallLots, SmallRoutes, UpTo10, arriving, daily, monday, on_hand }

test "a pallet takes its space until the day after its last case has gone" {
  outcomes = projection.project([on_hand("Milk", 21, use_by: monday + 9)], [daily(10)])
  expect [0, 1, 2, 3].map(days => pallets_on(outcomes, monday + days)) == [3, 2, 1, 0]
}

test "a load can't use space that's only freed on the day that it arrives" {
  milk = on_hand("Milk", 10, use_by: each(monday - 1, monday, monday + 1))
  same_day = projection.project([milk, arriving("Eggs", 10, monday, monday + 9)], [daily(10)])
  next_day = projection.project([milk, arriving("Eggs", 10, monday + 1, monday + 9)], [daily(10)])
  expect first_overflow(same_day, capacity: 1, today: monday)
    == Overflow { day: monday, pallets: 2 }
  expect first_overflow(next_day, capacity: 1, today: monday) is none
}

test "a past day's space isn't checked, but today's is, though nothing arrives" {
  outcomes = projection.project([on_hand("Milk", 30, use_by: monday + 9)], [daily(10)])
  expect first_overflow(outcomes, capacity: 2, today: monday + 1) is none
  expect first_overflow(outcomes, capacity: 1, today: monday + 1)
    == Overflow { day: monday + 1, pallets: 2 }
}

test "the area is as full as the model's" (
  small: SmallLots,
  small_routes: SmallRoutes,
  capacity: UpTo10,
  days_gone: UpTo10,
) {
  (lots, routes) = (model.lots_of(small), model.routes_of(small_routes))
  history = model.live_through(lots, routes).values()
  outcomes = projection.project(lots.sorted_by(lot => lot.use_by), routes)
  pallets = List.filled_by(model.end_day, day => history.sum(days => days[day].pallets))
  expect List.filled_by(model.end_day, day => pallets_on(outcomes, day)) == pallets
  for today in [monday, monday + days_gone] {
    expect first_overflow(outcomes, capacity, today)
      == pallets[today..]
        .find_where(each => each > capacity)
        .map(wait => Overflow { day: today + wait, pallets: pallets[today + wait] })
  }
}
