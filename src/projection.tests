import ./model { SmallLots, SmallRoutes, arriving, daily, monday, on_hand }

fn days_and_cases(outcome: Outcome) -> List<(Day, Cases)> {
  outcome.shipments.map(each => (each.delivery.day, each.cases))
}

test "food goes out on its use-by date, and the rest is wasted that night" {
  milk = project([on_hand("Milk", 25, use_by: monday + 1)], [daily(10)])[0]
  expect milk.tally(monday) == Tally { delivered: 10, remaining: 15, wasted: 0 }
  expect milk.tally(monday + 1) == Tally { delivered: 20, remaining: 0, wasted: 5 }
}

test "later-dated food goes out until the day after an earlier-dated load arrives" {
  lots = [arriving("Yogurt", 15, monday, use_by: monday + 3), on_hand("Eggs", 20, monday + 9)]
  outcomes = project(lots, [daily(10)])
  expect days_and_cases(outcomes[0]) == [(monday + 1, 10), (monday + 2, 5)]
  expect days_and_cases(outcomes[1]) == [(monday, 10), (monday + 2, 5), (monday + 3, 5)]
}

test "a pantry gets no food that it hasn't time to hand out" {
  slow = Route { ..daily(10), min_days_left: 2 }
  milk = project([on_hand("Milk", 50, use_by: monday + 2)], [slow])[0]
  expect days_and_cases(milk) == [(monday, 10)] and milk.wasted == 40
}

test "food may be dated on the last day of the calendar" {
  salt = on_hand("Salt", 30, use_by: 2_932_896)  // 31 December 9999
  expect project([salt], [daily(10)])[0].wasted == 0
  expect project([salt], [])[0].wasted == 30
}

test "each case goes where the model sends it" (small: SmallLots, small_routes: SmallRoutes) {
  (lots, routes) = (model.lots_of(small), model.routes_of(small_routes))
  history = model.live_through(lots, routes)
  for outcome in project(lots.sorted_by(lot => lot.use_by), routes) {
    for day in monday..model.end_day {
      expected = history[outcome.lot.food][day]
      shipments = outcome.shipments.filter(each => each.delivery.day == day)
      expect shipments.flat_map(each => List.filled(each.cases, Int(each.delivery.route)))
        == expected.sent_to
      expect outcome.sent_on(day) == expected.sent_to.size
      expect outcome.wasted_on(day) == expected.wasted
      expect outcome.tally(day).remaining == expected.left
      expect outcome.tally_before(day + 1) == outcome.tally(day)
    }
  }
}

// Trying each pantry on each day for each lot would take far more steps than a test is allowed.
test "a backlog is planned quickly, whatever keeps most pantries from taking it" {
  others = each(
    List.filled(2000, Route { ..daily(5), min_days_left: 365 }),
    List.filled_by(2000, i => Route { ..daily(5), min_days_left: 365 + i }),
    List.filled(2000, daily(0)),
  )
  routes = each(others + [daily(5)], [daily(5)] + others)
  date_count = each(1, 365)
  lots = List.filled_by(5000, i => on_hand("Rice", 100, use_by: monday + 364 - i % date_count))
  outcomes = project(lots.sorted_by(lot => lot.use_by), routes)
  expect outcomes.sum(outcome => outcome.wasted) == 5000 * 100 - 365 * 5
}
