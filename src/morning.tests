import ./model { SmallLots, SmallRoutes, UpTo10, monday }

test "a morning's account is the model's" (
  small: SmallLots,
  small_routes: SmallRoutes,
  days_gone: UpTo10,
) {
  (lots, routes, today) = (model.lots_of(small), model.routes_of(small_routes), monday + days_gone)

  // The model isn't told of loads that are still to come.
  here = lots.filter(lot => lot.is_on_hand or lot.arrives < today)
  past = model.live_through(here, routes).values().map(history => copy history[..today])
  expect account(projection.project(lots.sorted_by(lot => lot.use_by), routes), today) == Account {
    counted: here.filter(lot => lot.is_on_hand).sum(lot => lot.cases),
    received: here.filter(lot => not lot.is_on_hand).sum(lot => lot.cases),
    sent: past.sum(history => history.sum(day => day.sent_to.size)),
    wasted: past.sum(history => history.sum(day => day.wasted)),
    left: if today == monday {
      here.sum(lot => lot.cases)
    } else {
      past.sum(history => history[today - 1].left)
    },
  }
}
