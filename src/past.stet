// Proves that a morning's stock depends only on the food that had come by then. So a load that's
// only promised plays no part in past days, and a later morning is as an earlier plan gave it.
part of morning

// Two projections for the same pantries have the same stock on a morning, if they have the same
// lots up to then, in the same order. What either expects later makes no difference.
pub proof fn later_loads_make_no_difference(a: [Outcome], b: [Outcome], routes: [Route], day: Day) {
  require projection.is_projection(a, routes), projection.is_projection(b, routes)
  require lots_here(a, day) == lots_here(b, day)
  claim lots_left(a, day) == lots_left(b, day)
  claim carry_the_same(a, b, day)
  decreases a.size + b.size

  // A lot that hasn't come has nothing on the earlier deliveries, so it can be dropped.
  if a.last() is some(last) and not is_here(last.lot, day) {
    later_loads_make_no_difference(a[..a.size - 1], b, routes, day)
  } else if b.last() is some(last) and not is_here(last.lot, day) {
    later_loads_make_no_difference(a, b[..b.size - 1], routes, day)
  } else if a.size > 0 and b.size > 0 {
    spec (rest_a, rest_b, x, y) = (a[..a.size - 1], b[..b.size - 1], a[a.size - 1], b[b.size - 1])
    take_last(a, routes, day)
    take_last(b, routes, day)
    later_loads_make_no_difference(rest_a, rest_b, routes, day)
    prove every each: Delivery {
      each.day >= day or share(x.shipments, each) == share(y.shipments, each)
    } by {
      gets_no_less(x, rest_a, y, rest_b, routes, day, each)
      gets_no_less(y, rest_b, x, rest_a, routes, day, each)
    }

    totals_follow_shares(x.shipments, y.shipments, day)
    totals_follow_shares(y.shipments, x.shipments, day)
  }
}

spec fn lots_here(outcomes: [Outcome], day: Day) -> [Lot] {
  last = outcomes.last() else return []
  rest = lots_here(outcomes[..outcomes.size - 1], day)
  if is_here(last.lot, day) { rest + [last.lot] } else { rest }
}

spec fn carry_the_same(a: [Outcome], b: [Outcome], day: Day) -> Bool {
  every each: Delivery {
    each.day >= day or projection.carried(a, each) == projection.carried(b, each)
  }
}

spec fn share(shipments: [Shipment], delivery: Delivery) -> Int {
  shipments.sum(each => if each.delivery == delivery { each.cases } else { 0 })
}

spec fn total_before(shipments: [Shipment], day: Day) -> Int {
  shipments.sum(each => if each.delivery.day < day { each.cases } else { 0 })
}

// The lot takes the earliest room that the lots ahead of it have left.
spec fn takes_its_turn(outcome: Outcome, ahead: [Outcome], routes: [Route]) -> Bool {
  projection.is_sent_in_time(outcome, routes) and every each: Delivery {
    load = projection.carried(ahead, each) + share(outcome.shipments, each)
    load <= projection.limit_of(routes, each)
      and (load == projection.limit_of(routes, each)
        or not projection.leaves_behind(routes, each, outcome))
  }
}

proof fn take_last(outcomes: [Outcome], routes: [Route], day: Day) {
  require outcomes.size > 0, projection.is_projection(outcomes, routes)

  spec (rest, last) = (outcomes[..outcomes.size - 1], outcomes[outcomes.size - 1])
  claim projection.is_projection(rest, routes)
  claim takes_its_turn(last, rest, routes)
  claim every each: Delivery {
    projection.carried(outcomes, each)
      == projection.carried(rest, each) + share(last.shipments, each)
  }

  claim is_here(last.lot, day) or carry_the_same(outcomes, rest, day)
}

// If x had less on one delivery, then it ran out there. But y has as much on each earlier one, so
// it would have sent more cases than there are.
proof fn gets_no_less(
  x: Outcome,
  ahead_of_x: [Outcome],
  y: Outcome,
  ahead_of_y: [Outcome],
  routes: [Route],
  day: Day,
  delivery: Delivery,
) {
  require x.lot == y.lot, carry_the_same(ahead_of_x, ahead_of_y, day)
  require takes_its_turn(x, ahead_of_x, routes), takes_its_turn(y, ahead_of_y, routes)
  claim delivery.day >= day or share(x.shipments, delivery) >= share(y.shipments, delivery)

  if delivery.day < day and share(x.shipments, delivery) < share(y.shipments, delivery) {
    // The prover can do without this, but it's the reason: x had room there, so it left nothing.
    prove not projection.leaves_behind(routes, delivery, x)

    // So all of its cases went out before this morning.
    prove total_before(x.shipments, day) == x.lot.cases
    prove every each: Delivery {
      each.day >= day or share(x.shipments, each) <= share(y.shipments, each)
    }

    leave_out(x.shipments, delivery, day)

    // The prover can do without this, but the totals are compared with that delivery out of both.
    leave_out(y.shipments, delivery, day)
    totals_follow_shares(apart_from(x.shipments, delivery), apart_from(y.shipments, delivery), day)
  }
}

proof fn totals_follow_shares(xs: [Shipment], ys: [Shipment], day: Day) {
  require every each: Delivery { each.day >= day or share(xs, each) <= share(ys, each) }
  claim total_before(xs, day) <= total_before(ys, day)
  decreases xs.size

  if xs.first() is some(first) {
    leave_out(xs, first.delivery, day)
    leave_out(ys, first.delivery, day)
    totals_follow_shares(apart_from(xs, first.delivery), apart_from(ys, first.delivery), day)
  }
}

spec fn apart_from(shipments: [Shipment], delivery: Delivery) -> [Shipment] {
  shipments.filter(each => each.delivery != delivery)
}

proof fn leave_out(shipments: [Shipment], delivery: Delivery, day: Day) {
  spec rest = apart_from(shipments, delivery)
  claim total_before(shipments, day)
    == total_before(rest, day) + if delivery.day < day { share(shipments, delivery) } else { 0 }
  claim every each: Delivery {
    share(rest, each) == if each == delivery { 0 } else { share(shipments, each) }
  }
}
