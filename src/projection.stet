// Works out what becomes of each lot in one storage area. There's no horizon: a lot is followed
// until its last case is delivered or wasted, so waste can't hide beyond the end of a plan.
import ./days { Day }
import ./food { Cases, Lot, Route }

// One visit to a pantry. `route` is a position in the area's routes.
pub data Delivery { day: Day, route: Size }

pub data Shipment { delivery: Delivery, cases: Cases }

pub type Outcome {
  pub readonly lot: Lot,
  pub readonly shipments: List<Shipment>,
  pub readonly wasted: Cases,
}
  // No food is sent after its use-by date, or before it has arrived.
  claim every shipment in @shipments { @lot.arrives <= shipment.delivery.day <= @lot.use_by }
  claim every shipment in @shipments { shipment.cases > 0 }
  // In the end, each case has been either sent or wasted.
  claim @shipments.sum(shipment => shipment.cases) + @wasted == @lot.cases

// A pantry gets food only on its delivery days, and no more than it can take.
pub spec fn keeps_to_routes(outcomes: [Outcome], routes: [Route]) -> Bool {
  every delivery: Delivery { carried(outcomes, delivery) <= limit_of(routes, delivery) }
}

pub spec fn carried(outcomes: [Outcome], delivery: Delivery) -> Int {
  outcomes.sum(outcome => share_of(outcome, delivery))
}

pub spec fn share_of(outcome: Outcome, delivery: Delivery) -> Int {
  outcome.shipments.sum(each => if each.delivery == delivery { each.cases } else { 0 })
}

pub spec fn limit_of(routes: [Route], delivery: Delivery) -> Int {
  route = routes.get(delivery.route) else return 0
  if route.weekdays.has(days.weekday(delivery.day)) { route.cases } else { 0 }
}

// A load waits until the day after it arrives, and a pantry gets the days left that it needs.
pub spec fn may_carry(routes: [Route], delivery: Delivery, lot: Lot) -> Bool {
  route = routes.get(delivery.route) else return false
  is_ready = delivery.day > lot.arrives or (lot.is_on_hand and delivery.day == lot.arrives)
  is_ready and delivery.day + route.min_days_left <= lot.use_by
}

pub spec fn is_sent_in_time(outcome: Outcome, routes: [Route]) -> Bool {
  every shipment in outcome.shipments { may_carry(routes, shipment.delivery, outcome.lot) }
}

// Deliveries leave day by day, and on one day in the order of their routes.
spec fn leaves_before(first: Delivery, second: Delivery) -> Bool {
  first.day < second.day or (first.day == second.day and first.route < second.route)
}

// The delivery could have taken this food, but some of it goes out later or is wasted.
pub spec fn leaves_behind(routes: [Route], delivery: Delivery, outcome: Outcome) -> Bool {
  may_carry(routes, delivery, outcome.lot)
    and (outcome.wasted > 0
      or any each in outcome.shipments { leaves_before(delivery, each.delivery) })
}

// A delivery leaves food behind only if it's full of that lot and the ones before it.
pub spec fn serves_in_order(outcomes: [Outcome], routes: [Route]) -> Bool {
  every i in 0..outcomes.size {
    every delivery: Delivery {
      if leaves_behind(routes, delivery, outcomes[i]) {
        carried(outcomes[..i + 1], delivery) >= limit_of(routes, delivery)
      }
    }
  }
}

// Together these leave no choice: they fix how many cases of each lot go on each delivery.
pub spec fn is_projection(outcomes: [Outcome], routes: [Route]) -> Bool {
  keeps_to_routes(outcomes, routes)
    and serves_in_order(outcomes, routes)
    and every outcome in outcomes { is_sent_in_time(outcome, routes) }
}

// The cases that earlier lots have put on each delivery.
type Loads = Map<Delivery, Cases>

fn load_of(loads: Loads, delivery: Delivery) -> Cases { loads.get(delivery) else 0 }

spec fn are_within_limits(loads: Loads, routes: [Route]) -> Bool {
  every delivery: Delivery { load_of(loads, delivery) <= limit_of(routes, delivery) }
}

spec fn has_room(loads: Loads, routes: [Route], delivery: Delivery) -> Bool {
  load_of(loads, delivery) < limit_of(routes, delivery)
}

// For each day that has been tried, a date. Food that's dated before it can't go out on that day,
// since every pantry that still has room needs more days left.
type Cutoffs = Map<Day, Int>

spec fn is_cutoff_for(cutoff: Int, loads: Loads, routes: [Route], delivery: Delivery) -> Bool {
  route = routes.get(delivery.route) else return true
  cutoff <= delivery.day + route.min_days_left or not has_room(loads, routes, delivery)
}

spec fn are_right(cutoffs: Cutoffs, loads: Loads, routes: [Route]) -> Bool {
  every each: Delivery {
    if cutoffs.get(each.day) is some(cutoff) { is_cutoff_for(cutoff, loads, routes, each) }
  }
}

// Gives each lot in turn the earliest room that's left on the routes. So if the lots are in order
// of date, every delivery takes the earliest-dated food that it can.
pub fn project(lots: [Lot], routes: [Route]) -> List<Outcome> {
  claim result.size == lots.size
  claim every i in 0..lots.size { result[i].lot == lots[i] }
  claim is_projection(result, routes)

  var outcomes = List<Outcome>(), loads = Loads(), cutoffs = Cutoffs()
  for lot in lots {
    invariant every delivery: Delivery { carried(outcomes, delivery) == load_of(loads, delivery) }
    invariant are_right(cutoffs, loads, routes)
    invariant serves_in_order(outcomes, routes)

    outcomes.push(send_lot(lot, routes, edit loads, edit cutoffs))
  }

  outcomes
}

// `cutoffs` only saves time. Without it, each lot would try every route on every day that has no
// room left for it.
fn send_lot(lot: Lot, routes: [Route], edit loads: Loads, edit cutoffs: Cutoffs) -> Outcome {
  proved require are_right(cutoffs, loads, routes)
  claim are_right(cutoffs, loads, routes)
  claim result.lot == lot and is_sent_in_time(result, routes)
  claim every each: Delivery {
    load_of(loads, each) == load_of(old loads, each) + share_of(result, each)
  }

  claim if are_within_limits(old loads, routes) { are_within_limits(loads, routes) }
  claim every each: Delivery {
    if leaves_behind(routes, each, result) { not has_room(loads, routes, each) }
  }

  var outcome = Outcome { lot, shipments: [], wasted: lot.cases }
  fewest_days_left = routes.map(route => route.min_days_left).min() else return outcome
  for day in lot.first_day_out()..lot.use_by - fewest_days_left + 1 {
    invariant outcome.lot == lot and are_right(cutoffs, loads, routes)
    invariant every each in outcome.shipments { each.delivery.day < day }
    invariant every each: Delivery {
      if each.day < day and leaves_behind(routes, each, outcome) {
        not has_room(loads, routes, each)
      }
    }

    if outcome.wasted == 0 { break }
    if cutoffs.get(day) is some(known) and lot.use_by < known { continue }

    var cutoff = Int.max_value()
    for index, route in routes {
      invariant outcome.lot == lot and are_right(cutoffs, loads, routes)
      invariant every each in outcome.shipments {
        leaves_before(each.delivery, Delivery { day, route: index })
      }

      invariant every each: Delivery {
        if each.day == day and each.route < index { is_cutoff_for(cutoff, loads, routes, each) }
      }

      invariant every each: Delivery {
        if leaves_before(each, Delivery { day, route: index })
            and leaves_behind(routes, each, outcome) {
          not has_room(loads, routes, each)
        }
      }

      delivery = Delivery { day, route: index }
      if outcome.send(delivery, route, edit loads) > 0 {
        cutoff = min(cutoff, day + route.min_days_left)
      }
    }

    cutoffs[day] = cutoff
  }

  outcome
}

// Puts as many unsent cases on the delivery as its pantry will take, and returns the room left.
fn Outcome.send(edit self, delivery: Delivery, route: Route, edit loads: Loads) -> Int {
  require delivery.day >= @lot.arrives

  limit = route.cases_on(delivery.day)
  if limit == 0 { return 0 }

  load = load_of(loads, delivery)
  cases = min(limit - load, @wasted)
  if cases <= 0 or @lot.use_by - delivery.day < route.min_days_left { return limit - load }

  @shipments.push(Shipment { delivery, cases })
  @wasted -= cases
  loads[delivery] = load + cases
  limit - load - cases
}

// Where a lot's cases stand at the end of a day. Those still to arrive count as remaining.
pub data Tally { delivered: Int, remaining: Int, wasted: Int }

pub fn Outcome.tally(self, day: Day) -> Tally {
  // Every case is delivered, remaining or wasted, and none remains past its date.
  claim result.delivered + result.remaining + result.wasted == @lot.cases
  claim result.delivered >= 0 and result.remaining >= 0 and result.wasted >= 0
  claim if day < @lot.use_by { result.wasted == 0 }
  claim if day >= max(@lot.use_by, @lot.arrives) { result.remaining == 0 }

  delivered = @shipments.sum(each => if each.delivery.day <= day { each.cases } else { 0 })
  wasted = if day >= @lot.discard_day() { @wasted } else { 0 }
  Tally { delivered, remaining: @lot.cases - delivered - wasted, wasted }
}

// The same for a day's morning, before anything has gone out.
pub fn Outcome.tally_before(self, day: Day) -> Tally {
  claim result.delivered + result.remaining + result.wasted == @lot.cases
  claim result.delivered >= 0 and result.remaining >= 0 and result.wasted >= 0

  // Nothing happens overnight, or before the lot is there.
  claim every eve: Day {
    if eve + 1 == day { result == @tally(eve) }
  }

  claim if day <= @lot.arrives { result.remaining == @lot.cases }

  delivered = @shipments.sum(each => if each.delivery.day < day { each.cases } else { 0 })
  wasted = if day > @lot.discard_day() { @wasted } else { 0 }
  Tally { delivered, remaining: @lot.cases - delivered - wasted, wasted }
}

pub fn Outcome.sent_on(self, day: Day) -> Int {
  @shipments.sum(each => if each.delivery.day == day { each.cases } else { 0 })
}

pub fn Outcome.wasted_on(self, day: Day) -> Int {
  if day == @lot.discard_day() { @wasted } else { 0 }
}

// The day that its last case is sent or thrown out.
pub fn Outcome.last_day(self) -> Day {
  if @wasted > 0 { return @lot.discard_day() }
  if @shipments.last() is some(last) { last.delivery.day } else { @lot.arrives }
}
