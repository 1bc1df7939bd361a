// Where an area's food stands on one morning, before any truck. Its outcomes start from its count.
part past

import ./days { Day }
import ./food { Lot, Route }
import ./projection { Delivery, Outcome, Shipment }

spec fn is_here(lot: Lot, day: Day) -> Bool {
  lot.arrives < day or (lot.is_on_hand and lot.arrives == day)
}

spec fn sent_before(outcome: Outcome, day: Day) -> Int {
  outcome.shipments.sum(each => if each.delivery.day < day { each.cases } else { 0 })
}

spec fn wasted_before(outcome: Outcome, day: Day) -> Int {
  if outcome.lot.use_by < day and outcome.lot.arrives < day { outcome.wasted } else { 0 }
}

spec fn cases_left(outcome: Outcome, day: Day) -> Int {
  if not is_here(outcome.lot, day) { return 0 }
  outcome.lot.cases - sent_before(outcome, day) - wasted_before(outcome, day)
}

// Each lot that has cases left, with how many.
spec fn lots_left(outcomes: [Outcome], day: Day) -> [(Lot, Int)] {
  last = outcomes.last() else return []
  rest = lots_left(outcomes[..outcomes.size - 1], day)
  if cases_left(last, day) > 0 { rest + [(last.lot, cases_left(last, day))] } else { rest }
}

// What has become of the area's cases since its count.
pub data Account {
  counted: Int = 0,
  received: Int = 0,
  sent: Int = 0,
  wasted: Int = 0,
  left: Int = 0,
}

pub fn account(outcomes: [Outcome], day: Day) -> Account {
  // Every case counted, or received since the count, is sent, wasted or on hand, exactly once.
  claim result.counted + result.received == result.sent + result.wasted + result.left

  claim result.counted == outcomes.sum(each => if each.lot.is_on_hand and each.lot.arrives <= day {
    each.lot.cases
  } else {
    0
  })

  claim result.received
    == outcomes.sum(each => if not each.lot.is_on_hand and each.lot.arrives < day {
      each.lot.cases
    } else {
      0
    })

  claim result.sent == outcomes.sum(each => sent_before(each, day))
  claim result.wasted == outcomes.sum(each => wasted_before(each, day))
  claim result.left == outcomes.sum(each => cases_left(each, day))

  var total = Account {}
  for outcome in outcomes {
    lot = outcome.lot
    if not lot.has_come_by(day) { continue }
    if lot.is_on_hand { total.counted += lot.cases } else { total.received += lot.cases }
    tally = outcome.tally_before(day)
    total.sent += tally.delivered
    total.wasted += tally.wasted
    total.left += tally.remaining
  }

  total
}

// What a count on that morning should find, in the order that it goes out.
pub fn stock(outcomes: [Outcome], day: Day) -> List<Lot> {
  claim is_count_of(result, lots_left(outcomes, day))

  var lots = List<Lot>()
  for at, outcome in outcomes {
    invariant is_count_of(lots, lots_left(outcomes[..at], day))

    cases = outcome.tally_before(day).remaining
    if cases > 0 and outcome.lot.has_come_by(day) {
      lots.push(Lot { ..outcome.lot, cases, arrives: day, is_on_hand: true })
    }
  }

  lots
}

spec fn is_count_of(rows: [Lot], left: [(Lot, Int)]) -> Bool {
  rows.size == left.size and every i in 0..rows.size {
    (lot, cases) = left[i]
    rows[i].cases == cases
      and rows[i].food == lot.food
      and rows[i].use_by == lot.use_by
      and rows[i].cases_per_pallet == lot.cases_per_pallet
  }
}
