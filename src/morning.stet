// Where an area's food stands on one morning, before any truck. Its outcomes start from its count.
import ./days { Day }
import ./food { Lot }
import ./projection { Outcome }

spec fn is_here(lot: Lot, day: Day) -> Bool {
  lot.arrives < day or (lot.is_on_hand and lot.arrives == day)
}

spec fn sent_before(outcome: Outcome, day: Day) -> Int {
  outcome.shipments.sum(each => if each.delivery.day < day { each.cases } else { 0 })
}

spec fn wasted_before(outcome: Outcome, day: Day) -> Int {
  if outcome.lot.use_by < day and outcome.lot.arrives < day { outcome.wasted } else { 0 }
}

spec fn cases_left(outcome: Outcome, day: Day) -> Int {
  if not is_here(outcome.lot, day) { return 0 }
  outcome.lot.cases - sent_before(outcome, day) - wasted_before(outcome, day)
}

// What has become of the area's cases since its count.
pub data Account {
  counted: Int = 0,
  received: Int = 0,
  sent: Int = 0,
  wasted: Int = 0,
  left: Int = 0,
}

pub fn account(outcomes: [Outcome], day: Day) -> Account {
  // Every case counted, or received since the count, is sent, wasted or on hand, exactly once.
  claim result.counted + result.received == result.sent + result.wasted + result.left

  claim result.counted == outcomes.sum(each => if each.lot.is_on_hand and each.lot.arrives <= day {
    each.lot.cases
  } else {
    0
  })

  claim result.received
    == outcomes.sum(each => if not each.lot.is_on_hand and each.lot.arrives < day {
      each.lot.cases
    } else {
      0
    })

  claim result.sent == outcomes.sum(each => sent_before(each, day))
  claim result.wasted == outcomes.sum(each => wasted_before(each, day))
  claim result.left == outcomes.sum(each => cases_left(each, day))

  var total = Account {}
  for outcome in outcomes {
    lot = outcome.lot
    if not lot.has_come_by(day) { continue }
    if lot.is_on_hand { total.counted += lot.cases } else { total.received += lot.cases }
    tally = outcome.tally_before(day)
    total.sent += tally.delivered
    total.wasted += tally.wasted
    total.left += tally.remaining
  }

  total
}

// What a count on that morning should find, in the order that it goes out.
pub fn stock(outcomes: [Outcome], day: Day) -> List<Lot> {
  // It has just the cases that are left of each food, date and size of pallet.
  claim every kind: Lot {
    result.sum(lot => if is_alike(lot, kind) { lot.cases } else { 0 })
      == outcomes.sum(each => if is_alike(each.lot, kind) { cases_left(each, day) } else { 0 })
  }

  var lots = List<Lot>()
  for outcome in outcomes {
    cases = outcome.tally_before(day).remaining
    if cases > 0 and outcome.lot.has_come_by(day) {
      lots.push(Lot { ..outcome.lot, cases, arrives: day, is_on_hand: true })
    }
  }

  lots
}

spec fn is_alike(lot: Lot, other: Lot) -> Bool {
  lot.food == other.food
    and lot.use_by == other.use_by
    and lot.cases_per_pallet == other.cases_per_pallet
}
