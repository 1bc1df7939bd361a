// Where an area's food stands on one morning, before any truck. Its outcomes start from its count.
import ./days { Day }
import ./food { Lot }
import ./projection { Outcome }

// What has become of the area's cases since its count.
pub data Account {
  counted: Int = 0,
  received: Int = 0,
  sent: Int = 0,
  wasted: Int = 0,
  left: Int = 0,
}

pub fn account(outcomes: [Outcome], day: Day) -> Account {
  // Every case counted, or received since the count, is sent, wasted or on hand, exactly once.
  claim result.counted + result.received == result.sent + result.wasted + result.left

  var total = Account {}
  for outcome in outcomes {
    lot = outcome.lot
    if not lot.has_come_by(day) { continue }
    if lot.is_on_hand { total.counted += lot.cases } else { total.received += lot.cases }
    tally = outcome.tally_before(day)
    total.sent += tally.delivered
    total.wasted += tally.wasted
    total.left += tally.remaining
  }

  total
}

// What a count on that morning should find, in the order that it goes out.
pub fn stock(outcomes: [Outcome], day: Day) -> List<Lot> {
  claim result.sum(lot => lot.cases) == account(outcomes, day).left

  outcomes.filter_map(outcome => {
    cases = outcome.tally_before(day).remaining
    if cases == 0 or not outcome.lot.has_come_by(day) { return none }
    some(Lot { ..outcome.lot, cases, arrives: day, is_on_hand: true })
  })
}
