// How full a storage area gets. Each day is counted at its worst: after its loads have arrived, and
// before any food has gone out.
import ./days { Day }
import ./projection { Outcome }

spec fn cases_stored(outcome: Outcome, day: Int) -> Int {
  lot = outcome.lot
  if day < lot.arrives or day > max(lot.use_by, lot.arrives) { return 0 }
  lot.cases - outcome.shipments.sum(each => if each.delivery.day < day { each.cases } else { 0 })
}

spec fn pallets_stored(outcome: Outcome, day: Int) -> Int {
  cases_stored(outcome, day).ceil_div(outcome.lot.cases_per_pallet)
}

pub spec fn space_needed(outcomes: [Outcome], day: Int) -> Int {
  outcomes.sum(outcome => pallets_stored(outcome, day))
}

// Past days aren't checked, since nothing can be done about them.
pub spec fn always_fits(outcomes: [Outcome], capacity: Int, today: Day) -> Bool {
  every day: Day { day < today or space_needed(outcomes, day) <= capacity }
}

// Lots don't share pallets, so one that's partly empty takes a whole space.
fn pallets_of(outcome: Outcome, day: Day) -> Int {
  claim result == pallets_stored(outcome, day)

  lot = outcome.lot
  if not lot.arrives <= day <= lot.discard_day() { return 0 }
  sent = outcome.shipments.sum(each => if each.delivery.day < day { each.cases } else { 0 })
  (lot.cases - sent).ceil_div(lot.cases_per_pallet)
}

pub fn pallets_on(outcomes: [Outcome], day: Day) -> Int {
  claim result == space_needed(outcomes, day)

  outcomes.sum(outcome => pallets_of(outcome, day))
}

pub data Overflow { day: Day, pallets: Int }

pub spec fn overfills(outcomes: [Outcome], capacity: Int, today: Day, over: Overflow) -> Bool {
  over.day >= today and over.pallets == space_needed(outcomes, over.day) and over.pallets > capacity
}

// An area only gets fuller when something arrives, so after today, those are the only days to look
// at.
pub fn first_overflow(outcomes: [Outcome], capacity: Size, today: Day) -> Overflow? {
  claim if result is none { always_fits(outcomes, capacity, today) }
  claim if result is some(over) { overfills(outcomes, capacity, today, over) }

  arrival_days = Set.of(outcomes.map(outcome => max(outcome.lot.arrives, today))).keys().sorted()
  for day in arrival_days {
    pallets = pallets_on(outcomes, day)
    if pallets > capacity { return Overflow { day, pallets } }
  }

  prove every day: Day { day < today or space_needed(outcomes, day) <= capacity } by {
    fits_between_arrivals(outcomes, capacity, today, day)
  }

  none
}

// On a day with no arrival, no lot has more pallets than the day before. Going back a day at a time
// ends at an arrival, an empty area or today.
proof fn fits_between_arrivals(outcomes: [Outcome], capacity: Size, today: Day, day: Int) {
  require every outcome in outcomes {
    space_needed(outcomes, max(outcome.lot.arrives, today)) <= capacity
  }

  claim day < today or space_needed(outcomes, day) <= capacity
  decreases max(day - today, 0)

  if every outcome in outcomes { day < outcome.lot.arrives } {
    sum_same(outcomes, outcome => pallets_stored(outcome, day), _ => 0)
  } else if day > today and every outcome in outcomes { day != outcome.lot.arrives } {
    fits_between_arrivals(outcomes, capacity, today, day - 1)
  }
}
