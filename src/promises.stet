// The terms in which the desk claims to keep its promises. `decided` is always a list of the offers
// that have been decided, oldest first.
part of desk

// There's an entry for each decision. It has that answer, or says why the promise isn't planned.
spec fn stands_for(decided: [Entry], made: [Decision]) -> Bool {
  decided.size == made.size and every i in 0..made.size {
    decided[i].offer == made[i].offer
      and decided[i].moved_to == made[i].moved_to
      and tells_of(decided[i].status, made[i].answer)
  }
}

spec fn tells_of(status: Status, answer: Answer) -> Bool {
  match status {
    :decided(given) => given == answer
    :no_room(pallets, _) | :area_overfull(pallets) => answer == :promised(pallets)
    :open | :blocked | :missed => false
  }
}

spec fn has_known_areas(sheets: Sheets, made: [Decision]) -> Bool {
  every decision in made {
    if needs_its_area(decision.answer, sheets) {
      any area in sheets.areas { area.name == decision.offer.area }
    }
  }
}

spec fn needs_its_area(answer: Answer, sheets: Sheets) -> Bool {
  match answer {
    :promised(_) => true
    :received_dated(_, receipt) => any area in sheets.areas {
      not is_taken_in(receipt, area, sheets.today)
    }
    :received_undated(_) | :referred(_) => false
  }
}

// A count takes in every load that came before its day. An undated area is counted this morning.
spec fn is_taken_in(receipt: Receipt, area: Area, today: Day) -> Bool {
  receipt.day.day_number() < (area.counted else today)
}

// The loads that have been received in the area since its count, oldest decision first.
spec fn received_in(decided: [Entry], area: Area, today: Day) -> [Lot] {
  decided.filter_map(entry => added_load(entry, area, today))
}

spec fn added_load(entry: Entry, area: Area, today: Day) -> Lot? {
  :decided(:received_dated(_, receipt)) = entry.status else return none
  if entry.offer.area != area.name or is_taken_in(receipt, area, today) { return none }
  receipt.load(entry.offer)
}

// Nothing but its day depends on a move.
spec fn expected_load(offered: Offer, moved_to: Date?, pallets: Pallets, today: Day) -> Lot {
  Lot { ..offered.load(pallets), arrives: max((moved_to else offered.arrives).day_number(), today) }
}

spec fn stock_in(sheets: Sheets, area: Area) -> [Lot] {
  sheets.stock.filter(stock => stock.area == area.name).map(stock => stock.lot)
}

// The area's stock, and then its loads, oldest decision first. Those are the promised ones that
// have room, and the ones received since the count.
spec fn food_for(sheets: Sheets, area: Area, decided: [Entry]) -> [Lot] {
  newest = decided.last() else return stock_in(sheets, area)
  older = food_for(sheets, area, decided[..decided.size - 1])
  if newest.offer.area == area.name and newest.status is :decided(:promised(pallets)) {
    return older + [expected_load(newest.offer, newest.moved_to, pallets, sheets.today)]
  }

  if added_load(newest, area, sheets.today) is some(load) { older + [load] } else { older }
}

spec fn food_that_has_come(sheets: Sheets, area: Area, decided: [Entry]) -> [Lot] {
  stock_in(sheets, area) + received_in(decided, area, sheets.today)
}

// If this promise is left out, that's because it would overfill its area along with just the food
// that has come and the older promises. So no newer promise has taken its room.
spec fn is_treated_fairly(decided: [Entry], at: Int, sheets: Sheets, area: Area) -> Bool {
  entry = decided.get(at) else return true
  if entry.offer.area == area.name and entry.status is :no_room(pallets, overflow) {
    load = expected_load(entry.offer, entry.moved_to, pallets, sheets.today)
    (older, newer) =
      (food_for(sheets, area, decided[..at]), received_in(decided[at + 1..], area, sheets.today))
    return plan.would_overfill(area, sheets.today, older + [load] + newer, overflow)
  }

  entry.offer.area != area.name or entry.status is not :area_overfull(_)
}

spec fn keeps_promises(area_plan: Plan, sheets: Sheets, decided: [Entry]) -> Bool {
  plan.is_in_turn(area_plan.outcomes, food_for(sheets, area_plan.area, decided))
    and every i in 0..decided.size { is_treated_fairly(decided, i, sheets, area_plan.area) }
}

// Nothing here reads another area's stock or promises, so one that's overfull can't affect the
// rest.
spec fn is_outlook_for(outlook: Outlook, area: Area, sheets: Sheets, decided: [Entry]) -> Bool {
  match outlook {
    :planned(area_plan) => area_plan.area == area
      and area_plan.today == sheets.today
      and keeps_promises(area_plan, sheets, decided)
    :overfull(over) => over.area == area
      and plan.would_overfill(
        area,
        sheets.today,
        food_that_has_come(sheets, area, decided),
        over.overflow,
      )
      and plan.is_in_turn(over.outcomes, food_that_has_come(sheets, area, decided))
      and projection.is_projection(over.outcomes, area.routes)
      and every entry in decided {
        entry.offer.area != area.name or entry.status is not :decided(:promised(_)) | :no_room(_, _)
      }
  }
}

spec fn is_undecided(entry: Entry, decided: [Entry]) -> Bool {
  entry.status is :open | :blocked | :missed
    and entry.moved_to is none
    and every other in decided { other.offer != entry.offer }
}

spec fn apart_from(made: [Decision], offered: Offer) -> [Decision] {
  made.filter(decision => decision.offer != offered)
}

spec fn is_changed_in_place(before: [Decision], after: [Decision], changed: Decision) -> Bool {
  at = before.find_where(decision => decision.offer == changed.offer) else return true
  after.size == before.size and after[at] == changed
}

spec fn answered(entry: Entry, answer: Answer) -> Decision {
  Decision { offer: entry.offer, answer, moved_to: entry.moved_to }
}

pub spec fn promises_for(offered: Offer, entries: [Entry]) -> Int {
  entries.count(entry => entry.offer == offered and entry.promised_pallets() is not none)
}

pub spec fn promises_made(offered: Offer, made: [Decision]) -> Int {
  made.count(decision => decision.offer == offered and decision.answer is :promised(_))
}

spec fn has_no_flags(area_name: Str, decided: [Entry]) -> Bool {
  every entry in decided { entry.offer.area != area_name or entry.status is :decided(_) }
}

// All that has changed is that some promises are now said to be left out of the plan.
spec fn only_flags_promises(before: [Entry], after: [Entry]) -> Bool {
  after.size == before.size and every i in 0..before.size {
    after[i].offer == before[i].offer
      and after[i].is_listed == before[i].is_listed
      and after[i].moved_to == before[i].moved_to
      and (after[i].status == before[i].status
        or (after[i].status is :no_room(pallets, _) | :area_overfull(pallets)
          and before[i].status == :decided(:promised(pallets))))
  }
}

spec fn agree_on(area: Area, before: [Entry], after: [Entry]) -> Bool {
  before.size == after.size and every i in 0..before.size {
    before[i].offer == after[i].offer
      and before[i].moved_to == after[i].moved_to
      and (before[i].offer.area != area.name or before[i].status == after[i].status)
  }
}

proof fn has_each_promise_once(offered: Offer, decided: [Entry], made: [Decision]) {
  require stands_for(decided, made)
  claim promises_for(offered, decided) == promises_made(offered, made)

  if made.size > 0 {
    has_each_promise_once(offered, decided[..decided.size - 1], made[..made.size - 1])
  }
}

proof fn food_has_every_promise(sheets: Sheets, area: Area, decided: [Entry]) {
  claim every entry in decided {
    if entry.offer.area == area.name and entry.status is :decided(:promised(pallets)) {
      food_for(sheets, area, decided)
        .has(expected_load(entry.offer, entry.moved_to, pallets, sheets.today))
    }
  }

  if decided.size > 0 {
    food_has_every_promise(sheets, area, decided[..decided.size - 1])
  }
}

// No promise has come by this morning, whatever its date.
proof fn promises_are_not_here(sheets: Sheets, area: Area, decided: [Entry], lot: Lot) {
  require lot.is_on_hand or lot.arrives < sheets.today
  claim food_for(sheets, area, decided).count_of(lot)
    == food_that_has_come(sheets, area, decided).count_of(lot)

  if decided.size > 0 {
    promises_are_not_here(sheets, area, decided[..decided.size - 1], lot)
  }
}

proof fn has_each_lot_once(
  outlook: Outlook,
  area: Area,
  sheets: Sheets,
  decided: [Entry],
  lot: Lot,
) {
  require is_outlook_for(outlook, area, sheets, decided)

  spec lots = match outlook {
    :planned(area_plan) => area_plan.outcomes.map(outcome => outcome.lot)
    :overfull(over) => over.outcomes.map(outcome => outcome.lot)
  }

  claim if lot.is_on_hand or lot.arrives < sheets.today {
    lots.count_of(lot) == food_that_has_come(sheets, area, decided).count_of(lot)
  }

  if lot.is_on_hand or lot.arrives < sheets.today {
    promises_are_not_here(sheets, area, decided, lot)
  }
}

// The prover can do without this, but it's the reason that one area's flags leave the others alone.
proof fn food_ignores_other_areas(sheets: Sheets, area: Area, before: [Entry], after: [Entry]) {
  require agree_on(area, before, after)
  claim food_for(sheets, area, before) == food_for(sheets, area, after)

  if before.size > 0 {
    food_ignores_other_areas(sheets, area, before[..before.size - 1], after[..after.size - 1])
  }
}

proof fn same_receipts(area: Area, today: Day, before: [Entry], after: [Entry]) {
  require before.size == after.size
  require every i in 0..before.size {
    added_load(before[i], area, today) == added_load(after[i], area, today)
  }

  claim received_in(before, area, today) == received_in(after, area, today)

  if before.size > 0 {
    same_receipts(area, today, before[..before.size - 1], after[..after.size - 1])
  }
}

// Flagging a promise changes no received load, so the older promises are judged as they were.
proof fn flag_is_fair(before: [Entry], after: [Entry], at: Size, sheets: Sheets, area: Area) {
  require at < before.size, before.size == after.size
  require every i in 0..before.size { i == at or before[i] == after[i] }
  require before[at].status is :decided(:promised(_)), after[at].status is :no_room(_, _)
  require every i in 0..at { is_treated_fairly(before, i, sheets, area) }
  claim every i in 0..at { is_treated_fairly(after, i, sheets, area) } by {
    same_receipts(area, sheets.today, before[i + 1..], after[i + 1..])
  }
}

proof fn outlook_ignores_other_areas(
  outlook: Outlook,
  area: Area,
  sheets: Sheets,
  before: [Entry],
  after: [Entry],
) {
  require agree_on(area, before, after), is_outlook_for(outlook, area, sheets, before)
  claim is_outlook_for(outlook, area, sheets, after)

  if outlook is :planned(_) {
    // Each promise is judged against food in its own area, which hasn't changed.
    prove every i in 0..after.size { is_treated_fairly(after, i, sheets, area) } by {
      food_ignores_other_areas(sheets, area, before[..i], after[..i])
      same_receipts(area, sheets.today, before[i + 1..], after[i + 1..])
    }
  }
}
