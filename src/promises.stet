// The terms in which the desk claims to keep its promises. `decided` is always a list of the offers
// that have been decided, oldest first.
part of desk

// There's an entry for each decision. It has that answer, or says why the promise isn't planned.
spec fn stands_for(decided: [Entry], made: [Decision]) -> Bool {
  decided.size == made.size and every i in 0..made.size {
    decided[i].offer == made[i].offer and tells_of(decided[i].status, made[i].answer)
  }
}

spec fn tells_of(status: Status, answer: Answer) -> Bool {
  match status {
    :decided(given) => given == answer
    :no_room(pallets, _) | :area_overfull(pallets) => answer == :promised(pallets)
    :open | :blocked | :missed => false
  }
}

spec fn has_known_areas(sheets: Sheets, made: [Decision]) -> Bool {
  every decision in made {
    if decision.answer is :promised(_) {
      any area in sheets.areas { area.name == decision.offer.area }
    }
  }
}

spec fn expected_load(offered: Offer, pallets: Pallets, today: Day) -> Lot {
  Lot { ..offered.load(pallets), arrives: max(offered.arrives.day_number(), today) }
}

spec fn stock_in(sheets: Sheets, area: Area) -> [Lot] {
  sheets.stock.filter(stock => stock.area == area.name).map(stock => stock.lot)
}

// The area's stock, and then its promised loads that have room, oldest first.
spec fn food_for(sheets: Sheets, area: Area, decided: [Entry]) -> [Lot] {
  newest = decided.last() else return stock_in(sheets, area)
  older = food_for(sheets, area, decided[..decided.size - 1])
  if newest.offer.area == area.name and newest.status is :decided(:promised(pallets)) {
    return older + [expected_load(newest.offer, pallets, sheets.today)]
  }

  older
}

// If this promise is left out, that's because it would overfill its area along with just the stock
// and the older promises. So no newer one has taken its room.
spec fn is_treated_fairly(entry: Entry, older: [Entry], sheets: Sheets, area: Area) -> Bool {
  if entry.offer.area == area.name and entry.status is :no_room(pallets, overflow) {
    load = expected_load(entry.offer, pallets, sheets.today)
    return plan.would_overfill(area, sheets.today, food_for(sheets, area, older) + [load], overflow)
  }

  entry.offer.area != area.name or entry.status is not :area_overfull(_)
}

spec fn keeps_promises(area_plan: Plan, sheets: Sheets, decided: [Entry]) -> Bool {
  plan.is_in_turn(area_plan.outcomes, food_for(sheets, area_plan.area, decided))
    and every i in 0..decided.size {
      is_treated_fairly(decided[i], decided[..i], sheets, area_plan.area)
    }
}

// Nothing here reads another area's stock or promises, so one that's overfull can't affect the
// rest.
spec fn is_outlook_for(outlook: Outlook, area: Area, sheets: Sheets, decided: [Entry]) -> Bool {
  match outlook {
    :planned(area_plan) => area_plan.area == area
      and area_plan.today == sheets.today
      and keeps_promises(area_plan, sheets, decided)
    :overfull(over) => over.area == area
      and plan.would_overfill(area, sheets.today, stock_in(sheets, area), over.overflow)
      and plan.is_in_turn(over.outcomes, stock_in(sheets, area))
      and projection.is_projection(over.outcomes, area.routes)
      and every entry in decided {
        entry.offer.area != area.name or entry.status is not :decided(:promised(_)) | :no_room(_, _)
      }
  }
}

spec fn is_undecided(entry: Entry, decided: [Entry]) -> Bool {
  entry.status is :open | :blocked | :missed
    and every other in decided { other.offer != entry.offer }
}

spec fn apart_from(made: [Decision], offered: Offer) -> [Decision] {
  made.filter(decision => decision.offer != offered)
}

spec fn is_changed_in_place(
  before: [Decision],
  after: [Decision],
  offered: Offer,
  answer: Answer,
) -> Bool {
  at = before.find_where(decision => decision.offer == offered) else return true
  after.size == before.size and after[at].offer == offered and after[at].answer == answer
}

spec fn has_no_flags(area_name: Str, decided: [Entry]) -> Bool {
  every entry in decided { entry.offer.area != area_name or entry.status is :decided(_) }
}

// All that has changed is that some promises are now said to be left out of the plan.
spec fn only_flags_promises(before: [Entry], after: [Entry]) -> Bool {
  after.size == before.size and every i in 0..before.size {
    after[i].offer == before[i].offer
      and after[i].is_listed == before[i].is_listed
      and (after[i].status == before[i].status
        or (after[i].status is :no_room(pallets, _) | :area_overfull(pallets)
          and before[i].status == :decided(:promised(pallets))))
  }
}

spec fn agree_on(area: Area, before: [Entry], after: [Entry]) -> Bool {
  before.size == after.size and every i in 0..before.size {
    before[i].offer == after[i].offer
      and (before[i].offer.area != area.name or before[i].status == after[i].status)
  }
}

proof fn food_has_every_promise(sheets: Sheets, area: Area, decided: [Entry]) {
  claim every entry in decided {
    if entry.offer.area == area.name and entry.status is :decided(:promised(pallets)) {
      food_for(sheets, area, decided).has(expected_load(entry.offer, pallets, sheets.today))
    }
  }

  if decided.size > 0 {
    food_has_every_promise(sheets, area, decided[..decided.size - 1])
  }
}

// The prover can do without this, but it's the reason that one area's flags leave the others alone.
proof fn food_ignores_other_areas(sheets: Sheets, area: Area, before: [Entry], after: [Entry]) {
  require agree_on(area, before, after)
  claim food_for(sheets, area, before) == food_for(sheets, area, after)

  if before.size > 0 {
    food_ignores_other_areas(sheets, area, before[..before.size - 1], after[..after.size - 1])
  }
}

proof fn outlook_ignores_other_areas(
  outlook: Outlook,
  area: Area,
  sheets: Sheets,
  before: [Entry],
  after: [Entry],
) {
  require agree_on(area, before, after), is_outlook_for(outlook, area, sheets, before)
  claim is_outlook_for(outlook, area, sheets, after)

  if outlook is :planned(_) {
    // Each promise is judged against the older food in its own area, which hasn't changed.
    prove every i in 0..after.size { is_treated_fairly(after[i], after[..i], sheets, area) } by {
      food_ignores_other_areas(sheets, area, before[..i], after[..i])
    }
  }
}
