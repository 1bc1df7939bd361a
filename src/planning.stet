// Plans each storage area, and flags the promises that have to be left out.
part of desk

fn plan_areas(sheets: Sheets, edit decided: List<Entry>) -> List<Outlook> {
  // Reading storage.csv refuses a name that's listed twice.
  require every j in 0..sheets.areas.size {
    every i in 0..j { sheets.areas[i].name != sheets.areas[j].name }
  }

  proved require every entry in decided { entry.status is :decided(_) }
  claim only_flags_promises(old decided, decided)
  claim result.size == sheets.areas.size
    and every i in 0..result.size { is_outlook_for(result[i], sheets.areas[i], sheets, decided) }

  var outlooks = List<Outlook>()
  for at, area in sheets.areas {
    invariant outlooks.size == at and only_flags_promises(old decided, decided)
    invariant every i in 0..at {
      is_outlook_for(outlooks[i], sheets.areas[i], sheets, decided)
    }

    invariant every i in at..sheets.areas.size { has_no_flags(sheets.areas[i].name, decided) }

    spec before = decided
    outlook = plan_area(sheets, area, edit decided)
    prove every i in 0..at {
      is_outlook_for(outlooks[i], sheets.areas[i], sheets, decided)
    } by {
      outlook_ignores_other_areas(outlooks[i], sheets.areas[i], sheets, before, decided)
    }

    outlooks.push(outlook)
  }

  outlooks
}

// Usually the area's stock and loads all fit, and one projection is enough. If they don't, the
// overflow doesn't say what to leave out, and finding that takes a projection for each promise.
fn plan_area(sheets: Sheets, area: Area, edit decided: List<Entry>) -> Outlook {
  proved require has_no_flags(area.name, decided)
  claim only_flags_promises(old decided, decided)
  claim every i in 0..decided.size {
    decided[i].offer.area == area.name or decided[i] == (old decided)[i]
  }

  claim is_outlook_for(result, area, sheets, decided)

  stock = sheets.stock.filter(each => each.area == area.name).map(each => each.lot)
  whole = Plan.new(area, sheets.today, with_loads(stock, sheets, area, decided)) catch Overflow(_) {
    return plan_what_fits(stock, sheets, area, edit decided)
  }

  :planned(whole)
}

// `lots` starts as the area's stock. Food that has come keeps its room, and then older promises
// come first.
fn plan_what_fits(
  take lots: List<Lot>,
  sheets: Sheets,
  area: Area,
  edit decided: List<Entry>,
) -> Outlook {
  proved require lots == stock_in(sheets, area) and has_no_flags(area.name, decided)
  claim only_flags_promises(old decided, decided)
  claim every i in 0..decided.size {
    decided[i].offer.area == area.name or decided[i] == (old decided)[i]
  }

  claim is_outlook_for(result, area, sheets, decided)

  outcomes = plan.project_in_turn(lots + received_loads(decided, area, sheets.today), area.routes)
  if space.first_overflow(outcomes, area.pallets, sheets.today) is some(overflow) {
    flag_as_overfull(area, edit decided)
    return :overfull(Overfull { area, overflow, outcomes })
  }

  var fitting = Plan.of(area, sheets.today, outcomes)
  for at in 0..decided.size {
    invariant only_flags_promises(old decided, decided)
    invariant every i in 0..decided.size {
      (i < at and decided[i].offer.area == area.name) or decided[i] == (old decided)[i]
    }

    invariant lots == food_for(sheets, area, decided[..at])
    invariant fitting.area == area and fitting.today == sheets.today
    invariant plan.is_in_turn(
      fitting.outcomes,
      lots + received_in(decided[at..], area, sheets.today),
    )
    invariant every i in 0..at { is_treated_fairly(decided, i, sheets, area) }

    load = decided[at].planned_load(area, sheets.today) else continue
    if decided[at].status is :decided(:promised(pallets)) {
      newer = received_loads(decided[at + 1..], area, sheets.today)
      fitting = Plan.new(area, sheets.today, copy lots + [load] + newer) catch overflow {
        spec unflagged = decided
        decided[at].status = :no_room(pallets, overflow)
        proof flag_is_fair(unflagged, decided, at, sheets, area)
        continue
      }
    }

    lots.push(load)
  }

  :planned(fitting)
}

fn flag_as_overfull(area: Area, edit decided: List<Entry>) {
  for edit entry in decided {
    if entry.offer.area == area.name and entry.status is :decided(:promised(pallets)) {
      entry.status = :area_overfull(pallets)
    }
  }
}

fn with_loads(take lots: List<Lot>, sheets: Sheets, area: Area, decided: [Entry]) -> List<Lot> {
  proved require lots == stock_in(sheets, area)
  claim result == food_for(sheets, area, decided)

  for at, entry in decided {
    // Each decision adds just the load that the spec gives it, on its latest day.
    invariant lots == food_for(sheets, area, decided[..at])

    if entry.planned_load(area, sheets.today) is some(load) { lots.push(load) }
  }

  lots
}

fn received_loads(decided: [Entry], area: Area, today: Day) -> List<Lot> {
  claim result == received_in(decided, area, today)

  decided.filter_map(entry => entry.received_load(area, today))
}
