// The receiving calendar, the replies to donors and the estimate of the stock.
import csv
import time { Date }
import ./days
import ./desk { Desk, promises_for, promises_made }
import ./entry { Entry }
import ./food { Pallets }
import ./morning
import ./offer { Offer }
import ./space
import ./words

// A truck to expect. `space` is how full its area will be that day, as in "18 of 24".
pub data Arrival { offer: Offer, due: Date, pallets: Pallets, space: Text, warning: Text }

// Every load that's promised and not yet received, in order of arrival.
pub fn calendar(desk: Desk) -> List<Arrival> {
  // No promised truck comes as a surprise, and nobody waits for one that wasn't promised.
  claim every decision in desk.decisions {
    if decision.answer is :promised(pallets) {
      any truck in result {
        truck.offer == decision.offer and truck.pallets == pallets and truck.due == decision.due()
      }
    }
  }

  claim every truck in result {
    any decision in desk.decisions {
      decision.offer == truck.offer
        and decision.answer == :promised(truck.pallets)
        and decision.due() == truck.due
    }
  }

  // However often a load has been moved, its truck is expected once.
  claim every offered: Offer {
    result.count(truck => truck.offer == offered) == promises_made(offered, desk.decisions)
  }

  // One that's left out of the plan has a warning.
  claim every entry in desk.queue {
    if entry.status is :no_room(_, _) {
      any truck in result { truck.offer == entry.offer and truck.warning == "NO ROOM" }
    }
  }

  claim every entry in desk.queue {
    if entry.status is :area_overfull(_) {
      any truck in result {
        truck.offer == entry.offer and truck.warning == "area overfull"
      }
    }
  }

  var trucks = List<Arrival>()
  for at, entry in desk.queue {
    invariant every done in desk.queue[..at] {
      if done.promised_pallets() is some(promised) {
        any truck in trucks {
          truck.offer == done.offer and truck.pallets == promised and truck.due == done.due()
        }
      }
    }

    invariant every offered: Offer {
      trucks.count(truck => truck.offer == offered) == promises_for(offered, desk.queue[..at])
    }

    pallets = entry.promised_pallets() else continue
    trucks.push(Arrival {
      offer: entry.offer,
      due: entry.due(),
      pallets,
      space: if entry.status is :decided(_) { space_on_arrival(desk, entry) } else { "" },
      warning: warning_for(entry, desk.sheets.today),
    })
  }

  trucks
}

fn space_on_arrival(desk: Desk, entry: Entry) -> Text {
  plan = desk.plan_for(entry.offer)
  day = entry.expected_day(desk.sheets.today)
  "{space.pallets_on(plan.outcomes, day)} of {plan.area.pallets}"
}

// At the dock it matters more that a truck is late than that its row has gone, so "overdue" comes
// before "unlisted". The queue's status_cell is meant to have them the other way round.
fn warning_for(entry: Entry, today: days.Day) -> Str {
  if entry.status is :area_overfull(_) { return "area overfull" }
  if entry.status is :no_room(_, _) { return "NO ROOM" }
  if entry.is_overdue(today) { return "overdue" }
  if entry.is_listed { "" } else { "unlisted" }
}

pub fn calendar_csv(desk: Desk) -> Text {
  var writer = csv.Writer.for_people(',')
  writer.write_row([
    "arrives", "donor", "food", "area", "pallets", "cases", "use_by", "spaces_used", "warning",
  ])
  for Arrival { offer: offered, due, pallets, space: used, warning } in calendar(desk) {
    cases = offered.load(pallets).cases
    writer.write_row([
      "{due}",
      offered.donor,
      offered.food,
      offered.area,
      "{pallets}",
      "{cases}",
      "{offered.use_by}",
      used,
      warning,
    ])
  }

  for_excel(writer.take_text())
}

// Excel needs the byte-order mark to read accents.
fn for_excel(sheet: Str) -> Text { "\u{feff}{sheet}" }

// This morning's stock, for her to correct and save as stock.csv.
pub fn estimate_csv(desk: Desk) -> Text {
  var writer = csv.Writer.for_people(',', [:words, :words])
  writer.write_row(["food", "area", "cases", "cases_per_pallet", "use_by"])
  for at, area in desk.sheets.areas {
    for lot in morning.stock(desk.outcomes_at(at), desk.sheets.today) {
      use_by = Date.from_day_number(lot.use_by)
      writer.write_row([lot.food, area.name, "{lot.cases}", "{lot.cases_per_pallet}", "{use_by}"])
    }
  }

  for_excel(writer.take_text())
}

pub data Reply { donor: Text, body: Text }

// A promise that's left out of the plan gets no reply, since that would invite a truck that can't
// unload.
pub fn replies(desk: Desk) -> List<Reply> {
  desk.queue.filter_map(entry => {
    offered = entry.offer
    answer = match entry.status {
      :decided(:promised(pallets)) => acceptance(offered, pallets, entry.due()) + replacement(entry)
      :decided(:referred(to)) => referral(to)
      else => return none
    }

    thanks = "Thank you for offering {words.pallets(offered.pallets)} of {offered.food}."
    some(Reply { donor: offered.donor, body: "{thanks} {answer}" })
  })
}

fn acceptance(offered: Offer, pallets: Pallets, due: Date) -> Text {
  cases = words.cases(offered.load(pallets).cases)
  day = days.full_name(due.day_number())
  if pallets == offered.pallets { return "We can take all of it ({cases}) on {day}." }
  "We can take {pallets} of them ({cases}) on {day}. Please offer the other {offered.pallets - pallets} elsewhere."
}

fn replacement(entry: Entry) -> Text {
  if entry.moved_to is none { return "" }
  " This replaces {days.full_name(entry.offer.arrives.day_number())}."
}

fn referral(partner: Str) -> Text {
  "We're sorry that we can't take this load. Please try {if partner.is_empty() { "another food bank" } else { partner }}."
}

pub fn replies_text(desk: Desk) -> Text {
  replies(desk).map(reply => "To {reply.donor}:\n{reply.body}\n").join("\n")
}
