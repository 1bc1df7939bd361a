// Makes an entry for each decision, and then the queue, which also has the undecided offers.
part of desk

fn decided_entries(sheets: Sheets, made: [Decision]) -> List<Entry> {
  claim succeeds == has_known_areas(sheets, made)
  claim if succeeds {
    stands_for(result, made) and every entry in result {
      entry.status is :decided(_) and entry.is_listed == sheets.offers.has(entry.offer)
    }
  }

  var entries = List<Entry>()
  for Decision { offer: offered, answer, moved_to } in made {
    if answer is :promised(_) and not sheets.has_area(offered.area) {
      fail Problem {
        message: "storage.csv must list {offered.area}, where {offered.food} from {offered.donor} is promised a place",
      }
    }

    if answer is :received_dated(_, receipt)
        and not sheets.has_area(offered.area)
        and sheets.awaits_count(offered.area, receipt.day) {
      fail Problem {
        message: "storage.csv must list {offered.area}, where {offered.food} from {offered.donor} was received on {receipt.day}, until every area has been counted since",
      }
    }

    entries.push(Entry {
      offer: offered,
      status: :decided(answer),
      is_listed: sheets.offers.has(offered),
      moved_to,
    })
  }

  entries
}

fn make_queue(sheets: Sheets, decided: [Entry], outlooks: [Outlook]) -> List<Entry> {
  proved require every entry in decided { entry.is_listed == sheets.offers.has(entry.offer) }
  claim every entry in decided {
    if entry.status is :decided(:promised(_)) | :no_room(_, _) | :area_overfull(_) {
      result.has(entry)
    }
  }

  claim every entry in decided {
    if entry.awaits_count(sheets) { result.has(entry) }
  }

  claim every offered: Offer {
    promises_for(offered, result) == promises_for(offered, decided)
  }

  claim every entry in result { decided.has(entry) or is_undecided(entry, decided) }
  claim every entry in result {
    if entry.status is :open {
      decided.has(entry) or not decided.any(other => other.is_left_out_of(entry.offer.area))
    }
  }

  claim every offered in sheets.offers {
    any entry in result { entry.offer == offered }
  }

  var queue = decided.filter(
    entry => entry.is_listed or entry.promised_pallets() is not none or entry.awaits_count(sheets)
  )
  for offered in sheets.offers {
    if decided.any(entry => entry.offer == offered) { continue }
    status: Status = if offered.arrives.day_number() < sheets.today {
      :missed
    } else if overfull_area_for(offered, outlooks) is not none
        or decided.any(entry => entry.is_left_out_of(offered.area)) {
      :blocked
    } else {
      :open
    }

    queue.push(Entry { offer: offered, status, is_listed: true })
  }

  // The order doesn't depend on the status, so an offer keeps its place when it's decided.
  queue.sort_by(entry => (entry.due(), sheets.offers.find(entry.offer) else -1))
  queue
}

// The unlisted promises that this offer may be a correction of. Their areas may have changed too.
pub fn Desk.lookalikes(self, offered: Offer) -> List<Entry> {
  @queue.filter(
    entry => not entry.is_listed
      and entry.promised_pallets() is not none
      and (sheets.is_same_name(entry.offer.donor, offered.donor)
        or sheets.is_same_name(entry.offer.food, offered.food))
  )
}
