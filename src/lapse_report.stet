// Tells her which promises, moves and receipts decisions.json has lost.
import ./days { Day }
import ./decisions { Decision }
import ./desk { Lapse }
import ./folder
import ./sheets { Sheets }
import ./words

// A long list is cut short, so the counts come first, and loads that are in stock.csv come last.
pub fn describe(lapses: [Lapse], current: Sheets) -> Text {
  var counts = ""
  gone = lapses.count(lapse => lapse.is_gone)
  changed = lapses.size - gone
  if gone > 0 {
    counts += "{gone.with_noun("promise has", "promises have")} gone from {folder.decisions_file}. "
  }

  if changed > 0 {
    counts += "{changed.with_noun("load has", "loads have")} changed in {folder.decisions_file}. "
  }

  loads = lapses
    .sorted_by(
      lapse => lapse.is_gone and lapse.had.answer.is_in_stock(lapse.had.offer.area, current)
    )
    .map(lapse => name(lapse, current.today))
  "{counts}Unless someone meant that, restore the file or decide again: {loads.join(", ")}."
}

fn name(lapse: Lapse, today: Day) -> Text {
  Decision { offer: offered, answer, moved_to } = lapse.had
  load =
    words.load(answer.pallets() else panic("only a load can lapse"), offered.food, offered.donor)
  if lapse.is_gone { return load }
  was = match answer {
    :received_dated(_, receipt) => "had come on {days.short_name(receipt.day.day_number(), today)}, {words.cases(receipt.cases)}, use by {days.short_name(receipt.use_by.day_number(), today)}"
    :received_undated(_) => "had been received"
    else => "was due {days.short_name(offered.due(moved_to).day_number(), today)}"
  }

  "{load} ({was})"
}
