// The day-by-day projection of one load, beside the other food in its area.
import extra/term_ui as ui
import extra/tui { Run }
import ./days { Day }
import ./look
import ./plan { Loss }
import ./projection { Outcome }
import ./space

// The load is at `position` among the outcomes.
pub data DayTable { today: Day, capacity: Int, outcomes: [Outcome], position: Size, losses: [Loss] }

const titles = ["Sent", "Remain", "Wasted", "Sent", "Wasted", "Extra"]
const min_number_width = 7
const gauge_width = 8

pub fn DayTable.show(self) {
  all_cases = @outcomes.sum(outcome => outcome.lot.cases)
  number_width = max(min_number_width, all_cases.with_commas().size + 1)
  hint = if ui.has_focus("days") { "↑↓ scroll" } else { "Tab scrolls" }
  ui.row(() => {
    ui.label(hint, style: look.quiet, width: :fixed(look.day_width))
    for title in ["── Offer's cases ──", "─── Other cases ───"] {
      ui.label(title, style: look.quiet, align: :right, width: :fixed(3 * number_width))
    }
  })

  ui.row(() => {
    ui.label("Day", style: look.strong, width: :fixed(look.day_width))
    for title in titles {
      ui.label(title, style: look.strong, align: :right, width: :fixed(number_width))
    }

    ui.label("  Pallet spaces", style: look.strong)
  })

  // All of the area's food may have gone since its count.
  last_day = max(@outcomes.map(outcome => outcome.last_day()).max() else @today, @today)
  ui.scroll_list("days", last_day - @today + 1, row => @show_day(@today + row, number_width))
}

fn DayTable.show_day(self, day: Day, number_width: Size) {
  load = @outcomes[@position]
  cells = [
    (load.sent_on(day), look.good),
    (if day < load.lot.arrives { 0 } else { load.tally(day).remaining }, look.plain),
    (load.wasted_on(day), look.bad),
    (@outcomes.sum(outcome => outcome.sent_on(day)) - load.sent_on(day), look.plain),
    (@outcomes.sum(outcome => outcome.wasted_on(day)) - load.wasted_on(day), look.caution),
    (@losses.sum(loss => if loss.lot.discard_day() == day { loss.cases } else { 0 }), look.bad),
  ]
  ui.row(() => {
    ui.label(days.short_name(day, @today), width: :fixed(look.day_width))
    for (count, style) in cells { look.number(count, style, :fixed(number_width)) }
    gauge(space.pallets_on(@outcomes, day), @capacity)
  })
}

fn gauge(used: Int, capacity: Int) {
  is_over = used > capacity
  filled = if is_over {
    gauge_width
  } else if used == 0 {
    0
  } else {
    max(used * gauge_width / capacity, 1)
  }

  count = "{used}".pad_start("{capacity}".size)
  style = if is_over { look.bad } else { look.plain }
  ui.styled_text(
    runs: [
      Run { text: "  {count}/{capacity} {"█".repeat(filled)}", style },
      Run { text: "░".repeat(gauge_width - filled), style: look.quiet },
      Run { text: if is_over { " over" } else { "" }, style },
    ],
    wraps: false,
  )
}
