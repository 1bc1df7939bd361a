// The screens for the receiving calendar and the replies to donors.
import extra/term_ui as ui
import extra/tui
import ./days
import ./desk { Desk }
import ./look
import ./paperwork { Arrival }
import ./words

pub fn show_calendar(desk: Desk) {
  arrivals = paperwork.calendar(desk)
  ui.panel("Receiving calendar", () => {
    if arrivals.is_empty() { ui.text("No loads are expected.") }
    ui.with_size((columns, _) => ui.scroll_list("calendar", arrivals.size, i => {
      date = arrivals[i].due
      if i == 0 or arrivals[i - 1].due != date {
        ui.label(days.full_name(date.day_number()), style: look.strong)
      }

      show_arrival(arrivals[i], columns)
    }))
  })
}

// The load's padding, the gaps after it and its warning, and the list's scroll bar.
const margins = 8

// The warning and the area go beside the load if that leaves it enough room, and otherwise below
// it. Only the area's name is ever cut short.
fn show_arrival(arrival: Arrival, columns: Size) {
  offer = arrival.offer
  load = words.load(arrival.pallets, offer.food, offer.donor)
  spaces: Text = if arrival.space.is_empty() { "" } else { ": {arrival.space} full" }
  room = columns - margins - tui.display_width("{arrival.warning}{offer.area}{spaces}")
  if room >= min(tui.display_width(load), columns / 2) {
    return ui.row(gap: 1, padding: (2, 0), () => {
      ui.text(load, width: :fill)
      ui.label(arrival.warning, style: look.bad)
      ui.label("{offer.area}{spaces}")
    })
  }

  ui.column(padding: (2, 0), children: () => {
    ui.text(load)
    ui.row(() => {
      ui.label("{arrival.warning} ", style: look.bad)
      ui.label(offer.area, align: :right, width: :fill)
      ui.label(spaces)
    })
  })
}

pub fn show_replies(desk: Desk) {
  replies = paperwork.replies(desk)
  ui.panel("Replies to donors", () => {
    if replies.is_empty() { ui.text("There are no replies yet. Take or refer an offer.") }
    ui.scroll_list("replies", replies.size, i => {
      reply = replies[i]
      ui.label("To {reply.donor}:", style: look.strong)
      ui.text(reply.body)
      ui.label("")
    })
  })
}
