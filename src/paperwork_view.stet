// The screens for the receiving calendar and the replies to donors.
import extra/term_ui as ui
import ./days
import ./desk { Desk }
import ./look
import ./paperwork { Arrival }

pub fn show_calendar(desk: Desk) {
  arrivals = paperwork.calendar(desk)
  ui.panel("Receiving calendar", () => {
    if arrivals.is_empty() { ui.text("No loads are expected.") }
    ui.scroll_list("calendar", arrivals.size, i => {
      date = arrivals[i].due
      if i == 0 or arrivals[i - 1].due != date {
        ui.label(days.full_name(date.day_number()), style: look.strong)
      }

      show_arrival(arrivals[i])
    })
  })
}

fn show_arrival(arrival: Arrival) {
  offer = arrival.offer
  ui.row(gap: 1, padding: (2, 0), () => {
    ui.text(look.load(arrival.pallets, offer.food, offer.donor), width: :fill)
    ui.label(arrival.warning, style: look.bad)
    ui.label(
      if arrival.space.is_empty() { offer.area } else { "{offer.area}: {arrival.space} full" }
    )
  })
}

pub fn show_replies(desk: Desk) {
  replies = paperwork.replies(desk)
  ui.panel("Replies to donors", () => {
    if replies.is_empty() { ui.text("There are no replies yet. Take or refer an offer.") }
    ui.scroll_list("replies", replies.size, i => {
      reply = replies[i]
      ui.label("To {reply.donor}:", style: look.strong)
      ui.text(reply.body)
      ui.label("")
    })
  })
}
