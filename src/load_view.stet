// What both an offer's panel and its questions say about a load.
import extra/term_ui as ui
import ./app { App }
import ./entry { Entry }
import ./look
import ./projection { Outcome }
import ./words

pub fn show_waste(load: Outcome) {
  end = load.tally(load.last_day())
  style = if end.wasted > 0 { look.bad } else { look.plain }
  ui.text(
    "Of its {words.cases(load.lot.cases)}: {end.delivered.with_commas()} delivered in time, {end.wasted.with_commas()} wasted.",
    style: style,
  )
}

pub fn warn_of_count(state: App, entry: Entry) {
  counted = entry.possible_count(state.desk.sheets) else return
  ui.text(
    "It may already be in the count of {state.day_name(counted)}. Mark it with the day that it really came, or it could be counted twice.",
    style: look.caution,
  )
}
