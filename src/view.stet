// The frame around every screen, and the keys that work everywhere.
import extra/term_ui as ui
import ./app { App, Screen }
import ./days
import ./dialogs
import ./look
import ./offers_view
import ./paperwork_view
import ./plan_view

pub fn show(edit state: App) {
  // A notice lasts until the next key.
  ui.intercept_keys(_ => {
    state.notice = none
    false
  })

  show_header(edit state)

  // Each of these starts with a count, since a long list is cut short to leave room for the rest.
  look.warning(overfull_areas(state), look.bad, max_rows: 6)
  look.warning(unplanned_loads(state), look.bad, max_rows: 3)
  look.warning(old_counts(state), look.caution, max_rows: 2)
  match state.screen {
    :offers => offers_view.show(edit state)
    :receiving => paperwork_view.show_calendar(state.desk.value)
    :replies => paperwork_view.show_replies(state.desk.value)
    :stock => plan_view.show_stock(edit state)
    :deliveries => plan_view.show_deliveries(edit state)
  }

  if ui.is_pressed(:char('w'), help: "write files") { state.write_paperwork() }
  if ui.is_pressed(:char('l'), help: "load") { state.reload() }
  if ui.is_pressed(:char('q'), help: "quit") { ui.quit() }
  match state.notice {
    some(:done(message)) => ui.text(message, style: look.good)
    some(:refused(message)) => ui.text(message, style: look.bad)
    none => {}
  }

  ui.key_help()
  dialogs.show(edit state)
}

fn show_header(edit state: App) {
  ui.row(() => {
    for screen in Screen.all {
      ui.label(
        " {screen.key} {screen.title} ",
        style: if screen == state.screen { look.chosen } else { look.plain },
      )
      if ui.is_pressed(:char(screen.key)) { state.screen = screen }
    }

    ui.spacer()
    ui.label(days.full_name(state.desk.sheets.today), style: look.strong)
  })
}

fn overfull_areas(state: App) -> Text? {
  overfull = state.desk.overfull_areas()
  if overfull.is_empty() { return none }
  count = overfull.size.with_noun("area isn't", "areas aren't")
  "{count} planned. {overfull.map(over => over.describe()).join(" ")}"
}

// Every screen's numbers leave these loads out, so every screen says so.
fn unplanned_loads(state: App) -> Text? {
  stuck = state.desk.queue.filter(entry => entry.status is :no_room(_, _))
  if stuck.is_empty() { return none }
  foods = stuck.map(entry => entry.offer.food).join(", ")
  count = stuck.size.with_noun("load", "loads")
  "{count} promised, but left out of the plan for lack of room: {foods}"
}

const max_count_age = 7

fn old_counts(state: App) -> Text? {
  stale = state.desk.sheets.areas.filter_map(area => {
    day = try area.counted
    if state.desk.sheets.today - day <= max_count_age { return none }
    some("{area.name} ({state.day_name(day)})")
  })

  if stale.is_empty() { return none }
  count = stale.size.with_noun("count is", "counts are")
  "{count} more than {max_count_age} days old: {stale.join(", ")}"
}
