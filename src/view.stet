// The frame around every screen, and the keys that work everywhere.
import extra/term_ui as ui
import ./app { App, Screen }
import ./days
import ./dialogs
import ./look
import ./offers_view
import ./paperwork_view
import ./plan_view

pub fn show(edit state: App) {
  // A notice lasts until the next key.
  ui.intercept_keys(_ => {
    state.notice = none
    false
  })

  show_header(edit state)
  warn_of_overfull_areas(state)
  warn_of_unplanned_loads(state)
  warn_of_old_counts(state)
  match state.screen {
    :offers => offers_view.show(edit state)
    :receiving => paperwork_view.show_calendar(state.desk.value)
    :replies => paperwork_view.show_replies(state.desk.value)
    :stock => plan_view.show_stock(edit state)
    :deliveries => plan_view.show_deliveries(edit state)
  }

  if ui.is_pressed(:char('w'), help: "write files") { state.write_paperwork() }
  if ui.is_pressed(:char('l'), help: "load") { state.reload() }
  if ui.is_pressed(:char('q'), help: "quit") { ui.quit() }
  match state.notice {
    some(:done(message)) => ui.text(message, style: look.good)
    some(:refused(message)) => ui.text(message, style: look.bad)
    none => {}
  }

  ui.key_help()
  dialogs.show(edit state)
}

fn show_header(edit state: App) {
  ui.row(() => {
    for screen in Screen.all {
      ui.label(
        " {screen.key} {screen.title} ",
        style: if screen == state.screen { look.chosen } else { look.plain },
      )
      if ui.is_pressed(:char(screen.key)) { state.screen = screen }
    }

    ui.spacer()
    ui.label(days.full_name(state.desk.sheets.today), style: look.strong)
  })
}

// The count comes first, since a very long list is cut short to leave room for the other areas.
fn warn_of_overfull_areas(state: App) {
  overfull = state.desk.overfull_areas()
  if overfull.is_empty() { return }
  count = overfull.size.with_noun("area isn't", "areas aren't")
  ui.column(height: :at_most(6), children: () => {
    ui.text("{count} planned. {overfull.map(over => over.describe()).join(" ")}", style: look.bad)
  })
}

// Every screen's numbers leave these loads out, so every screen says so. The count comes first,
// since a very long list is cut short to leave room for the queue.
fn warn_of_unplanned_loads(state: App) {
  stuck = state.desk.queue.filter(entry => entry.status is :no_room(_, _))
  if stuck.is_empty() { return }
  foods = stuck.map(entry => entry.offer.food).join(", ")
  count = stuck.size.with_noun("load", "loads")
  ui.column(height: :at_most(3), children: () => {
    ui.text("{count} promised, but left out of the plan for lack of room: {foods}", style: look.bad)
  })
}

const max_count_age = 7

// The number of areas comes first, since a long list is cut short.
fn warn_of_old_counts(state: App) {
  stale = state.desk.sheets.areas.filter_map(area => {
    day = try area.counted
    if state.desk.sheets.today - day <= max_count_age { return none }
    some("{area.name} ({state.day_name(day)})")
  })

  if stale.is_empty() { return }
  count = stale.size.with_noun("count is", "counts are")
  ui.column(height: :at_most(2), children: () => {
    ui.text("{count} more than {max_count_age} days old: {stale.join(", ")}", style: look.caution)
  })
}
