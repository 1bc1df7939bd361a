// The frame around every screen, and the keys that work everywhere.
import extra/term_ui as ui
import ./app { App }
import ./days
import ./dialogs
import ./look
import ./offers_view

pub fn show(edit state: App) {
  // A notice lasts until the next key.
  ui.intercept_keys(_ => {
    state.notice = none
    false
  })

  ui.row(() => {
    ui.label("Offers", style: look.strong, width: :fill)
    ui.label(days.full_name(state.desk.sheets.today), style: look.strong)
  })

  offers_view.show(edit state)

  if ui.is_pressed(:char('l'), help: "load") { state.reload() }
  if ui.is_pressed(:char('q'), help: "quit") { ui.quit() }
  match state.notice {
    some(:done(message)) => ui.text(message, style: look.good)
    some(:refused(message)) => ui.text(message, style: look.bad)
    none => {}
  }

  ui.key_help()
  dialogs.show(edit state)
}
