// The questions that come before a decision is saved.
import extra/term_ui as ui
import ./app { App }
import ./days
import ./desk { Action, Entry }
import ./look
import ./offers_view
import ./plan { Trial }

pub fn show(edit state: App) {
  action = state.proposed else return
  entry = copy (state.entry() else panic("an action is proposed for the selected offer"))
  ui.dialog("decide", title(entry, action), width: :fixed(70), children: () => {
    match action {
      :accept(_) =>
        show_consequences((state.preview else panic("an open offer has a preview")).trial.value)
      :refer(_) => ui.text("Who should {entry.offer.donor} try instead? This may be left empty.")
      :receive => ui.text(
        "Add it to stock.csv first. From now on it's planned only from there. If it came today, wait until tomorrow, or it may be planned for deliveries that have already left."
      )
      :undo if entry.status is :decided(:received(_)) =>
        ui.text("It will be expected again, so take it out of stock.csv.")
      :undo =>
        ui.text("If you've already replied to {entry.offer.donor}, you'll need to tell them.")
    }

    if action is :refer(_) {
      if ui.text_input("partner", edit state.partner) { state.confirm() }
      ui.label("Press Enter to refer it.", style: look.quiet)
    } else if ui.is_pressed(:char('y'), help: "yes") {
      state.confirm()
    }

    if ui.is_pressed(:escape, help: "cancel") or ui.is_pressed(:char('n')) { state.cancel() }
    ui.key_help()
  })
}

fn title(entry: Entry, action: Action) -> Text {
  subject = "{entry.offer.food} from {entry.offer.donor}"
  match action {
    :accept(pallets) => "Take {pallets} of {look.pallets(entry.offer.pallets)} of {subject}?"
    :refer(_) => "Refer {subject}?"
    :receive => "Mark {subject} as received?"
    :undo => "Undo the decision on {subject}?"
  }
}

// The total comes first, so that it's in view however long the list or small the screen.
fn show_consequences(trial: Trial) {
  if trial.losses.is_empty() {
    ui.text("This wastes no other food.", style: look.good)
  } else {
    ui.text(
      "This wastes an extra {look.cases(trial.extra_waste())} of other food:",
      style: look.bad,
    )
  }

  for loss in trial.losses {
    ui.text(
      "• {look.cases(loss.cases)} of {loss.lot.food}, use by {days.full_name(loss.lot.use_by)}"
    )
  }

  ui.label("")
  offers_view.show_load(trial.load())
  ui.label("")
}
