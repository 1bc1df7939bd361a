// The questions that come before a decision is saved.
import extra/term_ui as ui
import ./app { App }
import ./days
import ./desk { Action, Entry }
import ./fallout { Fallout }
import ./look
import ./offers_view
import ./plan { Loss, Trial }

pub fn show(edit state: App) {
  action = state.proposed else return
  entry = copy (state.entry() else panic("an action is proposed for the selected offer"))
  ui.dialog("decide", title(entry, action), width: :fixed(70), children: () => {
    match action {
      :accept(_) => show_consequences(
        (state.preview else panic("an open offer has a preview")).trial.value,
        state.desk.lookalikes(entry.offer),
      )
      :refer(_) => ui.text("Who should {entry.offer.donor} try instead? This may be left empty.")
      :receive | :record(_) => ui.text(
        "Add it to stock.csv first. From now on it's planned only from there. If it came today, wait until tomorrow, or it may be planned for deliveries that have already left."
      )
      :undo if entry.status is :decided(:received(_)) =>
        show_fallout(state.fallout else panic("it's worked out when the undo is proposed"))
      :undo =>
        ui.text("If you've already replied to {entry.offer.donor}, you'll need to tell them.")
    }

    if action is :refer(_) {
      if ui.text_input("partner", edit state.partner) { state.confirm() }
      ui.label("Press Enter to refer it.", style: look.quiet)
    } else if ui.is_pressed(:char('y'), help: "yes") {
      state.confirm()
    }

    // The question before undoing a receipt tells her to press l, so that key has to work there.
    if state.fallout is not none and ui.is_pressed(:char('l'), help: "cancel and load") {
      state.cancel()
      state.reload()
    }

    if ui.is_pressed(:escape, help: "cancel") or ui.is_pressed(:char('n')) { state.cancel() }
    ui.key_help()
  })
}

fn title(entry: Entry, action: Action) -> Text {
  subject = "{entry.offer.food} from {entry.offer.donor}"
  match action {
    :accept(pallets) => "Take {pallets} of {look.pallets(entry.offer.pallets)} of {subject}?"
    :refer(_) => "Refer {subject}?"
    :receive | :record(_) => "Mark {subject} as received?"
    :undo => "Undo the decision on {subject}?"
  }
}

// The lookalikes are named last, so that however many there are, the extra waste is in view.
fn show_consequences(trial: Trial, lookalikes: [Entry]) {
  if not lookalikes.is_empty() {
    ui.text(offers_view.lookalike_warning(lookalikes.size), style: look.caution)
  }

  show_losses(trial.losses)
  ui.label("")
  offers_view.show_load(trial.load())
  if not lookalikes.is_empty() {
    ui.text(offers_view.lookalike_names(lookalikes), style: look.caution)
  }

  ui.label("")
}

// Everything that's counted comes before the lists, which may be too long for the screen.
fn show_fallout(harm: Fallout) {
  ui.text(
    "It will be expected again. This goes by the sheets as loaded, so take the load out of stock.csv and press l first."
  )
  ui.label("")
  if not harm.has_room {
    ui.text("There would be no room for this load itself.", style: look.bad)
  }

  if harm.displaced.is_empty() {
    ui.text("No other promise would lose its room.", style: look.good)
  } else {
    count = harm.displaced.size.with_noun("promise would lose its", "promises would lose their")
    ui.text("{count} room.", style: look.bad)
  }

  show_losses(harm.losses)
  for entry in harm.displaced {
    ui.text(
      "• {offers_view.promise_name(entry)} would lose {if entry.promised_pallets() == 1 { "its" } else { "their" }} room"
    )
  }

  ui.label("")
}

// The total comes first, so that it's in view however long the list or small the screen.
fn show_losses(losses: [Loss]) {
  if losses.is_empty() {
    ui.text("This wastes no other food.", style: look.good)
  } else {
    total = losses.sum(loss => loss.cases)
    ui.text("This wastes an extra {look.cases(total)} of other food:", style: look.bad)
  }

  for loss in losses {
    ui.text(
      "• {look.cases(loss.cases)} of {loss.lot.food}, use by {days.full_name(loss.lot.use_by)}"
    )
  }
}
