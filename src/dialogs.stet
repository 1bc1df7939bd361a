// The questions that come before a decision is saved.
import extra/term_ui as ui
import ./app { App, Moving, Receiving }
import ./days
import ./desk { Action, Entry }
import ./fallout { Fallout, Review }
import ./field { Field }
import ./look
import ./offers_view
import ./plan { Loss, Trial }
import ./receipt_form

pub fn show(edit state: App) {
  if state.receiving is some(receiving) { return show_receiving(edit state, copy receiving) }
  if state.moving is some(moving) { return show_moving(edit state, copy moving) }
  action = state.proposed else return
  entry = copy (state.entry() else panic("an action is proposed for the selected offer"))
  ui.dialog("decide", title(entry, action), width: :fixed(70), children: () => {
    match action {
      :accept(_) => show_consequences(
        (state.preview else panic("an open offer has a preview")).trial.value,
        state.desk.lookalikes(entry.offer),
      )
      :refer(_) => ui.text("Who should {entry.offer.donor} try instead? This may be left empty.")
      :move(_) | :record(_) => panic("it has a question of its own")
      :receive => ui.text(
        "Add it to stock.csv first. From now on it's planned only from there. If it came today, wait until tomorrow, or it may be planned for deliveries that have already left."
      )
      :undo if entry.is_received() => show_undoing(
        entry.offer.area,
        state.fallout,
        is_in_stock: not entry.awaits_count(state.desk.sheets),
      )
      :undo =>
        ui.text("If you've already replied to {entry.offer.donor}, you'll need to tell them.")
    }

    if action is :refer(_) {
      if ui.text_input("partner", edit state.partner) { state.confirm() }
      ui.label("Press Enter to refer it.", style: look.quiet)
    } else {
      if ui.is_pressed(:char('y'), help: "yes") { state.confirm() }
      if ui.is_pressed(:char('n')) { state.cancel() }
    }

    // The question before undoing a receipt may tell her to press l, so that key has to work there.
    if action is :undo
        and entry.is_received()
        and ui.is_pressed(:char('l'), help: "cancel and load") {
      state.cancel()
      state.reload()
    }

    if ui.is_pressed(:escape, help: "cancel") { state.cancel() }
    ui.key_help()
  })
}

fn show_receiving(edit state: App, receiving: Receiving) {
  entry = copy (state.entry() else panic("the form is for the selected offer"))
  ui.dialog("receive", title(entry, :receive), width: :fixed(70), children: () => {
    var form = copy receiving.form
    show_field("Day it came", edit form.day, date_name(form.day))
    show_field("Cases", edit form.cases, "{entry.offer.cases_per_pallet.with_commas()} to a pallet")
    show_field("Use by", edit form.use_by, date_name(form.use_by))
    state.fill_in(form)

    ui.label("")
    offers_view.warn_of_count(state, entry)
    if receiving.review is :allowed(:record(receipt), _)
        and not state.desk.sheets.awaits_count(entry.offer.area, receipt.day) {
      ui.text(
        "It came before {entry.offer.area} was counted, so that count has taken it in, and it isn't added.",
        style: look.caution,
      )
    }

    show_review(entry.offer.area, receiving.review)
    handle_form_keys(edit state, receiving.review, help: "Esc cancel  ↑↓ choose a field")
  })
}

fn show_moving(edit state: App, moving: Moving) {
  entry = copy (state.entry() else panic("the form is for the selected offer"))
  ui.dialog("move", title(entry, :move(entry.due())), width: :fixed(70), children: () => {
    var day = copy moving.day
    show_field("New day", edit day, date_name(day))
    state.fill_in_day(day)

    ui.label("")
    show_review(entry.offer.area, moving.review)
    handle_form_keys(edit state, moving.review, help: "Esc cancel")
  })
}

fn show_review(area: Str, review: Review) {
  match review {
    :refused(message) => ui.text(message, style: look.bad)
    :allowed(_, none) => show_no_plan(area)
    :allowed(_, some(harm)) => {
      if harm.load is some(load) { offers_view.show_load(load) }
      show_fallout(harm)
    }
  }
}

fn handle_form_keys(edit state: App, review: Review, help: Str) {
  // Every character is text for the fields, so no letter may be a command here.
  ui.intercept_keys(event => {
    match event {
      :key(:enter, :plain) => state.confirm_form()
      :key(:escape, :plain) => state.cancel()
      else => return false
    }

    true
  })

  ui.label("")
  enter = if review is :allowed(_, _) { "Enter confirm" } else { "Correct it, then Enter" }
  ui.label("{enter}  {help}", style: look.quiet)
}

fn show_field(name: Str, edit typed: Field, note: Str) {
  ui.row(gap: 2, () => {
    ui.label(name, style: look.strong, width: :fixed(look.day_width))
    typed.show(name)
    ui.label(note, style: look.quiet)
  })
}

fn date_name(typed: Field) -> Text {
  days.full_name((receipt_form.read_date(typed.text) else return "").day_number())
}

fn title(entry: Entry, action: Action) -> Text {
  subject = "{entry.offer.food} from {entry.offer.donor}"
  match action {
    :accept(pallets) => "Take {pallets} of {look.pallets(entry.offer.pallets)} of {subject}?"
    :refer(_) => "Refer {subject}?"
    :move(_) => "Move {subject} to another day?"
    :receive | :record(_) => "Mark {subject} as received?"
    :undo => "Undo the decision on {subject}?"
  }
}

// The lookalikes are named last, so that however many there are, the extra waste is in view.
fn show_consequences(trial: Trial, lookalikes: [Entry]) {
  if not lookalikes.is_empty() {
    ui.text(offers_view.lookalike_warning(lookalikes.size), style: look.caution)
  }

  show_losses(trial.losses)
  ui.label("")
  offers_view.show_load(trial.load())
  if not lookalikes.is_empty() {
    ui.text(offers_view.lookalike_names(lookalikes), style: look.caution)
  }

  ui.label("")
}

fn show_undoing(area: Str, harm: Fallout?, is_in_stock: Bool) {
  ui.text(
    if is_in_stock {
      "It will be expected again. This goes by the sheets as loaded, so take the load out of stock.csv and press l first."
    } else {
      "What came will be removed, and the load expected again as it was promised."
    }
  )
  ui.label("")
  if harm is some(known) {
    if not known.has_room {
      ui.text("There would be no room for this load itself.", style: look.bad)
    }

    show_fallout(known)
  } else {
    show_no_plan(area)
  }

  ui.label("")
}

fn show_no_plan(area: Str) {
  ui.text("{area} is already overfull, so waste can't be shown.", style: look.caution)
}

// Everything that's counted comes before the lists, which may be too long for the screen.
fn show_fallout(harm: Fallout) {
  if harm.displaced.is_empty() {
    ui.text("No other promise would lose its room.", style: look.good)
  } else {
    count = harm.displaced.size.with_noun("promise would lose its", "promises would lose their")
    ui.text("{count} room.", style: look.bad)
  }

  show_losses(harm.losses)
  for entry in harm.displaced {
    ui.text(
      "• {offers_view.promise_name(entry)} would lose {if entry.promised_pallets() == 1 { "its" } else { "their" }} room"
    )
  }
}

// The total comes first, so that it's in view however long the list or small the screen.
fn show_losses(losses: [Loss]) {
  if losses.is_empty() {
    ui.text("This wastes no other food.", style: look.good)
  } else {
    total = losses.sum(loss => loss.cases)
    ui.text("This wastes an extra {look.cases(total)} of other food:", style: look.bad)
  }

  for loss in losses {
    ui.text(
      "• {look.cases(loss.cases)} of {loss.lot.food}, use by {days.full_name(loss.lot.use_by)}"
    )
  }
}
