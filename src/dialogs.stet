// The questions that come before a decision is saved.
import extra/term_ui as ui
import ./app { App }
import ./days
import ./entry { Entry }
import ./fallout { Fallout, Review }
import ./field { Field }
import ./form { Form }
import ./load_view
import ./look
import ./plan { Loss, Trial }
import ./question { Question }
import ./words

pub fn show(edit state: App) {
  asked = copy (state.question else return)
  entry = copy state.subject()
  ui.dialog("question", title(asked, entry), width: :fixed(70), children: () => {
    match asked {
      :accept(_) => {
        preview = state.preview else panic("an open offer has a preview")
        show_consequences(preview.trial.value, state.desk.lookalikes(entry.offer))
        handle_yes_or_no(edit state)
      }
      :refer(partner) => show_referral(edit state, entry, partner)
      :receive_undated => {
        ui.text(
          "Add it to stock.csv first. From now on it's planned only from there. If it came today, wait until tomorrow, or it may be planned for deliveries that have already left."
        )
        handle_yes_or_no(edit state)
      }
      :undo => {
        ui.text("If you've already replied to {entry.offer.donor}, you'll need to tell them.")
        handle_yes_or_no(edit state)
      }
      :undo_receipt(harm) => {
        show_undoing(entry.offer.area, harm, entry.is_in_stock(state.desk.sheets))

        // It may tell her to press l, so that key has to work here.
        handle_yes_or_no(edit state, can_load: true)
      }
      :form(typed, review) => show_form(edit state, entry, typed, review)
    }
  })
}

fn handle_yes_or_no(edit state: App, can_load: Bool = false) {
  if ui.is_pressed(:char('y'), help: "yes") { state.confirm() }
  if ui.is_pressed(:char('n')) { state.cancel() }
  if can_load and ui.is_pressed(:char('l'), help: "cancel and load") {
    state.cancel()
    state.reload()
  }

  handle_escape(edit state)
}

// It comes last, since it also shows the help for the keys before it.
fn handle_escape(edit state: App) {
  if ui.is_pressed(:escape, help: "cancel") { state.cancel() }
  ui.key_help()
}

fn show_referral(edit state: App, entry: Entry, take partner: Text) {
  ui.text("Who should {entry.offer.donor} try instead? This may be left empty.")
  is_entered = ui.text_input("partner", edit partner)
  state.name_partner(partner)
  if is_entered { state.confirm() }
  ui.label("Press Enter to refer it.", style: look.quiet)
  handle_escape(edit state)
}

fn show_form(edit state: App, entry: Entry, take typed: Form, review: Review) {
  match edit typed {
    :move(day) => show_field("New day", edit day, date_name(day))
    :receipt(day, cases, use_by) => {
      show_field("Day it came", edit day, date_name(day))
      show_field("Cases", edit cases, "{entry.offer.cases_per_pallet.with_commas()} to a pallet")
      show_field("Use by", edit use_by, date_name(use_by))
    }
  }

  state.fill_in(typed)

  ui.label("")
  is_receipt = typed is :receipt(_, _, _)
  if is_receipt { load_view.warn_of_count(state, entry) }
  if review is :allowed(:receive_dated(receipt), _)
      and not state.desk.sheets.awaits_count(entry.offer.area, receipt.day) {
    ui.text(
      "It came before {entry.offer.area} was counted, so that count has taken it in, and it isn't added.",
      style: look.caution,
    )
  }

  show_review(entry.offer.area, review)
  help = if is_receipt { "Esc cancel  ↑↓ choose a field" } else { "Esc cancel" }
  handle_form_keys(edit state, review, help)
}

fn show_review(area: Str, review: Review) {
  match review {
    :refused(message) => ui.text(message, style: look.bad)
    :allowed(_, none) => show_no_plan(area)
    :allowed(_, some(harm)) => {
      if harm.load is some(load) { load_view.show_waste(load) }
      show_fallout(harm)
    }
  }
}

fn handle_form_keys(edit state: App, review: Review, help: Str) {
  // Every character is text for the fields, so no letter may be a command here.
  ui.intercept_keys(event => {
    match event {
      :key(:enter, :plain) => state.confirm()
      :key(:escape, :plain) => state.cancel()
      else => return false
    }

    true
  })

  ui.label("")
  enter = if review is :allowed(_, _) { "Enter confirm" } else { "Correct it, then Enter" }
  ui.label("{enter}  {help}", style: look.quiet)
}

fn show_field(name: Str, edit typed: Field, note: Str) {
  ui.row(gap: 2, () => {
    ui.label(name, style: look.strong, width: :fixed(look.day_width))
    typed.show(name)
    ui.label(note, style: look.quiet)
  })
}

fn date_name(typed: Field) -> Text { days.full_name((typed.date() else return "").day_number()) }

fn title(asked: Question, entry: Entry) -> Text {
  subject = "{entry.offer.food} from {entry.offer.donor}"
  match asked {
    :accept(pallets) => "Take {pallets} of {words.pallets(entry.offer.pallets)} of {subject}?"
    :refer(_) => "Refer {subject}?"
    :form(:move(_), _) => "Move {subject} to another day?"
    :receive_undated | :form(:receipt(_, _, _), _) => "Mark {subject} as received?"
    :undo | :undo_receipt(_) => "Undo the decision on {subject}?"
  }
}

// The lookalikes are named last, so that however many there are, the extra waste is in view.
fn show_consequences(trial: Trial, lookalikes: [Entry]) {
  if not lookalikes.is_empty() {
    ui.text(words.lookalike_warning(lookalikes.size), style: look.caution)
  }

  show_losses(trial.losses)
  ui.label("")
  load_view.show_waste(trial.load())
  if not lookalikes.is_empty() {
    ui.text(words.lookalike_names(lookalikes), style: look.caution)
  }

  ui.label("")
}

fn show_undoing(area: Str, harm: Fallout?, is_in_stock: Bool) {
  ui.text(
    if is_in_stock {
      "It will be expected again. This goes by the sheets as loaded, so take the load out of stock.csv and press l first."
    } else {
      "What came will be removed, and the load expected again as it was promised."
    }
  )
  ui.label("")
  if harm is some(known) {
    if not known.has_room {
      ui.text("There would be no room for this load itself.", style: look.bad)
    }

    show_fallout(known)
  } else {
    show_no_plan(area)
  }

  ui.label("")
}

fn show_no_plan(area: Str) {
  ui.text("{area} is already overfull, so waste can't be shown.", style: look.caution)
}

// Everything that's counted comes before the lists, which may be too long for the screen.
fn show_fallout(harm: Fallout) {
  if harm.displaced.is_empty() {
    ui.text("No other promise would lose its room.", style: look.good)
  } else {
    count = harm.displaced.size.with_noun("promise would lose its", "promises would lose their")
    ui.text("{count} room.", style: look.bad)
  }

  show_losses(harm.losses)
  for entry in harm.displaced {
    ui.text(
      "• {words.promise_name(entry)} would lose {if entry.promised_pallets() == 1 { "its" } else { "their" }} room"
    )
  }
}

// The total comes first, so that it's in view however long the list or small the screen.
fn show_losses(losses: [Loss]) {
  if losses.is_empty() {
    ui.text("This wastes no other food.", style: look.good)
  } else {
    total = losses.sum(loss => loss.cases)
    ui.text("This wastes an extra {words.cases(total)} of other food:", style: look.bad)
  }

  for loss in losses {
    ui.text(
      "• {words.cases(loss.cases)} of {loss.lot.food}, use by {days.full_name(loss.lot.use_by)}"
    )
  }
}
