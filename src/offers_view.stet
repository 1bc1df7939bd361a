// The offer queue, and the projection for the selected offer.
import extra/term_ui as ui
import extra/tui { Style }
import ./app { App, Preview }
import ./day_table { DayTable }
import ./entry { Entry }
import ./food { Lot }
import ./load_view
import ./look
import ./plan { Trial }
import ./question { Command }
import ./words

const columns = [
  ui.TableColumn { title: "Donor" },
  ui.TableColumn { title: "Food" },
  look.day_column("Arrives"),
  look.day_column("Use by"),
  ui.TableColumn { title: "Pallets", width: :fixed(20) },
]

pub fn show(edit state: App) {
  if state.desk.queue.is_empty() {
    ui.text("There are no offers. Add them to offers.csv, and press l.")
    return ui.spacer()
  }

  ui.with_size((_, rows) => {
    count = state.desk.queue.size
    height: ui.Length = :fixed(min(count, rows / 5 + 1) + 1)
    selected = ui.table_list(
      "queue",
      columns,
      count,
      state.selected,
      height: height,
      cell: (row, column) => show_cell(edit state, row, column),
    )
    state.select(selected)
    if state.entry() is some(entry) {
      ui.component("offer {selected}", () => show_offer(state, entry, rows))
    }
  })

  handle_keys(edit state)
}

// A key that doesn't apply is left out of the help, and says why if it's pressed.
fn handle_keys(edit state: App) {
  entry = copy (state.entry() else return)
  pallets = state.preview?.pallets else entry.offer.pallets
  if ui.is_pressed(:left) { state.try_pallets(pallets - 1) }
  if ui.is_pressed(:right) { state.try_pallets(pallets + 1) }

  for command in Command.all {
    help = if command.objection(state.desk.value, entry) is none { command.help } else { "" }
    if ui.is_pressed(:char(command.key), help: help) { state.ask(command) }
  }
}

fn show_cell(edit state: App, row: Size, column: Size) {
  entry = state.desk.queue[row]
  (text, style) = match column {
    0 => (entry.offer.donor, look.plain)
    1 => (entry.offer.food, look.plain)
    2 => (state.day_name(entry.due().day_number()), look.plain)
    3 => (state.day_name(entry.offer.use_by.day_number()), look.plain)
    else => status_cell(edit state, row)
  }

  ui.label(text, style: style)
}

// "Unlisted" comes before "overdue", since the panel says that a load is overdue anyway. The
// calendar's warning_for is meant to have them the other way round.
fn status_cell(edit state: App, row: Size) -> (Text, Style) {
  entry = state.desk.queue[row]
  offered = entry.offer.pallets
  match entry.status {
    :open => ("suggest {state.suggestion_at(row).pallets} of {offered}", look.plain)
    :blocked => ("blocked", look.caution)
    :missed => ("missed", look.caution)
    :area_overfull(pallets) => ("{pallets}, area overfull", look.bad)
    :no_room(pallets, _) => ("NO ROOM for {pallets}", look.bad)
    :decided(:promised(pallets)) if not entry.is_listed =>
      ("taking {pallets}, unlisted", look.caution)
    :decided(:promised(pallets)) if entry.is_overdue(state.desk.sheets.today) =>
      ("taking {pallets}, overdue", look.caution)
    :decided(:promised(pallets)) => ("taking {pallets} of {offered}", look.good)
    :decided(:received_undated(pallets)) => ("received {pallets}", look.quiet)
    :decided(:received_dated(_, receipt)) => ("received {words.cases(receipt.cases)}", look.quiet)
    :decided(:referred(_)) => ("referred", look.quiet)
  }
}

fn show_offer(state: App, entry: Entry, rows: Size) {
  today = state.desk.sheets.today
  var title = "{entry.offer.food}, for {entry.offer.area}"
  if state.preview is some(preview) {
    title = "Trying ← {preview.pallets} → of {words.pallets(entry.offer.pallets)}: {title}"
  }

  ui.panel(title, height: :fill, () => {
    ui.text(
      explanation(state, entry),
      style: if entry.status is :no_room(_, _) | :area_overfull(_) {
        look.bad
      } else {
        look.strong
      },
    )
    if entry.is_overdue(today) {
      ui.text("It's overdue. Press m if it has come, or d to move it.", style: look.caution)
    }

    load_view.warn_of_count(state, entry)
    if entry.moved_to is not none {
      ui.text("Moved from {state.day_name(entry.offer.arrives.day_number())}.")
    }

    if entry.status is :decided(:received_dated(pallets, receipt)) {
      show_truck(state, "Promised", Lot {
        ..entry.offer.load(pallets),
        arrives: entry.due().day_number(),
      })

      show_truck(state, "Came", receipt.load(entry.offer))
    }

    if entry.status is :open | :blocked {
      warn_of_lookalikes(state.desk.lookalikes(entry.offer), rows / 4)
    }

    if state.preview is some(Preview { trial, .. }) {
      if trial.overflow is some(overflow) {
        ui.text(
          "Won't fit: {state.desk.describe_overflow(entry.offer, overflow)}.",
          style: look.bad,
        )
      } else {
        load_view.show_waste(trial.load())
      }

      show_extra_waste(trial.value)
      DayTable {
        today,
        capacity: state.desk.plan_for(entry.offer).area.pallets,
        outcomes: trial.outcomes,
        position: trial.position,
        losses: trial.losses,
      }.show()
    } else if state.desk.position_in_plan(entry.offer) is some(position) {
      area_plan = state.desk.plan_for(entry.offer)
      load_view.show_waste(area_plan.outcomes[position])
      DayTable {
        today,
        capacity: area_plan.area.pallets,
        outcomes: area_plan.outcomes,
        position,
        losses: [],
      }.show()
    }
  })
}

fn show_truck(state: App, title: Str, load: Lot) {
  ui.row(() => {
    ui.label("{title}:", width: :fixed(10))
    ui.text(
      "{words.cases(load.cases)} on {state.day_name(load.arrives)}, use by {state.day_name(load.use_by)}",
      width: :fill,
    )
  })
}

fn explanation(state: App, entry: Entry) -> Text {
  match entry.status {
    :open => explain_suggestion(state, entry)
    :blocked => state.desk.what_to_settle(entry.offer)
    :area_overfull(pallets) => "Still taking {words.pallets(pallets)}, but it has no plan and no reply. {state.desk.what_to_settle(entry.offer)}"
    :missed => "Its arrival day has passed. Give it a new one in offers.csv, or refer it."
    :no_room(_, overflow) => "This was promised, but {state.desk.describe_overflow(entry.offer, overflow)}, so it's left out of the plan. "
      + "Undo it and decide again, or mark it as received if {if state.desk.sheets.is_dated(entry.offer.area) { "it has come" } else { "it's already in stock.csv" }}."
    :decided(:promised(_)) if not entry.is_listed => "Still expected, but its row in offers.csv has changed or gone. Undo it if it's no longer coming as agreed."
    :decided(:promised(pallets)) => "Taking {words.pallets(pallets)}."
    :decided(:received_undated(_)) => "Received. It's now planned from stock.csv."
    :decided(:received_dated(_, _)) if entry.awaits_count(state.desk.sheets) =>
      "Received. It's added to the stock until a count takes it in."
    :decided(:received_dated(_, _)) =>
      "Received. A count has taken it in, so it's now planned from stock.csv."
    :decided(:referred(to)) => if to.is_empty() {
      "Referred elsewhere."
    } else {
      "Referred to {to}."
    }
  }
}

fn explain_suggestion(state: App, entry: Entry) -> Text {
  advice = state.preview?.suggestion else panic("an open offer has a preview")
  harm = advice.harm_of_more else return "Suggest all of it. It fits, and goes out in time."
  consequence = match harm {
    :overfills(overflow) => state.desk.describe_overflow(entry.offer, overflow)
    :crowds_out(cases) => "it would waste {words.cases(cases)} of other food"
    :spoils(cases) => "{words.cases(cases)} wouldn't go out in time"
  }

  "Suggest {words.pallets(advice.pallets)}. With {advice.pallets + 1}, {consequence}."
}

// The names come last, since a long list is cut short to leave room for the projection.
fn warn_of_lookalikes(promises: [Entry], max_rows: Size) {
  if promises.is_empty() { return }
  message = "{words.lookalike_warning(promises.size)} {words.lookalike_names(promises)}"
  look.warning(message, look.caution, max_rows)
}

fn show_extra_waste(trial: Trial) {
  if trial.losses.is_empty() {
    return ui.label("Extra waste in other food: none.", style: look.good)
  }

  lots = trial.losses.map(loss => "{loss.cases.with_commas()} {loss.lot.food}").join(", ")
  ui.label(
    "Extra waste in other food: {words.cases(trial.extra_waste())} ({lots}).",
    style: look.bad,
  )
}
