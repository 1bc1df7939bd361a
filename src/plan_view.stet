// Two screens that step through the plan a day at a time: where each lot stands, and what goes to
// each pantry.
import extra/term_ui as ui
import ./app { App }
import ./days
import ./look
import ./morning

fn number_column(title: Str) -> ui.TableColumn {
  ui.TableColumn { title, width: :fit, align: :right }
}

const stock_columns = [
  ui.TableColumn { title: "Food" },
  ui.TableColumn { title: "Area", width: :at_most(12) },
  look.day_column("Use by"),
  number_column("Cases"),
  number_column("Delivered"),
  number_column("Remaining"),
  number_column("Wasted"),
  number_column("At risk"),
]

// The figures start from this morning, and leave out the lots that had gone by then.
pub fn show_stock(edit state: App) {
  (day, today) = (state.viewed_day, state.desk.sheets.today)
  plans = state.desk.plans()
  rows = List
    .filled_by(plans.size, area => List.filled_by(plans[area].outcomes.size, lot => (area, lot)))
    .flat_map(each => each)
    .filter(((area, lot)) => plans[area].outcomes[lot].last_day() >= today)
  ui.panel("Stock and accepted loads, at the end of ← {days.full_name(day)} →", () => {
    state.plan_row = ui.table_list(
      "stock",
      stock_columns,
      rows.size,
      state.plan_row,
      (row, column) => {
        (area, lot) = rows[row]
        outcome = plans[area].outcomes[lot]
        (start, tally) = (outcome.tally_before(today), outcome.tally(day))
        match column {
          0 => ui.label(outcome.lot.food)
          1 => ui.label(plans[area].area.name)
          2 => ui.label(days.short_name(outcome.lot.use_by, today))
          3 => look.number(start.remaining)
          4 => look.number(tally.delivered - start.delivered, look.good)
          5 => look.number(tally.remaining)
          6 => look.number(tally.wasted, look.bad)
          else => look.number(outcome.wasted - tally.wasted, look.caution)
        }
      },
    )
    ui.label("At risk: remaining cases that won't go out before their date.", style: look.quiet)
  })

  show_counts(edit state)
  handle_keys(edit state)
}

const count_columns = [
  ui.TableColumn { title: "Area" },
  look.day_column("Counted on"),
  number_column("Counted"),
  number_column("Received"),
  number_column("Sent"),
  number_column("Wasted"),
  number_column("Left"),
]

const max_count_rows = 4

fn show_counts(edit state: App) {
  shown = copy state.desk
  areas = shown.sheets.areas
  dated =
    List.filled_by(areas.size, at => at).filter_map(at => areas[at].counted.map(day => (at, day)))
  if dated.is_empty() { return }
  hint = if dated.size > max_count_rows {
    " (Tab, then ↑↓, for all {dated.size} areas)"
  } else {
    ""
  }

  ui.panel("Cases since each count, up to this morning{hint}", () => {
    state.count_row = ui.table_list(
      "counts",
      count_columns,
      dated.size,
      state.count_row,
      height: :fixed(min(dated.size, max_count_rows) + 1),
      cell: (row, column) => {
        (at, day) = dated[row]
        if column == 0 { return ui.label(areas[at].name) }
        if column == 1 { return ui.label(state.day_name(day)) }
        total = morning.account(shown.outcomes_at(at), shown.sheets.today)
        figures = [total.counted, total.received, total.sent, total.wasted, total.left]
        ui.label(figures[column - 2].with_commas(), align: :right)
      },
    )
  })
}

const delivery_columns = [
  ui.TableColumn { title: "Pantry" },
  ui.TableColumn { title: "Food" },
  look.day_column("Use by"),
  number_column("Cases"),
]

pub fn show_deliveries(edit state: App) {
  day = state.viewed_day
  picks = state.desk.plans().flat_map(plan => plan.picks_on(day)).sorted_by(pick => pick.pantry[..])
  ui.panel("Deliveries on ← {days.full_name(day)} →", height: :fill, children: () => {
    if picks.is_empty() { return ui.text("Nothing goes out on this day.") }
    state.plan_row = ui.table_list(
      "deliveries",
      delivery_columns,
      picks.size,
      state.plan_row,
      (row, column) => {
        pick = picks[row]
        match column {
          0 => ui.label(pick.pantry)
          1 => ui.label(pick.food)
          2 => ui.label(state.day_name(pick.use_by))
          else => look.number(pick.cases)
        }
      },
    )
  })

  handle_keys(edit state)
}

fn handle_keys(edit state: App) {
  if ui.is_pressed(:left) { state.view_day(state.viewed_day - 1) }
  if ui.is_pressed(:right) { state.view_day(state.viewed_day + 1) }
}
