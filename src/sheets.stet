// Reads the four spreadsheets that the coordinator keeps.
import csv
import time { Date }
import unicode
import ./days { Day, Weekday }
import ./food { Area, Cases, CasesPerPallet, Lot, Pallets, Route }
import ./offer { Offer }

pub table Sheet | file: Str {
  storage       | "storage.csv"
  pantries      | "pantries.csv"
  stock         | "stock.csv"
  offers        | "offers.csv"
}

pub data Stock { area: Text, lot: Lot }

// What the sheets say on the morning of `today`. Areas are named as storage.csv spells them.
// The stock is as it was counted, so each lot arrives on its area's count day.
pub data Sheets { today: Day, areas: List<Area>, stock: List<Stock>, offers: List<Offer> }

// Something that the coordinator has to put right, in words for her.
pub data Problem { message: Text }

// `text_of` supplies each sheet's contents.
pub fn parse<E>(today: Day, text_of: fn(Sheet) -> Text fails E) -> Sheets {
  var sheets = Sheets { today, areas: [], stock: [], offers: [] }
  each_row<StorageRow>(Sheet.storage.file, text_of(:storage), row => sheets.add_area(row))
  each_row<PantryRow>(Sheet.pantries.file, text_of(:pantries), row => sheets.add_route(row))
  each_row<StockRow>(Sheet.stock.file, text_of(:stock), row => sheets.add_stock(row))
  each_row<OfferRow>(Sheet.offers.file, text_of(:offers), row => sheets.add_offer(row))

  // Plans would search a route that takes nothing on every day until the last use-by date.
  for edit area in sheets.areas { area.routes.retain(route => route.cases > 0) }
  sheets
}

const record_options = csv.RecordOptions { trim_cells: true, allow_missing: ["counted"] }

// Reads a spreadsheet however it was saved. A problem names the file and the line.
pub fn each_row<Row: csv.Csv + Owned>(file: Str, text: Str, add: fn(Row) fails Problem) {
  {
    var reader = csv.named_reader(text, csv.guess_separator(text))
    reader.rename_columns(name => name.trim().lower_ascii().replace(" ", "_"))

    // An export that went wrong mustn't read as an empty warehouse.
    for column in csv.column_names<Row>() {
      if not reader.names.has(column) and not record_options.allow_missing.has(column) {
        fail Problem { message: "the first row must name the columns, including \"{column}\"" }
      }
    }

    while reader.next() {
      if reader.row.all(cell => cell.is_blank()) { continue }
      row = reader.decode<Row>(record_options)
      add(row) catch Problem(e) { fail Problem { message: "line {reader.line}: {e.message}" } }
    }
  } catch e {
    reason = match e {
      Problem(problem) => problem.message
      csv.ParseError(error) => "{error}"
      csv.RecordError(error) => "line {error.line}: {error.column}: {error.message}"
    }

    fail Problem { message: "{file}: {reason}" }
  }
}

type Name = Text where is_name(it), "must be one line of text"

fn is_name(text: Str) -> Bool {
  not text.is_blank() and not text.chars.any(char => char.is_unsafe_to_print() or char == '\n')
}

data StorageRow is csv.Csv { area: Name, pallets: Pallets, counted: Date? }

data PantryRow is csv.Csv {
  pantry: Name,
  days: Text,
  area: Name,
  cases: Cases,
  min_days_left: Size?,
}

data StockRow is csv.Csv {
  food: Name,
  area: Name,
  cases: Cases,
  cases_per_pallet: CasesPerPallet,
  use_by: Date,
}

data OfferRow is csv.Csv {
  donor: Name,
  food: Name,
  area: Name,
  pallets: Pallets,
  cases_per_pallet: CasesPerPallet,
  arrives: Date,
  use_by: Date,
}

pub fn is_same_name(a: Str, b: Str) -> Bool { unicode.name_key(a) == unicode.name_key(b) }

fn Sheets.find_area(self, name: Str) -> Size {
  @areas.find_where(area => is_same_name(area.name, name))
    else fail Problem { message: "storage.csv has no area called {name}" }
}

// An offer that was read from earlier sheets, with its area as these ones spell it.
pub fn Sheets.respell(self, offered: Offer) -> Offer {
  area = @areas.first_where(each => is_same_name(each.name, offered.area)) else return offered
  Offer { ..offered, area: area.name }
}

pub fn Sheets.has_area(self, name: Str) -> Bool { @areas.any(area => area.name == name) }

pub fn Sheets.is_dated(self, area_name: Str) -> Bool {
  @areas.any(area => area.name == area_name and area.counted is not none)
}

// Whether a load that came on this day has yet to be taken in by a count. If its area is missing,
// that may only have been renamed, so the load could be in any of them.
pub fn Sheets.awaits_count(self, area_name: Str, came: Date) -> Bool {
  is_missing = not @has_area(area_name)
  @areas.any(
    area => (is_missing or area.name == area_name) and came.day_number() >= area.count_day(@today)
  )
}

fn Sheets.add_area(edit self, row: StorageRow) {
  if @areas.any(area => is_same_name(area.name, row.area)) {
    fail Problem { message: "{row.area} is listed twice" }
  }

  if row.counted is some(date) and date.day_number() > @today {
    fail Problem { message: "counted: {date} is after today" }
  }

  counted = row.counted.map(date => date.day_number())
  @areas.push(Area { name: row.area, pallets: row.pallets, routes: [], counted })
}

fn Sheets.add_route(edit self, row: PantryRow) {
  weekdays = parse_weekdays(row.days)
  edit area = @areas[@find_area(row.area)]
  if area.routes.any(
    route => route.weekdays.any(day => weekdays.has(day)) and is_same_name(route.pantry, row.pantry)
  ) {
    fail Problem { message: "{row.pantry} already has a {area.name} delivery on one of those days" }
  }

  area.routes.push(Route {
    pantry: row.pantry,
    weekdays,
    cases: row.cases,
    min_days_left: row.min_days_left else 0,
  })
}

const day_separators = ascii_set(" ,;/")

fn parse_weekdays(text: Str) -> List<Weekday> {
  problem = Problem { message: "days must list weekdays, such as Mon Thu" }
  words = text.split_in(day_separators).filter(word => not word.is_empty())
  if words.is_empty() { fail problem }
  words.map(word => days.parse_weekday(word) else fail problem)
}

// The sheet may have been saved from estimate.csv, which has a ' before a name such as =A or 007.
fn Sheets.add_stock(edit self, row: StockRow) {
  area = @areas.first_where(each => is_same_name(each.name, row.area))
    else @areas[@find_area(csv.unescape_formula(row.area))]
  lot = Lot {
    food: csv.unescape_formula(row.food),
    cases: row.cases,
    cases_per_pallet: row.cases_per_pallet,
    arrives: area.count_day(@today),
    is_on_hand: true,
    use_by: row.use_by.day_number(),
  }

  @stock.push(Stock { area: area.name, lot })
}

fn Sheets.add_offer(edit self, row: OfferRow) {
  offered = Offer {
    donor: row.donor,
    food: row.food,
    area: @areas[@find_area(row.area)].name,
    pallets: row.pallets,
    cases_per_pallet: row.cases_per_pallet,
    arrives: row.arrives,
    use_by: row.use_by,
  }

  if offered.pallets == 0 {
    fail Problem { message: "an offer must have at least one pallet" }
  }

  // An offer is known by what it says, so a decision couldn't tell two equal ones apart.
  if @offers.has(offered) {
    fail Problem { message: "this offer is listed twice. If it's two loads, add up their pallets" }
  }

  @offers.push(offered)
}
