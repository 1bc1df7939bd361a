import ./sample

fn problem_with(sheet: Sheet, row: Str) -> Text {
  _ = sample.with_row(sheet, row) catch problem { return problem.message }
  "none"
}

test "the sample is read" {
  sheets = sample.parsed()
  expect sheets.areas.map(area => (area.name, area.pallets))
    == [("Cooler", 24), ("Freezer", 12), ("Dry", 30)]
  expect sheets.areas[0].routes[0] == Route {
    pantry: "Eastside Pantry",
    weekdays: [:monday, :thursday],
    cases: 120,
    min_days_left: 1,
  }

  expect sheets.stock[1].lot == Lot {
    food: "Milk",
    cases: 300,
    cases_per_pallet: 60,
    arrives: sample.today,
    is_on_hand: true,
    use_by: sample.today + 5,
  }

  expect sheets.offers[0].load(2) == Lot {
    food: "Yogurt",
    cases: 160,
    cases_per_pallet: 80,
    arrives: sample.today + 1,
    is_on_hand: false,
    use_by: sample.today + 8,
  }
}

test "a sheet may be as a spreadsheet saves it" {
  text = "\u{feff}Use by;Food;Area;Cases;Cases per pallet;Notes\r\n2027-01-16; Milk ;COOLER;300;60;x\r\n;;;;;\r\n"
  expect sample.with_text(:stock, text).stock == [sample.parsed().stock[1]]
}

test "a blank min_days_left is 0, and a pantry that takes nothing has no route" {
  routes = sample.with_row(:pantries, "A,sun/Monday,dry,5,\nB,Sun,Dry,0,").areas[2].routes
  expect routes.last() == Route { pantry: "A", weekdays: [:sunday, :monday], cases: 5 }
}

test "a pantry that's given 0 cases above its usual row is listed twice" {
  expect problem_with(:pantries, "A,Mon,Dry,0,\nA,Mon Thu,Dry,5,")
    == "pantries.csv: line 14: A already has a Dry delivery on one of those days"
}

type Cell = Int where 0 <= it <= 2
data SmallRow { pantry: Cell, days: Cell, area: Cell, cases: Cell, min_days_left: Cell }
type SmallRows = List<SmallRow> where it.size <= 6

test "pantries.csv is read just if no two rows are for one delivery" (rows: SmallRows) {
  (pantries, weekdays, areas) =
    (["A", "a", "B"], ["Mon", "Mon Thu", "Thu"], ["Dry", "DRY", "Cooler"])
  var text = "pantry,days,area,cases,min_days_left", deliveries = List<Text>()
  for row in rows {
    (pantry, on_days, area) = (pantries[row.pantry], weekdays[row.days], areas[row.area])
    text.add("\n{pantry},{on_days},{area},{row.cases},{row.min_days_left}")
    for day in on_days.words() { deliveries.push("{pantry} {day} {area}".lower_ascii()) }
  }

  if Set.of(deliveries).size < deliveries.size {
    expect sample.with_text(:pantries, text) fails Problem { .. }
  } else {
    expect sample.with_text(:pantries, text).areas.sum(area => area.routes.size)
      == rows.count(row => row.cases > 0)
  }
}

test "a sheet may have no rows, but it needs its header" {
  expect sample.with_text(:stock, "food,area,cases,cases_per_pallet,use_by").stock == []
  expect sample.with_text(:stock, each("", "Milk,Cooler,300,60,2027-01-16")) fails Problem { .. }
}

test "a sheet that's cut short anywhere in its header is refused" {
  sheet = each(Sheet.all)
  header = sample.text_of(sheet).lines()[0]
  expect sample.with_text(sheet, header.first_bytes(each(0..header.size))) fails Problem { .. }
}

test "a mistake is reported with its file and line" {
  expect problem_with(:storage, "cooler,3") == "storage.csv: line 5: cooler is listed twice"
  expect problem_with(:pantries, "A,{each("Mon-Fri", "")},Dry,5,0")
    == "pantries.csv: line 13: days must list weekdays, such as Mon Thu"
  expect problem_with(:pantries, "hope kitchen,Tue Wed,Cooler,5,0")
    == "pantries.csv: line 13: hope kitchen already has a Cooler delivery on one of those days"
  expect problem_with(:stock, "Ham,Attic,1,1,2027-02-01")
    == "stock.csv: line 10: storage.csv has no area called Attic"
  expect problem_with(:offers, "A,Ham,Dry,0,1,2027-02-01,2027-03-01")
    == "offers.csv: line 7: an offer must have at least one pallet"
  expect problem_with(:offers, sample.text_of(:offers).lines()[1])
    .contains("line 7: this offer is listed twice")
}

test "a cell that makes no sense is reported with its column" {
  (row, column) = each(
    (" ,Dry,1,1,2027-02-01", "food"),
    ("H\x1b[2Jam,Dry,1,1,2027-02-01", "food"),
    ("Ham,Dry,-1,1,2027-02-01", "cases"),
    ("Ham,Dry,9223372036854775807,1,2027-02-01", "cases"),
    ("Ham,Dry,1,0,2027-02-01", "cases_per_pallet"),
    ("Ham,Dry,1,1,2027-02-30", "use_by"),
  )
  message = problem_with(:stock, row)
  expect message.starts_with("stock.csv: line 10") and message.contains(column)
}

test "a damaged sheet is read or refused, with no panic" (sheet: Sheet, position: u16, byte: u8) {
  var bytes = copy sample.text_of(sheet).bytes
  bytes[Int(position) % bytes.size] = byte
  _ = sample.with_text(sheet, bytes.utf8_lossy()) catch Problem(_) {}
}

fn with_cooler_counted(cell: Str) -> Sheets {
  sample.with_text(:storage, "area,pallets,Counted\nFreezer,12,\nCooler,24,{cell}\nDry,30, ")
}

test "an area's stock is from the day of its count, or from today if it has none" {
  (cell, day) = each(("2027-01-04", sample.today - 7), (" 2027-01-11 ", sample.today))
  sheets = with_cooler_counted(cell)
  expect sheets.areas.map(area => area.counted) == [none, day, none]
  for stock in sheets.stock {
    expect stock.lot.arrives == if stock.area == "Cooler" { day } else { sample.today }
  }
}

test "a count's date is refused if it's bad, or after today" {
  _ = with_cooler_counted(each("2027-01-12", "2027-02-30", "11/1/27", "Monday")) catch problem {
    expect problem.message.starts_with("storage.csv: line 3: counted: ")
    return
  }

  expect false
}
