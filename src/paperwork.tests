import ./desk { Action }
import ./food { Cases, Lot }
import ./sample
import ./sheets { Sheets, Stock }

fn decided(sheets: Sheets, actions: [(Size, Action)]) -> Desk {
  var current = Desk.new(sheets, [])
  for (position, action) in actions { current = current.after(current.queue[position], action) }
  current
}

fn busy_desk() -> Desk {
  decided(sample.parsed(), [
    (3, :accept(6)),
    (0, :accept(2)),
    (1, :refer("")),
    (2, :refer("Night Shelter")),
  ])
}

test "the calendar has the accepted loads, in order of arrival" {
  // The dry store starts with 24 pallets. In a week, 5 of cereal and 6 of rice go out.
  expect calendar_csv(busy_desk()).lines()[1..] == [
    "2027-01-12,Meadow Dairy,Yogurt,Cooler,2,160,2027-01-19,18 of 24,",
    "2027-01-18,Valley Mills,Pasta,Dry,6,420,2028-06-30,19 of 30,",
  ]
}

test "each decided offer has a reply" {
  expect replies_text(busy_desk()) == """
    To Meadow Dairy:
    Thank you for offering 10 pallets of Yogurt. We can take 2 of them (160 cases) on Tue 12 Jan 2027. Please offer the other 8 elsewhere.

    To Polar Foods:
    Thank you for offering 8 pallets of Frozen peas. We're sorry that we can't take this load. Please try another food bank.

    To Corner Bakery:
    Thank you for offering 2 pallets of Cream cakes. We're sorry that we can't take this load. Please try Night Shelter.

    To Valley Mills:
    Thank you for offering 6 pallets of Pasta. We can take all of it (420 cases) on Mon 18 Jan 2027.

    """
}

test "a load stays on the calendar with a warning if it's late, unlisted or has no room" {
  made = decided(sample.parsed(), [(1, :accept(4))]).decisions
  late = Desk.new(Sheets { ..sample.parsed(), today: sample.today + 3, stock: [] }, made)
  unlisted = Desk.new(Sheets { ..sample.parsed(), offers: [] }, made)
  crowded = Desk.new(sample.with_row(:stock, "Fish,Freezer,40,40,2028-01-01"), made)
  expect calendar(late)[0].warning == "overdue" and calendar(unlisted)[0].warning == "unlisted"
  expect calendar(late)[0].space == "4 of 12"
  expect calendar(crowded)[0].warning == "NO ROOM" and replies(crowded) == []
}

test "a moved load is on the calendar once, on its new day, which its reply gives" {
  friday = Date.from_day_number(sample.today + 4)
  moved = decided(sample.parsed(), [
    (0, :accept(2)),
    (3, :accept(6)),
    (3, :move(friday)),
    (0, :move(friday)),
  ])
  expect calendar_csv(moved).lines()[1..] == [
    "2027-01-15,Meadow Dairy,Yogurt,Cooler,2,160,2027-01-19,12 of 24,",
    "2027-01-15,Valley Mills,Pasta,Dry,6,420,2028-06-30,22 of 30,",
  ]
  expect replies(moved)[1].body
    == "Thank you for offering 6 pallets of Pasta. We can take all of it (420 cases) on Fri 15 Jan 2027. This replaces Mon 18 Jan 2027."
}

test "a donor's name can't run as a formula" {
  listed = sample.with_row(:offers, "=1+1,Oats,Dry,1,10,2027-01-11,2028-01-01")
  expect calendar_csv(decided(listed, [(0, :accept(1))])).contains("'=1+1")
}

test "an undated area's estimate is its stock, by date, apart from empty lots" {
  rows = "Ham,Dry,5,2,2027-03-01\nNuts,Dry,0,2,2027-03-01\nOats,Dry,7,3,2027-03-01\nRolls,Dry,1,1,2027-01-02\nPeas,Freezer,99,1,2028-01-01"
  listed = sample.with_text(:stock, "food,area,cases,cases_per_pallet,use_by\n{rows}")
  written = estimate_csv(decided(listed, [(0, :accept(2))]))
  expect written.starts_with("\u{feff}")
  expect written.lines() == [
    "food,area,cases,cases_per_pallet,use_by",
    "Peas,Freezer,99,1,2028-01-01",
    "Rolls,Dry,1,1,2027-01-02",
    "Ham,Dry,5,2,2027-03-01",
    "Oats,Dry,7,3,2027-03-01",
  ]
}

test "a food's name can't run as a formula" {
  listed = sample.with_row(:stock, "=1+1,Dry,1,10,2028-01-01")
  expect estimate_csv(decided(listed, [])).contains("'=1+1")
}

const name_parts: [Str; 14] = [
  "=", "-", "+", "@", "'", "\"", ",", ";", " ", "0", "20", "E5", "é", "Ham",
]

fn odd_name(choices: [u8]) -> Text {
  name = choices.first_items(5).map(choice => name_parts[choice % name_parts.size]).join("").trim()
  if name.is_empty() { "-20 Freezer" } else { name }
}

test "whatever the names, estimate.csv reads back as the same stock" (
  food: List<u8>,
  area: List<u8>,
  cases: Cases,
) {
  var storage = csv.Writer.for_programs(',')
  storage.write_row(["area", "pallets"])
  storage.write_row([odd_name(area), "1"])
  text = storage.take_text()
  lot = Lot { ..sample.parsed().stock[0].lot, food: odd_name(food), cases: max(cases, 1) }
  counted = Sheets { ..alone_with(text, ""), stock: [Stock { area: odd_name(area), lot }] }
  expect alone_with(text, estimate_csv(Desk.new(counted, []))) == counted
}

// A food bank with no pantries or offers.
fn alone_with(storage: Str, stock: Str) -> Sheets {
  sheets.parse(sample.today, sheet => match sheet {
    :storage => storage
    :stock if not stock.is_empty() => stock
    else => sample.text_of(sheet).lines()[0]
  })
}
