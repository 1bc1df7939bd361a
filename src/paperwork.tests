import ./desk { Action }
import ./sample
import ./sheets { Sheets }

fn decided(sheets: Sheets, actions: [(Size, Action)]) -> Desk {
  var current = Desk.new(sheets, [])
  for (position, action) in actions { current = current.after(current.queue[position], action) }
  current
}

fn busy_desk() -> Desk {
  decided(sample.parsed(), [
    (3, :accept(6)),
    (0, :accept(2)),
    (1, :refer("")),
    (2, :refer("Night Shelter")),
  ])
}

test "the calendar has the accepted loads, in order of arrival" {
  // The dry store starts with 24 pallets. In a week, 5 of cereal and 6 of rice go out.
  expect calendar_csv(busy_desk()).lines()[1..] == [
    "2027-01-12,Meadow Dairy,Yogurt,Cooler,2,160,2027-01-19,18 of 24,",
    "2027-01-18,Valley Mills,Pasta,Dry,6,420,2028-06-30,19 of 30,",
  ]
}

test "each decided offer has a reply" {
  expect replies_text(busy_desk()) == """
    To Meadow Dairy:
    Thank you for offering 10 pallets of Yogurt. We can take 2 of them (160 cases) on Tue 12 Jan 2027. Please offer the other 8 elsewhere.

    To Polar Foods:
    Thank you for offering 8 pallets of Frozen peas. We're sorry that we can't take this load. Please try another food bank.

    To Corner Bakery:
    Thank you for offering 2 pallets of Cream cakes. We're sorry that we can't take this load. Please try Night Shelter.

    To Valley Mills:
    Thank you for offering 6 pallets of Pasta. We can take all of it (420 cases) on Mon 18 Jan 2027.

    """
}

test "a load stays on the calendar with a warning if it's late, unlisted or has no room" {
  made = decided(sample.parsed(), [(1, :accept(4))]).decisions
  late = Desk.new(Sheets { ..sample.parsed(), today: sample.today + 3, stock: [] }, made)
  unlisted = Desk.new(Sheets { ..sample.parsed(), offers: [] }, made)
  crowded = Desk.new(sample.with_row(:stock, "Fish,Freezer,40,40,2028-01-01"), made)
  expect calendar(late)[0].warning == "overdue" and calendar(unlisted)[0].warning == "unlisted"
  expect calendar(late)[0].space == "4 of 12"
  expect calendar(crowded)[0].warning == "NO ROOM" and replies(crowded) == []
}

test "a donor's name can't run as a formula" {
  listed = sample.with_row(:offers, "=1+1,Oats,Dry,1,10,2027-01-11,2028-01-01")
  expect calendar_csv(decided(listed, [(0, :accept(1))])).contains("'=1+1")
}
