// Marking a load as received: in an undated area, and then in a dated one.
import ../helpers {
  add_row, all_on, came_on, cooler_on, down, friday, fridays_cooler, help_line, on_monday,
  page_down, right, screen_after, start, take_yogurt_and_open_on, tuesday, use_by, wednesday,
  with_cases, write_only_a_cooler, write_rows, write_storage,
}
import ../sample

with Fs, Disk, FileInfo, FileControl = sample.disk()

test "a load can be marked as received from the morning after it's due" {
  expect screen_after("m").contains("Only an accepted load")
  expect screen_after("pym").contains("Wait until the morning after")
  var due_day = start(today: sample.today + 1)
  expect due_day.press("m").contains("Wait until the morning after")
  var next_day = start(today: sample.today + 2)
  expect next_day.press("m").contains("If it came today")
  expect next_day.press("my").contains("received 2")
}

test "the help offers m from the morning after a load is due, or at any time in a dated area" {
  is_dated = each(false, true)
  if is_dated { write_storage(counted: on_monday) }
  _ = screen_after("py")
  today = each(sample.today, tuesday, wednesday)
  expect help_line(screen_after("", today: today))
    == if is_dated or today == wednesday {
      "d move day m mark received u undo w write files l load q quit"
    } else {
      "d move day u undo w write files l load q quit"
    }
}

test "a load that comes today isn't sent out today, which would hide an offer's waste" {
  write_rows(:pantries, "Eastside,Mon Tue Wed,Cooler,80,0")
  write_rows(:stock, "")
  write_rows(
    :offers,
    "Meadow,Yogurt,Cooler,2,80,2027-01-11,2027-01-13\nOther,Kefir,Cooler,1,80,2027-01-11,2027-01-12",
  )

  // She takes the yogurt, and when its truck comes, does whatever the screen tells her to.
  var run = start()
  if run.press("aym").contains("Mark Yogurt from Meadow as received?") {
    write_rows(:stock, "Yogurt,Cooler,160,80,2027-01-13")
    _ = run.press("y")
  }

  expect run.press("5").contains("Nothing goes out on this day.")
  expect run.press("1" + down + "a").contains("This wastes an extra 80 cases")
}

test "a load is received on the day it comes, and stays when its row goes" {
  var run = take_yogurt_and_open_on(tuesday)
  expect run.press("").contains("m mark received")
  expect run.question_after("m").contains(
    each(
      "Day it came 2027-01-12 Tue 12 Jan 2027 Cases 160 80 to a pallet Use by 2027-01-19 Tue 19 Jan 2027",
      "160 delivered in time, 0 wasted.",
      "This wastes no other food.",
    )
  )
  expect run.press("\r").contains("received 160 cases")
  expect run.state.desk.plans()[0]
      .picks_on(tuesday)
      .map(pick => (pick.pantry, pick.food, pick.cases))
    == [("St. Brigid's", "Milk", 100)]
  expect run.press("2").contains("No loads are expected.")

  write_rows(:offers, sample.text_of(:offers).lines()[2..].join("\n"))
  expect cooler_on(friday) == fridays_cooler
  var later = start(today: friday)
  expect later.press("4").contains("Cooler Mon 11 Jan 1,160 160 540 20 760")
  expect later.press("1").contains("Yogurt Tue 12 Jan Tue 19 Jan received 160 cases")
  expect later.press("uy").contains("taking 2, unlisted")
}

test "a load that's marked late is added from the day it came, until that's undone" {
  var run = take_yogurt_and_open_on(friday)
  expect run.question_after("m").contains("Day it came 2027-01-15")
  deliveries = run.press(came_on("2027-01-12") + "\r5")
  expect deliveries.contains("Hope Kitchen Yogurt Tue 19 Jan 60")
  expect deliveries.contains("St. Brigid's Yogurt Tue 19 Jan 40")
  expect cooler_on(friday) == fridays_cooler

  question = run.question_after("1u")
  expect question.contains("This wastes") and not question.contains("stock.csv")
  expect run.press("y2").contains("Yogurt from Meadow Dairy overdue")
  expect cooler_on(friday)[0] == "Cottage cheese,Cooler,360,70,2027-01-20"
}

test "the waste from what's typed is shown before anything is saved" {
  var run = take_yogurt_and_open_on(tuesday)
  before = copy Fs.files
  (keys, own, others) = each(
    (with_cases("240"), 0, "an extra 60 cases of other food: • 60 cases of Cottage cheese"),
    (
      with_cases("130") + use_by("2027-01-15"),
      0,
      "an extra 10 cases of other food: • 10 cases of Milk",
    ),
    (with_cases("130") + use_by("2027-01-14"), 70, "This wastes no other food."),
    (with_cases("640"), 100, "an extra 360 cases of other food: • 360 cases of Cottage cheese"),
  )
  shown = run.press("m" + keys).replace("\n", " ")
  expect shown.contains("in time, {own} wasted.") and shown.contains("Enter confirm")
  expect run.question_after("").contains(others)
  expect not run.press("\x1b").contains("Day it came") and Fs.files == before
}

test "waste that a late receipt caused in past days is shown too" {
  var run = take_yogurt_and_open_on(sample.today + 14)
  expect run.question_after("m" + came_on("2027-01-12") + with_cases("240"))
    .contains("• 60 cases of Cottage cheese, use by Wed 20 Jan 2027")
}

test "a receipt's totals are in view even if its lots don't fit on the screen" {
  _ = take_yogurt_and_open_on(tuesday)
  write_storage(cooler: 99, counted: on_monday)
  for lot in 0..50 { add_row(:stock, "Ham {lot},Cooler,1,1,2027-01-20") }

  var run = start(today: tuesday)
  expect run.press("m" + with_cases("640")).contains(each("100 wasted", "an extra 380 cases"))
  expect run.press(page_down.repeat(5)).contains("Ham 19")
}

test "a receipt that makes no sense, or overfills its area, is refused" {
  var run = take_yogurt_and_open_on(tuesday)
  before = copy Fs.files
  (keys, reason) = each(
    (with_cases("641"), "That won't fit: Cooler would have 25 pallets in 24 spaces."),
    (with_cases("1000000000000"), "That won't fit"),
    (with_cases(each("0", "", "-1", "1.5", "1000000000001", "9".repeat(30))), "from 1"),
    (came_on("2027-01-13"), "can't be after today"),
    (came_on(each("", "2027-02-30")), "Write the day it came as a date"),
    (use_by("19/1/27"), "Write the use-by date as a date"),
  )
  shown = run.press("m" + keys + "\r")
  expect shown.contains(reason) and not shown.contains("Enter confirm") and Fs.files == before
}

test "m says when the count has taken a load in, and doesn't add it" {
  var run = take_yogurt_and_open_on(tuesday)
  expect not run.question_after("m" + came_on("2027-01-11")).contains("isn't added")
  question = run.question_after(came_on("2027-01-10") + with_cases("9999"))
  expect question.contains("that count has taken it in, and it isn't added.")
  expect not question.contains("delivered in time")
  expect run.press("\r4").contains("Cooler Mon 11 Jan 1,160 0")
  expect not run.press("").contains("Yogurt")
}

test "a load that comes early takes its room ahead of an older promise" {
  write_only_a_cooler(2, counted: ["2027-01-11"])
  write_rows(:pantries, "Eastside,Wed,Cooler,20,0")
  write_rows(:stock, "")
  write_rows(
    :offers,
    "Meadow,Milk,Cooler,2,10,2027-01-12,2027-01-21\nHill,Kefir,Cooler,2,10,2027-01-14,2027-01-21",
  )

  var run = start()
  expect run.question_after("ay" + down + "aym")
    .contains("2 pallets of Milk from Meadow would lose their room")
  expect run.press("\r").contains("Milk Tue 12 Jan Thu 21 Jan NO ROOM for 2")
  expect run.press("5" + right.repeat(2)).contains("Eastside Kefir Thu 21 Jan 20")

  expect run.press("1uy").count("taking 2 of 2") == 2
  expect run.press("2").contains("Thu 14 Jan 2027\n2 pallets of Kefir")
  expect run.press("5" + right.repeat(7))
    .contains(each("Wed 20 Jan 2027", "Eastside Kefir Thu 21 Jan 20"))
}

test "in an overfull area a load can still be received, but its waste can't be shown" {
  var run = take_yogurt_and_open_on(friday)
  write_storage(cooler: 9, counted: on_monday)
  expect run.press("lm" + came_on("2027-01-16") + "\r").contains("can't be after today")
  expect run.question_after(came_on("2027-01-12"))
    .contains("Cooler is already overfull, so waste can't be shown.")
  expect run.press("\r").contains(each("received 160 cases", "with 12 pallets in 9 spaces"))
  expect cooler_on(friday) == fridays_cooler
  expect run.question_after("u").contains("Cooler is already overfull, so waste can't be shown.")
}

test "a received load's panel has what came beside what was promised" {
  var run = take_yogurt_and_open_on(friday)
  _ = run.press("m" + came_on("2027-01-13") + with_cases("130") + use_by("2027-01-18") + "\r")
  (date, spaces, days_later, words) = each(
    ("2027-01-11", 24, 0, "Fri 15 Jan 70 · · 90"),
    ("2027-01-11", 24, 400, "Of its 130 cases: 130 delivered in time, 0 wasted."),
    ("2027-01-11", 1, 0, "until a count takes it in"),
    ("2027-01-14", 24, 0, "A count has taken it in"),
  )
  write_storage(cooler: spaces, counted: all_on(date))
  shown = screen_after("", today: friday + days_later)
  expect shown.contains(words)
  expect shown.contains(
    if days_later == 0 {
      "Promised: 160 cases on Tue 12 Jan, use by Tue 19 Jan\nCame: 130 cases on Wed 13 Jan, use by Mon 18 Jan"
    } else {
      "Came: 130 cases on 13 Jan 2027"
    }
  )
}
