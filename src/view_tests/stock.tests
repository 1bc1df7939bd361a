// The stock and deliveries screens, and the counts that they start from.
import ../app { Screen }
import ../helpers {
  add_row, cooler_on, count_as_estimated, end, estimate, friday, fridays_cooler, left, on_monday,
  right, screen_after, start, take_yogurt_and_open_on, tuesday, write_storage,
}
import ../sample
import ../sheets

with Fs, Disk, FileInfo, FileControl = sample.disk()

test "the stock screen accounts for every case, on any day from today" {
  expect screen_after("4" + left).contains("Bagged salad Cooler Tue 12 Jan 200 180 20 · 20")
  expect screen_after("4" + right).contains("Bagged salad Cooler Tue 12 Jan 200 180 · 20 ·")
  expect screen_after("py4" + right.repeat(3)).contains("Yogurt Cooler Tue 19 Jan 160 60 100 · ·")
}

test "the deliveries screen says what each pantry gets" {
  expect screen_after("5" + right).contains("St. Brigid's Milk Sat 16 Jan 100")
  expect screen_after("5" + right.repeat(6)).contains("Nothing goes out")
}

test "the stock and deliveries screens cover every area" {
  expect screen_after("4").contains(
    each("Chicken thighs Freezer Sun 30 May 360 40 320", "Cereal Dry Mon 15 Mar 180 90 90")
  )
  expect screen_after("5").contains(
    each("Eastside Pantry Chicken thighs Sun 30 May 40", "Eastside Pantry Cereal Mon 15 Mar 90")
  )
}

test "a dated count is carried forward to this morning" {
  write_storage(counted: on_monday)
  expect screen_after("4", today: friday).lines()[3..9] == [
    "Cottage cheese Cooler Wed 20 Jan 360 160 200 · ·",
    "Eggs Cooler Fri 5 Feb 240 · 240 · ·",
    "Chicken thighs Freezer Sun 30 May 250 · 250 · ·",
    "Rice Dry 1 Mar 2028 320 120 200 · ·",
    "Canned beans Dry 30 Sep 2028 720 · 720 · ·",
    "",
  ]
}

test "an area with no date is counted this morning, beside others that have one" {
  write_storage(counted: on_monday)
  _ = screen_after("py")
  write_storage(counted: ["", "2027-01-11", "2027-01-11"])
  expect screen_after("4", today: tuesday)
    .contains(each("Bagged salad Cooler Tue 12 Jan 200", "Chicken thighs Freezer Sun 30 May 320"))
  expect screen_after("m", today: tuesday).contains("Wait until the morning after")
}

test "the folder is refused on a day before its count" {
  write_storage(counted: on_monday)
  expect start(today: sample.today - 1) fails sheets.Problem {
    message: "storage.csv: line 2: counted: 2027-01-11 is after today",
  }
}

test "a new count takes in just the loads that came before its day" {
  var run = take_yogurt_and_open_on(tuesday)
  _ = run.press("m\rw")
  expect not Fs.files["bank/estimate.csv"].contains("Yogurt")
  count_as_estimated("2027-01-12")
  expect cooler_on(friday) == fridays_cooler

  run = start(today: friday)
  count_as_estimated("2027-01-15")
  expect run.press("l4").contains("Cooler Fri 15 Jan 760 0 0 0 760")
  expect cooler_on(friday) == fridays_cooler
  expect run.question_after("1u").contains("take the load out of stock.csv")
}

test "the stock screen accounts for each dated area since its count, even if it's overfull" {
  write_storage(cooler: each(24, 9), counted: on_monday)
  expect screen_after(each("4", "4" + right), today: friday).contains(
    each(
      "Area Counted on Counted Received Sent Wasted Left",
      "Cooler Mon 11 Jan 1,160 0 540 20 600",
      "Freezer Mon 11 Jan 360 0 110 0 250",
      "Dry Mon 11 Jan 1,400 0 360 0 1,040",
    )
  )
}

test "an undated area has no account" {
  expect not screen_after("4").contains("Counted")
  write_storage(counted: ["", "2027-01-11", "2027-01-11"])
  shown = screen_after("4")
  expect shown.contains("Freezer Mon 11 Jan 360 0 0 0 360") and not shown.contains("Cooler Mon 11")
}

test "every dated area's account can be reached, however many there are" {
  write_storage(counted: on_monday)
  for shed in 0..40 { add_row(:storage, "Shed {shed},0,2027-01-01") }

  var run = start()
  expect run.press("4").contains(each("40 counts are more than", "all 43 areas", "Bagged salad"))
  _ = run.press(end)
  expect run.state.plan_row == 7
  expect run.press("\t" + end).contains("Shed 39 Fri 1 Jan 0 0 0 0 0")
  expect run.press(right).contains("Tue 12 Jan 2027")
}

test "every screen warns of a count that's more than seven days old" {
  write_storage(counted: on_monday)
  key = "{each(Screen.all).key}"
  expect not screen_after(key, today: sample.today + 7).contains("days old")
  expect screen_after(key, today: sample.today + 8)
    .replace("\n", " ")
    .contains(
      "3 counts are more than 7 days old: Cooler (Mon 11 Jan), Freezer (Mon 11 Jan), Dry (Mon 11 Jan)"
    )
}
