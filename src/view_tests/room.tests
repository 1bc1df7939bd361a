// Promises that have lost their room, and overfull areas.
import ../app { Screen }
import ../helpers {
  add_row, down, end, friday, home, left, on_monday, right, screen_after, start,
  take_milk_on_monday, write_only_a_cooler, write_storage,
}
import ../sample

with Fs, Disk, FileInfo, FileControl = sample.disk()

test "where a promise has no room, other offers are blocked until it's settled" {
  var run = take_milk_on_monday(spaces: 4)
  write_only_a_cooler(1)
  shown = run.press("l" + down + right)
  expect shown.contains("NO ROOM for 2") and shown.contains("Kefir Tue 12 Jan Thu 14 Jan blocked")
  expect shown.contains("First settle Milk from Meadow")
  expect not shown.lower_ascii().contains(each("suggest", "trying", "pallet spaces"))
  expect run.press(home + "uy").contains("Kefir Tue 12 Jan Thu 14 Jan suggest 1 of 2")
}

test "a promise that has lost its room or its row is pointed out" {
  _ = screen_after(down + "py")
  Fs.files["bank/offers.csv"] = copy sample.text_of(:offers).lines()[0].bytes
  expect screen_after("").contains("taking 4, unlisted")
  add_row(:stock, "Fish,Freezer,40,40,2028-01-01")
  expect screen_after("").contains(each("NO ROOM for 4", "This was promised, but Freezer"))
  expect screen_after("{each(Screen.all).key}").contains("for lack of room: Frozen peas")
}

test "every screen names all the promises that have lost their room" {
  _ = screen_after("py" + down + "py" + down.repeat(2) + "py" + down + "py")
  Fs.files["bank/stock.csv"] = copy sample.text_of(:stock).lines()[0].bytes
  write_storage(cooler: 0, freezer: 0, dry: 0)
  expect screen_after("{each(Screen.all).key}")
    .replace("\n", " ")
    .contains("for lack of room: Yogurt, Frozen peas, Pasta, Orange juice")
}

test "promises that are too many to name are counted, and can still be settled" {
  for load in 0..30 {
    add_row(:offers, "Mill,Oats {load},Dry,1,1,2027-01-11,2028-01-01")
  }

  Fs.files["bank/stock.csv"] = copy sample.text_of(:stock).lines()[0].bytes
  _ = screen_after(("py" + down).repeat(30))
  write_storage(dry: 0)
  expect screen_after("")
    .contains(each("30 loads promised, but left out", "NO ROOM for 1", "u undo"))
  expect screen_after("uy").contains("29 loads promised, but left out")
}

test "with one area overfull, the others can still be worked on" {
  _ = screen_after("py")
  write_storage(cooler: 18)
  var run = start()
  expect run.press("{each(Screen.all).key}")
    .contains("Cooler is overfull, with 19 pallets in 18 spaces.")

  queue = run.press("1")
  for row in [
    "Yogurt Tue 12 Jan Tue 19 Jan 2, area overfull",
    "Frozen peas Wed 13 Jan Tue 31 Aug suggest 4 of 8",
    "Cream cakes Sat 16 Jan Sun 17 Jan blocked",
    "Pasta Mon 18 Jan 30 Jun 2028 suggest 6 of 6",
    "Orange juice Wed 20 Jan Mon 25 Jan blocked",
  ] {
    expect queue.contains(row)
  }

  for blocked in [2, 4] { _ = run.press(home + down.repeat(blocked) + "ay") }
  expect run.state.desk.decisions.size == 1

  _ = run.press(home + down + "pyw")
  expect Fs.files["bank/receiving.csv"].utf8_lossy().lines()[1..] == [
    "2027-01-12,Meadow Dairy,Yogurt,Cooler,2,160,2027-01-19,,area overfull",
    "2027-01-13,Polar Foods,Frozen peas,Freezer,4,240,2027-08-31,12 of 12,",
  ]
  expect Fs.files["bank/replies.txt"].utf8_lossy().lines().filter(line => line.starts_with("To "))
    == ["To Polar Foods:"]

  write_storage(cooler: 24)
  mended = run.press("l")
  expect not mended.contains("overfull")
  expect mended.contains("taking 2 of 10") and mended.contains("suggest 8 of 12")
}

test "an overfull area's food is left out of the stock and deliveries screens" {
  _ = screen_after("py")
  write_storage(cooler: 18)
  shown = screen_after(each("4", "5", "5" + right.repeat(3)))
  expect not shown.contains(each("Milk", "Yogurt")) and shown.contains("Chicken thighs")
}

test "in an overfull area she can refer, receive and undo, but not take" {
  _ = screen_after("py" + end + "py")
  write_storage(cooler: 18)
  var run = start(today: sample.today + 2)
  expect run.press("my").contains("received 2")
  expect run.question_after("u").contains(each("waste can't be shown", "press l first"))
  expect run.press("l").contains(each("Loaded the files again.", "received 2"))
  expect run.press("uy").contains("2, area overfull")

  undone = run.press(end + "uy")
  expect undone.contains("Mon 25 Jan blocked") and undone.contains("First settle Cooler")
  expect not undone.contains("Pallet spaces") and not run.press(right + "p").contains("Take")
  expect run.press("rCounty\r3").contains("Please try County.")
  expect run.press("1uy").contains("Mon 25 Jan blocked")
}

test "every overfull area is named, or if there are too many, counted" {
  write_storage(cooler: 18, freezer: 1, dry: 0)
  expect screen_after("")
    .replace("\n", " ")
    .contains(
      each(
        "Cooler is overfull, with 19 pallets in 18 spaces.",
        "Freezer is overfull, with 9 pallets in 1 space.",
        "Dry is overfull, with 24 pallets in 0 spaces.",
      )
    )

  write_storage(cooler: 24)
  for shed in 0..40 {
    add_row(:storage, "Shed {shed},0")
    add_row(:stock, "Oats,Shed {shed},1,1,2028-01-01")
  }

  expect screen_after("").contains(each("40 areas aren't planned.", "Suggest 2 pallets."))
}

test "every screen warns of overfull areas, then of lost room, and then of old counts" {
  var run = start()
  _ = run.press("py" + down + "py")
  write_storage(cooler: 18, freezer: 11, counted: ["", "", "2027-01-03"])
  expect run.press("l{each(Screen.all).key}").lines()[1..4] == [
    "1 area isn't planned. Cooler is overfull, with 19 pallets in 18 spaces.",
    "1 load promised, but left out of the plan for lack of room: Frozen peas",
    "1 count is more than 7 days old: Dry (Sun 3 Jan)",
  ]
}

test "an area is overfull by this morning's stock, and not by its count" {
  write_storage(cooler: 10, counted: on_monday)
  expect not screen_after("", today: friday).contains("overfull")
  write_storage(cooler: 9, counted: on_monday)
  expect screen_after("", today: friday)
    .contains("Cooler is overfull, with 10 pallets in 9 spaces.")
}
