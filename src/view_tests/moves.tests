// Moving a promised load to another day.
import ../days
import ../helpers {
  Run, add_row, down, friday, home, move_to, new_day, on_monday, right, screen_after, start,
  take_yogurt_and_open_on, thursday, wednesday, write_rows, write_storage,
}
import ../sample

with Fs, Disk, FileInfo, FileControl = sample.disk()

// The yogurt's deliveries, as the day, the pantry and the cases.
fn Run.yogurt_picks(self) -> List<(days.Day, Text, Int)> {
  var picks = List<(days.Day, Text, Int)>()
  for day in sample.today..sample.today + 10 {
    for pick in @state.desk.plans()[0].picks_on(day) {
      if pick.food == "Yogurt" { picks.push((day, pick.pantry, pick.cases)) }
    }
  }

  picks
}

fn Run.every_screen(edit self) -> List<Text> { ["2", "3", "4", "5", "1"].map(key => @press(key)) }

test "d moves a load, which stays selected, and is on its new day after a restart too" {
  var run = start()
  expect run.press("py").contains("d move day")
  expect run.question_after("d").contains("New day 2027-01-12 Tue 12 Jan 2027")
  _ = run.press(new_day("2027-01-14") + "\r")
  if each(false, true) {
    run = start()
    _ = run.press(down)
  }

  shown = run.press("")
  expect shown.lines()[2..4] == [
    "Polar Foods Frozen peas Wed 13 Jan Tue 31 Aug suggest 4 of 8",
    "Meadow Dairy Yogurt Thu 14 Jan Tue 19 Jan taking 2 of 10",
  ]
  expect run.state.selected == 1 and shown.contains("Moved from Tue 12 Jan")

  calendar = run.press("2")
  expect calendar.contains(
    "Thu 14 Jan 2027\n2 pallets of Yogurt from Meadow Dairy Cooler: 13 of 24 full"
  )
  expect calendar.count("Yogurt") == 1 and not calendar.contains("Tue 12")
  expect run.yogurt_picks() == [(friday, "Hope Kitchen", 60), (friday, "St. Brigid's", 100)]
}

test "w writes a moved load's new day, and leaves offers.csv alone" {
  _ = screen_after("py" + move_to("2027-01-14") + "w")
  expect Fs.files["bank/receiving.csv"].utf8_lossy().lines()[1..]
    == ["2027-01-14,Meadow Dairy,Yogurt,Cooler,2,160,2027-01-19,13 of 24,"]
  expect Fs.files["bank/replies.txt"]
    == "To Meadow Dairy:\nThank you for offering 10 pallets of Yogurt. We can take 2 of them (160 cases) on Thu 14 Jan 2027. Please offer the other 8 elsewhere. This replaces Tue 12 Jan 2027.\n"
  expect Fs.files["bank/offers.csv"] == sample.text_of(:offers)
}

test "a load can be moved again, or back, and undoing its promise forgets the move" {
  var run = start()
  _ = run.press("pyw")
  (screens, files) = (run.every_screen(), copy Fs.files)

  expect run.question_after(move_to("2027-01-14") + "d").contains("New day 2027-01-14")
  expect run.press(new_day("2027-01-15") + "\rw").contains("Moved from Tue 12 Jan")
  expect Fs.files["bank/replies.txt"].contains(
    each("on Fri 15 Jan", "This replaces Tue 12 Jan 2027.\n")
  )
  expect run.yogurt_picks().map(pick => (pick.0, pick.2)) == [(friday + 1, 140), (friday + 3, 20)]

  _ = run.press(move_to("2027-01-12") + "w")
  expect run.every_screen() == screens and Fs.files == files

  undone = run.press(move_to("2027-01-14") + "uy")
  expect undone.contains("Yogurt Tue 12 Jan Tue 19 Jan suggest 2 of 10")
  expect not undone.contains("Moved") and not run.press("py").contains("Moved")
}

test "a load that's moved far down a long queue is still selected, and in view" {
  for load in 0..40 {
    add_row(:offers, "Mill,Oats {load},Dry,1,1,2027-01-13,2028-01-01")
  }

  expect screen_after("py" + move_to("2027-01-14"))
    .contains(each("Yogurt Thu 14 Jan Tue 19 Jan taking 2 of 10", "Moved from Tue 12 Jan"))
}

test "the waste from a move is shown before it's made, and then it's what the plan wastes" {
  write_rows(:pantries, "Eastside,Wed Thu,Cooler,20,0")
  write_rows(:stock, "")
  write_rows(
    :offers,
    "Meadow,Milk,Cooler,3,10,2027-01-12,2027-01-14\nHill,Kefir,Cooler,1,10,2027-01-13,2027-01-15",
  )

  var run = start()
  expect run.question_after("ay" + down + "ay" + home + "d" + new_day("2027-01-13")).contains(
    each(
      "Of its 30 cases: 20 delivered in time, 10 wasted.",
      "This wastes an extra 10 cases of other food: • 10 cases of Kefir",
    )
  )
  _ = run.press("\r")
  expect run.state.desk.plans()[0].outcomes.map(outcome => outcome.wasted) == [10, 10]
}

test "a move that's refused or canceled changes nothing" {
  var run = start()
  _ = run.press("py")
  before = copy Fs.files
  _ = run.press("d")
  for (date, reason) in [
    ("2027-01-10", "can't be before today"),
    ("2027-01-20", "can't be after its use-by date, Tue 19 Jan 2027"),
    ("2027-01-32", "Write the new day as a date"),
  ] {
    shown = run.press(new_day(date) + "\r")
    expect shown.contains(reason) and not shown.contains("Enter confirm")
  }

  expect run.press(new_day("2027-01-14")).contains("Enter confirm Esc cancel")
  expect not run.press("\x1b").contains("New day")
  expect run.press(down + "d").contains("Only a load that's promised")
  expect run.press("y\r").contains("Yogurt Tue 12 Jan") and Fs.files == before
}

test "d changes nothing on a referred or received offer" {
  is_dated = each(false, true)
  if is_dated { write_storage(counted: on_monday) }
  _ = screen_after(each("py", "r\r"))
  var run = start(today: wednesday)
  expect not run.press(if is_dated { "m\r" } else { "my" }).contains("d move")
  before = copy Fs.files
  expect run.press("d").contains("Only a load that's promised")
  _ = run.press("y\r")
  expect Fs.files == before
}

test "a move to a day with no room is refused" {
  _ = screen_after(right.repeat(5) + "py")
  before = copy Fs.files
  expect screen_after(move_to("2027-01-11"))
    .contains("That won't fit: Cooler would need 26 of 24 spaces on Mon 11 Jan.")
  expect Fs.files == before
}

test "a load that's past its use-by date can't be moved" {
  _ = screen_after("py")
  expect screen_after("d\r", today: sample.today + 9).contains("can't be after its use-by date")
}

test "a move isn't saved, or shown as made, if the sheets have changed" {
  var run = start()
  _ = run.press("py")
  write_storage(cooler: 12)
  expect run.press(move_to("2027-01-14")).contains(each("Not saved.", "Yogurt Tue 12 Jan"))
}

test "in an overfull area a load can still be moved, but its waste can't be shown" {
  _ = screen_after("py")
  write_storage(cooler: 18)
  var run = start()
  expect run.press(move_to("2027-01-20")).contains("can't be after its use-by date")
  expect run.question_after(new_day("2027-01-14")).contains("waste can't be shown")
  expect run.press("\r")
    .contains(each("Thu 14 Jan Tue 19 Jan 2, area overfull", "Moved from Tue 12 Jan"))
}

test "a load that's overdue and unlisted can be moved, and is there once when its row is back" {
  _ = take_yogurt_and_open_on(wednesday)
  write_rows(:offers, sample.text_of(:offers).lines()[2..].join("\n"))
  var run = start(today: wednesday)
  expect run.press("2").contains("Meadow Dairy overdue")
  expect run.question_after("1d").contains("New day 2027-01-13 Wed 13 Jan 2027")
  expect run.press(new_day("2027-01-14") + "\r")
    .contains("Thu 14 Jan Tue 19 Jan taking 2, unlisted")
  expect run.press("2").contains("Meadow Dairy unlisted")

  Fs.files["bank/offers.csv"] = copy sample.text_of(:offers).bytes
  shown = run.press("1l")
  expect shown.count("Meadow Dairy") == 1
  expect shown.contains("Yogurt Thu 14 Jan Tue 19 Jan taking 2 of 10")
}

test "in an undated area, a moved load is received from the morning after its new day" {
  _ = screen_after("py" + move_to("2027-01-14"))
  waiting = each(wednesday, thursday)
  expect not screen_after("2", today: waiting).contains("overdue")
  expect screen_after(down + "m", today: waiting).contains("Wait until the morning after")
  expect screen_after(down + "my", today: friday).contains("Thu 14 Jan Tue 19 Jan received 2")
}

test "a moved load is received as promised for its new day, and expected then if that's undone" {
  var run = take_yogurt_and_open_on(sample.today)
  _ = run.press(move_to("2027-01-14"))
  run = start(today: thursday)
  expect run.press(down + "m\r").contains(
    "Promised: 160 cases on Thu 14 Jan, use by Tue 19 Jan\nCame: 160 cases on Thu 14 Jan, use by Tue 19 Jan"
  )
  expect run.press("uy")
    .contains(each("Yogurt Thu 14 Jan Tue 19 Jan taking 2 of 10", "Moved from Tue 12 Jan"))
}
