// Loads that haven't been marked as received by the day after they were due.
import ../helpers {
  Trouble, add_row, all_on, count_as_estimated, down, estimate_on, friday, move_to, on_monday,
  right, screen_after, start, take_yogurt_and_open_on, wednesday, write_rows, write_storage,
}
import ../model
import ../sample

with Fs, Disk, FileInfo, FileControl = sample.disk()

test "an overdue load says so on its row and in its panel" {
  var run = take_yogurt_and_open_on(wednesday)
  shown = run.press("")
  expect shown.lines()[2] == "Meadow Dairy Yogurt Tue 12 Jan Tue 19 Jan taking 2, overdue"
  expect shown.contains("It's overdue") and not shown.contains("may already be")
}

test "a load that's only promised plays no part in past days" {
  write_storage(counted: on_monday)
  _ = screen_after("py")
  expect screen_after("2", today: friday).contains("2 pallets of Yogurt from Meadow Dairy overdue")
  expect screen_after("4", today: friday).contains("Cottage cheese Cooler Wed 20 Jan 360")
  expect not screen_after("5", today: friday).contains("Yogurt")
  expect screen_after("5" + right, today: friday).contains("Mobile Market Yogurt")
}

test "a load that was counted before it's marked isn't counted twice" {
  write_storage(counted: on_monday)
  Fs.files["bank/offers.csv"] =
    copy sample.text_of(:offers).replace("2027-01-18", "2027-01-12").bytes
  _ = screen_after(down + "ay")
  var run = start(today: sample.today + 7)
  _ = run.press("w" + down)
  count_as_estimated("2027-01-18")
  add_row(:stock, "Pasta,Dry,420,70,2028-06-30")
  warning = "It may already be in the count of Mon 18 Jan"
  expect run.press("l").contains(each("taking 6, overdue", warning))

  before = copy Fs.files
  expect run.question_after("m").contains(each(warning, "Day it came Cases 420"))
  expect run.press("\r").contains("Write the day it came") and Fs.files == before
  expect run.press("2027-01-12\r").contains("received 420 cases")
  expect estimate_on(sample.today + 8).filter(row => row.contains("Pasta"))
    == ["Pasta,Dry,420,70,2028-06-30"]
}

test "whenever a load is due and its area is counted, it's never added twice without a warning" (
  moved_by: model.UpTo3,
  counted_after: model.UpTo3,
  opened_after: model.UpTo3,
  trouble: Trouble,
) {
  run_as_written()
  (due, counted) = (12 + moved_by, 12 + counted_after)
  opened = counted + opened_after
  write_rows(:offers, sample.text_of(:offers).lines()[1])
  _ = screen_after("py" + move_to("2027-01-{due}"))
  write_rows(:stock, if trouble is :overfull { "Ham,Cooler,9000,10,2028-01-01" } else { "" })
  write_storage(
    cooler: if trouble is :no_room { 1 } else { 24 },
    counted: all_on("2027-01-{counted}"),
  )
  if trouble is :unlisted { write_rows(:offers, "") }

  var run = start(today: sample.today + opened - 11)
  shown = run.press("").lines().map(line => "{line}")
  row = shown.find_where(line => line.starts_with("Meadow Dairy")) else panic("it's in the queue")
  is_plainly_overdue = due < opened and trouble is :nothing
  expect shown[row].ends_with(if is_plainly_overdue { "taking 2, overdue" } else { trouble.row })

  panel = shown[row + 1..].join(" ")
  question = run.question_after("m")
  expect panel.contains("overdue") == (due < opened)
  for words in [panel, question] {
    expect words.contains("may already be in the count") == (due < counted)
  }

  // If its truck came on time, this count has it. Then just confirming mustn't add it again.
  before = copy Fs.files
  _ = run.press("\r")
  if due < counted {
    expect question.contains("Day it came Cases") and Fs.files == before
  } else {
    expect question.contains("Day it came 2027-01-{opened}")
  }
}
