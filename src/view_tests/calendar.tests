// The screens for the receiving calendar and the replies.
import ../helpers {
  Trouble, rename_cooler, screen_after, start, tuesday, wednesday, write_rows, write_storage,
}
import ../model
import ../paperwork
import ../sample

with Fs, Disk, FileInfo, FileControl = sample.disk()

test "an accepted load is on the calendar and has a reply" {
  expect screen_after("2").contains("No loads are expected.")
  expect screen_after("3").contains("There are no replies yet.")
  expect screen_after("py2").contains("Tue 12 Jan 2027\n2 pallets of Yogurt from Meadow Dairy")
  expect screen_after("3").contains("To Meadow Dairy:\nThank you")
}

test "a long area name leaves the calendar readable, and is whole in receiving.csv" {
  name = "Walk-in cooler 1, walk-in cooler 2 and reefer trailer"
  rename_cooler(name)
  _ = screen_after("py")
  expect screen_after("w2", today: wednesday).lines()[2..6] == [
    "Tue 12 Jan 2027",
    "2 pallets of Yogurt from Meadow Dairy",
    "overdue Walk-in cooler 1, walk-in cooler 2 and reefer tra…: 21 of 24 full",
    "",
  ]
  expect Fs.files["bank/receiving.csv"].contains(name)
}

test "whatever an area is called, a truck's load, warning and spaces are all on the calendar" (
  name_length: u8,
  is_wide: Bool,
  donor_words: model.UpTo3,
  extra_columns: model.UpTo10,
  is_overdue: Bool,
  trouble: Trouble,
) {
  run_as_written()
  donor = "Meadow" + " Cooperative".repeat(donor_words)
  write_rows(:offers, "{donor},Yogurt,Cooler,10,80,2027-01-12,2027-01-19")
  name = "Z" + (if is_wide { "冷" } else { "z" }).repeat(name_length % 100)
  rename_cooler(name)
  _ = screen_after("py")
  if trouble is :unlisted { write_rows(:offers, "") }
  if trouble is :no_room { write_storage(cooler: 19) }
  if trouble is :overfull { write_storage(cooler: 18) }
  rename_cooler(name, [:storage])

  var run = start((80 + 4 * extra_columns, 24), if is_overdue { wednesday } else { tuesday })
  truck = copy paperwork.calendar(run.state.desk.value)[0]
  (_, some(below)) = run.press("2").cut_text("Receiving calendar") else panic("it has a title")
  rows = below.lines()[2..].split_where(row => row.is_empty()).first() else panic("it has a truck")
  expect rows.size <= 3 and rows.any(row => row.contains(truck.warning))
  expect rows.any(row => row.contains(truck.space)) and rows.any(row => row.contains("Z"))

  load = "2 pallets of Yogurt from {donor}".words().list()
  shown = rows.join(" ")
  for word in load {
    expect shown.words().list().count(each => each == word) >= load.count(each => each == word)
  }
}
