// Correcting a row in offers.csv once its offer has been taken.
import ../helpers {
  add_row, down, end, home, page_down, right, screen_after, start, take_yogurt_and_open_on, tuesday,
  write_rows, write_storage,
}
import ../model
import ../sample

with Fs, Disk, FileInfo, FileControl = sample.disk()

test "a corrected row warns of the promise that it may replace" {
  var run = start()
  _ = run.press("py")
  Fs.files["bank/offers.csv"] =
    copy sample.text_of(:offers).replace("Meadow Dairy", "Meadow Dairies").bytes
  promise = "2 pallets of Yogurt from Meadow Dairy"
  shown = run.press("l" + down).replace("\n", " ")
  expect shown.contains("suggest 0 of 10") and shown.contains(promise)
  expect run.question_after("p")
    .contains(each(promise, "If this offer replaces it, undo it first."))
  _ = run.press("\x1b")
  expect not run.press(end).contains("unlisted promise")

  mended = run.press(home + "uy")
  expect mended.contains("suggest 2 of 10") and not mended.contains("unlisted")
}

// Whether the edited row is for the promise's area, and if not, what becomes of that area.
type Move = same_area | other_area | from_full_area | from_overfull_area

test "however a promised row is edited, it's warned of just if it keeps its donor or its food" (
  donor: model.UpTo3,
  food: model.UpTo3,
  move: Move,
  is_still_listed: Bool,
) {
  run_as_written()
  row = "Café Zoë,Crème,Cooler,2,10,2027-01-12,2027-01-19\n"
  write_rows(:offers, row)
  _ = screen_after("ay")

  // The first two of each are the same name, and the last swaps the donor with the food.
  (donors, foods) =
    (["Café Zoë", "CAFÉ ZOË", "Café Zoë 2", "Crème"], ["Crème", "crÈme", "Cream", "Café Zoë"])
  area = if move is :same_area { "Cooler" } else { "Dry" }
  edited = "{donors[donor]},{foods[food]},{area},1,20,2027-01-13,2027-06-01\n"
  write_rows(:offers, if is_still_listed { row + edited } else { edited })
  write_rows(:stock, "Ham,Cooler,1000,1000,2028-01-01")
  if move is :from_full_area { write_storage(cooler: 1) }
  if move is :from_overfull_area { write_storage(cooler: 0) }

  var run = start()
  is_linked = not is_still_listed and (donor < 2 or food < 2)
  for shown in [run.press(end).replace("\n", " "), run.question_after("a")] {
    expect shown.contains("1 unlisted promise") == is_linked
    expect shown.contains("2 pallets of Crème from Café Zoë") == is_linked
  }

  expect run.press("y").contains("taking 1 of 1")
}

test "lookalikes that are too many to name are counted, and don't hide the extra waste" {
  for load in 0..40 {
    add_row(:offers, "Meadow Dairy,Oats {load},Dry,1,1,2027-03-01,2028-01-01")
  }

  write_storage(dry: 99)
  _ = screen_after(down.repeat(5) + ("ay" + down).repeat(40))
  Fs.files["bank/offers.csv"] = copy sample.text_of(:offers).bytes
  var run = start()
  projection = run.press(right)
  expect projection.contains("40 unlisted promises have") and projection.contains("Oats 0")
  expect projection.contains("Extra waste in other food: 60 cases")
  question = run.press("p")
  expect question.contains("40 unlisted promises have") and question.contains("an extra 60 cases")
  expect run.press(page_down.repeat(5)).contains("39")
}

test "a received load whose row is edited isn't taken for an unlisted promise" {
  var run = take_yogurt_and_open_on(tuesday)
  _ = run.press("m\r")
  Fs.files["bank/offers.csv"] = copy sample.text_of(:offers).replace("10,80", "2,80").bytes
  expect run.press("l").contains("received 160 cases")
  shown = run.press(down)
  expect shown.contains("suggest 0 of 2") and not shown.contains("unlisted")
}
