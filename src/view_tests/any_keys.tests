// Whatever is pressed, the queue on the screen is the one that's saved.
import ../helpers {
  Run, down, end, friday, new_day, on_monday, right, screen_after, start, tuesday, write_storage,
}
import ../model
import ../sample

with Fs, Disk, FileInfo, FileControl = sample.disk()

// Each choice picks one of the keys that do something just then. They come after the keys `first`,
// and before the keys `last`.
fn expect_queue_is_saved(take run: Run, choices: [u8], first: Str = "", last: Str = "") {
  today = run.state.today.day()
  _ = run.press(first)
  for choice in choices.first_items(30) {
    events = run.session.active_events()
    run.session.send_event(events[choice % events.size])
    _ = run.press("")
  }

  _ = run.press(last)
  expect run.state.desk.queue == start(today: today).state.desk.queue
}

fn any_size(columns: u8, rows: u8) -> (Int, Int) { (Int(columns) % 120, Int(rows) % 40) }

test "after any keys, on a screen of any size, the queue is the one that's saved" (
  columns: u8,
  rows: u8,
  choices: List<u8>,
) {
  run_as_written()
  expect_queue_is_saved(start(any_size(columns, rows)), choices)
}

// The yogurt is promised and has lost its row, and the peas have been received.
test "with a promise left out of the plan, after any keys, the queue is the one that's saved" (
  storage: model.UpTo3,
  choices: List<u8>,
) {
  run_as_written()
  _ = screen_after(right.repeat(5) + "py" + down + "py")
  var later = start(today: sample.today + 3)
  expect later.press(down + "my").contains("received 4")
  Fs.files["bank/offers.csv"] = copy sample.text_of(:offers).replace("Meadow", "Hill").bytes
  (cooler, others) = [(20, 30), (18, 30), (20, 0), (0, 0)][storage]
  write_storage(cooler, freezer: others, dry: others)

  expect_queue_is_saved(start(), choices)
}

test "in dated areas, after any keys, on a screen of any size, the queue is the one that's saved" (
  columns: u8,
  rows: u8,
  cooler_spaces: model.UpTo3,
  choices: List<u8>,
) {
  run_as_written()
  write_storage(counted: on_monday)
  _ = screen_after("py" + down + "py" + end + "py")
  _ = screen_after(down + "m\r", today: tuesday)
  write_storage(cooler: [24, 13, 10, 9][cooler_spaces], counted: on_monday)
  expect_queue_is_saved(start(any_size(columns, rows), friday), choices, first: "m", last: "\r")
}

test "with a move being typed, after any keys, the queue is the one that's saved" (
  columns: u8,
  rows: u8,
  cooler_spaces: model.UpTo3,
  choices: List<u8>,
) {
  run_as_written()
  _ = screen_after("py" + down + "py" + end + "py")
  write_storage(cooler: [24, 20, 19, 18][cooler_spaces])
  typed = "d" + new_day("2027-01-11")
  expect_queue_is_saved(start(any_size(columns, rows)), choices, first: typed, last: "\r")
}
