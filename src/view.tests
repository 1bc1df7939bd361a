// These tests press keys on the sample, with no terminal.
import csv
import file_details
import io
import random
import ./decisions
import ./helpers {
  Run, Trouble, add_row, all_on, cooler_on, count_as_estimated, down, end, estimate, estimate_on,
  friday, fridays_cooler, home, left, move_to, new_day, on_monday, refusal_to_start, rename_cooler,
  right, screen_after, start, take_yogurt_and_open_on, thursday, tuesday, wednesday, write_rows,
  write_storage,
}
import ./model
import ./offer
import ./paperwork
import ./sample
import ./sheets { Sheet }

with Fs, Disk, FileInfo, FileControl = sample.disk()

test "an accepted load is on the calendar and has a reply" {
  expect screen_after("2").contains("No loads are expected.")
  expect screen_after("3").contains("There are no replies yet.")
  expect screen_after("py2").contains("Tue 12 Jan 2027\n2 pallets of Yogurt from Meadow Dairy")
  expect screen_after("3").contains("To Meadow Dairy:\nThank you")
}

test "w writes the paperwork, with what was decided on another terminal" {
  var run = start()
  _ = screen_after("py")
  expect run.press("w").contains("Wrote receiving.csv and replies.txt.")
  expect Fs.files[each("bank/receiving.csv", "bank/replies.txt")].contains("Meadow Dairy")
  Fs.free_bytes = 0
  expect run.press("w").contains("Not written.")
}

test "a promise that has gone from decisions.json is named, and stays on the written calendar" {
  var run = start()
  _ = run.press("pyw")
  _ = Fs.files.swap_remove("bank/decisions.json")
  expect run.press(each("w", "l"))
    .replace("\n", " ")
    .contains("2 pallets of Yogurt from Meadow Dairy")
  expect Fs.files[each("bank/receiving.csv", "bank/replies.txt")].contains("Meadow Dairy")
}

test "with decisions.json lost, she starts afresh once receiving.csv lists no load" {
  _ = screen_after("pyw")
  _ = Fs.files.swap_remove("bank/decisions.json")
  expect start() fails sheets.Problem { .. }

  calendar = Fs.files.swap_remove("bank/receiving.csv") else panic("w wrote it")
  header = calendar.utf8_lossy().lines()[0]
  kept: Str? = each(none, header, "")
  if kept is some(text) { Fs.files["bank/receiving.csv"] = copy text.bytes }
  expect screen_after("").contains("suggest 2 of 10")
}

test "a respelled area isn't taken for a lost promise" {
  var run = start()
  _ = run.press("py")
  rename_cooler("COOLER", [:storage])
  expect run.press("w").contains(each("Wrote", "taking 2 of 10"))
}

type Step =
  | take_one
  | refer
  | receive
  | undo
  | undo_elsewhere
  | delete_file
  | restore_file
  | load
  | write
  | restart

test "whatever happens to decisions.json, she's told of just the promises and receipts that it lost" (
  seed: u64,
) {
  run_as_written()
  var rng = random.new(seed)
  var run = start(), copies: List<List<u8>> = []
  for turn in 0..30 {
    // Loads are promised at first, and are due by the end.
    today = if turn < 15 { sample.today } else { sample.today + 10 }
    if turn == 15 { run = start_again(today) }
    select = home + down.repeat(rng.below(5))
    match Step.all[rng.below(Step.all.size)] {
      :take_one => _ = run.press(select + "py")
      :refer => _ = run.press(select + "r\r")
      :receive => _ = run.press(select + "my")
      :undo => _ = run.press(select + "uy")
      :undo_elsewhere => {
        var other = start_again(sample.today)
        _ = other.press(select + "uy")
      }
      :delete_file => _ = Fs.files.swap_remove("bank/decisions.json")
      :restore_file => if rng.choice(copies) is some(older) {
        Fs.files["bank/decisions.json"] = copy older
      }
      :load => run.expect_to_be_told("l")
      :write => run.expect_to_be_told("w")
      :restart => run = start_again(today)
    }

    if Fs.files.get("bank/decisions.json") is some(saved) { copies.push(saved) }
  }
}

// If the calendar is the only record of any load, she has to be told of each before a run can
// start.
fn start_again(today: days.Day) -> Run {
  before = copy Fs.files
  rows: List<List<Text>> = if before.get("bank/receiving.csv") is some(written) {
    csv.rows(written.utf8_lossy(), ',')
  } else {
    []
  }

  if rows.size > 1 and not before.has("bank/decisions.json") {
    refusal = refusal_to_start()
    for row in rows[1..] {
      pallets = row[4].to_int() else panic("that column has the pallets")
      expect refusal.contains("{look.pallets(pallets)} of {row[2]} from {row[1]}")
    }

    expect Fs.files == before
    _ = Fs.files.swap_remove("bank/receiving.csv")
  }

  start(today: today)
}

fn Run.expect_to_be_told(edit self, key: Str) {
  before = copy @state.desk.queue
  screen = @press(key).replace("\n", " ")
  var has_lost_any = false
  for position, entry in before {
    now = @state.desk.queue[position]
    (pallets, is_lost) = if entry.status is :decided(:received(received)) {
      (received, now.status != entry.status)
    } else {
      promised = entry.promised_pallets() else continue
      (promised, now.promised_pallets() != promised and now.status != :decided(:received(promised)))
    }

    expect screen.contains("{look.pallets(pallets)} of {entry.offer.food} from") == is_lost
    if is_lost { has_lost_any = true }
  }

  if key == "w" { expect screen.contains("Wrote") != has_lost_any }
}

test "the stock screen accounts for every case, on any day from today" {
  expect screen_after("4" + left).contains("Bagged salad Cooler Tue 12 Jan 200 180 20 · 20")
  expect screen_after("4" + right).contains("Bagged salad Cooler Tue 12 Jan 200 180 · 20 ·")
  expect screen_after("py4" + right.repeat(3)).contains("Yogurt Cooler Tue 19 Jan 160 60 100 · ·")
}

test "the deliveries screen says what each pantry gets" {
  expect screen_after("5" + right).contains("St. Brigid's Milk Sat 16 Jan 100")
  expect screen_after("5" + right.repeat(6)).contains("Nothing goes out")
}

test "the stock and deliveries screens cover every area" {
  expect screen_after("4").contains(
    each("Chicken thighs Freezer Sun 30 May 360 40 320", "Cereal Dry Mon 15 Mar 180 90 90")
  )
  expect screen_after("5").contains(
    each("Eastside Pantry Chicken thighs Sun 30 May 40", "Eastside Pantry Cereal Mon 15 Mar 90")
  )
}

// The yogurt is promised and has lost its row, and the peas have been received.
test "with a promise left out of the plan, after any keys, the queue is the one that's saved" (
  storage: model.UpTo3,
  choices: List<u8>,
) {
  run_as_written()
  _ = screen_after(right.repeat(5) + "py" + down + "py")
  var later = start(today: sample.today + 3)
  expect later.press(down + "my").contains("received 4")
  Fs.files["bank/offers.csv"] = copy sample.text_of(:offers).replace("Meadow", "Hill").bytes
  (cooler, others) = [(20, 30), (18, 30), (20, 0), (0, 0)][storage]
  write_storage(cooler, freezer: others, dry: others)

  expect_queue_is_saved(start(), choices)
}

// Each choice picks one of the keys that do something just then. They come after the keys `first`,
// and before the keys `last`.
fn expect_queue_is_saved(take run: Run, choices: [u8], first: Str = "", last: Str = "") {
  today = run.state.today.day()
  _ = run.press(first)
  for choice in choices.first_items(30) {
    events = run.session.active_events()
    run.session.send_event(events[choice % events.size])
    _ = run.press("")
  }

  _ = run.press(last)
  expect run.state.desk.queue == start(today: today).state.desk.queue
}

fn any_size(columns: u8, rows: u8) -> (Int, Int) { (Int(columns) % 120, Int(rows) % 40) }

test "after any keys, on a screen of any size, the queue is the one that's saved" (
  columns: u8,
  rows: u8,
  choices: List<u8>,
) {
  run_as_written()
  expect_queue_is_saved(start(any_size(columns, rows)), choices)
}

test "a dated count is carried forward to this morning" {
  write_storage(counted: on_monday)
  expect screen_after("4", today: friday).lines()[3..9] == [
    "Cottage cheese Cooler Wed 20 Jan 360 160 200 · ·",
    "Eggs Cooler Fri 5 Feb 240 · 240 · ·",
    "Chicken thighs Freezer Sun 30 May 250 · 250 · ·",
    "Rice Dry 1 Mar 2028 320 120 200 · ·",
    "Canned beans Dry 30 Sep 2028 720 · 720 · ·",
    "",
  ]
}

test "an area with no date is counted this morning, beside others that have one" {
  write_storage(counted: on_monday)
  _ = screen_after("py")
  write_storage(counted: ["", "2027-01-11", "2027-01-11"])
  expect screen_after("4", today: tuesday)
    .contains(each("Bagged salad Cooler Tue 12 Jan 200", "Chicken thighs Freezer Sun 30 May 320"))
  expect screen_after("m", today: tuesday).contains("Wait until the morning after")
}

test "the folder is refused on a day before its count" {
  write_storage(counted: on_monday)
  expect start(today: sample.today - 1) fails sheets.Problem {
    message: "storage.csv: line 2: counted: 2027-01-11 is after today",
  }
}

test "the stock screen accounts for each dated area since its count, even if it's overfull" {
  write_storage(cooler: each(24, 9), counted: on_monday)
  expect screen_after(each("4", "4" + right), today: friday).contains(
    each(
      "Area Counted on Counted Received Sent Wasted Left",
      "Cooler Mon 11 Jan 1,160 0 540 20 600",
      "Freezer Mon 11 Jan 360 0 110 0 250",
      "Dry Mon 11 Jan 1,400 0 360 0 1,040",
    )
  )
}

test "an undated area has no account" {
  expect not screen_after("4").contains("Counted")
  write_storage(counted: ["", "2027-01-11", "2027-01-11"])
  shown = screen_after("4")
  expect shown.contains("Freezer Mon 11 Jan 360 0 0 0 360") and not shown.contains("Cooler Mon 11")
}

test "every dated area's account can be reached, however many there are" {
  write_storage(counted: on_monday)
  for shed in 0..40 { add_row(:storage, "Shed {shed},0,2027-01-01") }

  var run = start()
  expect run.press("4").contains(each("40 counts are more than", "all 43 areas", "Bagged salad"))
  _ = run.press(end)
  expect run.state.plan_row == 7
  expect run.press("\t" + end).contains("Shed 39 Fri 1 Jan 0 0 0 0 0")
  expect run.press(right).contains("Tue 12 Jan 2027")
}

test "every screen warns of a count that's more than seven days old" {
  write_storage(counted: on_monday)
  key = "{each(Screen.all).key}"
  expect not screen_after(key, today: sample.today + 7).contains("days old")
  expect screen_after(key, today: sample.today + 8)
    .replace("\n", " ")
    .contains(
      "3 counts are more than 7 days old: Cooler (Mon 11 Jan), Freezer (Mon 11 Jan), Dry (Mon 11 Jan)"
    )
}

test "w writes this morning's stock, even for an overfull area, and changes no sheet" {
  write_storage(cooler: each(24, 10, 9), counted: on_monday)
  before = copy Fs.files
  expect estimate_on(friday) == [
    "Cottage cheese,Cooler,360,70,2027-01-20",
    "Eggs,Cooler,240,60,2027-02-05",
    "Chicken thighs,Freezer,250,40,2027-05-30",
    "Rice,Dry,320,50,2028-03-01",
    "Canned beans,Dry,720,80,2028-09-30",
  ]
  for sheet in Sheet.all {
    expect Fs.files["bank/{sheet.file}"] == before["bank/{sheet.file}"]
  }
}

test "a new count takes in just the loads that came before its day" {
  var run = take_yogurt_and_open_on(tuesday)
  _ = run.press("m\rw")
  expect not Fs.files["bank/estimate.csv"].contains("Yogurt")
  count_as_estimated("2027-01-12")
  expect cooler_on(friday) == fridays_cooler

  run = start(today: friday)
  count_as_estimated("2027-01-15")
  expect run.press("l4").contains("Cooler Fri 15 Jan 760 0 0 0 760")
  expect cooler_on(friday) == fridays_cooler
  expect run.question_after("1u").contains("take the load out of stock.csv")
}

test "in dated areas, after any keys, on a screen of any size, the queue is the one that's saved" (
  columns: u8,
  rows: u8,
  cooler_spaces: model.UpTo3,
  choices: List<u8>,
) {
  run_as_written()
  write_storage(counted: on_monday)
  _ = screen_after("py" + down + "py" + end + "py")
  _ = screen_after(down + "m\r", today: tuesday)
  write_storage(cooler: [24, 13, 10, 9][cooler_spaces], counted: on_monday)
  expect_queue_is_saved(start(any_size(columns, rows), friday), choices, first: "m", last: "\r")
}

test "with a move being typed, after any keys, the queue is the one that's saved" (
  columns: u8,
  rows: u8,
  cooler_spaces: model.UpTo3,
  choices: List<u8>,
) {
  run_as_written()
  _ = screen_after("py" + down + "py" + end + "py")
  write_storage(cooler: [24, 20, 19, 18][cooler_spaces])
  typed = "d" + new_day("2027-01-11")
  expect_queue_is_saved(start(any_size(columns, rows)), choices, first: typed, last: "\r")
}

test "w keeps a correction in estimate.csv, until it's in stock.csv" {
  write_storage(counted: on_monday)
  var run = start(today: wednesday)
  _ = run.press("w")
  corrected = estimate().replace("Milk,Cooler,200", "Milk,Cooler,170")
  Fs.files["bank/estimate.csv"] = copy corrected.bytes

  for shown in [run.press(down + "pyw"), screen_after("w", today: wednesday)] {
    expect estimate() == corrected and corrected.contains("Milk,Cooler,170")
    expect shown.replace("\n", " ")
      .contains(each("estimate.csv was kept", "isn't up to date", "Move it away"))
    expect Fs.files[each("bank/receiving.csv", "bank/replies.txt")].contains("Frozen peas")
  }

  count_as_estimated("2027-01-13")
  expect estimate_on(thursday).has("Milk,Cooler,30,60,2027-01-16")
  expect not estimate_on(friday).any(row => row.contains("Milk"))
}

test "w writes nothing if stock.csv is a link to estimate.csv" {
  write_storage(counted: on_monday)
  io.rename("bank/stock.csv", "bank/estimate.csv")
  file_details.make_symlink("estimate.csv", "bank/stock.csv")
  var run = start(today: wednesday)
  for _ in 0..2 {
    shown = run.press("w")
    expect io.read_text("bank/stock.csv").contains("Milk,Cooler,300")
    expect shown.contains("Not written. stock.csv and estimate.csv are the same file")
    expect not Fs.files.has("bank/receiving.csv")
  }
}

type Counting = write | correct | put_back_older | save_as_stock | move_away | next_day | restart

test "however she works on estimate.csv, w replaces it just when that loses nothing" (seed: u64) {
  run_as_written()
  var rng = random.new(seed)
  write_storage(counted: on_monday)
  var today = sample.today
  var run = start()
  var last_written: List<u8>? = none
  var versions: List<List<u8>> = []
  for _ in 0..30 {
    had = copy Fs.files.get("bank/estimate.csv")
    if had is some(text) { versions.push(text) }
    match Counting.all[max(rng.below(Counting.all.size + 3) - 3, 0)] {
      :write => {
        stock = copy Fs.files["bank/stock.csv"]
        shown = run.press("w")
        fresh = paperwork.estimate_csv(run.state.desk.value).into_bytes()
        is_safe = had is none or had == last_written or had == fresh or had == stock
        if is_safe { last_written = fresh }
        expect Fs.files.get("bank/estimate.csv") == if is_safe { last_written } else { had }
        expect shown.contains("was kept") != is_safe and shown.contains("Wrote")
        expect Fs.files["bank/stock.csv"] == stock
      }
      :correct => if had is some(text) {
        Fs.files["bank/estimate.csv"] = concat([text, "Oats,Dry,{rng.below(2)},50,2028-01-01\r\n"])
      }
      :put_back_older => if rng.choice(versions) is some(older) {
        Fs.files["bank/estimate.csv"] = copy older
      }
      :save_as_stock => if had is some(text) { Fs.files["bank/stock.csv"] = text }
      :move_away => _ = Fs.files.swap_remove("bank/estimate.csv")
      :next_day => {
        today += 1
        run = start(today: today)
      }
      :restart => run = start(today: today)
    }
  }
}

type Link = from_hers | to_hers | hard

fn read_folder() -> List<(Text, List<u8>)> {
  io.list_names("bank").map(name => (copy name, io.read("bank/{name}")))
}

test "if any of her files is linked with any other that w writes, nothing is written" {
  run_as_written()
  write_storage(counted: on_monday)
  _ = screen_after("py")
  inputs = io.list_names("bank")
  _ = screen_after("w")
  Fs.files["bank/estimate.csv"].extend("Oats,Dry,1,50,2028-01-01\r\n")

  hers = each(inputs + ["estimate.csv"])
  output = each(io.list_names("bank").filter(name => not inputs.has(name) and name != hers))
  io.remove("bank/{output}")
  bank = io.Folder.open_to_edit("bank")
  match each(Link.all) {
    :from_hers => {
      io.rename("bank/{hers}", "bank/{output}")
      file_details.make_symlink_below(bank, hers, output)
    }
    :to_hers => file_details.make_symlink_below(bank, output, hers)
    :hard => file_details.make_hard_link("bank/{hers}", "bank/{output}")
  }

  before = read_folder()
  shown = screen_after("w", today: wednesday).replace("\n", " ")
  expect read_folder() == before
  expect shown.contains("Not written. {hers} and {output} are the same file")
}

test "an older decisions.json doesn't silently lose a receipt" {
  _ = take_yogurt_and_open_on(tuesday)
  older = copy Fs.files["bank/decisions.json"]
  _ = screen_after("m\t400\r", today: tuesday)
  var run = start(today: wednesday)
  _ = run.press("w")
  Fs.files["bank/decisions.json"] = older

  shown = run.press("w").replace("\n", " ")
  expect estimate().contains("Yogurt,Cooler,400")
  expect shown.contains("Not written. 1 load has changed in decisions.json.")
  expect shown.contains(
    "2 pallets of Yogurt from Meadow Dairy (had come on Tue 12 Jan, 400 cases, use by Tue 19 Jan)."
  )
  expect run.press("w").contains("Wrote") and not estimate().contains("Yogurt")
  expect Fs.files["bank/receiving.csv"].ends_with("overdue\r\n")
}

test "an older decisions.json doesn't silently lose a move" {
  var run = start()
  _ = run.press("py")
  older = copy Fs.files["bank/decisions.json"]
  _ = run.press(move_to("2027-01-14") + "w")
  Fs.files["bank/decisions.json"] = older

  shown = run.press("w").replace("\n", " ")
  expect Fs.files["bank/receiving.csv"].contains("2027-01-14,Meadow")
  expect shown.contains("2 pallets of Yogurt from Meadow Dairy (was due Thu 14 Jan).")
  expect run.press("w").contains("Wrote")
  expect Fs.files["bank/receiving.csv"].contains("2027-01-12,Meadow")
}

// Each way that the Yogurt can stand. The keys are pressed on Monday, and then on Friday.
table Standing   | monday: Str       | friday: Str                   | is_dated: Bool {
  undecided      | ""                | ""                            | true
  referred       | "r\r"             | ""                            | true
  promised       | "py"              | ""                            | true
  more_pallets   | "\x1b[Cpy"        | ""                            | true
  moved          | "pyd2027-01-13\r" | ""                            | true
  handed_over    | "py"              | "my"                          | false
  came           | "py"              | "m2027-01-12\r"               | true
  came_later     | "py"              | "m2027-01-13\r"               | true
  came_short     | "py"              | "m2027-01-12\t99\r"           | true
  came_older     | "py"              | "m2027-01-12\t\t2027-01-18\r" | true
  moved_and_came | "pyd2027-01-13\r" | "m2027-01-12\r"               | true
}

fn decisions_for(standing: Standing) -> List<u8> {
  Fs.files["bank/decisions.json"] = decisions.to_json([]).into_bytes()
  write_storage(counted: all_on(if standing.is_dated { "2027-01-11" } else { "" }))
  _ = screen_after(standing.monday)
  _ = screen_after(standing.friday, today: friday)
  copy Fs.files["bank/decisions.json"]
}

fn needs_no_warning(before: Standing, after: Standing) -> Bool {
  before == after or match before {
    :undecided | :referred => true
    :promised => after is :handed_over | :came | :came_later | :came_short | :came_older
    :moved => after is :moved_and_came
    else => false
  }
}

test "whichever copy of decisions.json replaces another, she's told just if something is lost" {
  run_as_written()
  copies = Standing.all.map(standing => decisions_for(standing))
  write_storage(counted: all_on(each("", "2027-01-11", "2027-01-15")))
  for before in Standing.all {
    for after in Standing.all {
      Fs.files["bank/decisions.json"] = copy copies[Int(before)]
      var run = start(today: friday)
      Fs.files["bank/decisions.json"] = copy copies[Int(after)]
      files = copy Fs.files
      is_named = run.press("w").replace("\n", " ").contains("pallets of Yogurt from Meadow Dairy")
      is_lost = not needs_no_warning(before, after)
      expect (before, after, is_named) == (before, after, is_lost)
      if is_lost { expect Fs.files == files }
      expect run.press("w").contains("Wrote")
    }
  }
}

test "lost loads that are too many to name are counted, and old receipts are named last" {
  _ = screen_after("py" + down + "py")
  var made = decisions.from_json(Fs.files["bank/decisions.json"])
  older = decisions.to_json([decisions.Decision { ..made[0], moved_to: made[1].offer.arrives }])
  for load in 0..200 {
    made.insert(0, decisions.Decision {
      offer: offer.Offer { ..made[0].offer, food: "Oats {load}" },
      answer: :received(1),
    })
  }

  Fs.files["bank/decisions.json"] = decisions.to_json(made).into_bytes()
  var run = start()
  Fs.files["bank/decisions.json"] = older.into_bytes()
  expect run.press("w")
    .replace("\n", " ")
    .contains(
      each(
        "201 promises have gone from decisions.json. 1 load has changed",
        "again: 2 pallets of Yogurt from Meadow Dairy (was due Tue 12 Jan), 4 pallets of Frozen peas",
      )
    )
}

test "a long area name leaves the calendar readable, and is whole in receiving.csv" {
  name = "Walk-in cooler 1, walk-in cooler 2 and reefer trailer"
  rename_cooler(name)
  _ = screen_after("py")
  expect screen_after("w2", today: wednesday).lines()[2..6] == [
    "Tue 12 Jan 2027",
    "2 pallets of Yogurt from Meadow Dairy",
    "overdue Walk-in cooler 1, walk-in cooler 2 and reefer tra…: 21 of 24 full",
    "",
  ]
  expect Fs.files["bank/receiving.csv"].contains(name)
}

test "whatever an area is called, a truck's load, warning and spaces are all on the calendar" (
  name_length: u8,
  is_wide: Bool,
  donor_words: model.UpTo3,
  extra_columns: model.UpTo10,
  is_overdue: Bool,
  trouble: Trouble,
) {
  run_as_written()
  donor = "Meadow" + " Cooperative".repeat(donor_words)
  write_rows(:offers, "{donor},Yogurt,Cooler,10,80,2027-01-12,2027-01-19")
  name = "Z" + (if is_wide { "冷" } else { "z" }).repeat(name_length % 100)
  rename_cooler(name)
  _ = screen_after("py")
  if trouble is :unlisted { write_rows(:offers, "") }
  if trouble is :no_room { write_storage(cooler: 19) }
  if trouble is :overfull { write_storage(cooler: 18) }
  rename_cooler(name, [:storage])

  var run = start((80 + 4 * extra_columns, 24), if is_overdue { wednesday } else { tuesday })
  truck = copy paperwork.calendar(run.state.desk.value)[0]
  (_, some(below)) = run.press("2").cut_text("Receiving calendar") else panic("it has a title")
  rows = below.lines()[2..].split_where(row => row.is_empty()).first() else panic("it has a truck")
  expect rows.size <= 3 and rows.any(row => row.contains(truck.warning))
  expect rows.any(row => row.contains(truck.space)) and rows.any(row => row.contains("Z"))

  load = "2 pallets of Yogurt from {donor}".words().list()
  shown = rows.join(" ")
  for word in load {
    expect shown.words().list().count(each => each == word) >= load.count(each => each == word)
  }
}
