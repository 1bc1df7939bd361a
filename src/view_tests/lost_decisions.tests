// A decisions.json that has been lost, or replaced by an older copy.
import csv
import random
import ../days
import ../decisions
import ../helpers {
  Run, all_on, down, estimate, friday, home, move_to, refusal_to_start, rename_cooler, screen_after,
  start, take_yogurt_and_open_on, tuesday, wednesday, write_storage,
}
import ../offer
import ../sample
import ../sheets
import ../words

with Fs, Disk, FileInfo, FileControl = sample.disk()

test "a promise that has gone from decisions.json is named, and stays on the written calendar" {
  var run = start()
  _ = run.press("pyw")
  _ = Fs.files.swap_remove("bank/decisions.json")
  expect run.press(each("w", "l"))
    .replace("\n", " ")
    .contains("2 pallets of Yogurt from Meadow Dairy")
  expect Fs.files[each("bank/receiving.csv", "bank/replies.txt")].contains("Meadow Dairy")
}

test "with decisions.json lost, she starts afresh once receiving.csv lists no load" {
  _ = screen_after("pyw")
  _ = Fs.files.swap_remove("bank/decisions.json")
  expect start() fails sheets.Problem { .. }

  calendar = Fs.files.swap_remove("bank/receiving.csv") else panic("w wrote it")
  header = calendar.utf8_lossy().lines()[0]
  kept: Str? = each(none, header, "")
  if kept is some(text) { Fs.files["bank/receiving.csv"] = copy text.bytes }
  expect screen_after("").contains("suggest 2 of 10")
}

test "a respelled area isn't taken for a lost promise" {
  var run = start()
  _ = run.press("py")
  rename_cooler("COOLER", [:storage])
  expect run.press("w").contains(each("Wrote", "taking 2 of 10"))
}

test "an older decisions.json doesn't silently lose a receipt" {
  _ = take_yogurt_and_open_on(tuesday)
  older = copy Fs.files["bank/decisions.json"]
  _ = screen_after("m\t400\r", today: tuesday)
  var run = start(today: wednesday)
  _ = run.press("w")
  Fs.files["bank/decisions.json"] = older

  shown = run.press("w").replace("\n", " ")
  expect estimate().contains("Yogurt,Cooler,400")
  expect shown.contains("Not written. 1 load has changed in decisions.json.")
  expect shown.contains(
    "2 pallets of Yogurt from Meadow Dairy (had come on Tue 12 Jan, 400 cases, use by Tue 19 Jan)."
  )
  expect run.press("w").contains("Wrote") and not estimate().contains("Yogurt")
  expect Fs.files["bank/receiving.csv"].ends_with("overdue\r\n")
}

test "an older decisions.json doesn't silently lose a receipt in an undated area" {
  _ = screen_after("py")
  older = copy Fs.files["bank/decisions.json"]
  var run = start(today: wednesday)
  overdue = run.press("")
  expect overdue.contains("It's overdue") and not overdue.contains("count")
  _ = run.press("my")
  Fs.files["bank/decisions.json"] = older

  shown = run.press("l").replace("\n", " ")
  expect shown.contains("1 load has changed in decisions.json.")
  expect shown.contains("2 pallets of Yogurt from Meadow Dairy (had been received)")
  expect run.press("w").contains("Wrote") and Fs.files["bank/receiving.csv"].contains("Yogurt")
}

test "an older decisions.json doesn't silently lose a move" {
  var run = start()
  _ = run.press("py")
  older = copy Fs.files["bank/decisions.json"]
  _ = run.press(move_to("2027-01-14") + "w")
  Fs.files["bank/decisions.json"] = older

  shown = run.press("w").replace("\n", " ")
  expect Fs.files["bank/receiving.csv"].contains("2027-01-14,Meadow")
  expect shown.contains("2 pallets of Yogurt from Meadow Dairy (was due Thu 14 Jan).")
  expect run.press("w").contains("Wrote")
  expect Fs.files["bank/receiving.csv"].contains("2027-01-12,Meadow")
}

test "lost loads that are too many to name are counted, and old receipts are named last" {
  _ = screen_after("py" + down + "py")
  var made = decisions.from_json(Fs.files["bank/decisions.json"])
  older = decisions.to_json([decisions.Decision { ..made[0], moved_to: made[1].offer.arrives }])
  for load in 0..200 {
    made.insert(0, decisions.Decision {
      offer: offer.Offer { ..made[0].offer, food: "Oats {load}" },
      answer: :received_undated(1),
    })
  }

  Fs.files["bank/decisions.json"] = decisions.to_json(made).into_bytes()
  var run = start()
  Fs.files["bank/decisions.json"] = older.into_bytes()
  expect run.press("w")
    .replace("\n", " ")
    .contains(
      each(
        "201 promises have gone from decisions.json. 1 load has changed",
        "again: 2 pallets of Yogurt from Meadow Dairy (was due Tue 12 Jan), 4 pallets of Frozen peas",
      )
    )
}

// Each way that the Yogurt can stand. The keys are pressed on Monday, and then on Friday.
table Standing   | monday: Str       | friday: Str                   | is_dated: Bool {
  undecided      | ""                | ""                            | true
  referred       | "r\r"             | ""                            | true
  promised       | "py"              | ""                            | true
  more_pallets   | "\x1b[Cpy"        | ""                            | true
  moved          | "pyd2027-01-13\r" | ""                            | true
  handed_over    | "py"              | "my"                          | false
  came           | "py"              | "m2027-01-12\r"               | true
  came_later     | "py"              | "m2027-01-13\r"               | true
  came_short     | "py"              | "m2027-01-12\t99\r"           | true
  came_older     | "py"              | "m2027-01-12\t\t2027-01-18\r" | true
  moved_and_came | "pyd2027-01-13\r" | "m2027-01-12\r"               | true
}

fn decisions_for(standing: Standing) -> List<u8> {
  Fs.files["bank/decisions.json"] = decisions.to_json([]).into_bytes()
  write_storage(counted: all_on(if standing.is_dated { "2027-01-11" } else { "" }))
  _ = screen_after(standing.monday)
  _ = screen_after(standing.friday, today: friday)
  copy Fs.files["bank/decisions.json"]
}

fn needs_no_warning(before: Standing, after: Standing) -> Bool {
  before == after or match before {
    :undecided | :referred => true
    :promised => after is :handed_over | :came | :came_later | :came_short | :came_older
    :moved => after is :moved_and_came
    else => false
  }
}

test "whichever copy of decisions.json replaces another, she's told just if something is lost" {
  run_as_written()
  copies = Standing.all.map(standing => decisions_for(standing))
  write_storage(counted: all_on(each("", "2027-01-11", "2027-01-15")))
  for before in Standing.all {
    for after in Standing.all {
      Fs.files["bank/decisions.json"] = copy copies[Int(before)]
      var run = start(today: friday)
      Fs.files["bank/decisions.json"] = copy copies[Int(after)]
      files = copy Fs.files
      is_named = run.press("w").replace("\n", " ").contains("pallets of Yogurt from Meadow Dairy")
      is_lost = not needs_no_warning(before, after)
      expect (before, after, is_named) == (before, after, is_lost)
      if is_lost { expect Fs.files == files }
      expect run.press("w").contains("Wrote")
    }
  }
}

type Step =
  | take_one
  | refer
  | receive
  | undo
  | undo_elsewhere
  | delete_file
  | restore_file
  | load
  | write
  | restart

test "whatever happens to decisions.json, she's told of just the promises and receipts that it lost" (
  seed: u64,
) {
  run_as_written()
  var rng = random.new(seed)
  var run = start(), copies: List<List<u8>> = []
  for turn in 0..30 {
    // Loads are promised at first, and are due by the end.
    today = if turn < 15 { sample.today } else { sample.today + 10 }
    if turn == 15 { run = start_again(today) }
    select = home + down.repeat(rng.below(5))
    match Step.all[rng.below(Step.all.size)] {
      :take_one => _ = run.press(select + "py")
      :refer => _ = run.press(select + "r\r")
      :receive => _ = run.press(select + "my")
      :undo => _ = run.press(select + "uy")
      :undo_elsewhere => {
        var other = start_again(sample.today)
        _ = other.press(select + "uy")
      }
      :delete_file => _ = Fs.files.swap_remove("bank/decisions.json")
      :restore_file => if rng.choice(copies) is some(older) {
        Fs.files["bank/decisions.json"] = copy older
      }
      :load => run.expect_to_be_told("l")
      :write => run.expect_to_be_told("w")
      :restart => run = start_again(today)
    }

    if Fs.files.get("bank/decisions.json") is some(saved) { copies.push(saved) }
  }
}

// If the calendar is the only record of any load, she has to be told of each before a run can
// start.
fn start_again(today: days.Day) -> Run {
  before = copy Fs.files
  rows: List<List<Text>> = if before.get("bank/receiving.csv") is some(written) {
    csv.rows(written.utf8_lossy(), ',')
  } else {
    []
  }

  if rows.size > 1 and not before.has("bank/decisions.json") {
    refusal = refusal_to_start()
    for row in rows[1..] {
      pallets = row[4].to_int() else panic("that column has the pallets")
      expect refusal.contains("{words.pallets(pallets)} of {row[2]} from {row[1]}")
    }

    expect Fs.files == before
    _ = Fs.files.swap_remove("bank/receiving.csv")
  }

  start(today: today)
}

fn Run.expect_to_be_told(edit self, key: Str) {
  before = copy @state.desk.queue
  screen = @press(key).replace("\n", " ")
  var has_lost_any = false
  for position, entry in before {
    now = @state.desk.queue[position]
    (pallets, is_lost) = if entry.status is :decided(:received_undated(received)) {
      (received, now.status != entry.status)
    } else {
      promised = entry.promised_pallets() else continue
      (
        promised,
        now.promised_pallets() != promised and now.status != :decided(:received_undated(promised)),
      )
    }

    expect screen.contains("{words.pallets(pallets)} of {entry.offer.food} from") == is_lost
    if is_lost { has_lost_any = true }
  }

  if key == "w" { expect screen.contains("Wrote") != has_lost_any }
}
