import random
import sim
import tasks
import time { Date }
import ./decisions { Receipt }
import ./entry { Status }
import ./helpers { add_row, all_on, on_monday, refusal_to_start, rename_cooler, write_storage }
import ./sample { today }
import ./sheets { Sheet }

with Fs, Disk, FileInfo, FileControl = sample.disk()

fn save_first(shown: Desk, action: Action, day: Day = today) -> Desk {
  save("bank", day, shown, shown.queue[0], action)
}

test "a decision is there when the folder is next loaded" {
  saved = save_first(load("bank", today), each(:accept(2), :refer("Zoë's \"Kitchen\"")))
  expect saved.decisions.size == 1 and load("bank", today).queue == saved.queue
}

test "an offer isn't accepted on a projection that's out of date" {
  shown = load("bank", today)
  expect save_first(shown, :accept(2), day: today + 1) fails Problem { .. }
  add_row(:stock, "Ham,Cooler,40,40,2027-01-20")
  expect save_first(shown, :accept(2)) fails Problem { .. }
  expect load("bank", today).decisions == []
}

test "a promise that someone else has changed isn't overwritten" {
  mine = save_first(load("bank", today), :accept(1))
  theirs = save_first(save_first(mine, :undo), :accept(2))
  expect save("bank", today, mine, mine.queue[1], :accept(1)) fails Problem { .. }
  expect load("bank", today).decisions == theirs.decisions
}

test "receiving a load picks up its new row in the stock" {
  shown = save_first(load("bank", today), :accept(2))
  add_row(:stock, "Yogurt,Cooler,155,80,2027-01-19")
  lots = save_first(shown, :receive_undated, day: today + 2).plans()[0].lots()
  expect lots.filter(lot => lot.food == "Yogurt").map(lot => lot.cases) == [155]
}

test "decisions still stand when storage.csv writes their area in capitals" {
  decided = save_first(load("bank", today), each(:refer("County"), :accept(2)))
  rename_cooler("COOLER", [:storage])
  expect load("bank", today).statuses() == decided.statuses()
}

test "an offer that was decided under two spellings is planned once" {
  promise = save_first(load("bank", today), :accept(2)).decisions[0]
  referral = Decision { offer: Offer { ..promise.offer, area: "COOLER" }, answer: :referred("") }
  Fs.files["bank/decisions.json"] = decisions.to_json([referral, promise]).into_bytes()
  rename_cooler(each("Cooler", "cooler"), [:storage])
  shown = load("bank", today)
  expect shown.statuses() == [:decided(:promised(2)), :open, :open, :open, :open]
}

// The sample's cooler, in each way that the sheets take to be the same name.
const spellings: [Str; 3] = ["Cooler", "COOLER", " cooler"]

fn Desk.statuses(self) -> List<Status> { @queue.map(entry => entry.status) }

test "however the sheets come to spell an area, each decision has the same effect" (seed: u64) {
  run_as_written()
  var rng = random.new(seed)
  var shown = load("bank", today)
  for position in 0..shown.queue.size {
    action: Action = if rng.below(3) == 0 { :refer("") } else { :accept(1) }
    shown = save("bank", today, shown, shown.queue[position], action)
  }

  // `unchanged` takes the same actions, with the sheets as they were.
  later = today + 10
  var unchanged = load("bank", later)
  for _ in 0..8 {
    shown = load("bank", later)
    expect shown.statuses() == unchanged.statuses()

    sheet = Sheet.all[rng.below(Sheet.all.size)]
    rename_cooler(spellings[rng.below(spellings.size)], [sheet])
    position = rng.below(shown.queue.size)
    action: Action = if rng.below(3) == 0 { :undo } else { :receive_undated }
    unchanged = unchanged.after(unchanged.queue[position], action) catch _ { continue }

    // Only a receipt may be saved without loading changed sheets first.
    if action is :undo { shown = load("bank", later) }
    saved = save("bank", later, shown, shown.queue[position], action)
    expect saved.statuses() == unchanged.statuses()
    expect saved.decisions.size == unchanged.decisions.size
  }
}

test "damaged decisions are reported and left alone" {
  shown = load("bank", today)
  good = decisions.to_json(save_first(shown, :accept(7)).decisions)
  damaged = each("", good.first_bytes(40), good.replace(": 7", ": 11"))
  Fs.files["bank/decisions.json"] = copy damaged.bytes
  expect load("bank", today) fails Problem { .. }
  expect save_first(shown, :accept(1)) fails Problem { .. }
  expect Fs.files["bank/decisions.json"] == damaged
}

test "an offer that's decided twice is refused, so its load isn't counted twice" {
  promise = save_first(load("bank", today), :accept(2)).decisions[0]
  second = Decision { ..promise, answer: each(:promised(2), :referred("")) }
  Fs.files["bank/decisions.json"] = decisions.to_json([promise, second]).into_bytes()
  expect load("bank", today) fails Problem {
    message: "decisions.json is damaged: Yogurt from Meadow Dairy is decided twice",
  }
}

test "with no decisions, a calendar's loads are named even if a spreadsheet has saved it again" {
  Fs.files["bank/receiving.csv"] =
    concat(["Donor;Food;Pallets\r\nCaf", [0xe9], ";Rolls;1\r\n;;\r\n'=A;Oats;2\r\n"])
  expect refusal_to_start()
    .contains("lists 1 pallet of Rolls from Caf\u{fffd}, 2 pallets of Oats from =A. Restore")
}

test "with no decisions, a calendar that can't be read isn't taken to be empty" {
  calendar = each("Meadow,Yogurt,2", "donor,food,pallets\nMeadow,Yog")
  Fs.files["bank/receiving.csv"] = copy calendar.bytes
  expect refusal_to_start()
    .contains(each("receiving.csv may list loads", "move receiving.csv away"))
}

test "a calendar is no obstacle while there's a decisions file, even one with no decisions" {
  _ = save_first(save_first(load("bank", today), :accept(2)), :undo)
  Fs.files["bank/receiving.csv"] = copy "donor,food,pallets\nMeadow,Yogurt,2".bytes
  expect refusal_to_start() == "It started."
}

test "a sheet that isn't UTF-8 is named, with how to save it" {
  sheet = each(Sheet.all)

  // These are Windows-1252 and UTF-16.
  bytes: List<u8> = each(['C', 'a', 'f', 0xe9], [0xff, 0xfe, 'a', 0])
  Fs.files["bank/{sheet.file}"] = bytes
  expect load("bank", today) fails Problem {
    message: "{sheet.file} isn't UTF-8. In your spreadsheet, save it as \"CSV UTF-8\".",
  }
}

test "a missing sheet is named" {
  expect load("elsewhere", today) fails Problem {
    message: "elsewhere/storage.csv: no such file or folder",
  }
}

// Each person tries an action, on the offer at a position in the queue. Just one must be saved, and
// this says whose.
fn winner_of(attempts: [(Size, Action)], shown: Desk) -> Size {
  results = simulate(only: [], () => {
    tasks.map(attempts, ((position, action)) => {
      _ = save("bank", shown.sheets.today, shown, shown.queue[position], action) catch _ {
        return false
      }

      true
    })
  })

  expect results.count(is_saved => is_saved) == 1
  results.find(true) else panic("one was saved")
}

test "of several people who decide at once, one is saved and the others are refused" {
  shown = load("bank", today)
  positions: List<Size> = [0, 1, 3]
  winner = winner_of(positions.map(position => (position, Action.accept(1))), shown)
  expect load("bank", today).decisions.map(each => each.offer)
    == [shown.queue[positions[winner]].offer]
}

test "of several people who receive a load at once, just one is saved" {
  amounts: List<food.Cases> = [130, 160, 240]
  winner = winner_of(amounts.map(cases => (0, yogurt_on_tuesday(cases))), promise_yogurt())
  expect load("bank", today + 1).yogurt() == [amounts[winner]]
}

test "of several people who move a load at once, just one is saved" {
  new_days: List<Day> = [today + 2, today + 3, today + 4]
  winner = winner_of(new_days.map(day => (0, move_to(day))), promise_yogurt())
  expect load("bank", today + 1)
      .plans()[0]
      .lots()
      .filter(lot => lot.food == "Yogurt")
      .map(lot => lot.arrives)
    == [new_days[winner]]
}

test "whatever fails, a decision that was reported as saved is kept" {
  shown = save_first(load("bank", today), :accept(2))
  both = shown.after(shown.queue[1], :accept(1)).decisions
  is_saved = simulate(() => sim.with_crashes(() => {
    _ = save("bank", today, shown, shown.queue[1], :accept(1)) catch _ { return false }
    true
  }))

  Disk.restart(Sim.below(9))

  kept = load("bank", today).decisions
  expect kept == both or (not is_saved and kept == shown.decisions)
}

fn yogurt_on_tuesday(cases: food.Cases = 160) -> Action {
  :receive_dated(Receipt {
    day: Date.from_day_number(today + 1),
    cases,
    use_by: Date.from_day_number(today + 8),
  })
}

fn Desk.yogurt(self) -> List<food.Cases> {
  @plans().flat_map(each => each.lots()).filter(lot => lot.food == "Yogurt").map(lot => lot.cases)
}

fn promise_yogurt() -> Desk {
  write_storage(counted: on_monday)
  _ = save_first(load("bank", today), :accept(2))
  load("bank", today + 1)
}

test "what came is there when the folder is next loaded, however its area is then spelled" {
  _ = save_first(promise_yogurt(), yogurt_on_tuesday(130), day: today + 1)
  rename_cooler(each(spellings), [:storage])
  expect load("bank", today + 4).yogurt() == [130]
}

test "a receipt from before counts had dates isn't added to one" {
  Fs.files["bank/decisions.json"] = copy `{"decisions": [{"offer": {"donor": "Meadow Dairy", "food": "Yogurt", "area": "Cooler", "pallets": 10, "cases_per_pallet": 80, "arrives": "2027-01-12", "use_by": "2027-01-19"}, "answer": {"received": 2}}]}`.bytes
  write_storage(counted: on_monday)
  shown = load("bank", today + 2)
  expect shown.queue[0].status == :decided(:received_undated(2)) and shown.yogurt() == []
}

test "what came isn't saved on a projection that's out of date" {
  shown = promise_yogurt()
  expect save_first(shown, yogurt_on_tuesday(), day: today + 2) fails Problem { .. }
  add_row(:stock, "Ham,Cooler,40,40,2027-01-20")
  expect save_first(shown, yogurt_on_tuesday(), day: today + 1) fails Problem { .. }
  expect load("bank", today + 1).decisions == shown.decisions
}

test "a load isn't handed over to stock.csv if its area has been given a date meanwhile" {
  shown = save_first(load("bank", today), :accept(2))
  write_storage(counted: on_monday)
  expect save_first(shown, :receive_undated, day: today + 2) fails Problem {
    message: "Cooler now has a date in storage.csv. Press l, and then m to say what came.",
  }
}

test "a load that came today outlasts its area's date, until the next morning" {
  _ = save_first(promise_yogurt(), yogurt_on_tuesday(), day: today + 1)
  write_storage(counted: all_on(""))
  expect load("bank", today + 1).yogurt() == [160] and load("bank", today + 2).yogurt() == []
}

test "a received load's area can't be renamed until the areas have been counted since" {
  _ = save_first(promise_yogurt(), yogurt_on_tuesday(), day: today + 1)
  write_storage(counted: ["2027-01-12", "", "2027-01-13"])
  rename_cooler("Fridge")
  expect load("bank", today + 4) fails Problem {
    message: "storage.csv must list Cooler, where Yogurt from Meadow Dairy was received on 2027-01-12, until every area has been counted since",
  }

  write_storage(counted: ["2027-01-13", "", "2027-01-13"])
  rename_cooler("Fridge")
  expect load("bank", today + 4).yogurt() == []
}

test "a receipt that goes from decisions.json is missed, even once a count has taken it in" {
  promised = promise_yogurt()
  received = save_first(promised, yogurt_on_tuesday(130), day: today + 1)
  had = received.decisions[0]
  expect promised.lapses_in(received) == []
  expect received.lapses_in(promised) == [desk.Lapse { had, is_gone: false }]

  _ = Fs.files.swap_remove("bank/decisions.json")
  write_storage(counted: all_on(each("2027-01-11", "2027-01-13")))
  expect received.lapses_in(load("bank", today + 2)) == [desk.Lapse { had, is_gone: true }]
}

test "an offer that was decided under two spellings isn't missed at every load" {
  promise = save_first(load("bank", today), :accept(2)).decisions[0]
  receipt = Decision {
    offer: Offer { ..promise.offer, area: "COOLER" },
    answer: :received_undated(1),
  }

  Fs.files["bank/decisions.json"] = decisions.to_json([receipt, promise]).into_bytes()
  expect load("bank", today).lapses_in(load("bank", today)) == []
}

fn move_to(day: Day) -> Action { :move(Date.from_day_number(day)) }

test "a move is there when the folder is next loaded, however its area is then spelled" {
  moved = save_first(save_first(load("bank", today), :accept(2)), move_to(today + 3))
  rename_cooler(each(spellings), [:storage])
  expect load("bank", today).queue.map(entry => (entry.offer.food, entry.due(), entry.status))
    == moved.queue.map(entry => (entry.offer.food, entry.due(), entry.status))
}

test "a promise from before loads could be moved is due on the day offered" {
  Fs.files["bank/decisions.json"] = copy `{"decisions": [{"offer": {"donor": "Meadow Dairy", "food": "Yogurt", "area": "Cooler", "pallets": 10, "cases_per_pallet": 80, "arrives": "2027-01-12", "use_by": "2027-01-19"}, "answer": {"promised": 2}}]}`.bytes
  entry = copy open("bank", today).queue[0]
  expect entry.status == :decided(:promised(2)) and "{entry.due()}" == "2027-01-12"
}

test "a load that someone else has moved isn't received on its old day" {
  shown = save_first(load("bank", today), :accept(2))
  moved = save_first(shown, move_to(today + 3))
  expect save_first(shown, :receive_undated, day: today + 2) fails Problem { .. }
  expect load("bank", today).decisions == moved.decisions
}

test "after several people write the files at once, the estimate is still known as the program's" {
  write_storage(counted: on_monday)
  desks = [0, 1, 2].map(later => load("bank", today + later))
  results = simulate(only: [], () => tasks.map(desks, shown => write_paperwork("bank", shown)))
  expect results.all(result => result is :written)
  expect write_paperwork("bank", load("bank", today + 4)) == :written
}

test "whatever fails while the files are written, a correction in estimate.csv is kept" {
  write_storage(counted: on_monday)
  _ = write_paperwork("bank", load("bank", today))
  corrected = concat([Fs.files["bank/estimate.csv"], "Oats,Dry,1,50,2028-01-01\r\n"])
  io.save("bank/estimate.csv", corrected)
  shown = load("bank", today + 2)
  simulate(() => sim.with_crashes(() => {
    _ = write_paperwork("bank", shown) catch _ { return }
  }))

  Disk.restart(Sim.below(9))
  expect Fs.files["bank/estimate.csv"] == corrected
}

test "an estimate from a version that kept no copy is replaced only if it's up to date" {
  write_storage(counted: on_monday)
  Fs.files["bank/estimate.csv"] = paperwork.estimate_csv(load("bank", today + 1)).into_bytes()
  expect write_paperwork("bank", load("bank", today + 2)) == :kept
  expect write_paperwork("bank", load("bank", today + 1)) == :written
  expect write_paperwork("bank", load("bank", today + 2)) == :written
}
