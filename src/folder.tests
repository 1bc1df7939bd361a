import sim
import tasks
import ./sample { today }

with Fs, Disk, FileInfo, FileControl = sample.disk()

fn save_first(shown: Desk, action: Action, day: Day = today) -> Desk {
  save("bank", day, shown, shown.queue[0], action)
}

test "a decision is there when the folder is next loaded" {
  saved = save_first(load("bank", today), each(:accept(2), :refer("Zoë's \"Kitchen\"")))
  expect saved.decisions.size == 1 and load("bank", today).queue == saved.queue
}

test "an offer isn't accepted on a projection that's out of date" {
  shown = load("bank", today)
  expect save_first(shown, :accept(2), day: today + 1) fails Problem { .. }
  Fs.files["bank/stock.csv"].extend("Ham,Cooler,40,40,2027-01-20\n")
  expect save_first(shown, :accept(2)) fails Problem { .. }
  expect load("bank", today).decisions == []
}

test "a promise that someone else has changed isn't overwritten" {
  mine = save_first(load("bank", today), :accept(1))
  theirs = save_first(save_first(mine, :undo), :accept(2))
  expect save("bank", today, mine, mine.queue[1], :accept(1)) fails Problem { .. }
  expect load("bank", today).decisions == theirs.decisions
}

test "receiving a load picks up its new row in the stock" {
  shown = save_first(load("bank", today), :accept(2))
  Fs.files["bank/stock.csv"].extend("Yogurt,Cooler,155,80,2027-01-19\n")
  lots = save_first(shown, :receive, day: today + 2).plans[0].lots()
  expect lots.filter(lot => lot.food == "Yogurt").map(lot => lot.cases) == [155]
}

test "decisions still stand when storage.csv writes their area in capitals" {
  decided = save_first(load("bank", today), each(:refer("County"), :accept(2)))
  Fs.files["bank/storage.csv"] = copy sample.text_of(:storage).replace("Cooler", "COOLER").bytes
  expect load("bank", today).queue.map(entry => entry.status)
    == decided.queue.map(entry => entry.status)
}

test "damaged decisions are reported and left alone" {
  shown = load("bank", today)
  good = decisions.to_json(save_first(shown, :accept(7)).decisions)
  damaged = each("", good.first_bytes(40), good.replace(": 7", ": 11"))
  Fs.files["bank/decisions.json"] = copy damaged.bytes
  expect load("bank", today) fails Problem { .. }
  expect save_first(shown, :accept(1)) fails Problem { .. }
  expect Fs.files["bank/decisions.json"] == damaged
}

test "an offer that's decided twice is refused, so its load isn't counted twice" {
  promise = save_first(load("bank", today), :accept(2)).decisions[0]
  second = Decision { ..promise, answer: each(:promised(2), :referred("")) }
  Fs.files["bank/decisions.json"] = decisions.to_json([promise, second]).into_bytes()
  expect load("bank", today) fails Problem {
    message: "decisions.json is damaged: Yogurt from Meadow Dairy is decided twice",
  }
}

test "a missing sheet is named" {
  expect load("elsewhere", today) fails Problem {
    message: "elsewhere/storage.csv: no such file or folder",
  }
}

test "of several people who decide at once, one is saved and the others are refused" {
  shown = load("bank", today)
  results = simulate(only: [], () => {
    tasks.map([0, 1, 3], position => {
      _ = save("bank", today, shown, shown.queue[position], :accept(1)) catch _ { return false }
      true
    })
  })

  winner = results.find(true) else panic("nobody's decision was saved")
  expect results.count(is_saved => is_saved) == 1
  expect load("bank", today).decisions.map(each => each.offer)
    == [shown.queue[[0, 1, 3][winner]].offer]
}

test "whatever fails, a decision that was reported as saved is kept" {
  shown = save_first(load("bank", today), :accept(2))
  both = shown.after(shown.queue[1], :accept(1)).decisions
  is_saved = simulate(() => sim.with_crashes(() => {
    _ = save("bank", today, shown, shown.queue[1], :accept(1)) catch _ { return false }
    true
  }))

  Disk.restart(Sim.below(9))

  kept = load("bank", today).decisions
  expect kept == both or (not is_saved and kept == shown.decisions)
}
