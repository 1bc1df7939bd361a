// Undoing a receipt, and the question before it.
import random
import ../helpers {
  Run, down, home, on_monday, right, screen_after, start, take_milk_on_monday,
  take_yogurt_and_open_on, tuesday, with_cases, write_only_a_cooler, write_rows, write_storage,
}
import ../sample
import ../words

with Fs, Disk, FileInfo, FileControl = sample.disk()

fn receive_milk_on_tuesday(spaces: Int) -> Run {
  _ = take_milk_on_monday(spaces)
  var run = start(today: sample.today + 1)
  expect run.press("my").contains("received 2")
  run
}

test "the extra waste is shown before a receipt is undone, and then it's what the plan wastes" {
  var run = receive_milk_on_tuesday(spaces: 4)
  expect run.question_after(down + "ay" + home + "u").contains(
    each(
      "This wastes an extra 20 cases of other food: • 20 cases of Kefir, use by Thu 14 Jan 2027",
      "No other promise would lose its room.",
      "out of stock.csv and press l first",
    )
  )

  before = copy Fs.files
  expect run.press("\x1b").contains("received 2") and Fs.files == before
  expect run.press("uy5" + right).contains("Eastside Milk Thu 14 Jan 20")
  expect run.press("4" + right).contains("Kefir Cooler Thu 14 Jan 20 · · 20 ·")
}

test "a promise that would lose its room is named before a receipt is undone" {
  var run = receive_milk_on_tuesday(spaces: 2)
  expect run.question_after(down + "ay" + home + "u")
    .contains("2 pallets of Kefir from Hill would lose their room")
  expect run.press("y").contains(
    each("Mon 11 Jan Thu 14 Jan taking 2, overdue", "Tue 12 Jan Thu 14 Jan NO ROOM for 2")
  )
}

test "undoing a receipt does no harm to an offer that's undecided" {
  var run = receive_milk_on_tuesday(spaces: 4)
  expect run.question_after("u").contains("This wastes no other food.")
}

test "the undo goes by the sheets as loaded, and l loads them from its question" {
  _ = take_milk_on_monday(spaces: 2)
  write_rows(:stock, "Milk,Cooler,20,10,2027-01-14")
  var run = start(today: sample.today + 1)
  expect run.question_after("myu").contains("There would be no room for this load itself.")
  write_rows(:stock, "")
  expect run.press("ly").contains("received 2")
  expect not run.question_after("u").contains("no room")
  expect run.press("y").contains("taking 2, overdue")
}

// No two lots have the same food, so that a lot can be followed from one plan to the next.
fn write_crowded_cooler(edit rng: random.Rng) {
  write_only_a_cooler(8)  // The stock and Monday's two loads always fit.
  write_rows(:pantries, "Eastside,Wed Thu Fri,Cooler,{5 + rng.below(15)},0")
  write_rows(:stock, "Ham,Cooler,10,10,2027-01-14\nEggs,Cooler,10,10,2027-01-15")
  offers = List.filled_by(
    6,
    i => "Farm,Gift {i},Cooler,{1 + rng.below(3)},10,2027-01-{11 + i / 2},2027-01-{13 + rng.below(3)}",
  )
  write_rows(:offers, offers.join("\n"))
}

test "the question before undoing a receipt gives just the harm that the undo then does" (
  seed: u64,
) {
  run_as_written()
  var rng = random.new(seed)
  write_crowded_cooler(edit rng)
  _ = screen_after("py" + down + "py")
  write_only_a_cooler(4 + rng.below(5))
  var run = start(today: sample.today + 1)
  _ = run.press("my" + down + "my" + (down + "ay").repeat(4))
  write_only_a_cooler(2 + rng.below(7))
  _ = run.press("l")

  for position in 0..2 {
    before = copy run.state.desk
    question = run.question_after(home + down.repeat(position) + "u")
    _ = run.press("y")
    after = run.state.desk
    undone = after.queue[position]
    expect question.contains("no room for this load itself") == (undone.status is :no_room(_, _))

    var total = 0, lines = 0
    for outcome in after.plans()[0].outcomes {
      had = before.plans()[0].outcomes.first_where(each => each.lot == outcome.lot)?.wasted else 0
      if outcome.lot.food == undone.offer.food or outcome.wasted <= had { continue }
      expect question.contains("• {words.cases(outcome.wasted - had)} of {outcome.lot.food},")
      (total, lines) = (total + outcome.wasted - had, lines + 1)
    }

    for i, entry in after.queue {
      if entry.status is :no_room(pallets, _) and before.queue[i].status is :decided(:promised(_)) {
        expect question.contains(
          "• {words.pallets(pallets)} of {entry.offer.food} from Farm would lose"
        )
        lines += 1
      }
    }

    expect question.count("•") == lines
    expect question.contains(
      if total == 0 { "wastes no other food" } else { "an extra {words.cases(total)} of" }
    )
  }
}

test "a mistyped receipt can be undone in an overfull area" {
  _ = take_yogurt_and_open_on(tuesday)
  write_storage(cooler: 15, counted: on_monday)
  var run = start(today: tuesday)
  expect run.press("").contains("Cooler is overfull, with 16 pallets")
  expect run.press("m" + with_cases("1602") + "\r").contains(each("with 37 pallets", "u undo"))
  question = run.question_after("u")
  expect question.contains("waste can't be shown") and not question.contains("wastes no")
  expect run.press("y").contains(each("with 16 pallets", "2, area overfull"))
}

test "undoing the receipt that overfills an area gives it a plan again" {
  var run = take_yogurt_and_open_on(tuesday)
  _ = run.press("m" + with_cases("640") + "\r")
  write_storage(cooler: 18, counted: on_monday)
  expect run.question_after("lu").contains("waste can't be shown")
  shown = run.press("y")
  expect shown.contains("taking 2 of 10") and not shown.contains("overfull")
}
