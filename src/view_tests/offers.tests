// Trying, taking and referring an offer.
import ../decisions
import ../helpers {
  add_row, down, end, help_line, left, page_down, pasted, right, screen_after, start, wednesday,
  write_storage,
}
import ../sample

with Fs, Disk, FileInfo, FileControl = sample.disk()

test "the first offer is shown at its suggestion, day by day" {
  expect screen_after("").contains(
    each(
      "Meadow Dairy Yogurt Tue 12 Jan Tue 19 Jan suggest 2 of 10",
      "Suggest 2 pallets. With 3, it would waste 60 cases of other food.",
      "Of its 160 cases: 160 delivered in time, 0 wasted.",
      "Extra waste in other food: none.",
      "Tue 12 Jan · 160 · 100 20 · 18/24 ██████░░",
      "Thu 14 Jan 60 100 · 60 · ·",
    )
  )
}

test "each suggestion says what limits it" {
  expect screen_after(down).contains("With 5, Freezer would need 13 of 12 spaces on Wed 13 Jan.")
  expect screen_after(down.repeat(2)).contains("With 1, 40 cases wouldn't go out in time.")
  expect screen_after(down.repeat(3)).contains("Suggest all of it.")
}

test "the arrows try any amount on offer" {
  expect screen_after(right).contains("Extra waste in other food: 60 cases (60 Cottage cheese).")
  expect screen_after(right + "\t" + down.repeat(4)).contains("Wed 20 Jan · · · 140 60 60")
  expect screen_after(right.repeat(20)).contains(each("← 10 →", "Won't fit", "26/24 ████████ over"))
  expect screen_after(left.repeat(20)).contains("← 1 →")
}

test "the days say how to scroll them" {
  expect screen_after("").contains("Tab scrolls") and screen_after("\t").contains("↑↓ scroll")
}

test "the days go on until the area's last case has gone" {
  // With the pasta, the dry store has 1,820 cases, and pantries take 480 a week.
  expect screen_after(down.repeat(3) + "\t" + end).contains("Fri 5 Feb · · · 20 · · 1/30")
}

test "taking one offer lowers the suggestion for another" {
  add_row(:offers, "Other Dairy,Kefir,Cooler,9,80,2027-01-12,2027-01-19")
  var run = start()
  expect run.press("").contains("suggest 2 of 9")
  expect run.press("py").contains("suggest 0 of 9")
}

test "an empty queue says how to fill it" {
  Fs.files["bank/offers.csv"] = copy sample.text_of(:offers).lines()[0].bytes
  expect screen_after(right + end).contains("There are no offers.")
}

test "l loads changed sheets, and keeps the old ones if there's a mistake" {
  var run = start()
  add_row(:stock, "Ham,Cooler,40,40,2027-01-20")
  expect run.press("l").contains("suggest 1 of 10")
  add_row(:stock, "Ham,Attic,40,40,2027-01-20")
  expect run.press("l").contains(each("suggest 1 of 10", "no area called Attic"))
  expect not run.press(down).contains("Attic")
}

test "the extra waste is shown before an offer is taken, and then it's what the plan wastes" {
  var run = start()
  asked = run.press(right.repeat(5) + "p")
  expect asked.contains("Take 7 of 10 pallets")
    and asked.contains("360 cases of Cottage cheese, use by Wed 20 Jan 2027")
  expect asked.contains("540 delivered in time, 20 wasted") and start().state.desk.decisions == []

  expect run.press("y").contains("taking 7 of 10")
  expect start().state.desk.plans()[0].outcomes.map(outcome => outcome.wasted)
    == [20, 0, 20, 360, 0]
}

test "every lot that would lose cases is named before an offer is taken" {
  add_row(:stock, "Ham,Cooler,40,40,2027-01-20")
  expect screen_after(right.repeat(2) + "p")
    .contains(each("an extra 100 cases", "• 60 cases of Cottage cheese", "• 40 cases of Ham"))
}

test "taking all shows the waste from all, whatever part was being tried" {
  // The juice can go out on Thursday (120), Friday (160), Saturday (140) and Monday (60).
  expect screen_after(end + "a")
    .contains(each("Take 12 of 12", "Of its 720 cases: 480 delivered in time, 240 wasted."))
}

test "the total extra waste is in view even if the lots don't fit on the screen" {
  write_storage(cooler: 99)
  for lot in 0..50 { add_row(:stock, "Ham {lot},Cooler,1,1,2027-01-20") }

  var run = start((50, 8))
  expect run.press("a").contains("This wastes an extra 410 cases")
  expect run.press(page_down.repeat(40)).contains("delivered in time")
}

test "an amount that won't fit can't be taken" {
  expect screen_after("a")
    .contains("That won't fit: Cooler would need 26 of 24 spaces on Tue 12 Jan.")
  expect screen_after("ay").contains("suggest 2 of 10")
}

test "nothing changes behind a question, and it can be canceled" {
  expect screen_after("p" + right + down + "y").contains("taking 2 of 10")
  var run = start()
  _ = run.press("u" + each("n", "\x1b"))
  expect run.press("y").contains("taking 2 of 10")
}

test "a decision that can't be saved isn't shown as made" {
  Fs.free_bytes = 0
  expect screen_after("py").contains(each("Not saved.", "suggest 2 of 10"))
}

test "an offer is referred to whoever is typed, and that can be undone" {
  expect screen_after("rSquare Meal Bank 2 \r").contains("Referred to Square Meal Bank 2.")
  expect screen_after("p").contains("Press u to undo")
  expect screen_after("uy").contains("suggest 2 of 10")
}

test "a missed offer can only be referred, and is missed again if that's undone" {
  var run = start(today: wednesday)
  shown = run.press("")
  row = "Yogurt Tue 12 Jan Tue 19 Jan missed"
  expect shown.contains(row)
  expect shown.contains("Its arrival day has passed. Give it a new one in offers.csv, or refer it.")
  expect help_line(shown) == "r refer w write files l load q quit"
  expect run.press("a").contains("Its arrival day has passed. Give it a new one in offers.csv.")
  expect run.press("u").contains("There's no decision to undo.")
  expect run.press("r\r").contains("Yogurt Tue 12 Jan Tue 19 Jan referred")
  expect run.press("uy").contains(row)
}

test "a tab that's pasted into a referral becomes a space" {
  _ = screen_after("r" + pasted("North\tBank") + "\rw")
  expect Fs.files["bank/replies.txt"].ends_with("Please try North Bank.\n")
}

test "each control character in a referral becomes a space, whether it's pasted or already saved" {
  // These are all the control characters, then a line separator and a change of direction.
  code = each(List.filled_by(32, i => i) + List.filled_by(33, i => 0x7f + i) + [0x2028, 0x202e])
  control = Char.of(u32(code)) else panic("each is a character")
  partner = "{control}Zoë's{control}Food{control}{control}Bank{control}"
  if each(true, false) {
    _ = screen_after("r" + pasted(partner) + "\r")
  } else {
    referral = decisions.Decision { offer: sample.parsed().offers[0], answer: :referred(partner) }
    Fs.files["bank/decisions.json"] = decisions.to_json([referral]).into_bytes()
  }

  expect screen_after("w").contains("Referred to Zoë's Food Bank.")
  expect Fs.files["bank/replies.txt"].ends_with("Please try Zoë's Food  Bank.\n")
}
