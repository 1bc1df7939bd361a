// Typing in a question's fields.
import ../helpers {
  came_on, down, end, home, left, new_day, page_down, pasted, start, take_yogurt_and_open_on,
  tuesday, use_by, wednesday,
}
import ../sample

with Fs, Disk, FileInfo, FileControl = sample.disk()

test "Tab and the arrows move between the fields, and save nothing" {
  var run = take_yogurt_and_open_on(tuesday)
  expect run.question_after("m" + each("\t", down) + "\x7f").contains("Cases 16 80 to a pallet")
}

test "a new day in words is refused, and a date replaces the one that's filled in" {
  var run = start()
  _ = run.press("py")
  before = copy Fs.files
  for words in ["14 January", "next Thursday"] {
    expect run.press("d{words}\r").contains("Write the new day as a date") and Fs.files == before
    expect not run.press("\x1b").contains("New day") and Fs.files == before
  }

  expect run.press("d2027-01-14\r").contains("Yogurt Thu 14 Jan Tue 19 Jan taking 2 of 10")
  expect run.press("d\x7f5\r").contains("Yogurt Fri 15 Jan Tue 19 Jan taking 2 of 10")
}

test "a receipt's day in words is refused, and what's typed replaces what's filled in" {
  var run = take_yogurt_and_open_on(wednesday)
  before = copy Fs.files
  expect run.press("m").contains("Day it came 2027-01-13")
  expect run.press("yesterday\r").contains("Write the day it came as a date") and Fs.files == before
  _ = run.press("\x1b")
  expect run.press("m2027-01-12{down}150\r")
    .contains("Came: 150 cases on Tue 12 Jan, use by Tue 19 Jan")
}

// Every field on any screen, with the keys that reach it and the words just before it.
table Place | keys: Str       | label: Str {
  partner   | "\x1b[Fr"       | "may be left empty."
  new_day   | "d"             | "New day"
  came_on   | "m"             | "Day it came"
  cases     | "m\t"           | "Cases"
  use_by    | "m\x1b[B\x1b[B" | "Use by"
}

const characters = (
  "!\"#$%&'()*+,-./0123456789:;<=>?@ABCDEFGHIJKLMNOPQRSTUVWXYZ[\\]^_`"
    + "abcdefghijklmnopqrstuvwxyz\{|}~é豆"
).char_list()

test "in any field, any characters are only text, and replace what was filled in" (
  place: Place,
  choices: List<u8>,
  is_pasted: Bool,
) {
  run_as_written()
  var run = take_yogurt_and_open_on(wednesday)
  before = copy Fs.files
  _ = run.press(place.keys)

  var typed = ""
  for choice in choices.first_items(7) {
    char = "{characters[choice % characters.size]}"
    typed += char
    question = run.question_after(if is_pasted { pasted(char) } else { char })
    expect question.contains("{place.label} {typed} ")
    expect Fs.files == before and not run.session.has_quit()
  }

  expect run.question_after("\x1b").is_empty() and Fs.files == before
}

test "no character closes a question that has a field, even when what's typed could be saved" {
  run_as_written()
  var run = take_yogurt_and_open_on(wednesday)
  before = copy Fs.files
  place = each(Place.all)
  for char in characters + [' '] {
    expect run.question_after("{place.keys}{char}").contains(place.label)
    _ = run.press("\x1b")
    expect Fs.files == before and not run.session.has_quit()
    _ = run.press(home)
  }
}

test "once a field has been edited, what's typed or pasted goes in at the cursor" {
  var run = take_yogurt_and_open_on(wednesday)
  (keys, cases) = each(
    ("\x7f", "165"),
    (left, "1650"),
    (home, "5160"),
    (end, "1605"),
    ("\x01", "5160"),
    ("160", "1605"),
    ("1\t\t\t", "15"),
  )
  expect run.question_after("m\t" + keys + each("5", pasted("5"))).contains("Cases {cases} ")
}

test "looking around a question, or editing another field, doesn't count as editing a field" {
  var run = take_yogurt_and_open_on(wednesday)
  keys = each("\t\t\t\t", page_down + down, "\x7f\r\t")
  expect run.question_after("m" + keys + "5").contains("Cases 5 ")
  _ = run.press("\x1b")
  expect run.question_after("m\t7").contains("Cases 7 ")
}

test "a canceled question leaves nothing behind" {
  var run = start()
  _ = run.press(down + "rNorth\x1b")
  expect run.press("r\r").contains("Referred elsewhere.")

  _ = run.press(home + "pyd2027-01-14\x1b")
  question = run.question_after("u")
  expect question.contains("Undo the decision on Yogurt from Meadow Dairy?")
  expect not question.contains("New day") and not question.contains("2027")
  expect run.question_after("nd").contains("New day 2027-01-12")
}

test "a line break that's pasted with a date doesn't confirm it" {
  var run = start()
  _ = run.press("py")
  before = copy Fs.files
  expect run.question_after("d" + pasted("2027-01-14\n"))
    .contains(each("New day", "Thu 14 Jan 2027"))
  expect Fs.files == before
}
