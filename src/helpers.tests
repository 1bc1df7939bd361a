// What the tests of the folder and of the screens share. Each starts with the sample in the folder
// "bank", on a fake disk, and presses keys with no terminal.
import extra/term_ui as ui
import ./app { App }
import ./days
import ./dialogs
import ./sample
import ./sheets { Sheet }
import ./view

with Fs, Disk, FileInfo, FileControl = sample.disk()

// The sample's week, in January 2027.
pub const tuesday = sample.today + 1
pub const wednesday = sample.today + 2
pub const thursday = sample.today + 3
pub const friday = sample.today + 4

// Changing the sheets

pub fn write_rows(sheet: Sheet, rows: Str) {
  Fs.files["bank/{sheet.file}"] = copy "{sample.text_of(sheet).lines()[0]}\n{rows}".bytes
}

pub fn add_row(sheet: Sheet, row: Str) { Fs.files["bank/{sheet.file}"].extend("{row}\n") }

// `counted` has a date or a blank for each area. Without it, the sheet has no such column.
pub fn write_storage(cooler: Int = 24, freezer: Int = 12, dry: Int = 30, counted: [Text] = []) {
  write_areas([("Cooler", cooler), ("Freezer", freezer), ("Dry", dry)], counted)
}

pub fn write_only_a_cooler(spaces: Int, counted: [Text] = []) {
  write_areas([("Cooler", spaces)], counted)
}

fn write_areas(areas: [(Str, Int)], counted: [Text]) {
  var sheet: Text = if counted.is_empty() { "area,pallets\n" } else { "area,pallets,counted\n" }
  for at, (name, spaces) in areas {
    sheet += if counted.is_empty() {
      "{name},{spaces}\n"
    } else {
      "{name},{spaces},{counted[at]}\n"
    }
  }

  Fs.files["bank/storage.csv"] = sheet.into_bytes()
}

pub fn all_on(date: Str) -> List<Text> { [date, date, date] }

pub const on_monday: List<Text> = all_on("2027-01-11")

// Gives the cooler this name in these sheets, however they spell "Cooler" now.
pub fn rename_cooler(name: Str, changed: [Sheet] = Sheet.all) {
  renamed: Text = if name.contains(",") { "\"{name}\"" } else { name }
  for sheet in changed {
    text = Fs.files["bank/{sheet.file}"].utf8_lossy()
    rows = text.split('\n').map(row => {
      row.split(',')
        .map(cell => if sheets.is_same_name(cell.trim(), "Cooler") { renamed[..] } else { cell })
        .join(",")
    })

    Fs.files["bank/{sheet.file}"] = rows.join("\n").into_bytes()
  }
}

// Keys

pub const down = "\x1b[B"
pub const right = "\x1b[C"
pub const left = "\x1b[D"
pub const page_down = "\x1b[6~"
pub const home = "\x1b[H"
pub const end = "\x1b[F"

pub fn pasted(text: Str) -> Text { "\x1b[200~{text}\x1b[201~" }

// Empties one of the form's fields and types in it, and leaves the focus on the first again.
fn typing(field: Size, text: Str) -> Text {
  "\t".repeat(field) + "\x15{text}" + "\t".repeat(3 - field)
}

pub fn came_on(date: Str) -> Text { typing(0, date) }
pub fn with_cases(cases: Str) -> Text { typing(1, cases) }
pub fn use_by(date: Str) -> Text { typing(2, date) }

pub fn new_day(date: Str) -> Text { "\x15{date}" }
pub fn move_to(date: Str) -> Text { "d{new_day(date)}\r" }

// Running the program

pub data Run { state: App, session: ui.Session }

pub fn start(size: (Int, Int) = (80, 24), today: days.Day = sample.today) -> Run {
  Run { state: App.open("bank", :fixed(today)), session: ui.Session.new(size) }
}

// Returns the screen after the keys, with each run of spaces and side borders as one space.
pub fn Run.press(edit self, keys: Str) -> Text {
  @session.send_keys(keys)
  frame =
    @session.render((edit provider) => with ui.View = edit provider { view.show(edit @state) })
  frame.text().replace("│", " ").lines().map(line => line.words().list().join(" ")).join("\n")
}

pub fn screen_after(keys: Str, today: days.Day = sample.today) -> Text {
  var run = start(today: today)
  run.press(keys)
}

// Returns just the open question's words, on one line. It's drawn in a session of its own, which
// leaves the run's focus alone.
pub fn Run.question_after(edit self, keys: Str) -> Text {
  _ = @press(keys)
  var alone = ui.Session.new((80, 40))
  frame =
    alone.render((edit provider) => with ui.View = edit provider { dialogs.show(edit @state) })
  frame.text().replace("│", " ").words().list().join(" ")
}

pub fn help_line(screen: Str) -> Text { screen.lines().last() else panic("the screen has rows") }

pub fn refusal_to_start() -> Text {
  _ = App.open("bank", :fixed(sample.today)) catch problem { return problem.message }
  "It started."
}

// Places to start from

pub fn take_yogurt_and_open_on(today: days.Day) -> Run {
  write_storage(counted: on_monday)
  _ = screen_after("py")
  start(today: today)
}

// Pantries take 20 cases in time, and there are 20 each of Milk and Kefir. She takes the Milk.
pub fn take_milk_on_monday(spaces: Int) -> Run {
  write_only_a_cooler(spaces)
  write_rows(:pantries, "Eastside,Wed,Cooler,20,0")
  write_rows(:stock, "")
  write_rows(
    :offers,
    "Meadow,Milk,Cooler,2,10,2027-01-11,2027-01-14\nHill,Kefir,Cooler,2,10,2027-01-12,2027-01-14",
  )

  var run = start()
  expect run.press("ay").contains("taking 2 of 2")
  run
}

// What can be amiss with a promise of 2 pallets, and what its row in the queue then says.
pub table Trouble | row: Str {
  nothing         | "taking 2 of 10"
  unlisted        | "taking 2, unlisted"
  no_room         | "NO ROOM for 2"
  overfull        | "2, area overfull"
}

// estimate.csv

pub fn estimate() -> Text { Fs.files["bank/estimate.csv"].utf8_lossy() }

pub fn estimate_on(today: days.Day) -> List<Text> {
  expect screen_after("w", today: today).contains("This morning's stock is in estimate.csv.")
  Fs.files["bank/estimate.csv"].utf8_lossy().lines()[1..].map(line => "{line}")
}

pub fn cooler_on(today: days.Day) -> List<Text> {
  estimate_on(today).filter(row => row.contains("Cooler"))
}

// If the Yogurt came as promised, and the areas were counted on Monday.
pub const fridays_cooler: List<Text> = [
  "Yogurt,Cooler,100,80,2027-01-19",
  "Cottage cheese,Cooler,420,70,2027-01-20",
  "Eggs,Cooler,240,60,2027-02-05",
]

pub fn count_as_estimated(date: Str) {
  Fs.files["bank/stock.csv"] = copy Fs.files["bank/estimate.csv"]
  write_storage(counted: all_on(date))
}
