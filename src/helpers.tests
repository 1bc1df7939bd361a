// What the tests of the folder and of the screens share. Each starts with the sample in the folder
// "bank", on a fake disk.
import ./app { App }
import ./sample
import ./sheets { Sheet }

with Fs, Disk, FileInfo, FileControl = sample.disk()

// Changing the sheets

pub fn write_rows(sheet: Sheet, rows: Str) {
  Fs.files["bank/{sheet.file}"] = copy "{sample.text_of(sheet).lines()[0]}\n{rows}".bytes
}

pub fn add_row(sheet: Sheet, row: Str) { Fs.files["bank/{sheet.file}"].extend("{row}\n") }

// `counted` has a date or a blank for each area. Without it, the sheet has no such column.
pub fn write_storage(cooler: Int = 24, freezer: Int = 12, dry: Int = 30, counted: [Text] = []) {
  write_areas([("Cooler", cooler), ("Freezer", freezer), ("Dry", dry)], counted)
}

pub fn write_only_a_cooler(spaces: Int, counted: [Text] = []) {
  write_areas([("Cooler", spaces)], counted)
}

fn write_areas(areas: [(Str, Int)], counted: [Text]) {
  var sheet: Text = if counted.is_empty() { "area,pallets\n" } else { "area,pallets,counted\n" }
  for at, (name, spaces) in areas {
    sheet += if counted.is_empty() {
      "{name},{spaces}\n"
    } else {
      "{name},{spaces},{counted[at]}\n"
    }
  }

  Fs.files["bank/storage.csv"] = sheet.into_bytes()
}

pub fn all_on(date: Str) -> List<Text> { [date, date, date] }

pub const on_monday: List<Text> = all_on("2027-01-11")

// Gives the cooler this name in these sheets, however they spell "Cooler" now.
pub fn rename_cooler(name: Str, changed: [Sheet] = Sheet.all) {
  renamed: Text = if name.contains(",") { "\"{name}\"" } else { name }
  for sheet in changed {
    text = Fs.files["bank/{sheet.file}"].utf8_lossy()
    rows = text.split('\n').map(row => {
      row.split(',')
        .map(cell => if sheets.is_same_name(cell.trim(), "Cooler") { renamed[..] } else { cell })
        .join(",")
    })

    Fs.files["bank/{sheet.file}"] = rows.join("\n").into_bytes()
  }
}

// Running the program

pub fn refusal_to_start() -> Text {
  _ = App.open("bank", :fixed(sample.today)) catch problem { return problem.message }
  "It started."
}
