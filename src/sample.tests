// The sample food bank that README.md walks through.
import system { FakeDisk }
import ./sheets { Sheet, Sheets }

// Monday 11 January 2027.
pub const today = 20_829

const storage: Str = embed "../sample/storage.csv"
const pantries: Str = embed "../sample/pantries.csv"
const stock: Str = embed "../sample/stock.csv"
const offers: Str = embed "../sample/offers.csv"

pub table text_of(sheet: Sheet) -> Str {
  :storage  => storage
  :pantries => pantries
  :stock    => stock
  :offers   => offers
}

pub fn parsed() -> Sheets { with_row(:stock, "") }

// The sample, with a row added to one sheet.
pub fn with_row(changed: Sheet, row: Str) -> Sheets { with_text(changed, text_of(changed) + row) }

pub fn with_text(changed: Sheet, text: Str) -> Sheets {
  sheets.parse(today, sheet => if sheet == changed { text } else { text_of(sheet) })
}

// A disk with the sample in the folder "bank".
pub fn disk() -> FakeDisk {
  var fake = FakeDisk.new()
  for sheet in Sheet.all { fake.files["bank/{sheet.file}"] = copy text_of(sheet).bytes }
  fake
}
