// Runs the built program for a very large food bank, with two years of dry goods in stock.
import io
import ./driver { in_days }

const pantry_count = 500
const lot_count = 5000
const offer_count = 200

const areas: [Str; 3] = ["Cooler", "Freezer", "Dry"]
const shelf_lives = [30, 300, 900]
const weekdays: [Str; 3] = ["Mon Thu", "Tue Fri", "Wed Sat"]

fn rows(count: Size, row: fn(Size) -> Text) -> Text {
  List.filled_by(count, i => row(i)).join("\n")
}

fn use_by(i: Size) -> Text { "{in_days(4 + i * 7919 % shelf_lives[i % 3])}" }

fn main() {
  driver.write_sheets(
    storage: rows(3, i => "{areas[i]},20000"),
    pantries: rows(
      3 * pantry_count,
      i => "Pantry {i / 3},{weekdays[i / 3 % 3]},{areas[i % 3]},{[120, 16, 5][i % 3]},{i % 4}",
    ),
    stock: rows(lot_count, i => "Food {i},{areas[i % 3]},{50 + i % 500},60,{use_by(i)}"),
    offers: rows(
      offer_count,
      i => "Donor {i},Gift {i},{areas[i % 3]},26,80,{in_days(3 + i % 9)},{use_by(i)}",
    ),
  )
  driver.play([
    ("", "Gift 0"),
    ("a", "Take 26 of 26"),
    ("y", "taking 26 of 26"),
    ("2", "26 pallets of Gift 0"),
    ("3", "To Donor 0"),
    ("4", "At risk"),
    ("5", "Deliveries on"),
    ("w", "Wrote"),
    ("1d", "New day"),
    ("{in_days(4)}\r", "Moved from"),
    ("3", "This replaces"),
    ("1d{in_days(3)}\r", "Saved."),
  ])

  // The load has been received, and the dry store has shrunk.
  io.save("decisions.json", io.read_text("decisions.json").replace("promised", "received"))
  io.save("storage.csv", io.read_text("storage.csv").replace("Dry,20000", "Dry,10"))
  driver.play([("", "Dry is overfull"), ("u", "This wastes"), ("y", "taking 26 of 26")])

  // The stock was counted over a month ago, and the load came three weeks ago, with extra cases.
  counts = rows(3, i => "{areas[i]},20000,{in_days(-40)}")
  io.save("storage.csv", "area,pallets,counted\n{counts}")
  driver.play([
    ("", "3 counts are more than 7 days old"),
    ("m", "Of its 2,080 cases"),
    ("{in_days(-21)}\t20800", "Of its 20,800 cases"),
    ("\r", "Saved."),
    ("4", "20,800"),
    ("w", "estimate.csv"),
    ("1u", "What came will be removed"),
    ("y", "taking 26 of 26"),
  ])

  // The estimate is the next count.
  io.rename("estimate.csv", "stock.csv")
  io.save("storage.csv", io.read_text("storage.csv").replace("{in_days(-40)}", "{in_days(-1)}"))
  driver.play([("4", "Counted on")])
}
