// Works through one offer in the built program, by the real clock.
import file_details
import io
import ./driver { in_days }

const right = "\x1b[C"

fn main() {
  driver.write_sheets(
    storage: "Cooler,10",
    pantries: "Eastside,Mon Tue Wed Thu Fri Sat Sun,Cooler,80,0",
    stock: "",
    offers: "Meadow Dairy,Yogurt,Cooler,10,80,{in_days(3)},{in_days(5)}",
  )
  driver.play([
    ("", "suggest 2 of 10"),
    (right, "80 wasted"),
    ("p", "Take 3 of 10"),
    ("y", "Saved."),
  ])
  driver.play([("", "taking 3 of 10"), ("w", "Wrote")])
  if not io.read_text("replies.txt").contains("We can take 3 of them") {
    panic("the reply is wrong")
  }

  // She adds a lot to the estimate, and then makes stock.csv a link to it.
  io.append_lines("estimate.csv", "Ham,Cooler,1,1,{in_days(5)}\r\n")
  driver.play([("w", "estimate.csv was kept")])
  io.remove("stock.csv")
  file_details.make_symlink("estimate.csv", "stock.csv")
  driver.play([("w", "stock.csv and estimate.csv are the same file")])
  if not io.read_text("stock.csv").contains("Ham") { panic("her count was written over") }
}
