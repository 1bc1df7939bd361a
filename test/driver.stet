// Runs the built program, PROGRAM, on a terminal of its own, with sheets in the working folder.
import exec
import io
import net
import settings
import tasks
import time { Date }
import extra/tui

pub fn in_days(count: Int) -> Date { time.date(Clock.now() + 24h * count) }

pub fn write_sheets(storage: Str, pantries: Str, stock: Str, offers: Str) {
  io.save("storage.csv", "area,pallets\n{storage}")
  io.save("pantries.csv", "pantry,days,area,cases,min_days_left\n{pantries}")
  io.save("stock.csv", "food,area,cases,cases_per_pallet,use_by\n{stock}")
  io.save("offers.csv", "donor,food,area,pallets,cases_per_pallet,arrives,use_by\n{offers}")
}

// Each step types some keys, and waits for the screen to show some text. Then the program is quit.
pub fn play(steps: [(Str, Str)]) {
  program = settings.program("PROGRAM") else panic("PROGRAM isn't set")
  options = exec.Start {
    input: :terminal,
    output: :terminal,
    rows: 24,
    columns: 80,
    input_permit: exec.any_input(),
  }

  :started(child) = exec.start("{program} .", options) else panic("it didn't start")
  terminal = Exec.stream(child, :input) else panic("it has no terminal")
  var screen = tui.Pane.new(80, 24, 0)
  for (keys, expected) in steps {
    terminal.add(keys.bytes)
    wait_for(terminal, edit screen, expected)
  }

  // Read to the end, since it can't end while the terminal's buffer is full.
  terminal.add("q".bytes)
  while tasks.limit_waits(30s, () => terminal.next()) is not none {}
  if not exec.wait_for_end(child) is :exited(0) { panic("it didn't end cleanly") }
}

// Plays the program's output on `screen`, which is a terminal emulator, until that shows `text`.
fn wait_for(terminal: net.Conn, edit screen: tui.Pane, text: Str) {
  while not screen.frame(0).text().contains(text) {
    output = tasks.limit_waits(30s, () => terminal.next()) catch _ { none }
    _ = screen.push(output else panic("it didn't show {text}, but {screen.frame(0).text()}"))
  }
}
