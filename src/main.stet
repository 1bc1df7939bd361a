// intime FOLDER [--today DATE]
//
// A food bank's offer queue, on the terminal.
import cli
import io
import screen_io { ScreenIo }
import system
import terminal
import time { Date }
import zone
import extra/term_ui as ui
import ./app { App }
import ./days { Today }
import ./view

// Works out how much of each food donation could reach pantries before its date. FOLDER has
// storage.csv, pantries.csv, stock.csv and offers.csv.
data Options {
  folder: cli.File,
  today: Date?,  // plan from this day, such as 2027-01-11
}

Options is cli.Cli { folder as "FOLDER", today as "--today DATE" }

// How long the program has to finish after a signal such as SIGTERM.
const time_to_stop = 5s

// Takes over the terminal, runs the view until it ends, and then puts the terminal back.
fn run_on_screen(edit app: App) -> ui.Ending {
  (ending, received) = terminal.full_screen(time_to_stop, screen => with ScreenIo = screen.io() {
    ui.run(edit app, (edit draft, edit provider) => with ui.View = edit provider {
      view.show(edit draft)
    })
  })

  // If a signal stopped the program, it exits by that signal once main has returned.
  if received is some(signal) { Signals.exit_with_signal(signal) }
  ending
}

fn main() -> u8 {
  options = cli.read<Options>("intime") catch e { return cli.report(e) }
  today: Today = match options.today {
    some(date) => :fixed(date.day_number())
    none => :local(zone.local(system.time_zone()) catch e { return io.report(1, "intime: {e}") })
  }

  var app = App.open(options.folder.path(), today) catch problem {
    return io.report(1, "intime: {system.unquoted_line(problem.message)}")
  }

  ending = run_on_screen(edit app) catch e {
    return io.report(1, "intime: can't use the terminal: {e}")
  }

  match ending {
    :quit => 0
    :interrupted => 130  // as a shell reports Ctrl-C
  }
}
