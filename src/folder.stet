// The food bank's folder, which has its sheets, its decisions and its paperwork.
import csv
import file_changes
import io
import json
import ./days { Day }
import ./decisions { Decision }
import ./desk { Action, Desk }
import ./entry { Entry }
import ./food { Pallets }
import ./offer { Offer }
import ./paperwork
import ./sheets { Problem, Sheet, Sheets }
import ./words

pub const decisions_file = "decisions.json"
pub const calendar_file = "receiving.csv"
pub const replies_file = "replies.txt"
pub const estimate_file = "estimate.csv"

// A copy of what was last written to estimate.csv, by which any run can tell if she has changed it.
const last_estimate_file = ".last-estimate"

// Loads the folder at the start of a run. With no decisions it's a new food bank, unless the
// calendar says otherwise.
pub fn open(folder: Path, today: Day) -> Desk {
  with_problems(() => {
    parsed = read_sheets(folder, today)
    made = read_decisions(folder) else {
      refuse_forgotten_loads(folder)
      return Desk.new(parsed, [])
    }

    Desk.new(parsed, respelled(made, parsed))
  })
}

// Loads it again during a run, whose own desk can tell what a lost file held.
pub fn load(folder: Path, today: Day) -> Desk {
  with_problems(() => {
    parsed = read_sheets(folder, today)
    Desk.new(parsed, respelled(read_decisions(folder) else [], parsed))
  })
}

// Returns none if the file is missing.
fn read_decisions(folder: Path) -> List<Decision>? {
  saved = io.read("{folder}/{decisions_file}") catch io.Error { reason: :missing, .. } {
    return none
  }

  made = decisions.from_json(saved)
  refuse_repeats(made)
  made
}

// The calendar may be the last record of its loads, and the next `w` would write over it.
fn refuse_forgotten_loads(folder: Path) {
  advice = "Restore {decisions_file}, or move {calendar_file} away to start afresh."
  loads = with_problems(() => loads_on_calendar(folder)) catch problem {
    fail Problem {
      message: "{decisions_file} is missing, and {calendar_file} may list loads ({problem.message}). {advice}",
    }
  }

  if loads.is_empty() { return }
  fail Problem {
    message: "{decisions_file} is missing, but {calendar_file} lists {loads.join(", ")}. {advice}",
  }
}

data CalendarRow is csv.Csv { donor: Text, food: Text, pallets: Pallets }

fn loads_on_calendar(folder: Path) -> List<Text> {
  written = io.read("{folder}/{calendar_file}") catch io.Error { reason: :missing, .. } {
    return []
  }

  // A spreadsheet may have saved it again, in another encoding.
  text = written.utf8_lossy()
  if text.trim_prefix("\u{feff}").is_blank() { return [] }

  var loads = List<Text>()
  sheets.each_row<CalendarRow>(calendar_file, text, row => {
    loads.push(
      words.load(row.pallets, csv.unescape_formula(row.food), csv.unescape_formula(row.donor))
    )
  })

  loads
}

// The program never saves two decisions on one offer, but merging two copies of the file could.
fn refuse_repeats(made: [Decision]) {
  var seen = Set<Offer>()
  for Decision { offer: offered, .. } in made {
    if seen.has(offered) {
      fail Problem {
        message: "{decisions_file} is damaged: {offered.food} from {offered.donor} is decided twice",
      }
    }

    seen.add(offered)
  }
}

// A decision follows its offer when storage.csv comes to spell the area differently. If an offer
// has been decided under two spellings, only one decision takes the new one.
fn respelled(take made: List<Decision>, current: Sheets) -> List<Decision> {
  var decided = Set.of(made.map(decision => decision.offer))
  for i in reverse 0..made.size {
    offered = current.respell(made[i].offer)
    if decided.add(offered) { made[i] = Decision { ..made[i], offer: offered } }
  }

  made
}

fn read_sheets(folder: Path, today: Day) -> Sheets {
  sheets.parse(today, sheet => {
    io.read_text("{folder}/{sheet.file}") catch io.Error { reason: :not_utf8, .. } {
      fail Problem {
        message: "{sheet.file} isn't UTF-8. In your spreadsheet, save it as \"CSV UTF-8\".",
      }
    }
  })
}

// Saves an action that was chosen while looking at `shown`, and returns the desk that results. If
// the day or the folder has changed since then, so may the waste, and the action is refused.
pub fn save(folder: Path, today: Day, shown: Desk, entry: Entry, action: Action) -> Desk {
  stale = Problem {
    message: "The date or the files have changed. Press l to load them, and look again.",
  }

  with_problems(() => {
    current = read_sheets(folder, today)

    // Receiving a load comes just after adding it to stock.csv, and doesn't depend on a projection.
    next = if current == shown.sheets {
      shown.after(entry, action)
    } else if action is :receive_undated {
      Desk.new(current, respelled(shown.decisions, current))
        .after(Entry { ..entry, offer: current.respell(entry.offer) }, action)
    } else {
      fail stale
    }

    io.update("{folder}/{decisions_file}", wait: 2s, saved => {
      on_disk: List<Decision> = if saved is some(bytes) { decisions.from_json(bytes) } else { [] }
      if respelled(on_disk, shown.sheets) != shown.decisions { fail stale }
      decisions.to_json(next.decisions).into_bytes()
    })

    next
  })
}

pub type Estimate = written | kept

pub fn write_paperwork(folder: Path, shown: Desk) -> Estimate {
  with_problems(() => {
    // Runs take turns, so that the copy is of the estimate that was written last.
    _lock = io.lock("{folder}/", wait: 2s)
    refuse_links(folder)
    io.save("{folder}/{calendar_file}", paperwork.calendar_csv(shown))
    io.save("{folder}/{replies_file}", paperwork.replies_text(shown))
    write_estimate(folder, paperwork.estimate_csv(shown))
  })
}

// Through a link, in either direction, writing one file could replace another that holds her work.
fn refuse_links(folder: Path) {
  for hers in Sheet.all.map(sheet => sheet.file) + [decisions_file, estimate_file] {
    for output in [calendar_file, replies_file, estimate_file, last_estimate_file] {
      if hers != output and io.is_same_file("{folder}/{hers}", "{folder}/{output}") {
        fail Problem {
          message: "{hers} and {output} are the same file, so writing would change {hers}. Replace the link with a copy.",
        }
      }
    }
  }
}

// She corrects her count in estimate.csv, so it's kept if it has anything that's nowhere else.
fn write_estimate(folder: Path, fresh: Str) -> Estimate {
  found = file_changes.snapshot("{folder}/{estimate_file}")
  if found.bytes is some(text)
      and text != fresh
      and not holds(folder, last_estimate_file, text)
      and not holds(folder, Sheet.stock.file, text) {
    return :kept
  }

  found.replace_if_unchanged(
    "{folder}/{estimate_file}",
    fresh,
  ) catch io.Error { reason: :changed, .. } {
    return :kept
  }

  io.save("{folder}/{last_estimate_file}", fresh)
  :written
}

fn holds(folder: Path, file: Str, text: [u8]) -> Bool {
  saved = io.read("{folder}/{file}") catch io.Error { reason: :missing, .. } { return false }
  saved == text
}

// Puts each way that the work can fail into words.
fn with_problems<T: Owned>(work: fn() -> T fails Problem | io.Error | json.Error) -> T {
  work() catch e {
    fail match e {
      Problem(problem) => problem
      io.Error(error) => Problem { message: "{error.unquoted()}" }
      json.Error(error) => Problem { message: "{decisions_file} is damaged: {error}" }
    }
  }
}
