// What she has typed about a load that has come to a dated area, and what recording it would do.
import time { Date }
import ./decisions { Receipt }
import ./desk { Desk, Entry }
import ./fallout { Review }
import ./field { Field }
import ./food { Cases, Pallets }
import ./sheets { Problem, Sheets }

pub data Form { day: Field, cases: Field, use_by: Field }

// The load as it was promised, but coming today. If it may be in its area's count, that day could
// add it twice, so she has to give one.
pub fn Form.new(promise: Entry, pallets: Pallets, current: Sheets) -> Form {
  offered = promise.offer
  day: Text = if promise.possible_count(current) is none {
    "{Date.from_day_number(current.today)}"
  } else {
    ""
  }

  Form {
    day: Field { text: day },
    cases: Field { text: "{offered.load(pallets).cases}" },
    use_by: Field { text: "{offered.use_by}" },
  }
}

pub fn read_date(typed: Str) -> Date? { Date.read(typed.trim()) }

fn Form.receipt(self) -> Receipt {
  day = read_date(@day.text)
    else fail Problem { message: "Write the day it came as a date, like 2027-01-11." }
  cases = read_cases(@cases.text)
    else fail Problem { message: "The cases must be a whole number, from 1 to a trillion." }
  use_by = read_date(@use_by.text)
    else fail Problem { message: "Write the use-by date as a date, like 2027-01-11." }
  Receipt { day, cases, use_by }
}

fn read_cases(typed: Str) -> Cases? {
  cases = try typed.trim().to_int()
  if cases >= 1 { Cases.of(cases) } else { none }
}

pub fn Form.review(self, shown: Desk, promise: Entry) -> Review {
  receipt = @receipt() catch problem { return :refused(problem.message) }
  fallout.review(shown, promise, :record(receipt))
}
