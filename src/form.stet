// What she has typed about a promised load, and what saving it would do.
import time { Date }
import ./decisions { Receipt }
import ./desk { Action, Desk }
import ./entry { Entry }
import ./fallout { Review }
import ./field { Field }
import ./food { Cases }
import ./sheets { Problem, Sheets }

pub type Form =
  | move(day: Field)
  | receipt(day: Field, cases: Field, use_by: Field)  // for a load that has come to a dated area

pub fn for_move(promise: Entry, current: Sheets) -> Form {
  :move(Field { text: "{Date.from_day_number(promise.expected_day(current.today))}" })
}

// The load as it was promised, but coming today. If it may be in its area's count, that day could
// add it twice, so she has to give one.
pub fn for_receipt(promise: Entry, current: Sheets) -> Form {
  offered = promise.offer
  pallets = promise.promised_pallets() else panic("only a promise can be received")
  day: Text = if promise.possible_count(current) is none {
    "{Date.from_day_number(current.today)}"
  } else {
    ""
  }

  :receipt(
    Field { text: day },
    Field { text: "{offered.load(pallets).cases}" },
    Field { text: "{offered.use_by}" },
  )
}

pub fn Form.review(self, shown: Desk, promise: Entry) -> Review {
  action = @action() catch problem { return :refused(problem.message) }
  fallout.review(shown, promise, action)
}

fn Form.action(self) -> Action {
  match self {
    :move(day) => :move(day.date() else fail Problem {
      message: "Write the new day as a date on the calendar, like 2027-01-11.",
    })
    :receipt(day, cases, use_by) => :receive_dated(Receipt {
      day: day.date()
        else fail Problem { message: "Write the day it came as a date, like 2027-01-11." },
      cases: read_cases(cases.text)
        else fail Problem { message: "The cases must be a whole number, from 1 to a trillion." },
      use_by: use_by.date()
        else fail Problem { message: "Write the use-by date as a date, like 2027-01-11." },
    })
  }
}

fn read_cases(typed: Str) -> Cases? {
  cases = try typed.trim().to_int()
  if cases >= 1 { Cases.of(cases) } else { none }
}
