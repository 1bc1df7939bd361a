// The day that she has typed for a promised load, and what moving it there would do.
import ./desk { Desk, Entry }
import ./fallout { Review }
import ./receipt_form

pub fn review(typed: Str, shown: Desk, promise: Entry) -> Review {
  day = receipt_form.read_date(typed)
    else return :refused("Write the new day as a date on the calendar, like 2027-01-11.")
  fallout.review(shown, promise, :move(day))
}
