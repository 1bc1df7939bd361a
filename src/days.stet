// Plans count days by number. This module gives a day its weekday and its name.
import time { Date }
import zone

// Day 0 is Thursday 1 January 1970.
pub type Day = time.DayNumber

// Says what day it is: the one given on the command line, or else the one by the local clock.
pub type Today = fixed(Day) | local(zone.Zone)

pub fn Today.day(self) -> Day {
  match self {
    :fixed(day) => day
    :local(place) => place.to_local(Clock.now()).date.day_number()
  }
}

pub type Weekday = monday | tuesday | wednesday | thursday | friday | saturday | sunday

pub fn weekday(day: Day) -> Weekday {
  // The planner and its claims both call this, so it's checked against std's calendar.
  claim Int(result) + 1 == Date.from_day_number(day).weekday()

  Weekday.all[(day + 3).floor_mod(7)]
}

// Reads a weekday's name, or at least its first three letters, in either case.
pub fn parse_weekday(word: Str) -> Weekday? {
  if word.size < 3 { return none }
  Weekday.all.first_where(each => each.name.starts_with(word.lower_ascii()))
}

// As in "Mon 11 Jan 2027".
pub fn full_name(day: Day) -> Text { formatted("%a %-d %b %Y", day) }

// As in "Mon 11 Jan", or "11 Jan 2028" for a day in another year than today's.
pub fn short_name(day: Day, today: Day) -> Text {
  is_this_year = Date.from_day_number(day).year == Date.from_day_number(today).year
  formatted(if is_this_year { "%a %-d %b" } else { "%-d %b %Y" }, day)
}

fn formatted(pattern: Str, day: Day) -> Text {
  zone.format(pattern, Date.from_day_number(day).start_of_day())
}
