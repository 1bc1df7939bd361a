import tasks

test "weekdays agree with the calendar" (day: Day) {
  expect Int(weekday(day)) + 1 == Date.from_day_number(day).weekday()
}

test "a weekday may be shortened, but not so far that it's unclear" {
  expect parse_weekday(each("Thu", "thurs", "THURSDAY")) == :thursday
  expect parse_weekday(each("", "T", "Th", "Thursdays", "month")) is none
}

test "a short name gives the year only if it isn't this one" {
  expect full_name(4) == "Mon 5 Jan 1970"
  expect short_name(4, today: 364) == "Mon 5 Jan"
  expect short_name(365, today: 364) == "1 Jan 1971"
}

test "today is the local day, and moves on with the clock" {
  now = Clock.now()
  (rule, offset) = each(("EAST-12", 12h), ("WEST12", -12h))
  today = Today.local(zone.parse_posix(rule) else panic("that's a zone"))
  expect today.day() == time.date(now + offset).day_number()
  _ = tasks.sleep(24h)
  expect today.day() == time.date(now + offset).day_number() + 1
}
