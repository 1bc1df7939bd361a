test "weekdays agree with the calendar" (day: Day) {
  expect Int(weekday(day)) + 1 == Date.from_day_number(day).weekday()
}

test "a weekday may be shortened, but not so far that it's unclear" {
  expect parse_weekday(each("Thu", "thurs", "THURSDAY")) == :thursday
  expect parse_weekday(each("", "T", "Th", "Thursdays", "month")) is none
}

test "a short name gives the year only if it isn't this one" {
  expect full_name(4) == "Mon 5 Jan 1970"
  expect short_name(4, today: 364) == "Mon 5 Jan"
  expect short_name(365, today: 364) == "1 Jan 1971"
}
