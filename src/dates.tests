import ./helpers { day }

test "a date is in the week from the Monday before it to the Sunday after it" (offset: i16) {
  date = Date.from_day_number(Int(offset))
  week = week_of(date)
  expect monday_of(week) <= date <= sunday_of(week)
  expect monday_of(week) == date.monday()
  expect time.days_between(monday_of(week), sunday_of(week)) == 6
}

test "the calendar covers a year, even from a Sunday" {
  expect sunday_of(last_week(day("2027-01-10"))) == day("2028-01-09")
}

expect long(day("2027-01-06")) == "Wed 6 Jan 2027"
expect [1, 2, 3, 11, 12, 23, 30].map(ordinal).join(" ") == "1st 2nd 3rd 11th 12th 23rd 30th"
