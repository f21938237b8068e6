import ./helpers { day, rule }

fn dates_of(schedule: Schedule, last: Str) -> Text {
  schedule.slots_through(day(last)).map(slot => "{slot.date}").join(" ")
}

test "a bill due on the 31st falls on the last day of shorter months, and goes back to the 31st" {
  expect dates_of(rule("2027-01-31", :monthly), "2027-05-31")
    == "2027-01-31 2027-02-28 2027-03-31 2027-04-30 2027-05-31"
  expect dates_of(rule("2027-08-31", :quarterly), "2028-05-31")
    == "2027-08-31 2027-11-30 2028-02-29 2028-05-31"
  expect dates_of(rule("2027-08-31", :half_yearly), "2028-09-01")
    == "2027-08-31 2028-02-29 2028-08-31"
}

test "a bill due on the 31st can begin in a short month" {
  expect dates_of(Schedule { ..rule("2027-02-28", :monthly), day: 31 }, "2027-04-30")
    == "2027-02-28 2027-03-31 2027-04-30"
  expect dates_of(rule("2027-02-28", :monthly), "2027-04-30") == "2027-02-28 2027-03-28 2027-04-28"
}

test "a yearly bill on February 29 is back on it in the next leap year" {
  expect dates_of(rule("2028-02-29", :yearly), "2032-12-31")
    == "2028-02-29 2029-02-28 2030-02-28 2031-02-28 2032-02-29"
}

test "rules that go by weeks, and one that doesn't repeat" {
  expect dates_of(rule("2027-01-08", :weekly), "2027-01-22") == "2027-01-08 2027-01-15 2027-01-22"
  expect dates_of(rule("2027-01-08", :two_weekly), "2027-02-04") == "2027-01-08 2027-01-22"
  expect dates_of(rule("2027-01-08", :four_weekly), "2027-03-04") == "2027-01-08 2027-02-05"
  expect dates_of(rule("2027-01-08", :once), "2030-01-01") == "2027-01-08"
  expect dates_of(rule("2027-01-08", :once), "2027-01-07") == ""
}

test "a weekend moves one occurrence, even into another month, and not those after it" {
  expect dates_of(rule("2027-01-31", :monthly, :monday_after), "2027-03-31")
    == "2027-02-01 2027-03-01 2027-03-31"
  expect dates_of(rule("2027-05-01", :monthly, :friday_before), "2027-07-30")
    == "2027-04-30 2027-06-01 2027-07-01 2027-07-30"
}

test "the first and the last dates that there are" (weekend: Weekend) {
  expect rule("0001-01-06", :once, weekend).slots_through(day("0001-01-31")).size == 1
  expect rule("9999-12-18", :weekly, weekend).slots_through(day("9999-12-31")).size == 2
  expect rule("9999-10-31", :monthly, weekend).slots_through(day("9999-12-31")).size == 3
}

test "what's left of a rule after a date is back on the 31st" {
  (done, rest) = rule("2027-01-31", :monthly).split_after(day(each("2027-01-31", "2027-02-27")))
  expect done.map(slot => slot.due) == [day("2027-01-31")]
  expect dates_of(rest else panic("it repeats"), "2027-03-31") == "2027-02-28 2027-03-31"
  expect rule("2027-01-31", :once).split_after(day("2027-01-31")).1 is none
}
