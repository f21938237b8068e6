// Budgets that the tests of several subjects start from.
import ./driver { Driver }

// A bill of 100 a month, which is 2,400 on January 8.
pub fn card() -> Driver {
  var driver = Driver.with_row(:bill, 100, "2027-01-08", :monthly)
  expect driver.press("2400\r").contains("Safe to spend today 900.00")
  driver
}

// A bill of 100 a month.
pub fn gym(first: Str) -> Driver { Driver.with_row(:bill, 100, first, :monthly) }

pub fn gym_with_skip(first: Str, skipped: Str) -> Driver {
  var driver = gym(first)
  _ = driver.press_on(skipped, "0\r")
  driver
}

// Three of its bills are overdue.
pub fn gym_in_arrears() -> Driver {
  var driver = gym("2026-10-20")
  expect driver.press("").contains("Safe to spend today 3,000.00")
  driver
}

// March's is 2,400, May's is skipped, and it's 1,250 from July.
pub fn overtyped_rent() -> Driver {
  var driver = Driver.with_rent()
  for (date, keys) in [("2027-03-15", "2400\r"), ("2027-05-15", "0\r"), ("2027-07-15", "1250l")] {
    _ = driver.press_on(date, keys)
  }

  driver
}
