// What the tests of several modules share.
import time { Date }
import ./budget { Budget }
import ./row { Row }
import ./schedule { Repeat, Schedule, Weekend }

pub fn day(text: Str) -> Date { Date.parse(text) else panic("that isn't a date") }

pub fn rule(first: Str, repeat: Repeat, weekend: Weekend = :stay) -> Schedule {
  Schedule { first: day(first), day: day(first).day, repeat, weekend }
}

// The tests look at this on Wednesday, January 6, 2027.
pub fn family() -> Budget {
  Budget {
    balance: 1200,
    cushion: 300,
    rows: [
      Row.new("Pay", :income, 1000, rule("2027-01-15", :two_weekly)),
      Row.new("Rent", :bill, 1500, rule("2027-01-31", :monthly, :friday_before)),
      Row.new("Food", :bill, 120.25, rule("2027-01-09", :weekly)),
      Row.new("Car", :bill, 700, rule("2027-02-09", :yearly)),
    ],
  }
}
