// What the tests of several modules share.
import time { Date }
import ./schedule { Repeat, Schedule, Weekend }

pub fn day(text: Str) -> Date { Date.parse(text) else panic("that isn't a date") }

pub fn rule(first: Str, repeat: Repeat, weekend: Weekend = :stay) -> Schedule {
  Schedule { first: day(first), day: day(first).day, repeat, weekend }
}
