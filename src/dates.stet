// Weeks, and dates as people read them.
import time { Date }

// There was no year 0, and without it every date has a Monday on or before it.
pub type CalendarDate = Date where it.year >= 1

// This is before any occurrence.
pub const earliest = Date { year: 0, month: 1, day: 1 }

// A week runs from Monday to Sunday. Week 0 is the one that holds January 1, 1970.
pub type Week = Int

// The calendar shows this week and the 52 after it, so it covers a whole year from any weekday.
pub const weeks_in_calendar = 53

const weekday_names: [Str; 7] = ["Mon", "Tue", "Wed", "Thu", "Fri", "Sat", "Sun"]

pub fn week_of(date: Date) -> Week {
  // January 1, 1970 was the fourth day of its week.
  claim date.day_number() == result * 7 + date.weekday() - 4

  (date.day_number() + 3).floor_div(7)
}

pub fn monday_of(week: Week) -> Date { Date.from_day_number(week * 7 - 3) }

pub fn sunday_of(week: Week) -> Date { Date.from_day_number(week * 7 + 3) }

pub fn last_week(today: Date) -> Week { week_of(today) + weeks_in_calendar - 1 }

pub fn last_day(today: Date) -> Date { sunday_of(last_week(today)) }

// "Wed"
pub fn weekday_name(date: Date) -> Str { weekday_names[date.weekday() - 1] }

// "6 Jan"
pub fn day_and_month(date: Date) -> Text {
  "{date.day} {time.month_names[date.month - 1].first_bytes(3)}"
}

// "Wed 6 Jan"
pub fn short(date: Date) -> Text { "{weekday_name(date)} {day_and_month(date)}" }

// "Wed 6 Jan 2027"
pub fn long(date: Date) -> Text { "{short(date)} {date.year}" }

// "31st"
pub fn ordinal(day: time.Day) -> Text {
  match day {
    1 | 21 | 31 => "{day}st"
    2 | 22 => "{day}nd"
    3 | 23 => "{day}rd"
    else => "{day}th"
  }
}
