// Repeat rules, and the dates that they give.
import time { Date }

// A rule goes by days or by months. One that has neither doesn't repeat.
pub table Repeat | title: Str       | days: u8 | months: u8 {
  once           | "once"           | 0        | 0
  weekly         | "weekly"         | 7        | 0
  two_weekly     | "every 2 weeks"  | 14       | 0
  four_weekly    | "every 4 weeks"  | 28       | 0
  monthly        | "monthly"        | 0        | 1
  quarterly      | "quarterly"      | 0        | 3
  half_yearly    | "every 6 months" | 0        | 6
  yearly         | "yearly"         | 0        | 12
}

// What happens to an occurrence that's due on a Saturday or a Sunday.
pub table Weekend | title: Str {
  stay            | "stay put"
  friday_before   | "move to Friday"
  monday_after    | "move to Monday"
}

// There was no year 0, and leaving it out gives every weekend a Friday before it.
pub type DueDate = Date where it.year >= 1

// `day` is the day of the month that a rule by months aims for. It's the day of `first`, unless
// that month is too short for it.
pub data Schedule { first: DueDate, day: time.Day, repeat: Repeat, weekend: Weekend }
  where first.day == min(day, time.days_in_month(first.year, first.month))

// One occurrence of a rule. It's known by `due`, and the money moves on `date`.
pub data Slot { due: Date, date: Date }

// Returns when an occurrence is due, counting from 0, or none if the rule has no such occurrence.
// Each one is counted from `first`, so a short month doesn't pull the later ones forward.
pub fn Schedule.due(self, index: Size) -> DueDate? {
  claim if index == 0 { result == @first }
  claim if @repeat is :once and index > 0 { result is none }
  claim if @repeat.days > 0 and result is some(due) {
    time.days_between(@first, due) == index * @repeat.days
  }

  claim if @repeat.months > 0 and result is some(due) {
    due.year * 12 + due.month == @first.year * 12 + @first.month + index * @repeat.months
      and due.day == min(@day, time.days_in_month(due.year, due.month))
  }

  // No month is skipped for being short. A rule only runs out after the year 9999.
  claim if @repeat.months > 0
      and @first.year * 12 + @first.month + index * @repeat.months <= 120_000 {
    result is not none
  }

  if index == 0 { return @first }
  if @repeat.days > 0 { return try @first.plus_days(index * @repeat.days) }
  if @repeat.months > 0 {
    return (try @first.plus_months(index * @repeat.months)).with_day(@day)
  }

  none
}

// Returns the day on which the money moves.
pub fn Weekend.apply(self, due: DueDate) -> Date {
  claim if self is :stay or due.weekday() <= 5 { result == due }
  claim if self is :friday_before and due.weekday() > 5 {
    result.weekday() == 5 and 1 <= time.days_between(result, due) <= 2
  }

  claim if self is :monday_after and due.weekday() > 5 {
    result.weekday() == 1 and 1 <= time.days_between(due, result) <= 2
  }

  weekday = due.weekday()
  if weekday <= 5 { return due }
  shift = match self {
    :stay => return due
    :friday_before => 5 - weekday
    :monday_after => 8 - weekday
  }

  due.plus_days(shift) else panic("the year 9999 ends on a Friday")
}

pub fn Schedule.slot(self, index: Size) -> Slot? {
  due = try @due(index)
  Slot { due, date: @weekend.apply(due) }
}

// Lists the occurrences whose money moves on or before `last`, in order.
pub fn Schedule.slots_through(self, last: Date) -> List<Slot> {
  var slots = List<Slot>()
  while @slot(slots.size) is some(slot) and slot.date <= last { slots.push(slot) }
  slots
}
