// Repeat rules, and the dates that they give.
import time { Date }
import ./dates { CalendarDate }

part proofs/schedule

// A rule goes by days or by months. One that has neither doesn't repeat.
pub table Repeat | title: Str       | days: u8 | months: u8 {
  once           | "once"           | 0        | 0
  weekly         | "weekly"         | 7        | 0
  two_weekly     | "every 2 weeks"  | 14       | 0
  four_weekly    | "every 4 weeks"  | 28       | 0
  monthly        | "monthly"        | 0        | 1
  quarterly      | "quarterly"      | 0        | 3
  half_yearly    | "every 6 months" | 0        | 6
  yearly         | "yearly"         | 0        | 12
}

// What happens to an occurrence that's due on a Saturday or a Sunday.
pub table Weekend | title: Str {
  stay            | "stay put"
  friday_before   | "move to Friday"
  monday_after    | "move to Monday"
}

// `day` is the day of the month that a rule by months aims for. It's the day of `first`, unless
// that month is too short for it.
pub data Schedule { first: CalendarDate, day: time.Day, repeat: Repeat, weekend: Weekend }
  where first.day == min(day, time.days_in_month(first.year, first.month))

// One occurrence of a rule. It's known by `due`, and the money moves on `date`.
pub data Slot { due: Date, date: CalendarDate }

// Each is due after all those before it, so none is there twice.
pub spec fn is_by_due(slots: [Slot]) -> Bool {
  every later in 0..slots.size {
    every earlier in 0..later { slots[earlier].due < slots[later].due }
  }
}

// "monthly on the 31st, weekends move to Friday"
pub fn Schedule.description(self) -> Text {
  rule = match @repeat {
    :once => "once"
    :weekly | :two_weekly | :four_weekly => "{@repeat.title} on {dates.weekday_name(@first)}"
    :monthly | :quarterly | :half_yearly => "{@repeat.title} on the {dates.ordinal(@day)}"
    :yearly => "yearly on the {dates.ordinal(@day)} of {time.month_names[@first.month - 1]}"
  }

  "{rule}, weekends {@weekend.title}"
}

// Returns when an occurrence is due, counting from 0, or none if the rule has no such occurrence.
// Each one is counted from `first`, so a short month doesn't pull the later ones forward.
pub fn Schedule.due(self, index: Size) -> CalendarDate? {
  claim if index == 0 { result == @first }
  claim if @repeat is :once and index > 0 { result is none }
  claim if @repeat.days > 0 and result is some(due) {
    time.days_between(@first, due) == index * @repeat.days
  }

  claim if @repeat.months > 0 and result is some(due) {
    due.year * 12 + due.month == @first.year * 12 + @first.month + index * @repeat.months
      and due.day == min(@day, time.days_in_month(due.year, due.month))
  }

  claim if @repeat.days > 0 {
    (result is none) == (@first.plus_days(index * @repeat.days) is none)
  }

  // No month is skipped for being short. A rule only runs out after the year 9999.
  claim if @repeat.months > 0
      and @first.year * 12 + @first.month + index * @repeat.months <= 120_000 {
    result is not none
  }

  if index == 0 { return @first }
  if @repeat.days > 0 { return try @first.plus_days(index * @repeat.days) }
  if @repeat.months > 0 {
    return (try @first.plus_months(index * @repeat.months)).with_day(@day)
  }

  none
}

// A rule's dates go up, and it has no gaps.
pub proof fn is_in_order(rule: Schedule, index: Size) {
  claim every other: Size {
    if rule.due(other) is some(due) {
      match rule.due(index) {
        some(own) => (own < due) == (index < other) and (own == due) == (index == other)
        none => other < index
      }
    }
  }
}

// Returns the day on which the money moves.
pub fn Weekend.apply(self, due: CalendarDate) -> CalendarDate {
  claim if self is :stay or due.weekday() <= 5 { result == due }
  claim if self is :friday_before and due.weekday() > 5 {
    result.weekday() == 5 and 1 <= time.days_between(result, due) <= 2
  }

  claim if self is :monday_after and due.weekday() > 5 {
    result.weekday() == 1 and 1 <= time.days_between(due, result) <= 2
  }

  weekday = due.weekday()
  if weekday <= 5 { return due }
  shift = match self {
    :stay => return due
    :friday_before => 5 - weekday
    :monday_after => 8 - weekday
  }

  due.plus_days(shift) else panic("the year 9999 ends on a Friday")
}

pub fn Schedule.slot(self, index: Size) -> Slot? {
  claim result?.due == @due(index)
  claim if @due(index) is some(due) { result?.date == @weekend.apply(due) }

  due = try @due(index)
  Slot { due, date: @weekend.apply(due) }
}

// Returns whether this is one of the rule's occurrences.
pub spec fn Schedule.gives(self, slot: Slot) -> Bool {
  any index: Size { @slot(index) == slot }
}

// Lists the occurrences whose money moves on or before `last`, in order.
pub fn Schedule.slots_through(self, last: Date) -> List<Slot> {
  claim every index, slot in result { slot == @slot(index) and slot.date <= last }
  claim if @slot(result.size) is some(next) { next.date > last }
  claim is_by_due(result)
  claim every slot in result { @gives(slot) and @first <= slot.due }
  claim every slot: Slot {
    if @gives(slot) and slot.date <= last { result.has(slot) }
  }

  var slots = List<Slot>()
  while @slot(slots.size) is some(slot) and slot.date <= last {
    invariant every index, done in slots { done == @slot(index) and done.date <= last }

    slots.push(slot)
  }

  proof first_slots(self, slots)
  slots
}

// Returns how many occurrences are due before this date.
pub fn Schedule.count_before(self, date: Date) -> Size {
  claim every index: Size {
    if @due(index) is some(due) { (due < date) == (index < result) }
  }

  if date <= @first { return 0 }
  if @repeat.days > 0 {
    return time.days_between(@first, date).ceil_div(@repeat.days)
  }

  if @repeat.months == 0 { return 1 }

  months = (date.year - @first.year) * 12 + date.month - @first.month
  is_past_its_day = date.day > @day
  (months + if is_past_its_day { 1 } else { 0 }).ceil_div(@repeat.months)
}

pub fn Schedule.is_due(self, date: Date) -> Bool {
  claim result == any index: Size { @due(index) == date }

  proof is_in_order(self, @count_before(date))
  @due(@count_before(date)) == date
}

// Returns the occurrence that's due on this date, if there is one.
pub fn Schedule.slot_due(self, date: Date) -> Slot? {
  claim every slot: Slot { (result == slot) == (@gives(slot) and slot.due == date) }

  if @is_due(date) { @slot(@count_before(date)) } else { none }
}

pub proof fn one_slot_for_each_due(rule: Schedule, due: Date) {
  claim every day: CalendarDate {
    if rule.gives(Slot { due, date: day }) { rule.first <= due and day == rule.weekend.apply(due) }
  }
}

// Splits the rule into the occurrences that are due by this date, and the rule for any after it.
pub fn Schedule.split_after(self, date: Date) -> (List<Slot>, Schedule?) {
  claim is_by_due(result.0)
  claim every slot in result.0 { @gives(slot) and @first <= slot.due <= date }
  claim every slot: Slot {
    if @gives(slot) and slot.due <= date { result.0.has(slot) }
  }

  claim every slot: Slot {
    (result.1 is some(rest) and rest.gives(slot)) == (@gives(slot) and slot.due > date)
  }

  claim if result.1 is some(rest) {
    rest.first > date
      and rest.first >= @first
      and rest.repeat == @repeat
      and rest.weekend == @weekend
  }

  var slots = List<Slot>()
  while @slot(slots.size) is some(slot) and slot.due <= date {
    invariant every index, done in slots { done == @slot(index) and done.due <= date }

    slots.push(slot)
  }

  proof first_slots(self, slots)
  rest = @without_first(slots.size)
  (slots, rest)
}

// Returns the rule for all but the first few occurrences, or none if it has no more.
fn Schedule.without_first(self, count: Size) -> Schedule? {
  claim result?.first == @due(count)
  claim if result is some(rest) { rest.repeat == @repeat and rest.weekend == @weekend }
  claim every slot: Slot {
    (result is some(rest) and rest.gives(slot))
      == (@due(count) is some(first) and @gives(slot) and slot.due >= first)
  }

  first = try @due(count)
  rest = Schedule { ..self, first, day: if @repeat.months > 0 { @day } else { first.day } }
  prove every index: Size {
    if rest.slot(index) is some(slot) { @gives(slot) and slot.due >= first }
  } by {
    goes_on(self, rest, count, count + index)
  }

  prove every index: Size {
    if @slot(index) is some(slot) and slot.due >= first { rest.gives(slot) }
  } by {
    is_in_order(self, count)
    goes_on(self, rest, count, index)
  }

  rest
}
