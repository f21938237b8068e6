// A row's occurrences that have been moved to other days, whole or in parts.
part of row

pub data TotalTooLarge {}

// This is Row.has, in a form that can be run on a file.
fn is_slot_of(former: [Slot], rule: Schedule, last_cleared: Date?, slot: Slot) -> Bool {
  claim result == (former.has(slot) or (rule.gives(slot) and is_after(slot.due, last_cleared)))

  (rule.slot_due(slot.due) == slot and is_after(slot.due, last_cleared)) or former.has(slot)
}

// What's back on its own day, whole and unmarked, no longer counts as moved.
fn store(edit moves: Map<Date, Parts>, due: Date, take moved: Parts) {
  claim if (old moved).is_back_in_place() {
    not moves.has(due)
  } else {
    identical(moves.get(due), old moved)
  }

  claim every other: Date {
    other == due or identical(moves.get(other), (old moves).get(other))
  }

  if moved.is_back_in_place() { _ = moves.swap_remove(due) } else { moves[due] = moved }
}

pub spec fn paid_parts(moves: Map<Date, Parts>, due: Date) -> [Payment] {
  moves.get(due)?.paid else []
}

// Returns the day that the rule gives, after any move for a weekend.
pub fn Row.own_day(self, one: Occurrence) -> CalendarDate {
  @moves.get(one.due)?.own_day else one.date
}

pub fn Row.is_moved(self, one: Occurrence) -> Bool { one.date != @own_day(one) }

// Returns what an occurrence's parts add up to, or none if it isn't split.
pub fn Row.split_total(self, due: Date) -> Money? {
  moved = try @moves.get(due)
  if moved.is_split() { moved.total() } else { none }
}

pub spec fn Row.cents_on(self, due: Date, day: CalendarDate) -> Int {
  @owed_on(due, day)?.units else 0
}

// Moves this much of an occurrence, or of one of its parts, that isn't paid.
pub fn Row.move(edit self, one: Occurrence, to: CalendarDate, amount: Amount) {
  require not @paid.has(one.due), amount > 0
  require @moves.has(one.due)
    or is_slot_of(@former, @schedule, @last_cleared, Slot { due: one.due, date: one.date })

  // The amount leaves the one day and is on the other, and nothing else changes.
  claim @is_same_but_for(one.due, old self)
  claim every day: CalendarDate {
    @cents_on(one.due, day)
      == (old self).cents_on(one.due, day)
        - (if day == one.date { amount.units } else { 0 })
        + (if day == to { amount.units } else { 0 })
  }

  var moved = @moves.get(one.due) else Parts.new(one.date, @amounts.on(one.due))
  proof is_owed_as_stored(self, one.due, moved)
  moved.move(one.date, to, amount)
  spec after = moved
  store(edit @moves, one.due, moved)
  proof is_owed_as_stored(self, one.due, after)
}

// Changes just this part, so its occurrence has a new total.
pub fn Row.overtype_part(edit self, one: Occurrence, amount: Amount) {
  require @moves.has(one.due)
  claim if fails { identical(self, old self) }
  claim if succeeds {
    every due: Date {
      every day: CalendarDate {
        @cents_on(due, day)
          == if due == one.due and day == one.date {
            amount.units
          } else {
            (old self).cents_on(due, day)
          }
      }
    }
  }

  var moved = @moves[one.due]
  moved.overtype(one.date, amount)
  total = Amount.of(moved.total()) else fail TotalTooLarge {}
  @amounts.overtype(one.due, total, :just_this)
  spec after = moved
  store(edit @moves, one.due, moved)
  proof is_owed_as_stored(self, one.due, after)
}

// Returns how much of an occurrence's parts is paid, or none if they're paid off.
spec fn cents_toward(moves: Map<Date, Parts>, due: Date) -> Int? {
  moved = moves.get(due) else return 0
  if moved.is_paid_off() { none } else { moved.cents_paid() }
}

// Makes each occurrence's amount the total of its parts.
fn fit_to_amounts(edit moves: Map<Date, Parts>, totals: Amounts) {
  claim every due: Date { paid_parts(moves, due) == paid_parts(old moves, due) }
  claim every due: Date { cents_toward(moves, due) == cents_toward(old moves, due) }
  claim every due, moved in moves {
    (old moves).get(due)?.own_day == moved.own_day
      and moved.adds_up_to(totals.on(due))
      and not moved.is_back_in_place()
  }

  claim every due, moved in old moves {
    if moved.adds_up_to(totals.on(due)) and not moved.is_back_in_place() {
      identical(moves.get(due), moved)
    }
  }

  for due, edit moved in moves { moved.set_total(totals.on(due)) }
  moves.retain((_, moved) => not moved.is_back_in_place())
}
