// A row's occurrences that have been moved to other days, whole or in parts.
part of row

// What's back on its own day, whole and unmarked, no longer counts as moved.
fn store(edit moves: Map<Date, Parts>, due: Date, take moved: Parts) {
  claim if (old moved).is_back_in_place() {
    not moves.has(due)
  } else {
    identical(moves.get(due), old moved)
  }

  claim every other: Date {
    other == due or identical(moves.get(other), (old moves).get(other))
  }

  if moved.is_back_in_place() { _ = moves.swap_remove(due) } else { moves[due] = moved }
}

// Returns the day that the rule gives, after any move for a weekend.
pub fn Row.own_day(self, one: Occurrence) -> CalendarDate {
  @moves.get(one.due)?.own_day else one.date
}

pub fn Row.is_moved(self, one: Occurrence) -> Bool { one.date != @own_day(one) }

// Returns what an occurrence's parts add up to, or none if it isn't split.
pub fn Row.split_total(self, due: Date) -> Money? {
  moved = try @moves.get(due)
  if moved.is_split() { moved.total() } else { none }
}

// Moves this much of an occurrence, or of one of its parts, that isn't paid.
pub fn Row.move(edit self, one: Occurrence, to: CalendarDate, amount: Amount) {
  require not @paid.has(one.due), amount > 0
  require @moves.has(one.due)
    or is_slot_of(@former, @schedule, @last_cleared, Slot { due: one.due, date: one.date })

  // The amount leaves the one day and is on the other, and nothing else changes.
  claim @is_same_but_for(one.due, old self)
  claim every day: CalendarDate {
    @cents_on(one.due, day)
      == (old self).cents_on(one.due, day)
        - (if day == one.date { amount.units } else { 0 })
        + (if day == to { amount.units } else { 0 })
  }

  var moved = @moves.get(one.due) else Parts.new(one.date, @amounts.on(one.due))
  proof is_owed_as_stored(self, one.due, moved)
  moved.move(one.date, to, amount)
  spec after = moved
  store(edit @moves, one.due, moved)
  proof is_owed_as_stored(self, one.due, after)
}
