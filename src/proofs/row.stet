// The lemmas that several of the files in row/ share.
part of row

// Row's claim only compares neighbors, so that a long row is quick to test as it's read.
proof fn neighbors_in_order(slots: [Slot]) {
  require every at in 1..slots.size { slots[at - 1].due < slots[at].due }
  claim schedule.is_by_due(slots)

  if slots.size > 0 { neighbors_in_order(slots[..slots.size - 1]) }
}

// A row has at most one occurrence for each due date.
proof fn one_day_for_each_due(listed: Row, slot: Slot) {
  require listed.has(slot)
  claim every day: CalendarDate {
    listed.has(Slot { due: slot.due, date: day }) == (day == slot.date)
  }

  neighbors_in_order(listed.former)
}

// Parts that are back in place aren't stored, but the row owes the same on each day either way.
proof fn is_owed_as_stored(listed: Row, due: Date, moved: Parts) {
  require listed.has(Slot { due, date: moved.own_day }), not listed.paid.has(due)
  require identical(listed.moves.get(due), moved)
    or (not listed.moves.has(due)
      and moved.is_back_in_place()
      and moved.adds_up_to(listed.amounts.on(due)))
  claim every day: CalendarDate { listed.owed_on(due, day) == moved.unmarked.get(day) }

  one_day_for_each_due(listed, Slot { due, date: moved.own_day })
}
