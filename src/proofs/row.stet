// The lemmas behind the claims in row.stet.
part of row

// Row's claim only compares neighbors, so that a long row is quick to test as it's read.
proof fn neighbors_in_order(slots: [Slot]) {
  require every at in 1..slots.size { slots[at - 1].due < slots[at].due }
  claim schedule.is_by_due(slots)

  if slots.size > 0 { neighbors_in_order(slots[..slots.size - 1]) }
}
