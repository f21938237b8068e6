// The lemmas behind the claims in row/rescheduling.stet and row/handover.stet.
part of row

// No two occurrences are taken over by the same one, so their moves never join.
proof fn successors_differ(handover: Handover, due: Date) {
  claim every other: Date {
    if other != due
        and handover.successor(due) is some(ours)
        and handover.successor(other) is some(theirs) {
      ours.due != theirs.due
    }
  }

  if handover.remaining is some(before) {
    schedule.is_in_order(handover.after, before.count_before(due))
  }
}

// A new rule leaves just what's settled, and those of still earlier rules that are ahead of it.
proof fn leaves_what_is_kept(listed: Row, handover: Handover, slot: Slot, today: Date) {
  require listed.has(slot), listed.is_remaining(handover.remaining, today)
  require listed.follows_settled(handover.after.first, today)
  claim handover.leaves(slot.due)
    == (not listed.follows_settled(slot.due, today)
      or (slot.due < listed.schedule.first and slot.due < handover.after.first))

  if listed.schedule.slot(0) is some(first) { prove listed.schedule.gives(first) }
  if handover.remaining is some(rest) and rest.slot(0) is some(next) {
    prove rest.gives(next)
    schedule.one_slot_for_each_due(listed.schedule, next.due)
    schedule.one_slot_for_each_due(rest, slot.due)
  }
}

proof fn settled_comes_first(listed: Row, first: Date, today: Date) {
  require listed.follows_settled(first, today)
  claim every due: Date { due < first or listed.follows_settled(due, today) }
  claim is_after(first, listed.last_cleared) and every due, _ in listed.paid { due < first }
  claim every due, moved in listed.moves {
    moved.paid.is_empty() or not listed.follows_settled(due, today)
  }
}

pub proof fn past_skips_are_settled(listed: Row, today: Date) {
  claim every slot: Slot {
    if listed.is_past_skip(slot, today) { not listed.follows_settled(slot.due, today) }
  }
}

proof fn moved_money_stays(before: Row, after: Row, handover: Handover) {
  require after.schedule == handover.after,
    is_after(handover.after.first, after.last_cleared),
    every due, _ in after.paid { due < handover.after.first }
  require every due, moved in before.moves {
    is_handed_over(due, moved, after.moves, handover, after.amounts)
  }

  claim every due, moved in before.moves {
    handover.drops(due, moved, after.amounts) or after.has_moved_money(handover, due, moved)
  } by {
    one_move_stays(due, moved, after, handover)
  }
}

proof fn one_move_stays(due: Date, moved: Parts, after: Row, handover: Handover) {
  require after.schedule == handover.after,
    is_after(handover.after.first, after.last_cleared),
    every paid, _ in after.paid { paid < handover.after.first }
  require is_handed_over(due, moved, after.moves, handover, after.amounts)
  claim handover.drops(due, moved, after.amounts) or after.has_moved_money(handover, due, moved)

  if not handover.leaves(due)
      and handover.successor(due) is some(slot)
      and handover.carried(due, moved, after.amounts) is some(carried) {
    is_owed_as_stored(after, slot.due, carried)
    prove every day: CalendarDate { after.cents_on(slot.due, day) == carried.cents_on(day) }
  }
}
