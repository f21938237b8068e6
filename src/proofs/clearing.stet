// The lemmas behind the claims in row/clearing.stet, and what they need from each of its steps.
part of row

// Returns whether the occurrence with this due date has payments and nothing else, all before
// `day`.
spec fn Row.is_paid_before(self, due: Date, day: Date) -> Bool {
  (@paid.get(due) is some(payment) and payment.date < day)
    or (@moves.get(due) is some(moved) and moved.is_all_paid_before(day))
}

spec fn lists_finished(listed: Row, dues: [Date], day: Date) -> Bool {
  has_all = (every due: Date {
    if listed.is_paid_before(due, day) { dues.has(due) }
  })
    and every slot: Slot {
      if listed.is_past_skip(slot, day) { dues.has(slot.due) }
    }

  has_all and every due in dues {
    listed.is_paid_before(due, day)
      or any slot: Slot { slot.due == due and listed.is_past_skip(slot, day) }
  }
}

// Returns whether `after` is `before` without the occurrences that have these due dates.
spec fn is_without(before: Row, after: Row, dues: [Date]) -> Bool {
  has_other_slots = every slot: Slot {
    after.has(slot) == (before.has(slot) and not dues.has(slot.due))
      and if after.has(slot) { after.amounts.on(slot.due) == before.amounts.on(slot.due) }
  }

  has_other_records = every due: Date {
    if dues.has(due) {
      not after.paid.has(due) and not after.moves.has(due)
    } else {
      after.paid.get(due) == before.paid.get(due)
        and identical(after.moves.get(due), before.moves.get(due))
    }
  }

  has_other_slots and has_other_records and every due: Date {
    is_after(due, after.last_cleared)
      == (is_after(due, before.last_cleared) and every gone in dues { gone < due })
  }
}

spec fn has_parts_cleared(before: Map<Date, Parts>, after: Map<Date, Parts>, day: Date) -> Bool {
  (every due, _ in before { after.has(due) }) and every due, left in after {
    before.get(due) is some(moved)
      and left.paid == moved.paid.filter(payment => payment.date >= day)
      and left.own_day == moved.own_day
      and identical(left.unmarked, moved.unmarked)
      and left.cents_paid() == moved.cents_paid()
      and left.is_split() == moved.is_split()
      and left.is_any_paid() == moved.is_any_paid()
  }
}

// `rest` is the row without its finished occurrences, and `after` has its paid parts cleared too.
spec fn is_clearing(before: Row, rest: Row, after: Row, dues: [Date], day: Date) -> Bool {
  lists_finished(before, dues, day)
    and is_without(before, rest, dues)
    and has_parts_cleared(rest.moves, after.moves, day)
    and identical(after.paid, rest.paid)
    and identical(after.amounts, rest.amounts)
    and after.former == rest.former
    and after.schedule == rest.schedule
    and after.last_cleared == rest.last_cleared
}

// A skip is all that its occurrence has.
proof fn skip_is_alone(listed: Row, skip: Slot) {
  require listed.owed_on(skip.due, skip.date) == 0
  claim listed.payments(skip.due).is_empty()
  claim every day: CalendarDate { day == skip.date or listed.owed_on(skip.due, day) is none }

  if not listed.moves.has(skip.due) { one_day_for_each_due(listed, skip) }
}

proof fn finished_is_past(listed: Row, dues: [Date], day: Date, due: Date) {
  require lists_finished(listed, dues, day), dues.has(due)
  claim every payment in listed.payments(due) { payment.date < day }
  claim every date: CalendarDate {
    listed.owed_on(due, date) is none or listed.is_past_skip(Slot { due, date }, day)
  }

  prove every slot: Slot {
    if slot.due == due and listed.is_past_skip(slot, day) {
      listed.payments(due).is_empty()
        and every date: CalendarDate { date == slot.date or listed.owed_on(due, date) is none }
    }
  } by {
    skip_is_alone(listed, slot)
  }
}

proof fn later_payments_stay(
  before: Row,
  rest: Row,
  after: Row,
  dues: [Date],
  day: Date,
  due: Date,
) {
  require is_clearing(before, rest, after, dues, day)
  claim after.payments(due) == before.payments(due).filter(payment => payment.date >= day)

  if dues.has(due) { finished_is_past(before, dues, day, due) }
}

proof fn the_rest_is_owed(before: Row, rest: Row, after: Row, dues: [Date], day: Date, slot: Slot) {
  require is_clearing(before, rest, after, dues, day)
  claim after.owed_on(slot.due, slot.date)
    == if before.is_past_skip(slot, day) { none } else { before.owed_on(slot.due, slot.date) }

  if dues.has(slot.due) { finished_is_past(before, dues, day, slot.due) }
}

proof fn settled_stays(
  before: Row,
  rest: Row,
  after: Row,
  dues: [Date],
  day: Date,
  due: Date,
  today: Date,
) {
  require is_clearing(before, rest, after, dues, day), today >= day
  claim after.follows_settled(due, today) == before.follows_settled(due, today)

  prove every slot: Slot {
    after.is_past_skip(slot, today)
      == (before.is_past_skip(slot, today) and not before.is_past_skip(slot, day))
  } by {
    the_rest_is_owed(before, rest, after, dues, day, slot)
  }

  // Whatever was settled is either still there and settled, or among what's gone.
  prove every paid, _ in before.paid { dues.has(paid) or after.paid.has(paid) }
  prove every moved_due, moved in before.moves {
    dues.has(moved_due)
      or (after.moves.get(moved_due) is some(left)
        and left.is_settled(today) == moved.is_settled(today))
  }

  prove every slot: Slot {
    if before.is_past_skip(slot, today) { dues.has(slot.due) or after.is_past_skip(slot, today) }
  }
}

proof fn only_the_past_goes(before: Row, rest: Row, after: Row, dues: [Date], day: Date) {
  require is_clearing(before, rest, after, dues, day)
  claim every due: Date {
    after.payments(due) == before.payments(due).filter(payment => payment.date >= day)
  } by {
    later_payments_stay(before, rest, after, dues, day, due)
  }

  claim every slot: Slot {
    after.owed_on(slot.due, slot.date)
      == if before.is_past_skip(slot, day) { none } else { before.owed_on(slot.due, slot.date) }
  } by {
    the_rest_is_owed(before, rest, after, dues, day, slot)
  }

  claim every due: Date {
    every today: Date {
      if today >= day {
        after.follows_settled(due, today) == before.follows_settled(due, today)
      }
    }
  } by {
    settled_stays(before, rest, after, dues, day, due, today)
  }
}
