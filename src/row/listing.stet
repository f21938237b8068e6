// Listing a row's occurrences, and finding the first from a date.
part of row

// Returns whether this payment is listed as it was made.
pub spec fn lists_payment(all: [Occurrence], due: Date, payment: Payment) -> Bool {
  all.has(Occurrence { due, date: payment.date, amount: payment.amount, is_paid: true })
}

// Lists what has been paid, and what's unpaid up to the day `last`, in order of date.
pub fn Row.occurrences(self, last: Date) -> List<Occurrence> {
  // Whatever the rule is now, each payment is listed as it was made.
  claim every due, payment in @paid { lists_payment(result, due, payment) }
  claim every due, moved in @moves {
    every payment in moved.paid { lists_payment(result, due, payment) }
  }

  claim every one in result {
    if one.is_paid { @payments(one.due).has(one.payment()) } else { @owes(one) }
  }

  // With what's unpaid, that's all. Nothing is listed twice, though a split has several parts.
  claim result.size
    == @paid.size + @moves.values().sum(moved => moved.paid.size) + @unpaid(last).size
  claim every one in @unpaid(last) { result.has(one) }
  claim every later in 0..result.size {
    every earlier in 0..later {
      (result[earlier].due != result[later].due or @moves.has(result[later].due))
        and result[earlier].date <= result[later].date
    }
  }

  var all = @paid.map((due, payment) => payment.occurrence(due))
  all.append(@listed_paid_parts())
  all.append(@unpaid(last))
  all.sort_by(one => (one.date, one.due))
  all
}

fn Row.listed_paid_parts(self) -> List<Occurrence> {
  claim result.size == @moves.values().sum(moved => moved.paid.size)
  claim every one in result {
    one.is_paid and paid_parts(@moves, one.due).has(one.payment())
  }

  claim every due, moved in @moves {
    every payment in moved.paid { lists_payment(result, due, payment) }
  }

  var all = List<Occurrence>()
  for due, moved in @moves {
    for payment in moved.paid { all.push(payment.occurrence(due)) }
  }

  all
}

// No two are of one occurrence and on one day.
pub spec fn is_distinct(all: [Occurrence]) -> Bool {
  every later in 0..all.size {
    every earlier in 0..later {
      all[earlier].due != all[later].due or all[earlier].date != all[later].date
    }
  }
}

pub fn Row.unpaid(self, last: Date) -> List<Occurrence> {
  // Each is one of the row's own, with its date and its amount.
  claim every one in result { @owes(one) and one.date <= last }

  // None is left out, and none is there twice.
  claim every one: Occurrence {
    if @owes(one) and one.date <= last { result.has(one) }
  }

  claim is_distinct(result)
  claim every later in 0..result.size {
    every earlier in 0..later {
      result[earlier].due != result[later].due or @moves.has(result[later].due)
    }
  }

  var all = @unpaid_slots(last).map(slot => Occurrence {
    due: slot.due,
    date: slot.date,
    amount: @amounts.on(slot.due),
    is_paid: false,
  })

  all.append(@unmarked_parts(last))
  all
}

pub fn Row.overdue(self, today: Date) -> List<Occurrence> {
  claim every one in result {
    @unpaid(today).has(one) and one.amount > 0 and one.date < today
  }

  claim result.size == @unpaid(today).count(one => one.amount > 0 and one.date < today)

  @unpaid(today).filter(one => one.is_overdue(today))
}

fn Row.unpaid_slots(self, last: Date) -> List<Slot> {
  claim every slot in result { @is_untouched(slot) and slot.date <= last }
  claim every slot: Slot {
    if @is_untouched(slot) and slot.date <= last { result.has(slot) }
  }

  claim schedule.is_by_due(result)

  proof neighbors_in_order(@former)
  slots = @former.filter(slot => slot.date <= last)
    + @schedule.slots_through(last).filter(slot => is_after(slot.due, @last_cleared))
  prove schedule.is_by_due(slots)
  slots.filter(slot => not @paid.has(slot.due) and not @moves.has(slot.due))
}

fn Row.unmarked_parts(self, last: Date) -> List<Occurrence> {
  claim every one in result { @moves.has(one.due) and @owes(one) and one.date <= last }
  claim every one: Occurrence {
    if @moves.has(one.due) and @owes(one) and one.date <= last { result.has(one) }
  }

  claim is_distinct(result)

  var all = List<Occurrence>()
  for due, moved in @moves {
    invariant is_distinct(all) and every one in all { not _rest.has(one.due) }
    invariant every one: Occurrence {
      if @moves.has(one.due) and not _rest.has(one.due) and @owes(one) and one.date <= last {
        all.has(one)
      }
    }

    all.append(list_unmarked(due, moved, last))
  }

  all
}

fn list_unmarked(due: Date, moved: Parts, last: Date) -> List<Occurrence> {
  claim is_distinct(result)
  claim every one in result {
    one.due == due
      and not one.is_paid
      and moved.unmarked.get(one.date) == one.amount
      and one.date <= last
  }

  claim every date, amount in moved.unmarked {
    if date <= last { result.has(Occurrence { due, date, amount, is_paid: false }) }
  }

  moved.unmarked
    .map((date, amount) => Occurrence { due, date, amount, is_paid: false })
    .filter(one => one.date <= last)
}

// Returns the first occurrence that's due on or after this date.
fn Row.slot_from(self, date: Date) -> Slot? {
  claim if result is some(first) { @has(first) and first.due >= date }
  claim every slot: Slot {
    if @has(slot) and slot.due >= date { result is some(first) and first.due <= slot.due }
  }

  proof neighbors_in_order(@former)
  if @former.get(@former.partition_point(slot => slot.due < date)) is some(slot) { return slot }
  start = if @last_cleared is some(last) { max(date, try last.plus_days(1)) } else { date }
  proof schedule.is_in_order(@schedule, @schedule.count_before(start))
  @schedule.slot(@schedule.count_before(start))
}

// Returns when the first occurrence after `last` is due, or the very first if that's none. It's
// ahead of the rule's own if one from an earlier rule is no longer settled.
pub fn Row.first_after(self, last: Date?) -> Date? {
  claim if result is some(first) { is_after(first, last) }
  claim every slot: Slot {
    if @has(slot) and is_after(slot.due, last) { result is some(first) and first <= slot.due }
  }

  from = if last is some(date) { try date.plus_days(1) } else { dates.earliest }
  @slot_from(from)?.due
}
