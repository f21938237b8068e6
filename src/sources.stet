// Which of the amounts that were typed a row's occurrences have.
part of row

// Returns the first occurrence that's due on or after this date.
fn Row.slot_from(self, date: Date) -> Slot? {
  claim if result is some(first) { @has(first) and first.due >= date }
  claim every slot: Slot {
    if @has(slot) and slot.due >= date { result is some(first) and first.due <= slot.due }
  }

  proof neighbors_in_order(@former)
  if @former.get(@former.partition_point(slot => slot.due < date)) is some(slot) { return slot }
  start = if @last_cleared is some(last) { max(date, try last.plus_days(1)) } else { date }
  proof schedule.is_in_order(@schedule, @schedule.count_before(start))
  @schedule.slot(@schedule.count_before(start))
}

// One that a cut has left with only payments isn't paid off.
fn Row.is_paid_off(self, due: Date) -> Bool {
  @paid.has(due) or (@moves.get(due) is some(moved) and moved.is_paid_off())
}

// Returns whether this is an occurrence that isn't paid off, and has its amount from `typed`.
spec fn Row.owes_from(self, slot: Slot, typed: Change) -> Bool {
  @has(slot) and not @is_paid_off(slot.due) and @amounts.source(slot.due) == typed
}

// Returns the first occurrence that has its amount from `typed`, of those whose due dates count.
fn Row.first_with(self, typed: Change, counts: fn(Date) -> Bool) -> Slot? {
  claim if result is some(first) {
    @has(first) and counts(first.due) and @amounts.source(first.due) == typed
  }

  claim every slot: Slot {
    if @has(slot) and counts(slot.due) and @amounts.source(slot.due) == typed {
      result is some(first) and first.due <= slot.due
    }
  }

  var from = typed.due
  while @slot_from(from) is some(next) and @amounts.reaches(typed, next.due) {
    invariant from >= typed.due and every slot: Slot {
      if @has(slot) and counts(slot.due) and @amounts.source(slot.due) == typed { slot.due >= from }
    }

    if counts(next.due) and @amounts.source(next.due) == typed { return next }
    from = try next.due.plus_days(1)
  }

  none
}

// Lists what this amount for all later would replace, in order of date. That's whatever was typed
// for a later due date, is another amount, and is still to be paid.
pub fn Row.amounts_replaced_by(self, due: Date, amount: Amount) -> List<Change> {
  claim every typed in result {
    typed.due > due and typed.amount != amount and any slot: Slot { @owes_from(slot, typed) }
  }

  claim every slot: Slot {
    if @amounts.source(slot.due) is some(typed) and @owes_from(slot, typed) {
      typed.due <= due or typed.amount == amount or result.has(typed)
    }
  }

  @amounts.typed().filter(typed => {
    typed.due > due
      and typed.amount != amount
      and @first_with(typed, later => not @is_paid_off(later)) is not none
  })
}
