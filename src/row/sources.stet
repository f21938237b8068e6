// Where a row's occurrences get their amounts, and so what `l` or a new rule would take away.
part of row

// One that a cut has left with only payments isn't paid off.
fn Row.is_paid_off(self, due: Date) -> Bool {
  @paid.has(due) or (@moves.get(due) is some(moved) and moved.is_paid_off())
}

// Returns whether this is an occurrence that isn't paid off, and has its amount from `change`.
spec fn Row.owes_from(self, slot: Slot, change: Change) -> Bool {
  @has(slot) and not @is_paid_off(slot.due) and @amounts.source(slot.due) == :typed(change)
}

// Returns the first occurrence that has its amount from `source`, of those whose due dates count.
fn Row.first_with(self, source: Source, counts: fn(Date) -> Bool) -> Slot? {
  claim if result is some(first) {
    @has(first) and counts(first.due) and @amounts.source(first.due) == source
  }

  claim every slot: Slot {
    if @has(slot) and counts(slot.due) and @amounts.source(slot.due) == source {
      result is some(first) and first.due <= slot.due
    }
  }

  var from = source.start()
  while @slot_from(from) is some(next) and @amounts.reaches(source, next.due) {
    invariant from >= source.start() and every slot: Slot {
      if @has(slot) and counts(slot.due) and @amounts.source(slot.due) == source {
        slot.due >= from
      }
    }

    if counts(next.due) and @amounts.source(next.due) == source { return next }
    from = try next.due.plus_days(1)
  }

  none
}

// Lists what this amount for all later would replace, in order of date. That's whatever was typed
// for a later due date, is another amount, and is still to be paid.
pub fn Row.amounts_replaced_by(self, due: Date, amount: Amount) -> List<Change> {
  claim every change in result {
    change.due > due and change.amount != amount and any slot: Slot { @owes_from(slot, change) }
  }

  claim every slot: Slot {
    if @amounts.source(slot.due) is :typed(change) and @owes_from(slot, change) {
      change.due <= due or change.amount == amount or result.has(change)
    }
  }

  @amounts.typed().filter(change => {
    change.due > due
      and change.amount != amount
      and @first_with(:typed(change), later => not @is_paid_off(later)) is not none
  })
}

// Returns the first occurrence that has its amount from `source`. A payment keeps its own amount,
// so it only counts if that's the same.
fn Row.first_given_by(self, source: Source) -> Slot? {
  @first_with(source, due => {
    total = @paid.get(due)?.amount else @moves.get(due)?.total()
    not @is_paid_off(due) or total == @amounts.on(due)
  })
}

// Returns whether it gives some occurrence its amount, or the regular one under a one-time amount.
fn Row.is_in_use(self, change: Change) -> Bool {
  @slot_from(change.due) is some(first) and @amounts.reaches(:typed(change), first.due)
}

// Lists the amounts that some occurrence has now, and that none has in a trial of this row, in
// order of date.
pub fn Row.amounts_lost_in(self, trial: Trial) -> List<Change> {
  handover = trial.handover else return []
  revised = trial.revised
  var lost = @amounts.typed().filter(change => {
    if not @is_in_use(change) { return false }
    same = change.carried(handover.remaining, handover.after) else return true
    not revised.is_in_use(same)
      or (revised.first_given_by(:typed(same)) is none
        and @first_given_by(:typed(change)) is not none)
  })

  // The amount that the row was added with counts as one for all later.
  if @first_given_by(:initial) is some(first) and revised.first_given_by(:initial) is none {
    lost.push(Change { due: first.due, amount: @amounts.on(first.due), scope: :this_and_later })
  }

  lost.sorted_by(change => change.due)
}
