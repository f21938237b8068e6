// Marking an occurrence, or one of its parts, as paid, and unmarking it.
part of row

pub spec fn Row.cents_paid(self) -> Int {
  @paid.values().sum(payment => payment.amount.units)
    + @moves.values().sum(moved => moved.cents_paid())
}

pub fn Row.mark_paid(edit self, occurrence: Occurrence) {
  require not @paid.has(occurrence.due)
  require if @moves.get(occurrence.due) is some(moved) {
    moved.unmarked.get(occurrence.date) == occurrence.amount
  }

  claim @payments(occurrence.due) == (old self).payments(occurrence.due) + [occurrence.payment()]
  claim @cents_paid() == (old self).cents_paid() + occurrence.amount.units
  claim @is_same_but_for(occurrence.due, old self)

  // It's no longer owed, but any other parts are.
  claim if (old self).owes(occurrence) {
    every one: Occurrence { @owes(one) == ((old self).owes(one) and one != occurrence) }
  }

  proof if @is_untouched(Slot { due: occurrence.due, date: occurrence.date }) {
    one_day_for_each_due(self, Slot { due: occurrence.due, date: occurrence.date })
  }

  if edit @moves.get(occurrence.due) is some(moved) {
    moved.mark_paid(occurrence.date)
  } else {
    @paid[occurrence.due] = occurrence.payment()
  }
}

pub fn Row.mark_unpaid(edit self, occurrence: Occurrence) {
  require if @moves.get(occurrence.due) is some(moved) {
    moved.paid.has(occurrence.payment())
  } else {
    @paid.get(occurrence.due) == occurrence.payment()
  }

  claim is_permutation(
    @payments(occurrence.due) + [occurrence.payment()],
    (old self).payments(occurrence.due),
  )
  claim @cents_paid() == (old self).cents_paid() - occurrence.amount.units
  claim @is_same_but_for(occurrence.due, old self)

  due = occurrence.due
  var moved = @moves.get(due) else {
    _ = @paid.swap_remove(due)
    return
  }

  moved.mark_unpaid(occurrence.payment(), @amounts.on(due))
  store(edit @moves, due, moved)
}
