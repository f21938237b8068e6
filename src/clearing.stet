// Clearing away a row's old payments and skips.
part of row

// Returns whether `after` is `before` without the payments and skips from before this day. All else
// is paid or owed as it was, so nothing that's been cleared is owed again.
pub spec fn is_cleared_before(before: Row, after: Row, day: Date) -> Bool {
  has_later_payments = every due: Date {
    after.payments(due) == before.payments(due).filter(payment => payment.date >= day)
  }

  owes_the_rest = every slot: Slot {
    after.owed_on(slot.due, slot.date)
      == if before.is_past_skip(slot, day) { none } else { before.owed_on(slot.due, slot.date) }
  }

  after.name == before.name and after.kind == before.kind and has_later_payments and owes_the_rest
}

// Removes the payments and the skips that are shown before this day.
pub fn Row.clear_before(edit self, day: Date) {
  claim is_cleared_before(old self, self, day)
  claim @schedule.repeat == (old @schedule).repeat

  @forget(@finished_before(day))
  for _, edit moved in @moves { moved.clear_before(day) }
}

// Lists the due dates of the occurrences that were skipped, or paid in full, before this day.
fn Row.finished_before(self, day: Date) -> List<Date> {
  var dues = @past_skips(day).map(one => one.due)
  dues.append(@paid.keys().filter(due => @paid[due].date < day))
  dues.append(@moves.keys().filter(due => @moves[due].is_all_paid_before(day)))
  dues
}

// Takes out the occurrences with these due dates. The rule then starts after the last of them, and
// those that it passes over are kept like an earlier rule's.
fn Row.forget(edit self, dues: [Date]) {
  latest = dues.max() else return
  last = max(latest, @last_cleared else latest)
  gone = Set.of(dues)
  (passed, rest) = @split_rule_after(last)
  @former.append(passed)
  @former.retain(slot => not gone.has(slot.due))
  @paid.retain((due, _) => not gone.has(due))
  @moves.retain((due, _) => not gone.has(due))
  @amounts.forget_through(last, @former.map(slot => slot.due))
  @schedule = rest else @schedule
  @last_cleared = last
}

// Returns whether it's a one-off that has nothing left in it, on any day.
pub fn Row.is_spent(self) -> Bool {
  claim if result {
    @schedule.repeat is :once
      and (every due: Date { @payments(due).is_empty() })
      and every slot: Slot { @owed_on(slot.due, slot.date) is none }
  }

  @schedule.repeat is :once
    and not is_after(@schedule.first, @last_cleared)
    and @former.is_empty()
    and @paid.is_empty()
    and @moves.is_empty()
}
