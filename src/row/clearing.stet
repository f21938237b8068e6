// Clearing away a row's old payments and skips.
part of row

// Returns whether `after` is `before` without the payments and skips from before this day. All else
// is paid or owed as it was, so nothing that's been cleared is owed again.
pub spec fn is_cleared_before(before: Row, after: Row, day: Date) -> Bool {
  has_later_payments = every due: Date {
    after.payments(due) == before.payments(due).filter(payment => payment.date >= day)
  }

  owes_the_rest = every slot: Slot {
    after.owed_on(slot.due, slot.date)
      == if before.is_past_skip(slot, day) { none } else { before.owed_on(slot.due, slot.date) }
  }

  after.name == before.name and after.kind == before.kind and has_later_payments and owes_the_rest
}

// Removes the payments and the skips that are shown before this day.
pub fn Row.clear_before(edit self, day: Date) {
  claim is_cleared_before(old self, self, day)
  claim @schedule.repeat == (old @schedule).repeat

  // So the row's form reaches just what it did before.
  claim every due: Date {
    every today: Date {
      if today >= day {
        @follows_settled(due, today) == (old self).follows_settled(due, today)
      }
    }
  }

  finished = @finished_before(day)
  @forget(finished)
  spec rest = self
  clear_paid_parts(edit @moves, day)
  proof only_the_past_goes(old self, rest, self, finished, day)
}

fn clear_paid_parts(edit moves: Map<Date, Parts>, day: Date) {
  claim has_parts_cleared(old moves, moves, day)

  // allow(slow-guard): it looks through one occurrence's paid parts, as clearing them does anyway.
  for _, edit moved in moves { moved.clear_before(day) }
}

// Lists the due dates of the occurrences that were skipped, or paid in full, before this day.
fn Row.finished_before(self, day: Date) -> List<Date> {
  claim lists_finished(self, result, day)

  var dues = @past_skips(day).map(one => one.due)
  dues.append(@paid.keys().filter(due => @paid[due].date < day))
  dues.append(@moves.keys().filter(due => @moves[due].is_all_paid_before(day)))
  dues
}

// Takes out the occurrences with these due dates.
fn Row.forget(edit self, dues: [Date]) {
  claim @name == old @name and @schedule.repeat == (old @schedule).repeat
  claim is_without(old self, self, dues)

  latest = dues.max() else return
  last = max(latest, @last_cleared else latest)
  gone = Set.of(dues)
  (former, rule) = @slots_without(gone, last)
  @paid.retain((due, _) => not gone.has(due))
  @moves.retain((due, _) => not gone.has(due))
  prove every due, moved in @moves { due > last or former.has(Slot { due, date: moved.own_day }) }
  @amounts.forget_through(last, former)
  prove every due, _ in @moves { @amounts.on(due) == (old @amounts).on(due) }
  @former = former
  @schedule = rule
  @last_cleared = last
}

// Starts the rule after `last` if it goes on, and keeps the occurrences that it passes over like an
// earlier rule's, apart from those that are gone.
fn Row.slots_without(self, gone: Set<Date>, last: Date) -> (List<Slot>, Schedule) {
  proved require (every due in gone { due <= last })
    and not (@last_cleared is some(earlier) and last < earlier)
  claim schedule.is_by_due(result.0) and result.1.repeat == @schedule.repeat
  claim every slot in result.0 { slot.due < result.1.first or slot.due <= last }
  claim every slot: Slot {
    (result.0.has(slot) or (result.1.gives(slot) and slot.due > last))
      == (@has(slot) and not gone.has(slot.due))
  }

  (passed, rest) = @split_rule_after(last)
  proof neighbors_in_order(@former)
  slots = @former + passed
  prove schedule.is_by_due(slots)
  (slots.filter(slot => not gone.has(slot.due)), rest else @schedule)
}

// Returns whether it's a one-off that has nothing left in it, on any day.
pub fn Row.is_spent(self) -> Bool {
  claim if result {
    @schedule.repeat is :once
      and (every due: Date { @payments(due).is_empty() })
      and every slot: Slot { @owed_on(slot.due, slot.date) is none }
  }

  @schedule.repeat is :once
    and not is_after(@schedule.first, @last_cleared)
    and @former.is_empty()
    and @paid.is_empty()
    and @moves.is_empty()
}
