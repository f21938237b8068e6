// Everything that a household has entered.
import json { Json }
import time { Date }
import ./money { Amount, Balance }
import ./row { Occurrence, Payment, Row }
import ./schedule { Slot }

pub data Budget {
  // What's in the account now. It includes everything that's marked as paid, and nothing else.
  balance: Balance = 0,
  cushion: Amount = 0,
  rows: List<Row> = [],
}

pub Budget is Json { is_saved = true }

pub data BalanceTooLarge {}

// Adds a row below the others of its kind, with income above bills, and returns its position.
pub fn Budget.add(edit self, take added: Row) -> Size {
  claim result < @rows.size and identical(@rows[result], old added)
  claim identical(@rows.without(result), old @rows)
  claim @balance == old @balance and @cushion == old @cushion

  at = match added.kind {
    :income => @rows.count(other => other.kind is :income)
    :bill => @rows.size
  }

  @rows.insert(at, added)
  at
}

spec fn net_cents_paid(listed: Row) -> Int {
  total = listed.paid.values().sum(payment => payment.amount.units)
  if listed.kind is :income { total } else { -total }
}

spec fn is_same_but_for_payments(a: Row, b: Row) -> Bool {
  a.name == b.name
    and a.kind == b.kind
    and a.schedule == b.schedule
    and a.former == b.former
    and identical(a.amounts, b.amounts)
}

// Marks an occurrence as paid, or unmarks one that is, and moves its money to match.
pub fn Budget.toggle_paid(edit self, index: Size, occurrence: Occurrence) {
  require index < @rows.size
  claim if fails { identical(self, old self) }
  claim if fails {
    @balance.abs() + (@rows[index].paid.get(occurrence.due)?.amount else occurrence.amount)
      >= 1_000_000_000
  }

  claim if succeeds {
    @rows[index].paid.has(occurrence.due) != (old @rows)[index].paid.has(occurrence.due)
  }

  claim if succeeds {
    @balance.units - (old @balance).units
      == net_cents_paid(@rows[index]) - net_cents_paid((old @rows)[index])
  }

  // The payment has the occurrence's date and amount, and nothing else changes.
  claim if succeeds and @rows[index].paid.get(occurrence.due) is some(payment) {
    payment.date == occurrence.date and payment.amount == occurrence.amount
  }

  claim every due: Date {
    due == occurrence.due or @rows[index].paid.get(due) == (old @rows)[index].paid.get(due)
  }

  claim is_same_but_for_payments(@rows[index], (old @rows)[index])
  claim identical(@rows, (old @rows).with_item_at(index, @rows[index])) and @cushion == old @cushion

  edit marked = @rows[index]
  change = marked.kind.signed(occurrence.amount)
  if occurrence.is_paid {
    @balance = Balance.of(@balance - change) else fail BalanceTooLarge {}
    marked.mark_unpaid(occurrence)
  } else {
    @balance = Balance.of(@balance + change) else fail BalanceTooLarge {}
    marked.mark_paid(occurrence)
  }
}

// Names the rows that have money due by this day, which isn't marked as paid.
pub fn Budget.names_due(self, last: Date) -> List<Text> {
  @rows.filter_map(listed => if listed.unpaid(last).any(one => one.amount > 0) {
    listed.name
  } else {
    none
  })
}

// Marks everything up to this day as paid, for a balance that already includes it.
pub fn Budget.mark_included(edit self, last: Date) {
  claim @balance == old @balance and @cushion == old @cushion and @rows.size == (old @rows).size
  claim every at, listed in @rows { is_marked_through((old @rows)[at], listed, last) }

  for edit listed in @rows { mark_through(edit listed, last) }
}

fn mark_through(edit listed: Row, last: Date) {
  claim is_marked_through(old listed, listed, last)

  unpaid = listed.unpaid(last)
  for at, one in unpaid {
    invariant is_same_but_for_payments(listed, old listed)
    invariant every due, payment in (old listed).paid { listed.paid.get(due) == payment }
    invariant every done in unpaid[..at] {
      if done.amount > 0 {
        listed.paid.get(done.due) == Payment { date: done.date, amount: done.amount }
      }
    }

    invariant every due, payment in listed.paid {
      (old listed).paid.has(due)
        or (payment.amount > 0 and any done in unpaid[..at] {
          done.due == due and done.date == payment.date and done.amount == payment.amount
        })
    }

    if one.amount > 0 { listed.mark_paid(one) }
  }
}

// Returns whether `after` has the payments of `before`, and one for just each of its occurrences
// that had money due by the day `last`, with that date and amount.
spec fn is_marked_through(before: Row, after: Row, last: Date) -> Bool {
  keeps_payments = every due, payment in before.paid { after.paid.get(due) == payment }
  marks_all = every slot: Slot {
    amount = before.amounts.on(slot.due)
    if before.has(slot) and not before.paid.has(slot.due) and slot.date <= last and amount > 0 {
      after.paid.get(slot.due) == Payment { date: slot.date, amount }
    }
  }

  marks_no_others = every due, payment in after.paid {
    before.paid.has(due)
      or (before.has(Slot { due, date: payment.date })
        and payment.date <= last
        and payment.amount > 0)
  }

  is_same_but_for_payments(after, before) and keeps_payments and marks_all and marks_no_others
}
