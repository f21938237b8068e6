// Everything that a household has entered.
import json { Json }
import time { Date }
import ./dates
import ./money { Amount, Balance }
import ./row { Occurrence, Payment, Row }
import ./schedule { Slot }

pub data Budget {
  // What's in the account now. It includes everything that's marked as paid, and nothing else.
  balance: Balance = 0,
  cushion: Amount = 0,
  rows: List<Row> = [],
}

pub Budget is Json { is_saved = true }

pub data BalanceTooLarge {}

// Adds a row below the others of its kind, with income above bills, and returns its position.
pub fn Budget.add(edit self, take added: Row) -> Size {
  claim result < @rows.size and identical(@rows[result], old added)
  claim identical(@rows.without(result), old @rows)
  claim @balance == old @balance and @cushion == old @cushion

  at = match added.kind {
    :income => @rows.count(other => other.kind is :income)
    :bill => @rows.size
  }

  @rows.insert(at, added)
  at
}

spec fn net_cents_paid(listed: Row) -> Int {
  if listed.kind is :income { listed.cents_paid() } else { -listed.cents_paid() }
}

spec fn is_same_but_for_payments(a: Row, b: Row) -> Bool {
  a.name == b.name
    and a.kind == b.kind
    and a.schedule == b.schedule
    and a.former == b.former
    and identical(a.amounts, b.amounts)
}

// Marks an occurrence as paid, or unmarks one that is, and moves its money to match.
pub fn Budget.toggle_paid(edit self, index: Size, occurrence: Occurrence) {
  require index < @rows.size
  claim if fails { identical(self, old self) }
  claim if fails { @balance.abs() + occurrence.amount >= 1_000_000_000 }
  claim if succeeds {
    @balance.units - (old @balance).units
      == net_cents_paid(@rows[index]) - net_cents_paid((old @rows)[index])
  }

  // The payment that comes or goes has the occurrence's date and amount, and nothing else changes.
  claim if succeeds {
    (before, after) =
      ((old @rows)[index].payments(occurrence.due), @rows[index].payments(occurrence.due))
    if occurrence.is_paid {
      is_permutation(after + [occurrence.payment()], before)
    } else {
      after == before + [occurrence.payment()]
    }
  }

  claim @rows[index].is_same_but_for(occurrence.due, (old @rows)[index])
  claim is_same_but_for_payments(@rows[index], (old @rows)[index])
  claim identical(@rows, (old @rows).with_item_at(index, @rows[index])) and @cushion == old @cushion

  edit marked = @rows[index]
  change = marked.kind.signed(occurrence.amount)
  if occurrence.is_paid {
    @balance = Balance.of(@balance - change) else fail BalanceTooLarge {}

    // allow(slow-guard): it looks through one occurrence's paid parts, as unmarking does anyway.
    marked.mark_unpaid(occurrence)
  } else {
    @balance = Balance.of(@balance + change) else fail BalanceTooLarge {}
    marked.mark_paid(occurrence)
  }
}

// Names the rows that have money due by this day, which isn't marked as paid.
pub fn Budget.names_due(self, last: Date) -> List<Text> {
  @rows.filter_map(listed => if listed.unpaid(last).any(one => not one.is_skip()) {
    listed.name
  } else {
    none
  })
}

// Marks everything up to this day as paid, for a balance that already includes it.
pub fn Budget.mark_included(edit self, last: Date) {
  claim @balance == old @balance and @cushion == old @cushion and @rows.size == (old @rows).size
  claim every at, listed in @rows { is_marked_through((old @rows)[at], listed, last) }

  for edit listed in @rows { mark_through(edit listed, last) }
}

fn mark_through(edit listed: Row, last: Date) {
  claim is_marked_through(old listed, listed, last)

  unpaid = listed.unpaid(last)
  for at, one in unpaid {
    invariant is_same_but_for_payments(listed, old listed)
    invariant every other: Occurrence {
      listed.owes(other)
        == ((old listed).owes(other) and not (other.amount > 0 and unpaid[..at].has(other)))
    }

    invariant has_paid_what_went(old listed, listed)

    if not one.is_skip() { listed.mark_paid(one) }
  }
}

// Returns whether `after` has paid just what `before` had money due for by the day `last`.
spec fn is_marked_through(before: Row, after: Row, last: Date) -> Bool {
  marks_all = every one: Occurrence {
    after.owes(one) == (before.owes(one) and not (one.amount > 0 and one.date <= last))
  }

  is_same_but_for_payments(after, before) and marks_all and has_paid_what_went(before, after)
}

// Returns whether `after` has the payments of `before`, and one for just each thing that it no
// longer owes, with that date and amount.
spec fn has_paid_what_went(before: Row, after: Row) -> Bool {
  every one: Occurrence {
    went = if before.owes(one) and not after.owes(one) { 1 } else { 0 }
    one.is_paid or times_paid(after, one) == times_paid(before, one) + went
  }
}

spec fn times_paid(listed: Row, one: Occurrence) -> Int {
  listed.payments(one.due).count(payment => payment == one.payment())
}

// Clears the payments and skips from before this week, and the one-offs that have nothing else.
// Returns the line that each row that's left had before.
pub fn Budget.clear_past(edit self, today: Date) -> List<Size> {
  claim @balance == old @balance and @cushion == old @cushion

  // The rows that are left keep their order, and all but their past.
  claim result.size == @rows.size and every at in 1..result.size { result[at - 1] < result[at] }
  claim every at, line in result {
    line < (old @rows).size and row.is_cleared_before((old @rows)[line], @rows[at], today.monday())
  }

  // A row only goes if it's a one-off, and takes nothing with it that's owed or isn't past.
  claim every line, listed in old @rows {
    result.has(line) or (listed.schedule.repeat is :once and is_all_past(listed, today))
  }

  var rows = List<Row>(), lines = List<Size>()
  for line, listed in @rows {
    var cleared = copy listed
    cleared.clear_before(today.monday())
    if cleared.is_spent() { continue }
    rows.push(cleared)
    lines.push(line)
  }

  @rows = rows
  lines
}

// Returns whether the row has only payments and skips, and all of them are in earlier weeks.
spec fn is_all_past(listed: Row, today: Date) -> Bool {
  has_only_past_payments = every due: Date {
    every payment in listed.payments(due) { dates.week_of(payment.date) < dates.week_of(today) }
  }

  has_only_past_payments and every slot: Slot {
    if listed.owed_on(slot.due, slot.date) is some(amount) {
      amount == 0 and dates.week_of(slot.date) < dates.week_of(today)
    }
  }
}
