// Everything that a household has entered.
import json { Json }
import time { Date }
import ./money { Amount, Balance }
import ./row { Occurrence, Row }

pub data Budget {
  // What's in the account now. It includes everything that's marked as paid, and nothing else.
  balance: Balance = 0,
  cushion: Amount = 0,
  rows: List<Row> = [],
}

pub Budget is Json { is_saved = true }

pub data BalanceTooLarge {}

// Adds a row below the others of its kind, with income above bills, and returns its position.
pub fn Budget.add(edit self, take added: Row) -> Size {
  at = match added.kind {
    :income => @rows.count(other => other.kind is :income)
    :bill => @rows.size
  }

  @rows.insert(at, added)
  at
}

spec fn net_cents_paid(listed: Row) -> Int {
  total = listed.paid.values().sum(payment => payment.amount.units)
  if listed.kind is :income { total } else { -total }
}

// Marks an occurrence as paid, or unmarks one that is, and moves its money to match.
pub fn Budget.toggle_paid(edit self, index: Size, occurrence: Occurrence) {
  require index < @rows.size
  claim if fails { identical(self, old self) }
  claim if fails {
    @balance.abs() + (@rows[index].paid.get(occurrence.due)?.amount else occurrence.amount)
      >= 1_000_000_000
  }

  claim if succeeds {
    @rows[index].paid.has(occurrence.due) != (old @rows)[index].paid.has(occurrence.due)
  }

  claim if succeeds {
    @balance.units - (old @balance).units
      == net_cents_paid(@rows[index]) - net_cents_paid((old @rows)[index])
  }

  edit marked = @rows[index]
  if marked.paid.get(occurrence.due) is some(payment) {
    @balance = Balance.of(@balance - marked.kind.signed(payment.amount))
      else fail BalanceTooLarge {}
    marked.mark_unpaid(occurrence.due)
  } else {
    @balance = Balance.of(@balance + marked.kind.signed(occurrence.amount))
      else fail BalanceTooLarge {}
    marked.mark_paid(occurrence)
  }
}

// Names the rows that have money due by this day, which isn't marked as paid.
pub fn Budget.names_due(self, last: Date) -> List<Text> {
  @rows.filter_map(listed => if listed.unpaid(last).any(one => one.amount > 0) {
    listed.name
  } else {
    none
  })
}

// Marks everything up to this day as paid, for a balance that already includes it.
pub fn Budget.mark_included(edit self, last: Date) {
  claim @balance == old @balance

  for edit listed in @rows {
    for one in listed.unpaid(last) {
      if one.amount > 0 { listed.mark_paid(one) }
    }
  }
}
