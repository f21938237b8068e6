// Everything that a household has entered.
import json { Json }
import ./money { Amount, Balance }
import ./row { Occurrence, Row }

pub data Budget {
  // What's in the account now. It includes everything that's marked as paid, and nothing else.
  balance: Balance = 0,
  cushion: Amount = 0,
  rows: List<Row> = [],
}

pub Budget is Json { is_saved = true }

pub data BalanceTooLarge {}

// Adds a row below the others of its kind, with income above bills, and returns its position.
pub fn Budget.add(edit self, take added: Row) -> Size {
  at = match added.kind {
    :income => @rows.count(other => other.kind is :income)
    :bill => @rows.size
  }

  @rows.insert(at, added)
  at
}

// Marks an occurrence as paid, or unmarks one that is, and moves its money to match.
pub fn Budget.toggle_paid(edit self, index: Size, occurrence: Occurrence) {
  require index < @rows.size
  claim if fails { identical(self, old self) }
  claim if succeeds {
    @rows[index].paid.has(occurrence.due) != (old @rows)[index].paid.has(occurrence.due)
  }

  edit marked = @rows[index]
  if marked.paid.get(occurrence.due) is some(payment) {
    @balance = Balance.of(@balance - marked.kind.signed(payment.amount))
      else fail BalanceTooLarge {}
    marked.mark_unpaid(occurrence.due)
  } else {
    @balance = Balance.of(@balance + marked.kind.signed(occurrence.amount))
      else fail BalanceTooLarge {}
    marked.mark_paid(occurrence)
  }
}
