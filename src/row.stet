// A bill or a source of income, and its occurrences.
import time { Date }
import ./amounts { Amounts, Scope }
import ./money { Amount, Money }
import ./schedule { Schedule, Slot }

pub type Kind = income | bill

// Returns what an occurrence for this amount adds to the balance.
pub fn Kind.signed(self, amount: Amount) -> Money {
  match self {
    :income => amount
    :bill => -amount
  }
}

// It's known by `due`, which is the date that its rule gave, and its money moves on `date`.
pub data Occurrence { due: Date, date: Date, amount: Amount }

pub type Row {
  pub name: Text,
  pub readonly kind: Kind,
  pub readonly schedule: Schedule,
  pub readonly amounts: Amounts,
}

pub fn Row.new(name: Str, kind: Kind, amount: Amount, schedule: Schedule) -> Row {
  Row { name, kind, schedule, amounts: Amounts.new(amount) }
}

// Lists the occurrences up to the day `last`, in order of date.
pub fn Row.occurrences(self, last: Date) -> List<Occurrence> {
  @schedule.slots_through(last).map(slot => @occurrence_in(slot))
}

fn Row.occurrence_in(self, slot: Slot) -> Occurrence {
  Occurrence { due: slot.due, date: slot.date, amount: @amounts.on(slot.due) }
}

pub fn Row.overtype(edit self, due: Date, amount: Amount, scope: Scope) {
  @amounts.overtype(due, amount, scope)
}
