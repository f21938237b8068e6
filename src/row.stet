// A bill or a source of income, and its occurrences.
import time { Date }
import ./amounts { Amounts, Scope }
import ./money { Amount, Money }
import ./schedule { Schedule }

pub type Kind = income | bill

// Returns what an occurrence for this amount adds to the balance.
pub fn Kind.signed(self, amount: Amount) -> Money {
  match self {
    :income => amount
    :bill => -amount
  }
}

// It's known by `due`, which is the date that its rule gave, and its money moves on `date`.
pub data Occurrence { due: Date, date: Date, amount: Amount, is_paid: Bool }

// A payment keeps its own date and amount, so nothing that's done to the rule can reach it.
pub data Payment { date: Date, amount: Amount }

pub type Row {
  pub name: Text,
  pub readonly kind: Kind,
  pub readonly schedule: Schedule,
  pub readonly amounts: Amounts,
  // The key is when the occurrence was due.
  pub readonly paid: Map<Date, Payment> = Map(),
}
  // Only marking and unmarking can touch what has been paid.
  claim every method except [mark_paid, mark_unpaid] { identical(@paid, old @paid) }

pub fn Row.new(name: Str, kind: Kind, amount: Amount, schedule: Schedule) -> Row {
  Row { name, kind, schedule, amounts: Amounts.new(amount) }
}

// Lists what has been paid, and what's unpaid up to the day `last`, in order of date.
pub fn Row.occurrences(self, last: Date) -> List<Occurrence> {
  // Whatever the rule is now, each payment is listed as it was made.
  claim every due, payment in @paid {
    result.has(Occurrence { due, date: payment.date, amount: payment.amount, is_paid: true })
  }

  var all = @paid.map((due, payment) => {
    Occurrence { due, date: payment.date, amount: payment.amount, is_paid: true }
  })

  all.append(@unpaid(last))
  all.sort_by(one => (one.date, one.due))
  all
}

pub fn Row.unpaid(self, last: Date) -> List<Occurrence> {
  claim every one in result {
    not @paid.has(one.due) and one.amount == @amounts.on(one.due)
  }

  @schedule.slots_through(last).filter(slot => not @paid.has(slot.due)).map(slot => Occurrence {
    due: slot.due,
    date: slot.date,
    amount: @amounts.on(slot.due),
    is_paid: false,
  })
}

pub fn Row.overtype(edit self, due: Date, amount: Amount, scope: Scope) {
  @amounts.overtype(due, amount, scope)
}

pub fn Row.mark_paid(edit self, occurrence: Occurrence) {
  require not @paid.has(occurrence.due)

  @paid[occurrence.due] = Payment { date: occurrence.date, amount: occurrence.amount }
}

pub fn Row.mark_unpaid(edit self, due: Date) { _ = @paid.swap_remove(due) }
