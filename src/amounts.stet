// How much a row's occurrences are for.
import json { Json }
import time { Date }
import ./money { Amount }

pub type Scope = just_this | this_and_later

// One overtyping of a cell.
data Change { due: Date, amount: Amount, scope: Scope }

fn Change.covers(self, due: Date) -> Bool {
  match @scope {
    :just_this => due == @due
    :this_and_later => due >= @due
  }
}

// The changes are in the order in which they were made, and the latest one wins.
pub type Amounts { initial: Amount, changes: List<Change> = [] }

pub Amounts is Json

pub fn Amounts.new(initial: Amount) -> Amounts {
  claim every due: Date { result.on(due) == initial }

  Amounts { initial }
}

pub fn Amounts.on(self, due: Date) -> Amount {
  @changes.last_where(change => change.covers(due))?.amount else @initial
}

// Returns whether this is the occurrence whose cell was typed in to give it its amount.
pub fn Amounts.is_overtyped(self, due: Date) -> Bool {
  @changes.last_where(change => change.covers(due))?.due == due
}

pub fn Amounts.overtype(edit self, due: Date, amount: Amount, scope: Scope) {
  claim @on(due) == amount
  claim every other: Date {
    if other < due { @on(other) == (old self).on(other) }
  }

  claim every other: Date {
    if other > due {
      @on(other) == if scope is :this_and_later { amount } else { (old self).on(other) }
    }
  }

  @changes.push(Change { due, amount, scope })
}

// Moves each change to the date that `destination` gives for it, if it gives one.
pub fn Amounts.move_changes(edit self, destination: fn(Date) -> Date?) {
  for edit change in @changes { change.due = destination(change.due) else change.due }
}
