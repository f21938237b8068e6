// How much a row's occurrences are for.
import json { Json }
import time { Date }
import ./money { Amount }
import ./schedule { Schedule }

pub type Scope = just_this | this_and_later

// One overtyping of a cell.
data Change { due: Date, amount: Amount, scope: Scope }

fn Change.covers(self, due: Date) -> Bool {
  match @scope {
    :just_this => due == @due
    :this_and_later => due >= @due
  }
}

// The changes are in the order in which they were made, and the latest one wins.
pub type Amounts { initial: Amount, changes: List<Change> = [] }

pub Amounts is Json

pub fn Amounts.new(initial: Amount) -> Amounts {
  claim every due: Date { result.on(due) == initial }

  Amounts { initial }
}

fn latest(changes: [Change], due: Date) -> Change? {
  changes.last_where(change => change.covers(due))
}

pub fn Amounts.on(self, due: Date) -> Amount { latest(@changes, due)?.amount else @initial }

fn latest_regular(changes: [Change], due: Date) -> Change? {
  changes.last_where(change => change.scope is :this_and_later and change.covers(due))
}

// Returns the amount as of this date, apart from any that was typed for just one occurrence.
pub spec fn Amounts.regular_on(self, due: Date) -> Amount {
  latest_regular(@changes, due)?.amount else @initial
}

// Returns whether this is the occurrence whose cell was typed in to give it its amount.
pub fn Amounts.is_overtyped(self, due: Date) -> Bool { latest(@changes, due)?.due == due }

pub fn Amounts.overtype(edit self, due: Date, amount: Amount, scope: Scope) {
  claim @on(due) == amount
  claim every other: Date {
    if other < due { @on(other) == (old self).on(other) }
  }

  claim every other: Date {
    if other > due {
      @on(other) == if scope is :this_and_later { amount } else { (old self).on(other) }
    }
  }

  @changes.push(Change { due, amount, scope })
}

// Makes the amounts of one rule's occurrences those of another's, in the same order.
pub fn Amounts.move(edit self, before: Schedule, after: Schedule) {
  claim every index: Size {
    if before.due(index) is some(from) and after.due(index) is some(to) {
      @on(to) == (old self).on(from)
    }
  }

  claim every due: Date {
    if due < before.first and due < after.first { @on(due) == (old self).on(due) }
  }

  var moved = List<Change>()
  for at, change in @changes {
    invariant every index: Size {
      if before.due(index) is some(from) and after.due(index) is some(to) {
        latest(moved, to)?.amount == latest(@changes[..at], from)?.amount
      }
    }

    invariant every due: Date {
      if due < before.first and due < after.first {
        latest(moved, due)?.amount == latest(@changes[..at], due)?.amount
      }
    }

    if change.moved(before, after) is some(same) { moved.push(same) }
  }

  @changes = moved
}

// Returns a change that reaches the same occurrences of `after` as this does of `before`.
fn Change.moved(self, before: Schedule, after: Schedule) -> Change? {
  claim if result is some(same) { same.amount == @amount }
  claim every index: Size {
    if before.due(index) is some(from) and after.due(index) is some(to) {
      @covers(from) == (result is some(same) and same.covers(to))
    }
  }

  claim every due: Date {
    if due < before.first and due < after.first {
      @covers(due) == (result is some(same) and same.covers(due))
    }
  }

  if @due < before.first and @due < after.first { return self }
  index = before.count_before(@due)
  if before.due(index) != @due {
    // It's between two occurrences, since it was typed under an earlier rule.
    if @scope is :just_this { return none }
    if after.count_before(@due) == index { return self }
  }

  Change { ..self, due: try after.due(index) }
}
