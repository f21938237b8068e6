// The state of the interface, and what the user can do to it. There are no ports here, so the
// caller says what day it is.
import time { Date }
import ./amounts { Scope }
import ./budget { Budget }
import ./dates { CalendarDate, Week }
import ./money { Amount }
import ./row { Occurrence, Row }
import ./sheet { Sheet }

part app/reloading

// `nth` picks one of the cell's occurrences.
pub data Cursor { row: Size, week: Week, nth: Size = 0 }

// Why a key did nothing.
pub table Refusal   | message: Str {
  nothing_due       | "Nothing is due in this cell."
  already_paid      | "That's marked as paid. To change it, unmark it with Space."
  skipped           | "That's skipped, so there's nothing to move."
  balance_too_large | "That would take the balance to a billion."
  nothing_to_clear  | "There's nothing to clear."
}

pub type App {
  pub readonly sheet: Frozen<Sheet>,
  pub readonly cursor: Cursor,
  // This goes up with each change that the user makes to the budget.
  pub readonly revision: Int = 0,
  // Each row has a number, which tells it from the others whatever it's called.
  row_ids: List<Int>,
  next_row_id: Int,
  // How things were before each change, the latest last.
  history: List<(Frozen<Budget>, List<Int>, Cursor)> = [],
  // How things were when the file last had our budget.
  saved: Frozen<Sheet>,
  saved_row_ids: List<Int>,
}

pub fn App.new(budget: Budget, today: Date) -> App {
  sheet = Frozen.of(Sheet.new(budget, today))
  row_ids = List.filled_by(budget.rows.size, at => at)
  App {
    sheet,
    cursor: Cursor { row: 0, week: dates.week_of(today) },
    row_ids,
    next_row_id: row_ids.size,
    saved: sheet,
    saved_row_ids: row_ids,
  }
}

pub fn App.has_rows(self) -> Bool { not @sheet.budget.rows.is_empty() }

pub fn App.selected_row(self) -> read Row {
  require @has_rows()

  @sheet.budget.rows[@cursor.row]
}

// Returns the occurrences in the cell that the cursor is on.
pub fn App.cell(self) -> [Occurrence] {
  if @has_rows() { @sheet.cell(@cursor.row, @cursor.week) } else { [] }
}

pub fn App.selected(self) -> Occurrence? { @cell().get(@cursor.nth) }

// The cursor stops at the calendar's edges.
pub fn App.move_to(edit self, row: Int, week: Week) {
  @cursor = Cursor {
    row: row.clamp(0, max(@sheet.budget.rows.size - 1, 0)),
    week: week.clamp(@sheet.first_week(), @sheet.last_week()),
  }
}

pub fn App.move_by(edit self, rows: Int, weeks: Int) {
  @move_to(@cursor.row + rows, @cursor.week + weeks)
}

pub fn App.select_next_in_cell(edit self) {
  @cursor.nth = if @cursor.nth + 1 < @cell().size { @cursor.nth + 1 } else { 0 }
}

pub fn App.go_to_tightest(edit self) {
  @move_to(@cursor.row, dates.week_of(@sheet.forecast.tightest().date))
}

pub fn App.go_to_overdue(edit self) {
  (index, one) = @sheet.oldest_overdue() else return
  @move_to(index, dates.week_of(one.date))
  @cursor.nth = @cell().find(one) else panic("it's in its own week")
}

// Every change to the budget goes through here. One that fails leaves it as it was. `row` is the
// new line of the cursor's row, if that changes.
fn App.change<E>(edit self, apply: fn(edit Budget) fails E, row: Size? = none) {
  var changed = copy @sheet.budget
  apply(edit changed)
  if changed == @sheet.budget { return }
  @history.push((Frozen.of(@sheet.budget), @row_ids, @cursor))
  @lay_out(changed, @sheet.today, row)
  @revision += 1
}

pub fn App.can_undo(self) -> Bool { not @history.is_empty() }

// The cursor goes back to where the change was made, to show what has been undone.
pub fn App.undo(edit self) {
  // It's the same budget again, so that's the very occurrence or part, unless its week has gone.
  claim if (old @history).last() is some((earlier, _, cursor)) {
    identical(@sheet.budget, earlier.value)
      and if cursor.row < earlier.rows.size
          and @sheet.first_week() <= cursor.week <= @sheet.last_week() {
            @cursor == cursor
          }
  }

  (earlier, row_ids, cursor) = @history.pop() else return
  @row_ids = row_ids
  @lay_out(earlier, @sheet.today)
  @move_to(cursor.row, cursor.week)
  if @cursor.week == cursor.week { @cursor.nth = cursor.nth }
  @revision += 1
}

pub fn App.set_today(edit self, today: Date) {
  if today != @sheet.today { @lay_out(copy @sheet.budget, today) }
}

// The cursor stays on its occurrence, if that's still there. `row` is its row's new line, if known.
fn App.lay_out(edit self, budget: Budget, today: Date, row: Size? = none) {
  claim identical(@sheet.budget, budget)
  claim @cursor.row == min(row else (old @cursor).row, max(budget.rows.size - 1, 0))

  one = @selected()
  @sheet = Frozen.of(Sheet.new(budget, today))
  @move_to(row else @cursor.row, @cursor.week)
  if one is some(ours) { @select(ours) }
}

// Picks this occurrence in the cursor's cell, if it's there. Of its parts, it picks the most alike.
fn App.select(edit self, ours: Occurrence) {
  @cursor.nth = @cell().find_min_by(one => unlikeness(one, ours)) else 0
}

fn unlikeness(one: Occurrence, ours: Occurrence) -> Int {
  if one.due != ours.due { return 4 }
  if one.date != ours.date { return 3 }
  if one.is_paid != ours.is_paid { return 2 }
  if one.amount != ours.amount { 1 } else { 0 }
}

pub fn App.add_row(edit self, added: Row) {
  var index = 0
  @change((edit changed) => index = changed.add(added))
  @row_ids.insert(index, @next_row_id)
  @next_row_id += 1
  @move_to(index, @cursor.week)
}

pub fn App.replace_budget(edit self, revised: Budget) {
  @change((edit changed) => changed = revised)
}

pub fn App.replace_row(edit self, revised: Row) {
  index = @cursor.row
  @change((edit changed) => changed.rows[index] = revised)
}

pub fn App.delete_row(edit self) {
  index = @cursor.row
  @change((edit changed) => _ = changed.rows.remove(index))
  _ = @row_ids.remove(index)
}

// If the cursor's row goes, the cursor goes to the next that's left, or else to the last.
pub fn App.clear_past(edit self) {
  claim @sheet.budget.balance == (old @sheet).budget.balance
  claim @sheet.budget.cushion == (old @sheet).budget.cushion

  var cleared = copy @sheet.budget
  lines = cleared.clear_past(@sheet.today)
  row = lines.count(line => line < @cursor.row)
  @change((edit changed) => changed = copy cleared, row)
  @row_ids = lines.map(line => @row_ids[line])
}

pub fn App.toggle_paid(edit self) {
  one = @selected() else fail Refusal.nothing_due
  index = @cursor.row
  @change((edit changed) => changed.toggle_paid(index, one)) catch _ {
    fail Refusal.balance_too_large
  }

  @select(Occurrence { ..one, is_paid: not one.is_paid })
}

// Returns the occurrence under the cursor, if it can be overtyped.
pub fn App.selected_to_overtype(self) -> Occurrence {
  one = @selected() else fail Refusal.nothing_due
  if one.is_paid { fail Refusal.already_paid }
  one
}

pub fn App.overtype(edit self, due: Date, amount: Amount, scope: Scope) {
  // It reaches only the cursor's row, and there only the amounts that were chosen.
  spec before = (old @sheet).budget
  spec typed_in = (old @cursor).row
  claim @sheet.budget.balance == before.balance and @sheet.budget.rows.size == before.rows.size
  claim every at, listed in @sheet.budget.rows {
    every other: Date {
      is_covered = at == typed_in and (other == due or (other > due and scope is :this_and_later))
      listed.amounts.on(other)
        == if is_covered { amount } else { before.rows[at].amounts.on(other) }
    }
  }

  index = @cursor.row
  @change((edit changed) => changed.rows[index].overtype(due, amount, scope))
}

pub fn App.overtype_part(edit self, one: Occurrence, amount: Amount) {
  index = @cursor.row
  @change((edit changed) => changed.rows[index].overtype_part(one, amount))
}

// Returns the occurrence under the cursor, if it can be moved.
pub fn App.selected_to_move(self) -> Occurrence {
  one = @selected_to_overtype()
  if one.is_skip() { fail Refusal.skipped }
  one
}

// The cursor goes with the money.
pub fn App.move_money(edit self, one: Occurrence, to: CalendarDate, amount: Amount) {
  index = @cursor.row
  @change((edit changed) => changed.rows[index].move(one, to, amount))
  @move_to(index, dates.week_of(to))
  @select(Occurrence { ..one, date: to })
}
