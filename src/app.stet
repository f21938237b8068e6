// The state of the interface, and what the user can do to it. There are no ports here, so the
// caller says what day it is.
import time { Date }
import ./amounts { Scope }
import ./budget { Budget }
import ./dates { CalendarDate, Week }
import ./money { Amount }
import ./row { Occurrence, Row }
import ./sheet { Sheet }
import ./version { Version }

part app/reloading

// `nth` picks one of the cell's occurrences.
pub data Cursor { row: Size, week: Week, nth: Size = 0 }

// Why a key did nothing.
pub table Refusal   | message: Str {
  nothing_due       | "Nothing is due in this cell."
  already_paid      | "That's marked as paid. To change it, unmark it with Space."
  skipped           | "That's skipped, so there's nothing to move."
  balance_too_large | "That would take the balance to a billion."
  nothing_to_clear  | "There's nothing to clear."
}

// How things were before a change.
data UndoStep { version: Frozen<Version>, cursor: Cursor }

pub type App {
  // This is the current version, laid out by week.
  pub readonly sheet: Frozen<Sheet>,
  pub readonly cursor: Cursor,
  // This goes up with each change that the user makes to the budget, and with each undo.
  pub readonly revision: Int = 0,
  current: Frozen<Version>,
  // The one that the file last had.
  saved: Frozen<Version>,
  // The latest is last.
  history: List<UndoStep> = [],
}
  claim identical(@sheet.budget, @current.budget)

pub fn App.new(take budget: Budget, today: Date) -> App {
  current = Frozen.of(Version.new(budget))
  App {
    sheet: Frozen.of(Sheet.new(current.budget, today)),
    cursor: Cursor { row: 0, week: dates.week_of(today) },
    current,
    saved: current,
  }
}

pub fn App.has_rows(self) -> Bool { not @sheet.budget.rows.is_empty() }

pub fn App.selected_row(self) -> read Row {
  require @has_rows()

  @sheet.budget.rows[@cursor.row]
}

// Returns the occurrences in the cell that the cursor is on.
pub fn App.cell(self) -> [Occurrence] {
  if @has_rows() { @sheet.cell(@cursor.row, @cursor.week) } else { [] }
}

pub fn App.selected(self) -> Occurrence? { @cell().get(@cursor.nth) }

// The cursor stops at the calendar's edges.
pub fn App.move_to(edit self, row: Int, week: Week) {
  @cursor = Cursor {
    row: row.clamp(0, max(@sheet.budget.rows.size - 1, 0)),
    week: week.clamp(@sheet.first_week(), @sheet.last_week()),
  }
}

pub fn App.move_by(edit self, rows: Int, weeks: Int) {
  @move_to(@cursor.row + rows, @cursor.week + weeks)
}

pub fn App.select_next_in_cell(edit self) {
  @cursor.nth = if @cursor.nth + 1 < @cell().size { @cursor.nth + 1 } else { 0 }
}

pub fn App.go_to_tightest(edit self) {
  @move_to(@cursor.row, dates.week_of(@sheet.forecast.tightest().date))
}

pub fn App.go_to_overdue(edit self) {
  (index, one) = @sheet.oldest_overdue() else return
  @move_to(index, dates.week_of(one.date))
  @cursor.nth = @cell().find(one) else panic("it's in its own week")
}

// Every change to the budget goes through here. `row` is the new line of the cursor's row, if that
// changes.
fn App.change_to(edit self, take changed: Version, row: Size? = none) {
  if changed.budget == @current.budget { return }
  @history.push(UndoStep { version: @current, cursor: @cursor })
  @lay_out(Frozen.of(changed), @sheet.today, row)
  @revision += 1
}

// Makes a change that leaves each row on its line. One that fails leaves the budget as it was.
fn App.change<E>(edit self, apply: fn(edit Budget) fails E) {
  var changed = copy @current.value
  changed.revise(apply)
  @change_to(changed)
}

pub fn App.can_undo(self) -> Bool { not @history.is_empty() }

// The cursor goes back to where the change was made, to show what has been undone.
pub fn App.undo(edit self) {
  // It's the same budget again, so that's the very occurrence or part, unless its week has gone.
  claim if (old @history).last() is some(UndoStep { version, cursor }) {
    identical(@sheet.budget, version.budget)
      and if cursor.row < version.budget.rows.size
          and @sheet.first_week() <= cursor.week <= @sheet.last_week() {
            @cursor == cursor
          }
  }

  UndoStep { version, cursor } = @history.pop() else return
  @lay_out(version, @sheet.today)
  @move_to(cursor.row, cursor.week)
  if @cursor.week == cursor.week { @cursor.nth = cursor.nth }
  @revision += 1
}

pub fn App.set_today(edit self, today: Date) {
  if today != @sheet.today { @lay_out(@current, today) }
}

// The cursor stays on its occurrence, if that's still there. `row` is its row's new line, if known.
fn App.lay_out(edit self, version: Frozen<Version>, today: Date, row: Size? = none) {
  claim identical(@sheet.budget, version.budget)
  claim @cursor.row == min(row else (old @cursor).row, max(version.budget.rows.size - 1, 0))

  one = @selected()
  @sheet = Frozen.of(Sheet.new(version.budget, today))
  @current = version
  @move_to(row else @cursor.row, @cursor.week)
  if one is some(ours) { @select(ours) }
}

// Picks this occurrence in the cursor's cell, if it's there. Of its parts, it picks the most alike.
fn App.select(edit self, ours: Occurrence) {
  @cursor.nth = @cell().find_min_by(one => Int(unlikeness(one, ours))) else 0
}

// How one occurrence or part differs from another, from the slightest way to the greatest.
type Unlikeness = same | other_amount | other_marking | other_day | other_occurrence

fn unlikeness(one: Occurrence, ours: Occurrence) -> Unlikeness {
  if one.due != ours.due { return :other_occurrence }
  if one.date != ours.date { return :other_day }
  if one.is_paid != ours.is_paid { return :other_marking }
  if one.amount != ours.amount { :other_amount } else { :same }
}

pub fn App.add_row(edit self, added: Row) {
  var changed = copy @current.value
  line = changed.add_row(added, @revision)
  @change_to(changed)
  @move_to(line, @cursor.week)
}

pub fn App.replace_budget(edit self, revised: Budget) {
  @change((edit changed) => changed = revised)
}

pub fn App.replace_row(edit self, revised: Row) {
  index = @cursor.row
  @change((edit changed) => changed.rows[index] = revised)
}

pub fn App.delete_row(edit self) {
  var changed = copy @current.value
  changed.delete_row(@cursor.row)
  @change_to(changed)
}

// If the cursor's row goes, the cursor goes to the next that's left, or else to the last.
pub fn App.clear_past(edit self) {
  claim @sheet.budget.balance == (old @sheet).budget.balance
  claim @sheet.budget.cushion == (old @sheet).budget.cushion

  var changed = copy @current.value
  lines = changed.clear_past(@sheet.today)
  @change_to(changed, lines.count(line => line < @cursor.row))
}

pub fn App.toggle_paid(edit self) {
  one = @selected() else fail Refusal.nothing_due
  index = @cursor.row
  @change((edit changed) => changed.toggle_paid(index, one)) catch _ {
    fail Refusal.balance_too_large
  }

  @select(Occurrence { ..one, is_paid: not one.is_paid })
}

// Returns the occurrence under the cursor, if it can be overtyped.
pub fn App.selected_to_overtype(self) -> Occurrence {
  one = @selected() else fail Refusal.nothing_due
  if one.is_paid { fail Refusal.already_paid }
  one
}

pub fn App.overtype(edit self, due: Date, amount: Amount, scope: Scope) {
  // It reaches only the cursor's row, and there only the amounts that were chosen.
  spec before = (old @sheet).budget
  spec typed_in = (old @cursor).row
  claim @sheet.budget.balance == before.balance and @sheet.budget.rows.size == before.rows.size
  claim every at, listed in @sheet.budget.rows {
    every other: Date {
      is_covered = at == typed_in and (other == due or (other > due and scope is :this_and_later))
      listed.amounts.on(other)
        == if is_covered { amount } else { before.rows[at].amounts.on(other) }
    }
  }

  index = @cursor.row
  @change((edit changed) => changed.rows[index].overtype(due, amount, scope))
}

pub fn App.overtype_part(edit self, one: Occurrence, amount: Amount) {
  index = @cursor.row
  @change((edit changed) => changed.rows[index].overtype_part(one, amount))
}

// Returns the occurrence under the cursor, if it can be moved.
pub fn App.selected_to_move(self) -> Occurrence {
  one = @selected_to_overtype()
  if one.is_skip() { fail Refusal.skipped }
  one
}

// The cursor goes with the money.
pub fn App.move_money(edit self, one: Occurrence, to: CalendarDate, amount: Amount) {
  index = @cursor.row

  // allow(slow-guard): it looks through one row once, and the whole budget is then laid out anyway.
  @change((edit changed) => changed.rows[index].move(one, to, amount))
  @move_to(index, dates.week_of(to))
  @select(Occurrence { ..one, date: to })
}
