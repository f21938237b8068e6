// A budget laid out by week, as it stands on one day. It's worked out once for each change, so
// drawing doesn't have to expand any rules.
import time { Date }
import ./budget { Budget }
import ./dates { Week }
import ./forecast { Forecast }
import ./money { Money }
import ./row { Occurrence }

pub type Sheet {
  pub readonly budget: Budget,
  pub readonly today: Date,
  pub readonly forecast: Forecast,
  // Each row's occurrences, in order of date.
  pub readonly lines: List<List<Occurrence>>,
  // No cell and no balance is further from 0 than this.
  pub readonly largest_figure: Money,
} where lines.size == budget.rows.size
  // What's drawn is never out of date, and the cells and the balances end on the same day.
  claim @forecast == Forecast.new(@budget, @today)
  claim @today.plus_days(@forecast.balances.size - 1) is some(last)
    and every at, line in @lines { line == @budget.rows[at].occurrences(last) }

pub fn Sheet.new(budget: Budget, today: Date) -> Sheet {
  claim identical(result.budget, budget) and result.today == today

  last = dates.last_day(today)
  forecast = Forecast.new(budget, today)
  lines = budget.rows.map(listed => listed.occurrences(last))
  Sheet { budget, today, forecast, lines, largest_figure: largest_figure(lines, forecast) }
}

fn largest_figure(lines: [List<Occurrence>], forecast: Forecast) -> Money {
  var largest = Money(0)
  for balance in forecast.balances { largest = max(largest, balance.abs()) }
  for line in lines {
    for cell in line.chunks_by(one => dates.week_of(one.date)) {
      largest = max(largest, cell.sum(one => one.amount))
    }
  }

  largest
}

pub fn Sheet.this_week(self) -> Week { dates.week_of(@today) }

// The calendar goes back as far as anything that's paid or overdue.
pub fn Sheet.first_week(self) -> Week {
  earliest = @lines.filter_map(line => line.first()?.date).min() else @today
  dates.week_of(min(earliest, @today))
}

pub fn Sheet.last_week(self) -> Week { dates.last_week(@today) }

// A cell has more than one occurrence only where a rule was changed, or money was moved.
pub fn Sheet.cell(self, row: Size, week: Week) -> [Occurrence] {
  claim every one in result { dates.week_of(one.date) == week and @lines[row].has(one) }
  claim every one in @lines[row] {
    if dates.week_of(one.date) == week { result.has(one) }
  }

  line = @lines[row]
  start = line.partition_point(one => dates.week_of(one.date) < week)
  end = line.partition_point(one => dates.week_of(one.date) <= week)
  line[start..end]
}

// How much clearing the past before this Monday would take away.
pub data Clearable { monday: Date, payments: Size, skips: Size, rows: Size }

// Returns none if there's nothing to clear.
pub fn Sheet.clearable(self) -> Clearable? {
  monday = @today.monday()
  payments = @lines.sum(line => line.count(one => one.date < monday and one.is_paid))
  skips = @lines.sum(line => line.count(one => one.is_past_skip(monday)))
  var cleared = copy @budget
  rows = @budget.rows.size - cleared.clear_past(@today).size
  if payments + skips + rows == 0 { none } else { Clearable { monday, payments, skips, rows } }
}

pub fn Sheet.is_overdue(self, one: Occurrence) -> Bool { one.is_overdue(@today) }

pub fn Sheet.overdue_count(self) -> Int { @lines.sum(line => line.count(one => @is_overdue(one))) }

// Returns the oldest occurrence that's overdue, and its row.
pub fn Sheet.oldest_overdue(self) -> (Size, Occurrence)? {
  var oldest = List<(Size, Occurrence)>()
  for index, line in @lines {
    if line.first_where(one => @is_overdue(one)) is some(one) { oldest.push((index, one)) }
  }

  oldest.min_by(((_, one)) => one.date)
}
