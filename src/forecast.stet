// The balance on each day of the year ahead, and what follows from it.
import time { Date }
import ./budget { Budget }
import ./dates { Week }
import ./money { Amount, Money }
import ./row { Kind, Occurrence, Row }

// `balances[0]` is the balance at the end of today.
pub data Forecast { today: Date, balances: List<Money> } where balances.size > 0

pub data Day { date: Date, balance: Money }

// Money that comes in or goes out, so many days from today.
data Flow { day: Size, change: Money }

pub fn Forecast.new(budget: Budget, today: Date) -> Forecast {
  // It runs from today to the Sunday of the 52nd week after this one.
  claim result.today == today and result.balances.size == 8 - today.weekday() + 52 * 7

  // A day's balance is the account's, with all that every row has to bring in or pay out by then.
  claim today.plus_days(result.balances.size - 1) is some(end)
    and every day, balance in result.balances {
      balance.units == budget.balance.units + cents_due_by(budget.rows, today, end, day)
    }

  last = dates.last_day(today)
  var flows = List<Flow>()
  for at, listed in budget.rows {
    invariant every day: Size {
      cents_before(flows, day + 1) == cents_due_by(budget.rows[..at], today, last, day)
    }

    add_flows(edit flows, listed.kind, listed.unpaid(last), today)
  }

  day_count = time.days_between(today, last) + 1
  Forecast { today, balances: daily_balances(budget.balance, flows, day_count) }
}

// Returns what the rows have added to the balance by the end of the day that's so many from today.
spec fn cents_due_by(rows: [Row], today: Date, last: Date, day: Int) -> Int {
  rows.sum(listed => listed.unpaid(last).sum(one => cents_counted(listed.kind, one, today, day)))
}

// A bill counts from its day on, even if that has passed. Income counts unless it's overdue.
spec fn cents_counted(kind: Kind, one: Occurrence, today: Date, day: Int) -> Int {
  days_ahead = time.days_between(today, one.date)
  match kind {
    :bill if days_ahead <= day => -one.amount.units
    :income if 0 <= days_ahead <= day => one.amount.units
    else => 0
  }
}

fn add_flows(edit flows: List<Flow>, kind: Kind, unpaid: [Occurrence], today: Date) {
  claim every day: Size {
    cents_before(flows, day + 1)
      == cents_before(old flows, day + 1) + unpaid.sum(one => cents_counted(kind, one, today, day))
  }

  for at, one in unpaid {
    invariant every day: Size {
      cents_before(flows, day + 1)
        == cents_before(old flows, day + 1)
          + unpaid[..at].sum(done => cents_counted(kind, done, today, day))
    }

    day = counted_on(kind, time.days_between(today, one.date)) else continue
    flows.push(Flow { day, change: kind.signed(one.amount) })
  }
}

// Returns the day on which something that's unpaid counts. An overdue bill is still owed, but
// overdue income may never come.
fn counted_on(kind: Kind, days_ahead: Int) -> Size? {
  if days_ahead >= 0 { return days_ahead }
  match kind {
    :bill => 0
    :income => none
  }
}

spec fn cents_on(flows: [Flow], day: Int) -> Int {
  flows.sum(flow => if flow.day == day { flow.change.units } else { 0 })
}

spec fn cents_before(flows: [Flow], day: Int) -> Int {
  flows.sum(flow => if flow.day < day { flow.change.units } else { 0 })
}

fn daily_balances(opening: Money, flows: [Flow], day_count: Size) -> List<Money> {
  claim result.size == day_count
  claim every day in 0..day_count {
    result[day].units == opening.units + cents_before(flows, day + 1)
  }

  var changes = List.filled(day_count, Money(0))
  for at, flow in flows {
    invariant every day in 0..day_count { changes[day].units == cents_on(flows[..at], day) }

    changes[flow.day] += flow.change
  }

  var balances = List<Money>(), balance = opening
  for day, change in changes {
    invariant balances.size == day and balance.units == opening.units + cents_before(flows, day)

    balance += change
    balances.push(balance)
  }

  balances
}

pub fn Forecast.balance_on(self, date: Date) -> Money? {
  @balances.get(time.days_between(@today, date))
}

fn Forecast.day(self, index: Size) -> Day {
  Day {
    date: @today.plus_days(index) else panic("it's in the calendar"),
    balance: @balances[index],
  }
}

// Returns the first of the days that have the lowest balance, from `start` up to `end`.
fn Forecast.lowest_between(self, start: Size, end: Size) -> Day {
  require start < end <= @balances.size

  @day(start + (@balances[start..end].find_min_by(balance => balance) else panic("it has a day")))
}

pub fn Forecast.tightest(self) -> Day {
  claim @balances.get(time.days_between(@today, result.date)) == result.balance
  claim every balance in @balances { result.balance <= balance }

  // Of days that tie, it's the first.
  claim every day, balance in @balances {
    if day < time.days_between(@today, result.date) { result.balance < balance }
  }

  @lowest_between(0, @balances.size)
}

pub fn Forecast.first_day_below(self, cushion: Amount) -> Date? {
  claim (result is none) == every balance in @balances { balance >= cushion }
  claim if result is some(date) {
    first = time.days_between(@today, date)
    0 <= first < @balances.size
      and @balances[first] < cushion
      and every day in 0..first { @balances[day] >= cushion }
  }

  @day(try @balances.find_where(balance => balance < cushion)).date
}

// Returns a week's worst day from today on, or none if it has no such day.
pub fn Forecast.lowest_in(self, week: Week) -> Day? {
  claim if result is none {
    every day in 0..@balances.size { not is_in_week(@today, day, week) }
  }

  claim if result is some(lowest) {
    dates.week_of(lowest.date) == week
      and @balances.get(time.days_between(@today, lowest.date)) == lowest.balance
      and every day, balance in @balances {
        if is_in_week(@today, day, week) { lowest.balance <= balance }
      }
  }

  // Of days that tie, it's the first.
  claim if result is some(lowest) {
    every day, balance in @balances {
      if is_in_week(@today, day, week) and day < time.days_between(@today, lowest.date) {
        lowest.balance < balance
      }
    }
  }

  start = max(time.days_between(@today, dates.monday_of(week)), 0)
  end = min(time.days_between(@today, dates.sunday_of(week)) + 1, @balances.size)
  if start < end { @lowest_between(start, end) } else { none }
}

// January 1, 1970 was a Thursday, three days after its week began.
spec fn is_in_week(today: Date, day: Int, week: Int) -> Bool {
  week * 7 <= today.day_number() + day + 3 < week * 7 + 7
}

pub fn Forecast.safe_to_spend(self, cushion: Amount) -> Money {
  // Spending it leaves the cushion whole on every day, and one cent more wouldn't.
  claim result >= 0
  claim result == 0 or every balance in @balances { balance - result >= cushion }
  claim any balance in @balances { balance - result - 0.01 < cushion }

  max(@tightest().balance - cushion, 0)
}

// If up to the safe amount leaves the account, the calendar then has no day below the cushion.
pub proof fn spending_keeps_the_cushion(budget: Budget, after: Budget, today: Date) {
  require identical(after.rows, budget.rows), after.balance < budget.balance
  claim if Forecast.new(budget, today) returns shown
      and shown.safe_to_spend(budget.cushion) returns safe
      and budget.balance - after.balance <= safe
      and Forecast.new(after, today) returns then {
    every balance in then.balances { balance >= budget.cushion }
  }
}
