// Checks the calendar against a plain model, which is written from SPEC.md and NOTES.md. It walks
// through the days one at a time, keeps a list of every occurrence, and calls none of the rules.
import json
import time { Date }
import ./amounts { Scope }
import ./budget { Budget }
import ./helpers { day }
import ./money { Amount, Money }
import ./row { Kind, Row }
import ./schedule { Repeat, Schedule, Weekend }
import ./sheet { Sheet }

// A rule starts this many days into 2027.
type Offset = Int where -40 <= it <= 200
type Cents = Int where 0 <= it <= 500_000

data Rule { start: Offset, is_month_end: Bool, repeat: Repeat, weekend: Weekend }

// `which` picks an occurrence.
type Step =
  | toggle_paid(which: u8)
  | overtype(which: u8, Cents, Scope)
  | change_rule(Rule)
  | move_date(Rule)  // It keeps the repeat that the row has.
  | wait(days: u8)

data Entry { due: Date, date: Date, paid_cents: Int? = none }
data Typed { due: Date, cents: Int }

fn plus(date: Date, days: Int) -> Date { date.plus_days(days) else panic("it's near 2027") }

fn Rule.first(self) -> Date {
  date = plus(day("2027-01-01"), @start)
  if @is_month_end { date.with_day(31) } else { date }
}

fn Rule.day(self) -> time.Day {
  if @is_month_end { 31 } else { @first().day }
}

fn Rule.schedule(self) -> Schedule {
  Schedule { first: @first(), day: @day(), repeat: @repeat, weekend: @weekend }
}

fn Rule.is_due(self, date: Date) -> Bool {
  first = @first()
  days = time.days_between(first, date)
  months = (date.year - first.year) * 12 + date.month - first.month
  is_its_day = date.day == @day() or (date.day < @day() and plus(date, 1).day == 1)
  match @repeat {
    :once => days == 0
    :weekly => days % 7 == 0
    :two_weekly => days % 14 == 0
    :four_weekly => days % 28 == 0
    :monthly => is_its_day
    :quarterly => is_its_day and months % 3 == 0
    :half_yearly => is_its_day and months % 6 == 0
    :yearly => is_its_day and months % 12 == 0
  }
}

// Lists the due dates from `start` up to the day before `end`.
fn Rule.dues_between(self, start: Date, end: Date) -> List<Date> {
  start.through(plus(end, -1)).filter(due => @is_due(due))
}

// Returns the first due date from this day on.
fn Rule.next_due(self, start: Date) -> Date? {
  from = max(start, @first())
  from.through(plus(from, 366)).first_where(due => @is_due(due))
}

fn Rule.nth_due(self, position: Int) -> Date? {
  var due = @first()
  for _ in 0..position { due = try @next_due(plus(due, 1)) }
  due
}

fn Rule.entries(self) -> List<Entry> {
  @first().through(day("2029-01-31")).filter(due => @is_due(due)).map(due => {
    var date = due
    while date.weekday() >= 6 and @weekend is not :stay {
      date = plus(date, if @weekend is :friday_before { -1 } else { 1 })
    }

    Entry { due, date }
  })
}

type Model {
  kind: Kind,
  today: Date,
  cents: Int,
  rule: Rule,
  entries: List<Entry>,
  initial_cents: Int,
  for_all_later: List<Typed> = [],
  for_just_one: List<Typed> = [],
}

fn Model.regular_cents(self, due: Date) -> Int {
  @for_all_later.last_where(typed => typed.due <= due)?.cents else @initial_cents
}

fn Model.cents_due(self, due: Date) -> Int {
  @for_just_one.first_where(typed => typed.due == due)?.cents else @regular_cents(due)
}

fn Model.sign(self) -> Int {
  if @kind is :income { 1 } else { -1 }
}

fn Model.last_day(self) -> Date { plus(@today.monday(), 53 * 7 - 1) }

fn Model.shown(self) -> List<Entry> {
  @entries.filter(entry => entry.date <= @last_day()).sorted_by(entry => (entry.date, entry.due))
}

fn Model.toggle_paid(edit self, due: Date) {
  sign = @sign()
  cents = @cents_due(due)
  edit entry = @entries.first_where(entry => entry.due == due) else panic("it was picked")
  if entry.paid_cents is some(paid) {
    @cents -= sign * paid
    entry.paid_cents = none
  } else {
    @cents += sign * cents
    entry.paid_cents = cents
  }
}

fn Model.overtype(edit self, due: Date, cents: Int, scope: Scope) {
  match scope {
    :just_this => {
      @for_just_one.retain(typed => typed.due != due)
      @for_just_one.push(Typed { due, cents })
    }
    :this_and_later => {
      @for_just_one.retain(typed => typed.due < due)
      @for_all_later.retain(typed => typed.due < due)
      @for_all_later.push(Typed { due, cents })
    }
  }
}

// Gives the first occurrence's amounts to the new rule's first, the second's to its second, and so
// on. An amount that starts between two occurrences goes to the nearest day between the same two.
fn Model.moved(self, amounts: [Typed], next_due: Date, rule: Rule) -> List<Typed> {
  amounts.map(typed => {
    position = @rule.dues_between(next_due, typed.due).size
    is_between = typed.due < next_due or not @rule.is_due(typed.due)
    latest = rule.nth_due(position)
    if not is_between {
      return Typed { ..typed, due: latest else panic("it repeats as before") }
    }

    var due = min(typed.due, latest else typed.due)
    if position > 0 and rule.nth_due(position - 1) is some(previous) {
      due = max(due, plus(previous, 1))
    }

    Typed { ..typed, due }
  })
}

// Returns false if it's refused.
fn Model.change_rule(edit self, rule: Rule) -> Bool {
  paid = @entries.filter(entry => entry.paid_cents is not none).map(entry => entry.due)
  if paid.any(due => due >= rule.first()) { return false }
  replaced_from = @rule.first()
  passes_earlier_rule = @entries.any(entry => rule.first() <= entry.due < replaced_from)
  if passes_earlier_rule and rule.repeat == @rule.repeat { return false }
  next_due = @rule.next_due(paid.max().map(last => plus(last, 1)) else replaced_from)
  if next_due is some(shown) and rule.repeat == @rule.repeat {
    @for_all_later = @moved(@for_all_later, shown, rule)
    @for_just_one = @moved(@for_just_one, shown, rule)
  } else if next_due is some(shown) {
    @for_just_one.retain(typed => {
      if typed.due < shown {
        typed.due < rule.first()
      } else {
        rule.next_due(typed.due) == typed.due
      }
    })

    if rule.first() < shown {
      regular = Typed { due: rule.first(), cents: @regular_cents(shown) }
      @for_all_later = @for_all_later.filter(typed => typed.due < rule.first())
        + [regular]
        + @for_all_later.filter(typed => typed.due > shown)
    }
  }

  @entries.retain(entry => {
    paid.any(due => due >= entry.due) or (entry.due < replaced_from and entry.due < rule.first())
  })

  @entries.append(rule.entries())
  @rule = rule
  true
}

// Each day from today on, and its balance in cents.
fn Model.days(self) -> List<(Date, Int)> {
  var days = List<(Date, Int)>(), cents = @cents
  for date in @today.through(@last_day()) {
    for entry in @entries {
      is_overdue_bill = @kind is :bill and date == @today and entry.date < date
      if entry.paid_cents is none and (entry.date == date or is_overdue_bill) {
        cents += @sign() * @cents_due(entry.due)
      }
    }

    days.push((date, cents))
  }

  days
}

fn expect_agreement(model: Model, budget: Budget) {
  sheet = Sheet.new(budget, model.today)
  var in_cells = List<(Date, Int, Bool)>()
  for week in sheet.first_week()..=sheet.last_week() {
    in_cells.append(sheet.cell(0, week).map(one => (one.date, one.amount.units, one.is_paid)))
  }

  expect in_cells == model.shown().map(entry => {
    (entry.date, entry.paid_cents else model.cents_due(entry.due), entry.paid_cents is not none)
  })

  days = model.days()
  expect sheet.forecast.balances.map(balance => balance.units) == days.map(each_day => each_day.1)
  var week = sheet.this_week()
  for week_days in days.chunks_by(each_day => each_day.0.monday()) {
    lowest = sheet.forecast.lowest_in(week) else panic("the week has a day")
    expect (lowest.date, lowest.balance.units) == week_days.min_by(each_day => each_day.1)
    week += 1
  }

  spare =
    (days.map(each_day => each_day.1).min() else panic("there's today")) - budget.cushion.units
  expect sheet.forecast.safe_to_spend(budget.cushion).units == max(spare, 0)
}

fn amount(cents: Cents) -> Amount { Money.units(cents) }

fn change_both(edit model: Model, edit listed: Row, rule: Rule) {
  if model.change_rule(rule) {
    listed.reschedule(rule.schedule())
  } else {
    expect listed.reschedule(rule.schedule()) fails row.StartsTooEarly { .. }
  }
}

test "the calendar agrees with a plain model" (
  kind: Kind,
  rule: Rule,
  cents: Cents,
  steps: [Step; 8],
) {
  var model = Model {
    kind,
    today: day("2027-01-06"),
    cents: 900_000,
    rule,
    entries: rule.entries(),
    initial_cents: cents,
  }

  var budget = Budget {
    balance: 9000,
    cushion: 250,
    rows: [Row.new("", kind, amount(cents), rule.schedule())],
  }

  for step in steps {
    shown = budget.rows[0].occurrences(model.last_day())
    match step {
      :toggle_paid(which) => {
        one = shown[which % shown.size]
        budget.toggle_paid(0, one)
        model.toggle_paid(one.due)
      }
      :overtype(which, typed, scope) => {
        due = shown[which % shown.size].due
        budget.rows[0].overtype(due, amount(typed), scope)
        model.overtype(due, typed, scope)
      }
      :change_rule(new_rule) => change_both(edit model, edit budget.rows[0], new_rule)
      :move_date(new_rule) => {
        change_both(edit model, edit budget.rows[0], Rule { ..new_rule, repeat: model.rule.repeat })
      }
      :wait(days) => model.today = plus(model.today, days % 40)
    }

    expect_agreement(model, budget)
  }

  expect json.decode<Budget>(json.encode(budget)) == budget
}

// There are few of each, so that steps often meet.
type Few = Int where 0 <= it <= 3
type Nearby = Int where 0 <= it <= 9

type CloseStep =
  | toggle_paid(Few)
  | type_one(Few)
  | type_later(Few)
  | change_rule(Nearby, Repeat)
  | move_date(Nearby)

// Two of these are month ends, and several are whole weeks apart.
const nearby_starts: [Offset; 10] = [0, 7, 28, 30, 31, 40, 58, 59, 84, 100]

fn nearby_rule(start: Nearby, repeat: Repeat) -> Rule {
  Rule { start: nearby_starts[start], is_month_end: false, repeat, weekend: :stay }
}

// A slip can leave a wrong amount on a day when nothing is due, which only shows if a later repeat
// reaches that day. So this looks at every day that a new rule could be due on.
fn expect_same_amounts(model: Model, listed: Row) {
  for date in model.rule.first().through(day("2027-06-30")) {
    expect (date, listed.amounts.on(date).units) == (date, model.cents_due(date))
  }

  last = day("2028-12-31")
  expect listed.occurrences(last).map(one => (one.due, one.amount.units, one.is_paid))
    == model.entries.filter(entry => entry.date <= last).map(entry => {
      (entry.due, entry.paid_cents else model.cents_due(entry.due), entry.paid_cents is not none)
    })
}

test "long histories of one row, on a few dates, agree with the model on every day's amount" (
  repeat: Repeat,
  steps: [CloseStep; 32],
) {
  rule = nearby_rule(0, repeat)
  var listed = Row.new("", :bill, 100, rule.schedule())
  var model = Model {
    kind: :bill,
    today: day("2027-01-06"),
    cents: 0,
    rule,
    entries: rule.entries(),
    initial_cents: 10_000,
  }

  for at, step in steps {
    shown = listed.occurrences(day("2028-12-31"))
    match step {
      :toggle_paid(which) => {
        one = shown[which % shown.size]
        if one.is_paid { listed.mark_unpaid(one.due) } else { listed.mark_paid(one) }
        model.toggle_paid(one.due)
      }
      :type_one(which) | :type_later(which) => {
        due = shown[which % shown.size].due
        scope: Scope = if step is :type_one(_) { :just_this } else { :this_and_later }
        listed.overtype(due, amount(at), scope)
        model.overtype(due, at, scope)
      }
      :change_rule(start, new_repeat) =>
        change_both(edit model, edit listed, nearby_rule(start, new_repeat))
      :move_date(start) =>
        change_both(edit model, edit listed, nearby_rule(start, model.rule.repeat))
    }

    expect_same_amounts(model, listed)
  }
}
