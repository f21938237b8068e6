// Checks the calendar against a plain model, which is written from SPEC.md and NOTES.md. It walks
// through the days one at a time, keeps a list of every occurrence, and calls none of the rules.
import json
import time { Date }
import ./amounts { Scope }
import ./budget { Budget }
import ./helpers { day }
import ./money { Amount, Money }
import ./row { Kind, Occurrence, Row }
import ./schedule { Repeat, Schedule, Weekend }
import ./sheet { Sheet }

// A rule starts this many days into 2027.
type Offset = Int where -40 <= it <= 200
pub type Cents = Int where 0 <= it <= 500_000
type Position = Int where 0 <= it <= 2

// The model lists occurrences up to January 2029, which is a whole calendar from here.
pub const latest_today = day("2027-12-31")

pub data Rule { first: Date, day: time.Day, repeat: Repeat, weekend: Weekend }

// What's generated, to make a rule from.
pub data Draw { start: Offset, is_month_end: Bool, repeat: Repeat, weekend: Weekend }

// `which` picks an occurrence.
type Step =
  | toggle_paid(which: u8)
  | overtype(which: u8, Cents, Scope)
  | change_rule(Draw)
  | move_date(Draw)  // It keeps the repeat that the row has.
  | move_money(which: u8, Move)
  | mark_included
  | clear
  | wait(days: u8)

// Money goes so many days from today, or else to its own day. It's so many quarters, or else all.
pub data Move { weeks: Nearby?, days: Few, quarters: Few }

// A split occurrence has an entry for each part, and those that are unmarked have `part_cents`.
// One that's cleared is only hidden, so it goes on counting as a payment, which for a skip is of 0.
pub data Entry {
  due: Date,
  own_day: Date,
  date: Date,
  paid_cents: Int? = none,
  part_cents: Int? = none,
  is_cleared: Bool = false,
}

pub data Typed { due: Date, cents: Int }

pub fn plus(date: Date, days: Int) -> Date { date.plus_days(days) else panic("it's near 2027") }

pub fn Move.day(self, today: Date) -> Date? { plus(today, (try @weeks) * 7 + @days) }

pub fn Move.share_of(self, cents: Int) -> Int {
  if @quarters == 0 { cents } else { (cents * @quarters).ceil_div(4) }
}

pub fn Draw.rule(self) -> Rule {
  date = plus(day("2027-01-01"), @start)
  aim = if @is_month_end { 31 } else { date.day }
  Rule { first: date.with_day(aim), day: aim, repeat: @repeat, weekend: @weekend }
}

fn Rule.schedule(self) -> Schedule {
  Schedule { first: @first, day: @day, repeat: @repeat, weekend: @weekend }
}

fn Rule.is_due(self, date: Date) -> Bool {
  first = @first
  days = time.days_between(first, date)
  months = (date.year - first.year) * 12 + date.month - first.month
  is_its_day = date.day == @day or (date.day < @day and plus(date, 1).day == 1)
  match @repeat {
    :once => days == 0
    :weekly => days % 7 == 0
    :two_weekly => days % 14 == 0
    :four_weekly => days % 28 == 0
    :monthly => is_its_day
    :quarterly => is_its_day and months % 3 == 0
    :half_yearly => is_its_day and months % 6 == 0
    :yearly => is_its_day and months % 12 == 0
  }
}

// Lists the due dates from `start` up to the day before `end`.
fn Rule.dues_between(self, start: Date, end: Date) -> List<Date> {
  start.through(plus(end, -1)).filter(due => @is_due(due))
}

// Returns the first due date from this day on.
fn Rule.next_due(self, start: Date) -> Date? {
  from = max(start, @first)
  from.through(plus(from, 366)).first_where(due => @is_due(due))
}

fn Rule.nth_due(self, position: Int) -> Date? {
  var due = @first
  for _ in 0..position { due = try @next_due(plus(due, 1)) }
  due
}

fn Rule.entry(self, due: Date) -> Entry {
  var date = due
  while date.weekday() >= 6 and @weekend is not :stay {
    date = plus(date, if @weekend is :friday_before { -1 } else { 1 })
  }

  Entry { due, own_day: date, date }
}

pub fn Rule.first_days(self) -> List<Date> {
  [0, 1, 2].filter_map(position => @entry(try @nth_due(position)).date)
}

pub fn Rule.entries(self) -> List<Entry> {
  @first.through(day("2029-01-31")).filter(due => @is_due(due)).map(due => @entry(due))
}

pub data RowModel {
  kind: Kind,
  rule: Rule,
  entries: List<Entry>,
  initial_cents: Int,
  for_all_later: List<Typed> = [],
  for_just_one: List<Typed> = [],
  // The last part to go, of each partly paid occurrence that a cut has left with none unmarked.
  cut_off: List<Entry> = [],
}

pub fn RowModel.new(kind: Kind, cents: Int, rule: Rule) -> RowModel {
  RowModel { kind, rule, entries: rule.entries(), initial_cents: cents }
}

fn RowModel.regular_cents(self, due: Date) -> Int {
  @for_all_later.last_where(typed => typed.due <= due)?.cents else @initial_cents
}

fn RowModel.cents_due(self, due: Date) -> Int {
  @for_just_one.first_where(typed => typed.due == due)?.cents else @regular_cents(due)
}

pub fn RowModel.cents(self, entry: Entry) -> Int {
  entry.paid_cents else entry.part_cents else @cents_due(entry.due)
}

pub fn RowModel.parts(self, due: Date) -> List<Entry> { @entries.filter(entry => entry.due == due) }

fn RowModel.sign(self) -> Int {
  if @kind is :income { 1 } else { -1 }
}

pub fn RowModel.shown(self, last: Date) -> List<Entry> {
  @entries
    .filter(entry => entry.date <= last and not entry.is_cleared)
    .sorted_by(entry => (entry.date, entry.due))
}

// Lists what isn't paid or skipped, up to this day.
pub fn RowModel.open_entries(self, last: Date) -> List<Entry> {
  @shown(last).filter(entry => entry.paid_cents is none and @cents(entry) > 0)
}

// Lists the cents of each occurrence that's overdue.
pub fn RowModel.overdue(self, today: Date) -> List<Int> {
  @open_entries(plus(today, -1)).map(entry => @cents(entry))
}

fn RowModel.replace(edit self, entry: Entry, others: [Entry]) {
  _ = @entries.remove(@entries.find(entry) else panic("it was picked"))
  @entries.extend(others)
}

// Makes an occurrence's parts add up to its amount, as far as those that are unmarked can.
fn RowModel.fit(edit self, due: Date) {
  parts = @parts(due) + @cut_off.filter(entry => entry.due == due)
  @cut_off.retain(entry => entry.due != due)
  paid = parts.filter(entry => entry.paid_cents is not none)
  by_day = parts.filter(entry => entry.paid_cents is none).sorted_by(entry => entry.date)
  var change = @cents_due(due) - parts.sum(entry => @cents(entry))
  var unmarked = List<Entry>()
  for same_day in by_day.chunks_by(entry => entry.date).reversed() {
    had = same_day.sum(entry => @cents(entry))
    cents = max(had + change, 0)
    change -= cents - had
    if cents > 0 { unmarked.push(Entry { ..same_day[0], part_cents: cents }) }
  }

  if paid.is_empty() and unmarked.size <= 1 {
    unmarked = [Entry { ..(unmarked.first() else by_day[0]), part_cents: none }]
  }

  if unmarked.is_empty() and not by_day.is_empty() {
    @cut_off.push(Entry { ..by_day[0], part_cents: 0 })
  }

  @entries = @entries.filter(entry => entry.due != due) + paid + unmarked
  @entries.sort_by(entry => (entry.due, entry.date))
}

// Returns what that adds to the balance.
fn RowModel.toggle_paid(edit self, entry: Entry) -> Int {
  cents = @cents(entry)
  is_paid = entry.paid_cents is not none
  toggled = if is_paid {
    Entry { ..entry, paid_cents: none, part_cents: cents }
  } else {
    Entry { ..entry, paid_cents: cents, part_cents: none }
  }

  @replace(entry, [toggled])
  @cut_off.retain(other => other.due != entry.due)
  @fit(entry.due)
  @sign() * if is_paid { -cents } else { cents }
}

pub fn RowModel.overtype(edit self, due: Date, cents: Int, scope: Scope) {
  match scope {
    :just_this => {
      @for_just_one.retain(typed => typed.due != due)
      @for_just_one.push(Typed { due, cents })
    }
    :this_and_later => {
      @for_just_one.retain(typed => typed.due < due)
      @for_all_later.retain(typed => typed.due < due)
      @for_all_later.push(Typed { due, cents })
    }
  }

  for entry in @entries.filter(entry => entry.part_cents is not none) + @cut_off { @fit(entry.due) }
}

// Lists what was typed in this way that `l` on this due date has to ask about, in order of date.
pub fn RowModel.replaced_by(self, due: Date, cents: Int, scope: Scope) -> List<Typed> {
  unpaid = (@entries.filter(entry => entry.paid_cents is none) + @cut_off).map(entry => entry.due)
    + @rule.dues_between(day("2029-02-01"), day("2031-02-01"))
  var found = List<Typed>()
  for later in unpaid {
    one_time = @for_just_one.first_where(typed => typed.due == later)
    if (one_time is none) == (scope is :just_this) { continue }
    typed = one_time else @for_all_later.last_where(typed => typed.due <= later) else continue
    if typed.due > due and typed.cents != cents { found.push_unique(typed) }
  }

  found.sorted_by(typed => typed.due)
}

// Returns false if it's refused.
pub fn RowModel.type_in(edit self, entry: Entry, cents: Int, scope: Scope) -> Bool {
  if @parts(entry.due).size == 1 {
    @overtype(entry.due, cents, scope)
    return true
  }

  if scope is :this_and_later { return false }
  total = @parts(entry.due).sum(other => @cents(other)) - @cents(entry) + cents
  @replace(entry, [Entry { ..entry, part_cents: cents }])
  @overtype(entry.due, total, :just_this)
  @cut_off.retain(other => other.due != entry.due)  // It wasn't a cut if we typed 0 in it.
  true
}

pub fn RowModel.move(edit self, entry: Entry, to: Date?, cents: Int) {
  moved = Entry { ..entry, date: to else entry.own_day, part_cents: cents }
  @replace(entry, [Entry { ..entry, part_cents: @cents(entry) - cents }, moved])
  @fit(entry.due)
}

// Returns how many payments and skips went.
fn RowModel.clear(edit self, monday: Date) -> (Int, Int) {
  past =
    @shown(plus(monday, -1)).filter(entry => entry.paid_cents is not none or @cents(entry) == 0)
  for entry in past {
    at = @entries.find(entry) else panic("it's shown")
    @entries[at] = Entry { ..entry, paid_cents: @cents(entry), is_cleared: true }
  }

  @cut_off = @cut_off.filter(gone => @parts(gone.due).any(entry => not entry.is_cleared))
  skips = past.count(entry => entry.paid_cents is none)
  (past.size - skips, skips)
}

// Lists the due dates of the payments, the past skips, and what's moved from a day that has passed.
pub fn RowModel.settled(self, today: Date) -> List<Date> {
  @entries
    .filter(entry => {
      entry.paid_cents is not none
        or (entry.date < today and @cents(entry) == 0)
        or (entry.date != entry.own_day and entry.own_day < today)
    })
    .map(entry => entry.due)
}

// What's to come is whatever follows all that was settled when the form was opened. For a yearly
// row, that can be later than any entry.
pub fn RowModel.overtype_all_to_come(edit self, cents: Int, settled: [Date]) {
  first = @entries.first_where(entry => settled.all(due => due < entry.due))?.due
    else @rule.next_due(plus(settled.max() else panic("it has an entry"), 1))
    else panic("the form gave it a date")
  @overtype(first, cents, :this_and_later)
}

// Gives the first occurrence's amounts to the new rule's first, the second's to its second, and so
// on. An amount that starts between two occurrences goes to the nearest day between the same two.
fn RowModel.redated(self, amounts: [Typed], next_due: Date, rule: Rule) -> List<Typed> {
  amounts.map(typed => {
    position = @rule.dues_between(next_due, typed.due).size
    is_between = typed.due < next_due or not @rule.is_due(typed.due)
    latest = rule.nth_due(position)
    if not is_between {
      return Typed { ..typed, due: latest else panic("it repeats as before") }
    }

    var due = min(typed.due, latest else typed.due)
    if position > 0 and rule.nth_due(position - 1) is some(previous) {
      due = max(due, plus(previous, 1))
    }

    Typed { ..typed, due }
  })
}

// Returns the rule's first due date after what's settled.
pub fn RowModel.next_due(self, today: Date) -> Date? {
  @rule.next_due(@settled(today).max().map(last => plus(last, 1)) else @rule.first)
}

// Returns the due dates whose moves were dropped, or none if it's refused.
pub fn RowModel.change_rule(edit self, rule: Rule, today: Date) -> List<Date>? {
  before = copy self
  settled = @settled(today)
  if settled.any(due => due >= rule.first) { return none }
  replaced_from = @rule.first
  passes_earlier_rule = @entries.any(entry => rule.first <= entry.due < replaced_from)
  if passes_earlier_rule and rule.repeat == @rule.repeat { return none }
  next_due = @next_due(today)
  if next_due is some(shown) and rule.repeat == @rule.repeat {
    @for_all_later = @redated(@for_all_later, shown, rule)
    @for_just_one = @redated(@for_just_one, shown, rule)
  } else if next_due is some(shown) {
    @for_just_one.retain(typed => {
      if typed.due < shown { typed.due < rule.first } else { rule.next_due(typed.due) == typed.due }
    })

    if @for_all_later.any(typed => rule.first <= typed.due <= shown) {
      regular = Typed { due: rule.first, cents: @regular_cents(shown) }
      @for_all_later = @for_all_later.filter(typed => typed.due < rule.first)
        + [regular]
        + @for_all_later.filter(typed => typed.due > shown)
    }
  }

  @entries.retain(entry => {
    settled.any(due => due >= entry.due) or (entry.due < replaced_from and entry.due < rule.first)
  })

  kept = @entries.map(entry => entry.due)
  @entries.append(rule.entries())
  @rule = rule

  var moved = before.entries.filter(entry => entry.date != entry.own_day).map(entry => entry.due)
  moved.dedup()
  var dropped = List<Date>()
  for due in moved.filter(due => not kept.has(due)) {
    new_due = if rule.repeat == before.rule.repeat {
      rule.nth_due(before.rule.dues_between(next_due else panic("it's to come"), due).size)
    } else if rule.next_due(due) == due {
      due
    } else {
      none
    }

    if not (new_due is some(found) and @take_over(before, due, found)) { dropped.push(due) }
  }

  dropped
}

// Gives an occurrence the moves that another had before, unless that would cut moved money.
fn RowModel.take_over(edit self, before: RowModel, old_due: Date, due: Date) -> Bool {
  fresh = @rule.entry(due)
  var trial = copy self
  trial.entries.retain(entry => entry.due != due)
  for entry in before.parts(old_due) {
    date = if entry.date == entry.own_day { fresh.date } else { entry.date }
    trial.entries.push(Entry { ..fresh, date, part_cents: before.cents(entry) })
  }

  trial.fit(due)
  is_kept = before.parts(old_due).all(entry => {
    entry.date == entry.own_day
      or trial.parts(due).filter(other => other.date == entry.date).sum(other => trial.cents(other))
        >= before.cents(entry)
  })

  if is_kept { self = trial }
  is_kept
}

pub data Model { today: Date, cents: Int, cushion: Int, rows: List<RowModel> = [] }

pub fn Model.last_day(self) -> Date { plus(@today.monday(), 53 * 7 - 1) }

pub fn Model.add(edit self, take added: RowModel) {
  @rows.push(added)
  @rows.sort_by(listed => listed.kind is :bill)
}

pub fn Model.pick(self, at: Size, which: Int) -> Entry? {
  shown = @rows[at].shown(@last_day())
  if shown.is_empty() { none } else { shown[which % shown.size] }
}

pub fn Model.toggle_paid(edit self, at: Size, entry: Entry) {
  moved = @rows[at].toggle_paid(entry)
  @cents += moved
}

pub fn Model.mark_included(edit self) {
  for edit listed in @rows {
    for entry in listed.open_entries(@today) { _ = listed.toggle_paid(entry) }
  }
}

// Returns how many payments, skips and rows went.
pub fn Model.clear(edit self) -> (Int, Int, Int) {
  monday = plus(@today, 1 - @today.weekday())
  var payments = 0, skips = 0
  for edit listed in @rows {
    (its_payments, its_skips) = listed.clear(monday)
    payments += its_payments
    skips += its_skips
  }

  count = @rows.size
  @rows.retain(listed => {
    listed.rule.repeat is not :once or listed.entries.any(entry => not entry.is_cleared)
  })

  (payments, skips, count - @rows.size)
}

// Each day from today on, and its balance in cents.
pub fn Model.days(self) -> List<(Date, Int)> {
  var by_date = Map<Date, Int>()
  for listed in @rows {
    for entry in listed.open_entries(@last_day()) {
      if entry.date >= @today or listed.kind is :bill {
        by_date.get_or_insert(max(entry.date, @today), 0) += listed.sign() * listed.cents(entry)
      }
    }
  }

  var days = List<(Date, Int)>(), cents = @cents
  for date in @today.through(@last_day()) {
    cents += by_date.get(date) else 0
    days.push((date, cents))
  }

  days
}

fn expect_same_entries(model: RowModel, last: Date, listed: Row, shown: [Occurrence]) {
  var found = List<(Date, Date, Int, Bool, Bool)>()
  for one in shown {
    found.push((one.due, one.date, one.amount.units, one.is_paid, listed.is_moved(one)))
  }

  expect found == model.shown(last).map(entry => {
    is_moved = entry.date != entry.own_day
    (entry.due, entry.date, model.cents(entry), entry.paid_cents is not none, is_moved)
  })
}

pub fn expect_agreement(model: Model, sheet: Sheet) {
  budget = sheet.budget
  expect (budget.balance.units, budget.cushion.units) == (model.cents, model.cushion)
  expect budget.rows.map(listed => listed.kind) == model.rows.map(listed => listed.kind)
  for at, listed in model.rows {
    var in_cells = List<Occurrence>()
    for week in sheet.first_week()..=sheet.last_week() { in_cells.extend(sheet.cell(at, week)) }

    expect_same_entries(listed, model.last_day(), budget.rows[at], in_cells)
  }

  days = model.days()
  expect sheet.forecast.balances.map(balance => balance.units) == days.map(each_day => each_day.1)
  var week = sheet.this_week()
  for week_days in days.chunks_by(each_day => each_day.0.monday()) {
    lowest = sheet.forecast.lowest_in(week) else panic("the week has a day")
    expect (lowest.date, lowest.balance.units) == week_days.min_by(each_day => each_day.1)
    week += 1
  }

  spare =
    (days.map(each_day => each_day.1).min() else panic("there's today")) - budget.cushion.units
  expect sheet.forecast.safe_to_spend(budget.cushion).units == max(spare, 0)
}

fn amount(cents: Int) -> Amount { Money.units(cents) }

fn change_both(edit model: RowModel, edit listed: Row, rule: Rule, today: Date) {
  if model.change_rule(rule, today) is some(dropped) {
    expect listed.moves_dropped_in(listed.try_rule(rule.schedule(), today)) == dropped
    listed.reschedule(rule.schedule(), today)
  } else {
    expect listed.reschedule(rule.schedule(), today) fails row.StartsTooEarly { .. }
  }
}

// `entry` is the model's, and `one` is the same in the row.
fn type_in_both(
  edit model: RowModel,
  edit listed: Row,
  entry: Entry,
  one: Occurrence,
  cents: Int,
  scope: Scope,
) {
  is_part = listed.split_total(one.due) is not none
  replaced = listed.amounts_replaced_by(one.due, amount(cents))
  for way in Scope.all {
    expect model.replaced_by(entry.due, cents, way)
      == replaced
        .filter(change => change.scope == way)
        .map(change => Typed { due: change.due, cents: change.amount.units })
  }

  if (is_part and one.is_paid) or not model.type_in(entry, cents, scope) { return }
  if is_part {
    listed.overtype_part(one, amount(cents))
  } else {
    listed.overtype(one.due, amount(cents), scope)
  }
}

fn move_both(
  edit model: RowModel,
  edit listed: Row,
  entry: Entry,
  one: Occurrence,
  move: Move,
  today: Date,
) {
  if one.is_paid or one.amount == 0 { return }
  (to, cents) = (move.day(today), move.share_of(one.amount.units))
  model.move(entry, to, cents)
  listed.move(one, to else listed.own_day(one), amount(cents))
}

test "the calendar agrees with a plain model" (
  rows: [(Kind, Cents, Draw); 3],
  steps: [(Position, Step); 24],
) {
  var model = Model { today: day("2027-01-06"), cents: 900_000, cushion: 25_000 }
  var budget = Budget { balance: 9000, cushion: 250 }
  for (kind, cents, drawn) in rows {
    rule = drawn.rule()
    model.add(RowModel.new(kind, cents, rule))
    _ = budget.add(Row.new("", kind, amount(cents), rule.schedule()))
  }

  for (position, step) in steps {
    if budget.rows.is_empty() { break }
    at = position % budget.rows.size
    shown = budget.rows[at].occurrences(model.last_day())
    match step {
      :toggle_paid(which) => {
        model.toggle_paid(at, model.pick(at, which) else continue)
        budget.toggle_paid(at, shown[which % shown.size])
      }
      :overtype(which, typed, scope) => {
        entry = model.pick(at, which) else continue
        one = shown[which % shown.size]
        type_in_both(edit model.rows[at], edit budget.rows[at], entry, one, typed, scope)
      }
      :move_money(which, move) => {
        entry = model.pick(at, which) else continue
        one = shown[which % shown.size]
        move_both(edit model.rows[at], edit budget.rows[at], entry, one, move, model.today)
      }
      :change_rule(drawn) =>
        change_both(edit model.rows[at], edit budget.rows[at], drawn.rule(), model.today)
      :move_date(drawn) => {
        moved = Rule { ..drawn.rule(), repeat: model.rows[at].rule.repeat }
        change_both(edit model.rows[at], edit budget.rows[at], moved, model.today)
      }
      :mark_included => {
        budget.mark_included(model.today)
        model.mark_included()
      }
      :clear => {
        _ = budget.clear_past(model.today)
        _ = model.clear()
      }
      :wait(days) => model.today = min(plus(model.today, days % 40), latest_today)
    }

    expect_agreement(model, Sheet.new(budget, model.today))
  }

  expect json.decode<Budget>(json.encode(budget)) == budget
}

// There are few of each, so that steps often meet.
pub type Few = Int where 0 <= it <= 3
pub type Nearby = Int where 0 <= it <= 9

type CloseStep =
  | toggle_paid(Few)
  | type_one(Few)
  | type_later(Few)
  | skip(Few, Scope)
  | wait(days: Nearby)
  | change_rule(Nearby, Repeat)
  | move_date(Nearby)
  | move_money(Few, Move)
  | clear(days_later: Nearby)

// Two of these are month ends, and several are whole weeks apart.
const nearby_starts: [Offset; 10] = [0, 7, 28, 30, 31, 40, 58, 59, 84, 100]

pub fn nearby_rule(start: Nearby, repeat: Repeat, is_month_end: Bool = false) -> Rule {
  Draw { start: nearby_starts[start], is_month_end, repeat, weekend: :stay }.rule()
}

// A slip can leave a wrong amount on a day when nothing is due, which only shows if a later repeat
// reaches that day. So this looks at every day that a new rule could be due on, which is
// never by a due date that's been cleared.
fn expect_same_amounts(model: RowModel, listed: Row) {
  after_cleared =
    model.entries.last_where(entry => entry.is_cleared).map(entry => plus(entry.due, 1))
  for date in max(model.rule.first, after_cleared else model.rule.first)
      .through(day("2027-06-30")) {
    expect (date, listed.amounts.on(date).units) == (date, model.cents_due(date))
  }

  last = day("2028-12-31")
  expect_same_entries(model, last, listed, listed.occurrences(last))
}

test "long histories of one row, on a few dates, agree with the model on every day's amount" (
  repeat: Repeat,
  steps: [CloseStep; 32],
) {
  rule = nearby_rule(0, repeat)
  var listed = Row.new("", :bill, 100, rule.schedule())
  var model = RowModel.new(:bill, 10_000, rule)
  var today = rule.first
  for at, step in steps {
    shown = listed.occurrences(day("2028-12-31"))
    entries = model.shown(day("2028-12-31"))
    match step {
      :toggle_paid(_) | :type_one(_) | :type_later(_) | :skip(_, _) | :move_money(_, _)
        if entries.is_empty() => {}
      :toggle_paid(which) => {
        one = shown[which % shown.size]
        if one.is_paid { listed.mark_unpaid(one) } else { listed.mark_paid(one) }
        _ = model.toggle_paid(entries[which % shown.size])
      }
      :type_one(which) | :type_later(which) => {
        (entry, one) = (entries[which % shown.size], shown[which % shown.size])
        scope: Scope = if step is :type_one(_) { :just_this } else { :this_and_later }
        type_in_both(edit model, edit listed, entry, one, at, scope)
      }
      :skip(which, scope) => {
        (entry, one) = (entries[which % shown.size], shown[which % shown.size])
        type_in_both(edit model, edit listed, entry, one, 0, scope)
      }
      :move_money(which, move) => {
        (entry, one) = (entries[which % shown.size], shown[which % shown.size])
        move_both(edit model, edit listed, entry, one, move, today)
      }
      :wait(days) => today = plus(today, days)
      :clear(days_later) => {
        today = plus(today, days_later)
        listed.clear_before(today.monday())
        _ = model.clear(today.monday())
      }
      :change_rule(start, new_repeat) =>
        change_both(edit model, edit listed, nearby_rule(start, new_repeat), today)
      :move_date(start) =>
        change_both(edit model, edit listed, nearby_rule(start, model.rule.repeat), today)
    }

    expect_same_amounts(model, listed)
    expect listed.moves.is_empty() or json.decode<Row>(json.encode(listed)) == listed
  }
}

// Amounts are in steps of 40, and a quarter of the bill is 25, so cuts often go below what's paid.
type PartStep =
  | toggle_paid(Few)
  | type_later(Few)
  | type_in_part(Few, Few)
  | move(Few, Move)
  | clear

test "a partly paid bill that's cut and raised again and again agrees with the model" (
  first_move: Move,
  steps: [PartStep; 12],
) {
  rule = nearby_rule(0, :monthly)
  var listed = Row.new("", :bill, 100, rule.schedule())
  var model = RowModel.new(:bill, 10_000, rule)
  var today = rule.first
  (due, last) = (day("2027-02-01"), day("2028-12-31"))
  for step in [PartStep.move(0, first_move), :toggle_paid(0)] + steps[..] {
    shown = listed.occurrences(last).filter(one => one.due == due)
    entries = model.shown(last).filter(entry => entry.due == due)
    match step {
      :type_later(typed) => {
        listed.overtype(rule.first, amount(typed * 4000 + 1), :this_and_later)
        model.overtype(rule.first, typed * 4000 + 1, :this_and_later)
      }
      :clear => {
        today = plus(today, 14)
        listed.clear_before(today.monday())
        _ = model.clear(today.monday())
      }
      _ if entries.is_empty() => {}
      :toggle_paid(which) => {
        one = shown[which % shown.size]
        if one.is_paid { listed.mark_unpaid(one) } else { listed.mark_paid(one) }
        _ = model.toggle_paid(entries[which % shown.size])
      }
      :type_in_part(which, typed) => {
        (entry, one) = (entries[which % shown.size], shown[which % shown.size])
        if one.is_paid { continue }
        type_in_both(edit model, edit listed, entry, one, typed * 4000, :just_this)
      }
      :move(which, move) => {
        (entry, one) = (entries[which % shown.size], shown[which % shown.size])
        move_both(edit model, edit listed, entry, one, move, today)
      }
    }

    expect_same_entries(model, last, listed, listed.occurrences(last))
    listed = json.decode<Row>(json.encode(listed))
  }
}
