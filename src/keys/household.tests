// Keeps a household's budget by the keys and the forms alone, beside the plain model. After each
// step the two have to agree, and so do the figures on the screen.
import time { Date }
import ../amounts { Scope }
import ../budget { Budget }
import ../dates
import ../model { Cents, Draw, Entry, Few, Model, Move, Nearby, RowModel, Rule, plus }
import ../money { Money }
import ../row { Kind }
import ../schedule { Repeat, Weekend }
import ./driver { Driver, arrows, end, erase, escape, home, in_dialog, left, right }

// What's typed in a row's form. Whatever is none stays as the form had it.
data Edit { start: (Nearby, Bool)?, repeat: Repeat?, weekend: Weekend?, cents: Cents? }

fn Edit.applied_to(self, current: Rule, next_due: Date) -> Rule {
  (repeat, weekend) = (@repeat else current.repeat, @weekend else current.weekend)
  if @start is some((start, is_month_end)) {
    return Rule { ..model.nearby_rule(start, repeat, is_month_end), weekend }
  }

  aim = if current.repeat.months > 0 { current.day } else { next_due.day }
  Rule { first: next_due, day: aim, repeat, weekend }
}

// The first Few picks a row, and the second one of its occurrences.
type Step =
  | toggle_paid(Few, Few)
  | overtype(Few, Few, Cents, Scope)
  | skip(Few, Few)
  | move(Few, Few, Move)
  | edit_row(Few, Edit)
  | add(Kind, Cents, Draw)
  | delete(Few)
  | set_balance(Cents, is_included: Bool)
  | set_cushion(Cents)
  | wait(days: Nearby)
  | clear(Few)
  | undo
  | restart

type Household { driver: Driver, model: Model, past: List<Model> = [] }

fn Household.new() -> Household {
  driver = Driver(Budget {})
  Household { driver, model: Model { today: driver.screen.app.sheet.today, cents: 0, cushion: 0 } }
}

// The row is for 100.00, and adding it can be undone.
fn Household.with_row(kind: Kind, start: Nearby, repeat: Repeat, weekend: Weekend) -> Household {
  var household = Household()
  household.past.push(household.model)
  household.add(kind, 10_000, Rule { ..model.nearby_rule(start, repeat), weekend })
  household
}

fn figure(cents: Int) -> Text { money.format(Money.units(cents)) }

fn tally(cents: [Int]) -> Text { "{cents.size} ({figure(cents.sum())})" }

// Checks which days a form calls overdue. `saved` is the row afterward, unless it's refused.
fn expect_days(form: Str, rule: Rule, saved: RowModel?, today: Date) {
  var overdue = rule.entries().map(entry => entry.date).filter(date => date < today)
  if saved is some(listed) {
    overdue.retain(date => listed.open_entries(today).any(entry => entry.date == date))
  }

  line = if overdue.is_empty() {
    "Falls on {rule.first_days().map(dates.long).join(", ")}"
  } else {
    "It will be overdue: {overdue.first_items(3).map(dates.long).join(", ")}"
  }

  expect in_dialog(form).contains("{line} ")
}

fn Household.go_to(edit self, at: Size, entry: Entry) {
  @driver.go_to_row(at)
  in_cell = @model.rows[at].shown(@model.last_day())
    .filter(other => other.date.monday() == entry.date.monday())
  tabs = in_cell.find(entry) else panic("it's in its own week")
  _ = @driver.press_on("{entry.date}", "\t".repeat(tabs))
}

// Fills in a row's form from the amount on. It had this repeat and this choice for weekends.
fn Household.fill_in(edit self, cents: Int?, rule: Rule, repeat: Repeat, weekend: Weekend) {
  amount = cents.map(figure) else ""
  turns = arrows(Int(rule.repeat) - Int(repeat), left, right)
  var shown = @driver.press("\t{amount}\t{turns}\t{erase}{rule.first}\t")
  if shown.contains("Day of month") {
    for _ in 0..3 {
      if not shown.contains("‹ {dates.ordinal(rule.day)} ›") { shown = @driver.press(right) }
    }

    _ = @driver.press("\t")
  }

  _ = @driver.press(arrows(Int(rule.weekend) - Int(weekend), left, right))
}

fn Household.add(edit self, kind: Kind, cents: Int, rule: Rule) {
  _ = @driver.press(if kind is :bill { "aBill" } else { "iPay" })
  match kind {
    :bill => @fill_in(cents, rule, :monthly, :stay)
    :income => @fill_in(cents, rule, :two_weekly, :friday_before)
  }

  added = RowModel.new(kind, cents, rule)
  expect_days(@driver.press(""), rule, added, @model.today)
  _ = @driver.press("\r")
  @model.add(added)
}

// Returns whether that changed anything.
fn Household.edit_row(edit self, at: Size, typed: Edit) -> Bool {
  current = @model.rows[at].rule
  settled = @model.rows[at].settled(@model.today)
  next_due = @model.rows[at].next_due(@model.today)
  rule = typed.applied_to(current, next_due else current.first)
  @driver.go_to_row(at)
  form = @driver.press("e")
  expect form.contains("Next due {next_due.map(due => "{due}") else "as in"}")
  @fill_in(typed.cents, rule, current.repeat, current.weekend)
  filled_in = @driver.press("")
  shown = @driver.press("\r")

  was_overdue = @model.rows[at].overdue(@model.today)
  is_same_rule = rule.first == next_due
    and rule.repeat == current.repeat
    and rule.weekend == current.weekend
    and (rule.repeat.months == 0 or rule.day == current.day)
  var dropped = List<Date>()
  if not is_same_rule {
    dropped = @model.rows[at].change_rule(rule, @model.today) else {
      expect shown.contains("Next due has to be after")
      expect not filled_in.contains("Overdue will") and not filled_in.contains("The move of")
      expect_days(filled_in, rule, none, @model.today)
      _ = @driver.press(escape)
      return false
    }
  }

  if dropped.first() is some(due) {
    expect filled_in.contains("The move of what's due {dates.long(due)} will be dropped")
  } else {
    expect not filled_in.contains("The move of")
  }

  if typed.cents is some(cents) { @model.rows[at].overtype_all_to_come(cents, settled) }
  expect_days(filled_in, rule, @model.rows[at], @model.today)

  // However it came about, we've been told if fewer are overdue, and only then.
  overdue = @model.rows[at].overdue(@model.today)
  if overdue.size < was_overdue.size {
    expect filled_in.contains("Overdue will go from {tally(was_overdue)} to {tally(overdue)}.")
  } else {
    expect not filled_in.contains("Overdue will")
  }

  not is_same_rule or typed.cents is not none
}

// After `l`, the screen names just what the model would replace, and nothing changes until `y`.
fn Household.answer_question(edit self, at: Size, entry: Entry, cents: Int, shown: Str) {
  if @model.rows[at].parts(entry.due).size > 1 { return }
  var lines = List<Text>()
  for (scope, word) in [(Scope.just_this, "on"), (:this_and_later, "from")] {
    replaced = @model.rows[at].replaced_by(entry.due, cents, scope)
    first = replaced.first() else continue
    count = if replaced.size > 1 { ", the first of {replaced.size}" } else { "" }
    lines.push("{figure(first.cents)} {word} {dates.long(first.due)} will be replaced{count}.")
  }

  question = in_dialog(shown)
  expect question.starts_with(lines.join(" ")) and question.count("will be") == lines.size
  if lines.is_empty() { return }
  model.expect_agreement(@model, @driver.screen.app.sheet)
  _ = @driver.press("y")
}

fn Household.move(edit self, at: Size, entry: Entry, move: Move) {
  @go_to(at, entry)
  there = @model.rows[at].cents(entry)
  if entry.paid_cents is not none or there == 0 {
    expect @driver.press("m")
      .contains(if entry.paid_cents is none { "That's skipped" } else { "as paid." })
    return
  }

  (to, cents) = (move.day(@model.today), move.share_of(there))
  expect @driver.press("m").contains("Move to {max(entry.date, @model.today)}")
  form = @driver.press(
    "{erase}{to.map(date => "{date}") else ""}\t{if cents < there { figure(cents) } else { "" }}"
  )
  was_safe = @safe_to_spend()
  @model.rows[at].move(entry, to, cents)
  (tightest, lowest) = @tightest()
  expect form.contains("Safe to spend will go from {was_safe} to {@safe_to_spend()}.")
  expect form.contains("Tightest day {dates.long(tightest)}, at {figure(lowest)}.")

  _ = @driver.press("\r")
  date = to else entry.own_day
  if date <= @model.last_day() {
    expect @driver.screen.app.selected().map(one => (one.due, one.date, one.is_paid))
      == (entry.due, date, false)
  }
}

fn Household.tightest(self) -> (Date, Int) {
  @model.days().min_by(((_, cents)) => cents) else panic("there's today")
}

fn Household.safe_to_spend(self) -> Text { figure(max(@tightest().1 - @model.cushion, 0)) }

fn Household.set_balance(edit self, cents: Int, is_included: Bool) {
  is_asked = @driver.press("b{figure(cents)}\r").contains("needs a yes or a no")
  expect is_asked == @model.rows.any(listed => not listed.open_entries(@model.today).is_empty())
  if is_asked {
    _ = @driver.press("{if is_included { right } else { left }}\r")
  }

  @model.cents = cents
  if is_included { @model.mark_included() }
}

// The cursor starts on this row, in the calendar's first week.
fn Household.clear(edit self, at: Size) {
  @driver.go_to_row(at)
  _ = @driver.press(
    left.repeat(@driver.screen.app.cursor.week - @driver.screen.app.sheet.first_week())
  )
  var above = Model { ..@model, rows: copy @model.rows.first_items(at) }
  _ = above.clear()

  var cleared = copy @model
  (payments, skips, rows) = cleared.clear()
  shown = @driver.press("c")
  if payments + skips + rows == 0 {
    expect shown.contains("There's nothing to clear.")
    return
  }

  expect shown.contains("Clear the past before {dates.long(@model.today.monday())}?")
  expect shown.contains("Payments: {payments} Skips: {skips} Rows: {rows} ")
  _ = @driver.press("y")
  @model = cleared
  oldest = @model.rows.flat_map(listed => listed.shown(@model.today)).map(entry => entry.date).min()
  expect dates.monday_of(@driver.screen.app.cursor.week) == (oldest else @model.today).monday()
  expect @driver.screen.app.cursor.row == min(above.rows.size, max(@model.rows.size - 1, 0))
}

// Takes a step in both, and returns whether it's one that can be undone.
fn Household.take_step(edit self, step: Step) -> Bool {
  before = copy @model
  count = before.rows.size
  match step {
    :toggle_paid(_, _) | :overtype(_, _, _, _) | :move(_, _, _) | :edit_row(_, _) | :delete(_)
      if count == 0 => {}
    :toggle_paid(which_row, which) => {
      entry = @model.pick(which_row % count, which) else return false
      @go_to(which_row % count, entry)
      _ = @driver.press(" ")
      @model.toggle_paid(which_row % count, entry)
    }
    :overtype(which_row, which, cents, scope) => {
      entry = @model.pick(which_row % count, which) else return false
      @go_to(which_row % count, entry)
      if entry.paid_cents is not none {
        expect @driver.press("1").contains("That's marked as paid.")
        return false
      }

      shown = @driver.press(figure(cents) + if scope is :just_this { "\r" } else { "l" })
      if scope is :this_and_later { @answer_question(which_row % count, entry, cents, shown) }
      if @model.rows[which_row % count].type_in(entry, cents, scope) { return true }
      expect shown.contains("can't be for all later")
      _ = @driver.press(escape)
    }
    :move(which_row, which, move) => {
      entry = @model.pick(which_row % count, which) else return false
      @move(which_row % count, entry, move)
    }
    :skip(which_row, which) => return @take_step(:overtype(which_row, which, 0, :just_this))
    :edit_row(which_row, typed) => return @edit_row(which_row % count, typed)
    :add(kind, cents, drawn) => @add(kind, cents, drawn.rule())
    :delete(which_row) => {
      @driver.go_to_row(which_row % count)
      _ = @driver.press("xy")
      _ = @model.rows.remove(which_row % count)
    }
    :set_balance(cents, is_included) => @set_balance(cents, is_included)
    :set_cushion(cents) => {
      _ = @driver.press("b\t{figure(cents)}\r")
      @model.cushion = cents
    }
    :wait(days) => {
      @model.today = min(plus(@model.today, days * 3 + 1), model.latest_today)
      @driver.screen.app.set_today(@model.today)
      return false
    }
    :clear(which_row) => @clear(which_row % max(count, 1))
    :undo => {
      _ = @driver.press("u")
      if @past.pop() is some(earlier) { @model = Model { ..earlier, today: before.today } }
      return false
    }
    :restart => {
      @driver.restart()
      @past.clear()
    }
  }

  @model != before
}

// Takes the steps, and compares the two after each.
fn Household.follow(edit self, steps: [Step]) {
  for step in steps {
    before = copy @model
    if @take_step(step) { @past.push(before) }
    expect @driver.screen.dialog is none
    model.expect_agreement(@model, @driver.screen.app.sheet)
  }
}

fn Household.expect_figures(edit self) {
  shown = @driver.press(end + home)
  days = @model.days()
  (tightest, lowest) = days.min_by(((_, cents)) => cents) else panic("there's today")
  expect shown.contains("Balance {figure(@model.cents)} Cushion {figure(@model.cushion)}")
  expect shown.contains("Safe to spend today {figure(max(lowest - @model.cushion, 0))} ")
  expect shown.contains("Tightest day {dates.long(tightest)}, at {figure(lowest)}\n")
  if days.first_where(((_, cents)) => cents < @model.cushion) is some((first, _)) {
    expect shown.contains(
      "cushion on {dates.long(first)}, and at worst by {figure(@model.cushion - lowest)}."
    )
  } else {
    expect not shown.contains("below your cushion")
  }

  overdue = @model.rows.sum(listed => listed.overdue(@model.today).size)
  expect shown.lines()[0].contains(if overdue > 0 { " {overdue} overdue" } else { "2027 Balance" })

  if @model.rows.is_empty() { return }
  weekly = days.chunks_by(((date, _)) => date.monday()).first_items(3).map(week => {
    least = week.map(((_, cents)) => cents).min() else panic("the week has a day")
    figure(least) + if least < @model.cushion { "!" } else { "" }
  })

  expect shown.contains("Lowest balance {weekly.join(" ")} ")
}

test "a household that's kept by the keys agrees with the plain model" (
  rows: [(Kind, Cents, Draw); 2],
  steps: [Step; 20],
) {
  var household = Household()
  for step in rows.map(((kind, cents, drawn)) => Step.add(kind, cents, drawn)) + steps {
    household.follow([step])
    household.expect_figures()
  }
}

// A row that began some weeks ago has skips and overdue occurrences for its form to meet.
test "a row with a past, whose form is filled in again and again, agrees with the plain model" (
  kind: Kind,
  repeat: Repeat,
  weekend: Weekend,
  days_late: Nearby,
  rounds: [(Few, Edit); 4],
) {
  var household = Household.with_row(kind, 0, repeat, weekend)
  for (skipped, typed) in rounds {
    household.follow([Step.wait(days_late), :skip(0, skipped), :edit_row(0, typed)])
  }
}

// Most steps move money, so that there are parts for marking, overtyping and the form to meet.
test "a row whose money is moved again and again agrees with the plain model" (
  kind: Kind,
  repeat: Repeat,
  weekend: Weekend,
  rounds: [([(Few, Move); 2], Step, Edit); 3],
) {
  var household = Household.with_row(kind, 1, repeat, weekend)
  for (money_moves, other, typed) in rounds {
    household.follow(money_moves.map(((which, move)) => Step.move(0, which, move)))
    household.follow([other, :edit_row(0, typed)])
  }
}

// Each round types in later cells, and ends with `l` in the first. There are few amounts, so it
// meets its own as well as others, some of them paid or hidden.
test "a row that's overtyped again and again asks about just what l replaces" (
  repeat: Repeat,
  rounds: [([(Few, Few, Scope); 2], Few?, Step, Few); 3],
) {
  var household = Household.with_row(:bill, 1, repeat, :stay)
  for (typing, paid, other, last_tens) in rounds {
    var steps =
      typing.map(((which, tens, scope)) => { Step.overtype(0, max(which, 1), tens * 1000, scope) })

    if paid is some(which) { steps.push(:toggle_paid(0, max(which, 1))) }
    steps.extend([other, :overtype(0, 0, last_tens * 1000, :this_and_later)])
    household.follow(steps)
  }
}

// Each round pays or skips something, and clears it later, so the other steps meet a cleared row.
test "a row that's cleared again and again agrees with the plain model" (
  repeat: Repeat,
  weekend: Weekend,
  rounds: [((Few, Move)?, Few, Bool, Nearby, Step, Edit?); 4],
) {
  var household = Household.with_row(:bill, 0, repeat, weekend)
  for (money_move, which, is_paid, days, other, typed) in rounds {
    var steps = List<Step>()
    if money_move is some((moved, move)) { steps.push(:move(0, moved, move)) }
    steps.push(if is_paid { :toggle_paid(0, which) } else { :skip(0, which) })
    steps.extend([Step.wait(days), :clear(0), other])
    if typed is some(form) { steps.push(:edit_row(0, form)) }
    household.follow(steps)
  }
}
