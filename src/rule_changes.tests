// What a change of rule must never do to the amounts that were typed, whatever came before it.
// These look only at a row's occurrences and its form, and not at how amounts are carried over.
import time { Date }
import ./amounts { Scope }
import ./budget { Budget }
import ./dates
import ./keys/driver { Driver, in_dialog }
import ./helpers { day, rule }
import ./money { Amount, Money }
import ./row { Occurrence, Row }
import ./schedule { Repeat, Schedule }

// There are few of each, so that steps often meet.
type Which = Int where 0 <= it <= 3
type Weeks = Int where 0 <= it <= 12

type Step = toggle_paid(Which) | overtype(Which, Scope) | move(Weeks) | change(Weeks, Repeat)

const today = day("2027-01-06")

// Each step types fewer cents than this, and no two the same.
const added_with: Amount = 100

// This is late enough for a yearly row to show all that the steps can type.
const horizon = day("2040-12-31")

fn starting(weeks: Weeks, repeat: Repeat) -> Schedule {
  rule("{day("2027-01-01").plus_days(weeks * 7) else panic("it's in 2027")}", repeat)
}

fn pick(listed: Row, which: Which) -> Occurrence {
  all = listed.occurrences(horizon)
  all[which % all.size]
}

// Takes a step, and returns the new rule instead if the step has one.
fn take_step(edit listed: Row, step: Step, typed: Amount) -> Schedule? {
  match step {
    :toggle_paid(which) => {
      one = pick(listed, which)
      if one.is_paid { listed.mark_unpaid(one) } else { listed.mark_paid(one) }
    }
    :overtype(which, scope) => {
      one = pick(listed, which)
      if not one.is_paid { listed.overtype(one.due, typed, scope) }
    }
    :move(weeks) => return starting(weeks, listed.schedule.repeat)
    :change(weeks, repeat) => return starting(weeks, repeat)
  }

  none
}

fn next_amounts(listed: Row) -> List<Amount> {
  listed.unpaid(horizon).sorted_by(one => one.date).first_items(10).map(one => one.amount)
}

test "moving a date never changes the amounts to come, or their order" (
  repeat: Repeat,
  steps: [Step; 16],
) {
  var listed = Row.new("", :bill, added_with, starting(4, repeat))
  for at, step in steps {
    schedule = take_step(edit listed, step, Money.units(at)) else continue
    is_move = schedule.repeat == listed.remaining_schedule(today)?.repeat
    before = next_amounts(listed)
    listed.reschedule(schedule, today) catch _ {}
    if is_move { expect next_amounts(listed) == before }
  }
}

// Lists each of these amounts that the row has, with the first date that has it. A payment counts
// with what would be owed if it were unmarked.
fn in_use(listed: Row, typed: [Amount]) -> List<(Date, Amount)> {
  var found = listed.occurrences(horizon)
    .map(one => (one.due, listed.amounts.on(one.due)))
    .filter(((_, amount)) => typed.has(amount))
  found.dedup_by(((_, amount)) => amount)
  found
}

// Changes the rule, and lists which of these amounts the row then no longer has.
fn lost_by(edit listed: Row, schedule: Schedule, typed: [Amount]) -> List<(Date, Amount)> {
  before = in_use(listed, typed)
  listed.reschedule(schedule, today) catch _ {}
  after = in_use(listed, typed).map(((_, amount)) => amount)
  before.filter(((_, amount)) => not after.has(amount))
}

// Lists the amounts that the calendar shows, each with the first due date that has it.
fn on_show(listed: Row) -> Map<Amount, Date> {
  var firsts = Map<Amount, Date>()
  for one in listed.occurrences(horizon) { _ = firsts.get_or_insert(one.amount, one.due) }
  firsts
}

fn first_of(count: Size) -> Text {
  if count > 1 { ", the first of {count}" } else { "" }
}

test "the form names what a change of rule loses, and a one-time amount never comes back" (
  repeat: Repeat,
  steps: [Step; 16],
) {
  var listed = Row.new("", :bill, added_with, starting(4, repeat))

  // This twin has no one-time amounts, which would hide the regular ones.
  var regular = copy listed
  var for_just_one = List<Amount>(), for_all_later = List<Amount>(), dropped = List<Amount>()
  for at, step in steps {
    typed = Money.units(at)
    if step is :overtype(_, :just_this) {
      for_just_one.push(typed)
    } else {
      for_all_later.push(typed)
      _ = take_step(edit regular, step, typed)
    }

    schedule = take_step(edit listed, step, typed) else continue
    var driver = Driver(Budget { rows: [listed] }, "{today}")
    shown = driver.type_rule("{schedule.first}", schedule.repeat)
    was_on_show = on_show(listed)
    lost = lost_by(edit listed, schedule, for_just_one)
    if lost.first() is some((due, amount)) {
      expect shown.contains("{amount} on {dates.long(due)} will be dropped{first_of(lost.size)}.")
    } else {
      expect not shown.contains("dropped")
    }

    dropped.append(lost.map(((_, amount)) => amount))
    expect in_use(listed, dropped).is_empty()

    // An amount is named if it goes from the calendar, or from under the one-time amounts.
    lasting = in_use(regular, for_all_later + [added_with]).map(((_, amount)) => amount)
    gone_from_twin = lost_by(edit regular, schedule, for_all_later).map(((_, amount)) => amount)
    is_on_show = on_show(listed)
    named = lasting.filter(amount => {
      gone_from_twin.has(amount) or (was_on_show.has(amount) and not is_on_show.has(amount))
    })

    if named.first() is some(amount) {
      date = if amount == added_with { dates.long(was_on_show[amount]) } else { "" }
      expect shown.contains(" {amount} from {date}")
      expect in_dialog(shown).contains("won't apply to anything{first_of(named.size)}.")
    } else {
      expect not shown.contains("won't apply")
    }
  }
}
