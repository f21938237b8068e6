// What a change of rule must never do to the amounts that were typed, whatever came before it.
// These look only at a row's occurrences, and know nothing of how amounts are carried over.
import ./amounts { Scope }
import ./helpers { day, rule }
import ./money { Amount, Money }
import ./row { Occurrence, Row }
import ./schedule { Repeat, Schedule }

// There are few of each, so that steps often meet.
type Which = Int where 0 <= it <= 3
type Weeks = Int where 0 <= it <= 12

type Step = toggle_paid(Which) | overtype(Which, Scope) | move(Weeks) | change(Weeks, Repeat)

// This is late enough for a yearly row to show all that the steps can type.
const horizon = day("2040-12-31")

fn starting(weeks: Weeks, repeat: Repeat) -> Schedule {
  rule("{day("2027-01-01").plus_days(weeks * 7) else panic("it's in 2027")}", repeat)
}

fn pick(listed: Row, which: Which) -> Occurrence {
  all = listed.occurrences(horizon)
  all[which % all.size]
}

// Takes a step, and returns the new rule instead if the step has one.
fn take_step(edit listed: Row, step: Step, typed: Amount) -> Schedule? {
  match step {
    :toggle_paid(which) => {
      one = pick(listed, which)
      if one.is_paid { listed.mark_unpaid(one.due) } else { listed.mark_paid(one) }
    }
    :overtype(which, scope) => {
      one = pick(listed, which)
      if not one.is_paid { listed.overtype(one.due, typed, scope) }
    }
    :move(weeks) => return starting(weeks, listed.schedule.repeat)
    :change(weeks, repeat) => return starting(weeks, repeat)
  }

  none
}

fn next_amounts(listed: Row) -> List<Amount> {
  listed.unpaid(horizon).sorted_by(one => one.date).first_items(10).map(one => one.amount)
}

test "moving a date never changes the amounts to come, or their order" (
  repeat: Repeat,
  steps: [Step; 16],
) {
  var listed = Row.new("", :bill, 100, starting(4, repeat))
  for at, step in steps {
    schedule = take_step(edit listed, step, Money.units(at)) else continue
    is_move = schedule.repeat == listed.remaining_schedule()?.repeat
    before = next_amounts(listed)
    listed.reschedule(schedule) catch _ {}
    if is_move { expect next_amounts(listed) == before }
  }
}
