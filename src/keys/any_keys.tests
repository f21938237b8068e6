// What has to hold whatever keys are pressed.
import time { Date }
import ../budget { Budget }
import ../helpers { day, family, rule }
import ../row { Payment, Row }
import ./driver { Driver, down, end, erase, escape, left, right, up }

// Runs of keys that get into each dialog and out again, in whatever order they come.
table Keys      | text: Str {
  next_row      | down
  previous_row  | up
  next_week     | right
  previous_week | left
  far_week      | end
  tab           | "\t"
  enter         | "\r"
  cancel        | escape
  erase_field   | erase
  mark          | " "
  add           | "aGas\t5\t\t"
  edit_rule     | "e\t\t"
  edit_date     | "e\t\t\t{erase}"
  past_date     | "2026-12-31\r"
  month_end     | "2027-02-28"
  amount        | "7"
  all_later     | "l"
  balance       | "b9\t\t"
  move          | "m"
  split         | "m\t3\r"
  clear         | "cy"
  delete        | "xy"
  undo          | "u"
  days          | "d"
  overdue       | "o"
}

// Lists each payment, whole or of a part, with when it was due.
fn payments(budget: Budget) -> List<(Date, Payment)> {
  var all = List<(Date, Payment)>()
  for listed in budget.rows {
    for due, payment in listed.paid { all.push((due, payment)) }
    for due, moved in listed.moves { all.append(moved.paid.map(payment => (due, payment))) }
  }

  all
}

test "no keys lose the cursor, and only Space, x, u and c alter a payment" (presses: [Keys; 30]) {
  // There's a payment from before this week, a paid part, and two whole payments after them.
  var budget = family()
  _ = budget.add(Row.new("Vet", :bill, 80, rule("2026-12-22", :monthly)))
  budget.mark_included(day("2027-01-06"))
  var driver = Driver(budget)
  _ = driver.press("{down}{down}m2027-01-07\t20\r ")
  _ = driver.press("{up}{up}{right} {down}{down} ")
  expect payments(driver.budget()).size == 4

  for keys in presses {
    before = payments(driver.budget())
    _ = driver.press(keys.text)
    state = driver.screen.app
    expect state.cursor.nth < max(state.cell().size, 1)
    after = payments(state.sheet.budget)
    for (_, payment) in before.filter(one => not after.has(one)) {
      expect keys is :mark | :delete | :undo
        or (keys is :clear and payment.date < day("2027-01-04"))
    }
  }
}
