// What has to hold whatever keys are pressed.
import time { Date }
import ../budget { Budget }
import ../row { Payment }
import ./driver { Driver, down, end, erase, escape, left, right, up }

// Runs of keys that get into each dialog and out again, in whatever order they come.
table Keys      | text: Str {
  next_row      | down
  previous_row  | up
  next_week     | right
  previous_week | left
  far_week      | end
  tab           | "\t"
  enter         | "\r"
  cancel        | escape
  clear         | erase
  mark          | " "
  add           | "aGas\t5\t\t"
  edit_rule     | "e\t\t"
  edit_date     | "e\t\t\t{erase}"
  past_date     | "2026-12-31\r"
  month_end     | "2027-02-28"
  amount        | "7"
  all_later     | "l"
  balance       | "b9\t\t"
  delete        | "xy"
  undo          | "u"
  days          | "d"
  overdue       | "o"
}

fn payments(budget: Budget) -> List<(Date, Payment)> {
  budget.rows.flat_map(listed => listed.paid.map((due, payment) => (due, payment)))
}

test "no keys lose the cursor, and only Space, x and u alter a payment" (presses: [Keys; 30]) {
  var driver = Driver()
  _ = driver.press(right + " " + down + down + " ")
  for keys in presses {
    before = payments(driver.budget())
    _ = driver.press(keys.text)
    state = driver.screen.app
    expect state.cursor.nth < max(state.cell().size, 1)
    after = payments(state.sheet.budget)
    expect keys is :mark | :delete | :undo or before.all(payment => after.has(payment))
  }
}
