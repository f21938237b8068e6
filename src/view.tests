import ./keys/driver {
  Driver, dialog_lines, down, end, erase, escape, home, in_dialog, left, right, shift_tab, up,
}
import ./helpers { day, family, rule }
import ./row { Kind, Row }

test "the columns are the weeks from this one to a year ahead" {
  var driver = Driver()
  expect driver.press(left).contains("2027 4 Jan 11 Jan 18 Jan 25 Jan 1 Feb\n")
  expect driver.press(end + right).contains("27 Dec 3 Jan\n")
  expect driver.press(home).contains("2027 4 Jan 11 Jan")
}

test "the columns scroll only when the cursor would leave them" {
  var driver = Driver()
  expect driver.press(right.repeat(4)).contains("2027 4 Jan")
  expect driver.press(right + left).contains("2027 11 Jan")
}

test "each occurrence is in its week, above that week's lowest balance" {
  var driver = Driver()
  shown = driver.press("")
  expect shown.contains("Pay · +1,000.00 · +1,000.00 ·\nRent · · · 1,500.00 ·\n")
  expect shown.contains("Lowest balance 1,079.75 1,079.75 1,839.25 1,219.00 1,098.75\n")
  expect shown.contains("on Sat 9 Mon 11 Sat 23 Sat 30 Sat 6\n")
  expect driver.press(right.repeat(5)).contains("1,098.75 398.75\n")
}

test "the calendar goes back to an overdue bill" {
  var driver = Driver(Budget { rows: [Row.new("Vet", :bill, 80, rule("2026-12-22", :once))] })
  shown = driver.press(left.repeat(9))
  expect shown.contains("2026 21 Dec 28 Dec 4 Jan") and shown.contains("Vet 80.00! · ·")
  expect shown.contains("Lowest balance -80.00! -80.00! -80.00!\n")
}

test "the rows scroll, and the footer stays" {
  rows = List.filled_by(40, at => Row.new("Bill {at}", :bill, 1, rule("2027-01-06", :once)))
  var driver = Driver(Budget { balance: 50, rows })
  shown = driver.press(down.repeat(50) + up)
  expect shown.contains("Bill 39") and not shown.contains("Bill 0") and shown.contains("↑")
  expect shown.contains("Lowest balance 10.00")
}

test "the largest amounts are shown whole" {
  most = Row.new("Yacht", :bill, 999_999_999.99, rule("2027-01-06", :weekly))
  var driver = Driver(Budget { rows: [most] })
  expect driver.press(end).contains(" -52,999,999,999.47!\n")
}

test "the footer says what's safe to spend, and t goes to the tightest day" {
  var driver = Driver()
  expect driver.press("")
    .contains("Safe to spend today 98.75 ▼ Tightest day Tue 9 Feb 2027, at 398.75")
  expect driver.press("t").contains("Tue 9▼")
}

test "the footer says when the cushion is breached" {
  var driver = Driver(Budget { ..family(), cushion: 1100 })
  shown = driver.press("")
  expect shown.contains("Safe to spend today 0.00")
  expect shown.contains("You go below your cushion on Sat 9 Jan 2027, and at worst by 701.25.")
}

test "the cell under the cursor is described" {
  var driver = Driver()
  expect driver.press("").contains("Pay: every 2 weeks on Fri, weekends stay put\nNothing is due")
  shown = driver.press(down + right.repeat(3))
  expect shown.contains("Rent: monthly on the 31st, weekends move to Friday\n")
  expect shown.contains("1,500.00 on Fri 29 Jan 2027, moved from Sun 31 Jan\n")
}

test "o goes to the oldest occurrence that's overdue" {
  var budget = family()
  _ = budget.add(Row.new("Tips", :income, 5, rule("2026-12-30", :weekly)))
  _ = budget.add(Row.new("Vet", :bill, 80, rule("2026-11-03", :once)))
  var driver = Driver(budget)
  shown = driver.press("o")
  expect shown.contains("2 overdue")
  expect shown.contains("80.00 on Tue 3 Nov 2026: overdue, so it counts today")
}

test "Space marks an occurrence as paid, and again unmarks it" {
  var driver = Driver()
  expect driver.press(" ").contains("Nothing is due in this cell.")
  shown = driver.press(down + down + " ")
  expect shown.contains("Food 120.25✓ 120.25") and shown.contains("Sat 9 Jan 2027: paid")
  expect shown.contains("Balance 1,079.75") and shown.contains("Safe to spend today 98.75")
  expect driver.press(" ").contains("Balance 1,200.00")
}

test "pay that's late counts once it's marked as received" {
  var driver = Driver(Budget { rows: [Row.new("Pay", :income, 50, rule("2027-01-05", :once))] })
  expect driver.press("").contains("Safe to spend today 0.00")
  shown = driver.press(" ")
  expect shown.contains("Safe to spend today 50.00") and not shown.contains("overdue")
}

test "a row is deleted only after y" {
  var driver = Driver()
  expect driver.press("x{escape}y").contains("\nPay ")
  expect driver.press("{down.repeat(3)}xy").contains("Food: weekly")
  expect driver.press("xyxyxy").contains("Press i to add a payday")
}

test "u undoes each change in turn" {
  var driver = Driver()
  _ = driver.press("{right} {down}{down}5l{up}xy{end}")
  expect driver.press("u").contains("Rent: monthly")
  _ = driver.press("uuu")
  expect driver.budget() == family()
}

test "the balance and the cushion are entered, together or apart" {
  var driver = Driver()
  expect driver.press("b1,500\t100\r").contains("Safe to spend today 598.75")
  expect driver.press("b\t200\r").contains("Balance 1,500.00 Cushion 200.00")
  expect driver.press("b-12.5\r").contains("Balance -12.50 Cushion 200.00")
  expect driver.press("bten\r").contains("Balance isn't an amount")
}

test "a new balance has to say whether it includes what's due" (is_included: Bool) {
  var driver = Driver(Budget {
    rows: [
      Row.new("Pay", :income, 50, rule("2027-01-06", :once)),
      Row.new("Gas", :bill, 20, rule("2026-12-01", :once)),
      Row.new("Vet", :bill, 1, rule("2027-01-07", :once)),
    ],
  })

  shown = driver.press("b100\r")
  expect shown.contains("not marked as paid: Pay, Gas ") and shown.contains("needs a yes or a no")

  _ = driver.press("{if is_included { right } else { left }}\r")
  expect driver.budget().balance == 100
  expect driver.screen.app.sheet.forecast.tightest().balance == if is_included { 99 } else { 129 }
}

test "d shows a week's balances day by day" {
  var budget = family()
  _ = budget.add(Row.new("Vet", :bill, 80, rule("2027-01-04", :once)))
  var driver = Driver(budget)
  shown = driver.press("d")
  expect shown.contains("Mon 4 Jan Vet 80.00! │")
    and shown.contains("Wed 6 Jan overdue Vet 80.00 1,120.00")
  next = driver.press(right)
  expect next.contains("Thu 14 Jan 999.75") and next.contains("Fri 15 Jan Pay +1,000.00 1,999.75")
  expect not driver.press("d").contains("Day by day")
}

test "an empty cell says when the row is next due" {
  var driver = Driver()
  shown = driver.press(down.repeat(3))
  expect shown.contains("Car: yearly on the 9th of February")
  expect shown.contains("Nothing is due this week. The next is on Tue 9 Feb 2027.")
}

test "the help lists the keys that work now" {
  var driver = Driver(Budget {})
  expect driver.press("").contains("\na add bill i add income b balance q quit")
  expect driver.press("aGas\t5\t\t2027-01-05\r").contains(
    "t tightest o overdue\na add bill i add income b balance e edit x delete c clear u undo q quit"
  )
}

// Runs of keys that get into each dialog and out again, in whatever order they come.
table Keys      | text: Str {
  next_row      | down
  previous_row  | up
  next_week     | right
  previous_week | left
  far_week      | end
  tab           | "\t"
  enter         | "\r"
  cancel        | escape
  clear         | erase
  mark          | " "
  add           | "aGas\t5\t\t"
  edit_rule     | "e\t\t"
  edit_date     | "e\t\t\t{erase}"
  past_date     | "2026-12-31\r"
  month_end     | "2027-02-28"
  amount        | "7"
  all_later     | "l"
  balance       | "b9\t\t"
  delete        | "xy"
  undo          | "u"
  days          | "d"
  overdue       | "o"
}

fn payments(budget: Budget) -> List<(Date, row.Payment)> {
  budget.rows.flat_map(listed => listed.paid.map((due, payment) => (due, payment)))
}

test "no keys lose the cursor, and only Space, x and u alter a payment" (presses: [Keys; 30]) {
  var driver = Driver()
  _ = driver.press(right + " " + down + down + " ")
  for keys in presses {
    before = payments(driver.budget())
    _ = driver.press(keys.text)
    state = driver.screen.app
    expect state.cursor.nth < max(state.cell().size, 1)
    after = payments(state.sheet.budget)
    expect keys is :mark | :delete | :undo or before.all(payment => after.has(payment))
  }
}

test "Space says so if it would take the balance to a billion, and changes nothing" {
  var driver = Driver.with_row(:bill, 100, "2027-01-08", :monthly)
  _ = driver.press(" b999999999\r")
  before = driver.budget()
  expect driver.press(" ").contains("That would take the balance to a billion.")
  expect driver.budget() == before
}
