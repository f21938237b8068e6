// What the calendar shows, getting around it, and deleting and undoing.
import ../budget { Budget }
import ../helpers { day, family, rule }
import ../row { Row }
import ./driver { Driver, dialog_lines, down, end, escape, home, left, right, up }

test "the columns are the weeks from this one to a year ahead" {
  var driver = Driver()
  expect driver.press(left).contains("2027 4 Jan 11 Jan 18 Jan 25 Jan 1 Feb\n")
  expect driver.press(end + right).contains("27 Dec 3 Jan\n")
  expect driver.press(home).contains("2027 4 Jan 11 Jan")
}

test "the columns scroll only when the cursor would leave them" {
  var driver = Driver()
  expect driver.press(right.repeat(4)).contains("2027 4 Jan")
  expect driver.press(right + left).contains("2027 11 Jan")
}

test "each occurrence is in its week, above that week's lowest balance" {
  var driver = Driver()
  shown = driver.press("")
  expect shown.contains("Pay · +1,000.00 · +1,000.00 ·\nRent · · · 1,500.00 ·\n")
  expect shown.contains("Lowest balance 1,079.75 1,079.75 1,839.25 1,219.00 1,098.75\n")
  expect shown.contains("on Sat 9 Mon 11 Sat 23 Sat 30 Sat 6\n")
  expect driver.press(right.repeat(5)).contains("1,098.75 398.75\n")
}

test "the calendar goes back to an overdue bill" {
  var driver = Driver(Budget { rows: [Row.new("Vet", :bill, 80, rule("2026-12-22", :once))] })
  shown = driver.press(left.repeat(9))
  expect shown.contains("2026 21 Dec 28 Dec 4 Jan") and shown.contains("Vet 80.00! · ·")
  expect shown.contains("Lowest balance -80.00! -80.00! -80.00!\n")
}

test "the rows scroll, and the footer stays" {
  rows = List.filled_by(40, at => Row.new("Bill {at}", :bill, 1, rule("2027-01-06", :once)))
  var driver = Driver(Budget { balance: 50, rows })
  shown = driver.press(down.repeat(50) + up)
  expect shown.contains("Bill 39") and not shown.contains("Bill 0") and shown.contains("↑")
  expect shown.contains("Lowest balance 10.00")
}

// Lists the rows that the grid has, and what it says of the others.
fn rows_in_view(shown: Str) -> List<Text> {
  shown.lines()
    .filter(line => line.contains(" 10.00 ") or line.contains(" more "))
    .map(line => line.cut_text(" ·").0.cut_text(" ─").0)
}

test "the grid says how many rows are out of sight, above and below" {
  names: List<Text> = List.filled_by(20, at => "Bill {at + 1}")
  var driver =
    Driver.on_thursday(names.map(name => Row.new(name, :bill, 10, rule("2027-01-15", :monthly))))
  expect rows_in_view(driver.press(down.repeat(19))) == ["↑ 8 more"] + names[8..]
  expect rows_in_view(driver.press(up.repeat(19))) == names[..12] + ["↓ 8 more"]
}

test "the largest amounts are shown whole" {
  most = Row.new("Yacht", :bill, 999_999_999.99, rule("2027-01-06", :weekly))
  var driver = Driver(Budget { rows: [most] })
  expect driver.press(end).contains(" -52,999,999,999.47!\n")
}

test "the footer says what's safe to spend, and t goes to the tightest day" {
  var driver = Driver()
  expect driver.press("")
    .contains("Safe to spend today 98.75 ▼ Tightest day Tue 9 Feb 2027, at 398.75")
  expect driver.press("t").contains("Tue 9▼")
}

test "the footer says when the cushion is breached" {
  var driver = Driver(Budget { ..family(), cushion: 1100 })
  shown = driver.press("")
  expect shown.contains("Safe to spend today 0.00")
  expect shown.contains("You go below your cushion on Sat 9 Jan 2027, and at worst by 701.25.")
}

test "the cell under the cursor is described" {
  var driver = Driver()
  expect driver.press("").contains("Pay: every 2 weeks on Fri, weekends stay put\nNothing is due")
  shown = driver.press(down + right.repeat(3))
  expect shown.contains("Rent: monthly on the 31st, weekends move to Friday\n")
  expect shown.contains("1,500.00 on Fri 29 Jan 2027, moved from Sun 31 Jan\n")
}

test "an empty cell says when the row is next due" {
  var driver = Driver()
  shown = driver.press(down.repeat(3))
  expect shown.contains("Car: yearly on the 9th of February")
  expect shown.contains("Nothing is due this week. The next is on Tue 9 Feb 2027.")
}

test "o goes to the oldest occurrence that's overdue" {
  var budget = family()
  _ = budget.add(Row.new("Tips", :income, 5, rule("2026-12-30", :weekly)))
  _ = budget.add(Row.new("Vet", :bill, 80, rule("2026-11-03", :once)))
  var driver = Driver(budget)
  shown = driver.press("o")
  expect shown.contains("2 overdue")
  expect shown.contains("80.00 on Tue 3 Nov 2026: overdue, so it counts today")
}

test "d shows a week's balances day by day" {
  var budget = family()
  _ = budget.add(Row.new("Vet", :bill, 80, rule("2027-01-04", :once)))
  var driver = Driver(budget)
  shown = driver.press("d")
  expect shown.contains("Mon 4 Jan Vet 80.00! │")
    and shown.contains("Wed 6 Jan overdue Vet 80.00 1,120.00")
  next = driver.press(right)
  expect next.contains("Thu 14 Jan 999.75") and next.contains("Fri 15 Jan Pay +1,000.00 1,999.75")
  expect not driver.press("d").contains("Day by day")
}

test "late pay is in no day's balance until it's received, and a skip isn't named" {
  var gym = Row.new("Gym", :bill, 30, rule("2027-01-08", :weekly))
  gym.overtype(day("2027-01-08"), 0, :just_this)
  var driver = Driver.on_thursday([Row.new("Pay", :income, 2000, rule("2027-01-04", :weekly)), gym])
  (keys, status, mark, balance) = each(
    ("", "overdue, not counted until marked", "!", "50,000.00"),
    (" ", "received", "✓", "52,000.00"),
  )
  expect driver.press(keys).contains("\n2,000.00 on Mon 4 Jan 2027: {status}\n")
  expect dialog_lines(driver.press("d")).first_items(7) == [
    "Mon 4 Jan Pay +2,000.00{mark}",
    "Tue 5 Jan",
    "Wed 6 Jan",
    "Thu 7 Jan {balance}",
    "Fri 8 Jan {balance}",
    "Sat 9 Jan {balance}",
    "Sun 10 Jan {balance}",
  ]
}

test "the help lists the keys that work now" {
  var driver = Driver(Budget {})
  expect driver.press("").contains("\na add bill i add income b balance q quit")
  expect driver.press("aGas\t5\t\t2027-01-05\r").contains(
    "t tightest o overdue\na add bill i add income b balance e edit x delete c clear u undo q quit"
  )
}

test "a row is deleted only after y" {
  var driver = Driver()
  expect driver.press("x{escape}y").contains("\nPay ")
  expect driver.press("{down.repeat(3)}xy").contains("Food: weekly")
  expect driver.press("xyxyxy").contains("Press i to add a payday")
}

test "u undoes each change in turn" {
  var driver = Driver()
  _ = driver.press("{right} {down}{down}5l{up}xy{end}")
  expect driver.press("u").contains("Rent: monthly")
  _ = driver.press("uuu")
  expect driver.budget() == family()
}
