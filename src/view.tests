import ./keys/driver {
  Driver, dialog_lines, down, end, erase, escape, home, in_dialog, left, right, shift_tab, up,
}
import ./helpers { day, family, rule }
import ./keys/samples { card, gym, gym_in_arrears, gym_with_skip, overtyped_rent }
import ./row { Kind, Row }

test "the columns are the weeks from this one to a year ahead" {
  var driver = Driver()
  expect driver.press(left).contains("2027 4 Jan 11 Jan 18 Jan 25 Jan 1 Feb\n")
  expect driver.press(end + right).contains("27 Dec 3 Jan\n")
  expect driver.press(home).contains("2027 4 Jan 11 Jan")
}

test "the columns scroll only when the cursor would leave them" {
  var driver = Driver()
  expect driver.press(right.repeat(4)).contains("2027 4 Jan")
  expect driver.press(right + left).contains("2027 11 Jan")
}

test "each occurrence is in its week, above that week's lowest balance" {
  var driver = Driver()
  shown = driver.press("")
  expect shown.contains("Pay · +1,000.00 · +1,000.00 ·\nRent · · · 1,500.00 ·\n")
  expect shown.contains("Lowest balance 1,079.75 1,079.75 1,839.25 1,219.00 1,098.75\n")
  expect shown.contains("on Sat 9 Mon 11 Sat 23 Sat 30 Sat 6\n")
  expect driver.press(right.repeat(5)).contains("1,098.75 398.75\n")
}

test "the calendar goes back to an overdue bill" {
  var driver = Driver(Budget { rows: [Row.new("Vet", :bill, 80, rule("2026-12-22", :once))] })
  shown = driver.press(left.repeat(9))
  expect shown.contains("2026 21 Dec 28 Dec 4 Jan") and shown.contains("Vet 80.00! · ·")
  expect shown.contains("Lowest balance -80.00! -80.00! -80.00!\n")
}

test "the rows scroll, and the footer stays" {
  rows = List.filled_by(40, at => Row.new("Bill {at}", :bill, 1, rule("2027-01-06", :once)))
  var driver = Driver(Budget { balance: 50, rows })
  shown = driver.press(down.repeat(50) + up)
  expect shown.contains("Bill 39") and not shown.contains("Bill 0") and shown.contains("↑")
  expect shown.contains("Lowest balance 10.00")
}

test "the largest amounts are shown whole" {
  most = Row.new("Yacht", :bill, 999_999_999.99, rule("2027-01-06", :weekly))
  var driver = Driver(Budget { rows: [most] })
  expect driver.press(end).contains(" -52,999,999,999.47!\n")
}

test "a screen of any size can be drawn" (columns: u8, lines: u8) {
  var driver = Driver()
  driver.session.resize((Int(columns), Int(lines)))
  _ = driver.press(end + down)
}

test "the footer says what's safe to spend, and t goes to the tightest day" {
  var driver = Driver()
  expect driver.press("")
    .contains("Safe to spend today 98.75 ▼ Tightest day Tue 9 Feb 2027, at 398.75")
  expect driver.press("t").contains("Tue 9▼")
}

test "the footer says when the cushion is breached" {
  var driver = Driver(Budget { ..family(), cushion: 1100 })
  shown = driver.press("")
  expect shown.contains("Safe to spend today 0.00")
  expect shown.contains("You go below your cushion on Sat 9 Jan 2027, and at worst by 701.25.")
}

test "the cell under the cursor is described" {
  var driver = Driver()
  expect driver.press("").contains("Pay: every 2 weeks on Fri, weekends stay put\nNothing is due")
  shown = driver.press(down + right.repeat(3))
  expect shown.contains("Rent: monthly on the 31st, weekends move to Friday\n")
  expect shown.contains("1,500.00 on Fri 29 Jan 2027, moved from Sun 31 Jan\n")
}

test "o goes to the oldest occurrence that's overdue" {
  var budget = family()
  _ = budget.add(Row.new("Tips", :income, 5, rule("2026-12-30", :weekly)))
  _ = budget.add(Row.new("Vet", :bill, 80, rule("2026-11-03", :once)))
  var driver = Driver(budget)
  shown = driver.press("o")
  expect shown.contains("2 overdue")
  expect shown.contains("80.00 on Tue 3 Nov 2026: overdue, so it counts today")
}

test "Space marks an occurrence as paid, and again unmarks it" {
  var driver = Driver()
  expect driver.press(" ").contains("Nothing is due in this cell.")
  shown = driver.press(down + down + " ")
  expect shown.contains("Food 120.25✓ 120.25") and shown.contains("Sat 9 Jan 2027: paid")
  expect shown.contains("Balance 1,079.75") and shown.contains("Safe to spend today 98.75")
  expect driver.press(" ").contains("Balance 1,200.00")
}

test "pay that's late counts once it's marked as received" {
  var driver = Driver(Budget { rows: [Row.new("Pay", :income, 50, rule("2027-01-05", :once))] })
  expect driver.press("").contains("Safe to spend today 0.00")
  shown = driver.press(" ")
  expect shown.contains("Safe to spend today 50.00") and not shown.contains("overdue")
}

test "typing over a cell changes that occurrence, or all later ones too" {
  var driver = Driver()
  expect driver.press(down + down + right + "99.5\r")
    .contains("Food 120.25 99.50* 120.25 120.25 120.25\n")
  expect driver.press(right + right + "130l").contains("Food 120.25 99.50* 120.25 130.00* 130.00\n")
  expect driver.press(left + "0\r").contains("Food 120.25 99.50* skip* 130.00* 130.00\n")
}

test "Enter edits the amount that's there, and a mistake changes nothing" {
  var driver = Driver()
  expect driver.press(right + "\r5\r").contains("Amount isn't an amount like")
  expect driver.screen.app.revision == 0
  expect driver.press("\x7f\x7f5\r").contains("Pay · +1,000.05* · +1,000.00")
}

test "a cell that's paid or empty can't be overtyped" {
  var driver = Driver()
  expect driver.press("5").contains("Nothing is due in this cell.")
  expect driver.press(right + " 5").contains("That's marked as paid.")
}

test "an overdue bill that's skipped is no longer overdue" {
  var driver = Driver(Budget { rows: [Row.new("Vet", :bill, 80, rule("2027-01-04", :once))] })
  expect not driver.press("0\r").contains("overdue")
}

test "a skip that passes while a notice waits for y stays where it is" {
  var driver = gym_with_skip("2027-01-06", "2027-01-06")
  driver.session.resize((60, 16))
  expect driver.save_rule("2027-01-11", :weekly).contains("y save")
  driver.set_today("2027-01-07")
  expect driver.press("").contains("Edit bill")
  _ = driver.press("\r")
  expect driver.amounts() == "0.00 from 6 Jan, 100.00 from 11 Jan"
}

test "on a small screen, Enter shows what's overdue by itself, and only y saves" {
  var driver = gym_in_arrears()
  driver.session.resize((60, 16))
  shown = driver.save_rule("2027-01-25", :monthly)
  expect shown.contains("Overdue will go from 3 (300.00) to 0 (0.00).")
  expect not shown.contains("Next due")
  expect driver.press("\r n").contains("3 overdue")
  expect driver.press("y").contains("Safe to spend today 3,300.00")
}

// The job's last payday is in March.
fn ended_job() -> Driver {
  var driver = Driver.with_row(:bill, 1200, "2027-01-15", :monthly)
  _ = driver.press("iJob\t2000\t{right}{right}\t2027-01-14\t{left}\r")
  expect driver.press_on("2027-04-14", "0l").contains("Safe to spend today 0.00")
  driver
}

test "l asks before it brings back a job that has ended" {
  var driver = ended_job()
  before = driver.press_on("2027-02-14", "")
  (budget, revision) = (driver.budget(), driver.screen.app.revision)
  expect driver.press("2100l").contains("│ 0.00 from Wed 14 Apr 2027 will be replaced. │")
  expect driver.press("\rl n{escape}") == before
  expect driver.budget() == budget and driver.screen.app.revision == revision

  expect driver.press("2100ly").contains("Safe to spend today 4,500.00")
  expect driver.amounts() == "2,000.00 from 14 Jan, 2,100.00 from 14 Feb"
  expect driver.press("u").contains("Safe to spend today 0.00")
}

test "nothing is asked by Enter, by the same amount, or in the cell that it was typed in" {
  var driver = ended_job()
  (date, keys) = each(("2027-02-14", "2100\r"), ("2027-02-14", "0l"), ("2027-04-14", "2100l"))
  before = driver.amounts()
  _ = driver.press_on(date, keys)
  expect driver.screen.dialog is none and driver.amounts() != before
}

test "l names the first one-time amount that it will replace, and the first for all later" {
  var driver = overtyped_rent()
  shown = driver.press_on("2027-02-15", "1300l")
  expect shown.contains("│ 2,400.00 on Mon 15 Mar 2027 will be replaced, the first of 2. │")
  expect shown.contains("│ 1,250.00 from Thu 15 Jul 2027 will be replaced. │")
  expect driver.press("y").contains("Safe to spend today 34,000.00")
  expect driver.amounts() == "1,200.00 from 15 Jan, 1,300.00 from 15 Feb"
}

test "l doesn't name an amount that's been paid" {
  var driver = overtyped_rent()
  _ = driver.press_on("2027-03-15", " ")
  expect driver.press_on("2027-02-15", "1300l")
    .contains("│ 0.00 on Sat 15 May 2027 will be replaced. │")
  _ = driver.press("y")
  expect driver.amounts()
    == "1,200.00 from 15 Jan, 1,300.00 from 15 Feb, 2,400.00 from 15 Mar, 1,300.00 from 15 Apr"
}

test "l asks about an amount for all later whose first bills are paid or overtyped, while any has it" {
  var driver = Driver.with_rent()
  _ = driver.press_on("2027-12-15", "1250l ")
  expect driver.press_on("2027-01-15", "1300l").contains("1,250.00 from Wed 15 Dec 2027 will be")
  _ = driver.press(escape)

  _ = driver.press_on("2027-10-15", "1100ly1300\r")
  _ = driver.press_on("2027-11-15", "1300l")
  _ = driver.press_on("2027-01-15", "1300l")
  expect driver.screen.dialog is none
}

test "l asks about an amount that has cut a partly paid bill, since that isn't paid off" {
  var driver = Driver.with_rent()
  _ = driver.press_on("2027-03-15", "m{erase}2027-01-07\t200\r ")
  _ = driver.press_on("2027-02-15", "120l ")
  _ = driver.press_on("2027-04-15", "1200l")
  expect driver.press_on("2027-01-15", "1200l").contains("120.00 from Mon 15 Feb 2027 will be")
}

test "a row is deleted only after y" {
  var driver = Driver()
  expect driver.press("x{escape}y").contains("\nPay ")
  expect driver.press("{down.repeat(3)}xy").contains("Food: weekly")
  expect driver.press("xyxyxy").contains("Press i to add a payday")
}

test "u undoes each change in turn" {
  var driver = Driver()
  _ = driver.press("{right} {down}{down}5l{up}xy{end}")
  expect driver.press("u").contains("Rent: monthly")
  _ = driver.press("uuu")
  expect driver.budget() == family()
}

test "the balance and the cushion are entered, together or apart" {
  var driver = Driver()
  expect driver.press("b1,500\t100\r").contains("Safe to spend today 598.75")
  expect driver.press("b\t200\r").contains("Balance 1,500.00 Cushion 200.00")
  expect driver.press("b-12.5\r").contains("Balance -12.50 Cushion 200.00")
  expect driver.press("bten\r").contains("Balance isn't an amount")
}

test "a new balance has to say whether it includes what's due" (is_included: Bool) {
  var driver = Driver(Budget {
    rows: [
      Row.new("Pay", :income, 50, rule("2027-01-06", :once)),
      Row.new("Gas", :bill, 20, rule("2026-12-01", :once)),
      Row.new("Vet", :bill, 1, rule("2027-01-07", :once)),
    ],
  })

  shown = driver.press("b100\r")
  expect shown.contains("not marked as paid: Pay, Gas ") and shown.contains("needs a yes or a no")

  _ = driver.press("{if is_included { right } else { left }}\r")
  expect driver.budget().balance == 100
  expect driver.screen.app.sheet.forecast.tightest().balance == if is_included { 99 } else { 129 }
}

test "d shows a week's balances day by day" {
  var budget = family()
  _ = budget.add(Row.new("Vet", :bill, 80, rule("2027-01-04", :once)))
  var driver = Driver(budget)
  shown = driver.press("d")
  expect shown.contains("Mon 4 Jan Vet 80.00! │")
    and shown.contains("Wed 6 Jan overdue Vet 80.00 1,120.00")
  next = driver.press(right)
  expect next.contains("Thu 14 Jan 999.75") and next.contains("Fri 15 Jan Pay +1,000.00 1,999.75")
  expect not driver.press("d").contains("Day by day")
}

test "an empty cell says when the row is next due" {
  var driver = Driver()
  shown = driver.press(down.repeat(3))
  expect shown.contains("Car: yearly on the 9th of February")
  expect shown.contains("Nothing is due this week. The next is on Tue 9 Feb 2027.")
}

test "the help lists the keys that work now" {
  var driver = Driver(Budget {})
  expect driver.press("").contains("\na add bill i add income b balance q quit")
  expect driver.press("aGas\t5\t\t2027-01-05\r").contains(
    "t tightest o overdue\na add bill i add income b balance e edit x delete c clear u undo q quit"
  )
}

// Runs of keys that get into each dialog and out again, in whatever order they come.
table Keys      | text: Str {
  next_row      | down
  previous_row  | up
  next_week     | right
  previous_week | left
  far_week      | end
  tab           | "\t"
  enter         | "\r"
  cancel        | escape
  clear         | erase
  mark          | " "
  add           | "aGas\t5\t\t"
  edit_rule     | "e\t\t"
  edit_date     | "e\t\t\t{erase}"
  past_date     | "2026-12-31\r"
  month_end     | "2027-02-28"
  amount        | "7"
  all_later     | "l"
  balance       | "b9\t\t"
  delete        | "xy"
  undo          | "u"
  days          | "d"
  overdue       | "o"
}

fn payments(budget: Budget) -> List<(Date, row.Payment)> {
  budget.rows.flat_map(listed => listed.paid.map((due, payment) => (due, payment)))
}

test "no keys lose the cursor, and only Space, x and u alter a payment" (presses: [Keys; 30]) {
  var driver = Driver()
  _ = driver.press(right + " " + down + down + " ")
  for keys in presses {
    before = payments(driver.budget())
    _ = driver.press(keys.text)
    state = driver.screen.app
    expect state.cursor.nth < max(state.cell().size, 1)
    after = payments(state.sheet.budget)
    expect keys is :mark | :delete | :undo or before.all(payment => after.has(payment))
  }
}

// A narrow dialog breaks its words across lines, so its text is compared without spaces.
fn unspaced(text: Str) -> Text { text.replace(" ", "") }

// Types the last keys of a form, and returns whether it can then be saved. That mustn't happen
// unless the notices are in sight.
fn Driver.try_to_save(edit self, last_keys: Str, notices: [Str]) -> Bool {
  var shown = @press(last_keys)
  before = @screen.app.revision
  for key in ["\r", "\r", "y"] {
    seen = unspaced(in_dialog(shown))
    shown = @press(key)
    if @screen.app.revision == before { continue }
    for notice in notices { expect seen.contains(unspaced(notice)) }
    return true
  }

  false
}

test "on a screen of any size, no key drops an amount unless the notice is in sight" {
  set_time_limit(120s)

  // The form has every field, a mistake and the longest notices of amounts.
  var driver = Driver.with_row(:bill, 100, "2027-01-08", :weekly)
  _ = driver.press("{right}999999999l999999998\r{right}2l3\r{right}4l")
  (columns, lines) = (each(1, 5, 12, 30, 50, 65, 66, 80), each(1..=24))
  driver.session.resize((columns, lines))
  _ = driver.type_rule("2026-02-", :yearly)
  is_saved = driver.try_to_save("\r28", [
    "999,999,998.00 on Fri 15 Jan 2027 will be dropped, the first of 2.",
    "999,999,999.00 from Fri 15 Jan 2027 won't apply to anything, the first of 2.",
  ])

  // Only a very small screen keeps it from being saved.
  expect is_saved or columns < 30 or lines < 12
}

test "on a screen of any size, no key leaves fewer overdue unless every notice is in sight" {
  set_time_limit(120s)

  // This makes the form as tall as it gets without a move, with two lines for each kind of notice.
  var driver = Driver.with_row(:bill, 999_999_999, "2026-12-04", :weekly)
  _ = driver.press("{right}999999999l999999998\r{right}2l3\r{right}4l")
  (columns, lines) = (each(1, 5, 12, 30, 50, 65, 66, 80), each(1..=24))
  driver.session.resize((columns, lines))
  _ = driver.type_rule("2025-02-", :yearly)
  is_saved = driver.try_to_save("\r28", [
    "999,999,998.00 on Fri 15 Jan 2027 will be dropped, the first of 2.",
    "999,999,999.00 from Fri 15 Jan 2027 won't apply to anything, the first of 2.",
    "Overdue will go from 5 (4,999,999,995.00) to 2 (1,999,999,998.00).",
  ])

  expect is_saved or columns < 30 or lines < 15
}

test "on a screen of any size, no key drops a move unless every notice is in sight" {
  set_time_limit(120s)

  // With all four notices, and two lines for each, the form is taller still.
  var listed = Row.new("Row", :bill, 999_999_999, rule("2026-12-04", :weekly))
  for one in listed.unpaid(day("2027-02-12")).last_items(2) {
    listed.move(one, day("2027-02-15"), one.amount)
  }

  var driver = Driver(Budget { rows: [listed] })
  _ = driver.press("{right}999999999l999999998\r{right}2l3\r{right}4l")
  (columns, lines) = (each(12, 30, 65, 66, 80), each(10..=24))
  driver.session.resize((columns, lines))
  _ = driver.type_rule("2025-02-", :yearly)
  is_saved = driver.try_to_save("\r28", [
    "999,999,998.00 on Fri 15 Jan 2027 will be dropped, the first of 2.",
    "999,999,999.00 from Fri 15 Jan 2027 won't apply to anything, the first of 2.",
    "The move of what's due Fri 5 Feb 2027 will be dropped, the first of 2.",
    "Overdue will go from 5 (4,999,999,995.00) to 2 (1,999,999,998.00).",
  ])

  expect is_saved or columns < 30 or lines < 18
}

test "on a screen of any size, l replaces nothing unless the whole question is in sight" {
  set_time_limit(120s)

  var driver = Driver.with_row(:bill, 100, "2027-01-08", :weekly)
  _ = driver.press("{right}999999999l999999998\r{right}{right}2l3\r{home}")
  (columns, lines) = (each(1, 12, 30, 66, 80), each(1..=12))
  driver.session.resize((columns, lines))
  is_saved = driver.try_to_save("5l", [
    "999,999,998.00 on Fri 15 Jan 2027 will be replaced, the first of 2.",
    "999,999,999.00 from Fri 15 Jan 2027 will be replaced, the first of 2.",
  ])

  expect is_saved or columns < 30 or lines < if columns < 80 { 12 } else { 6 }
}

test "on a short screen, Enter shows what would be dropped, and y then saves" {
  var driver = card()
  driver.session.resize((80, 9))
  _ = driver.type_rule("2027-01-15", :four_weekly)
  shown = driver.press("\r")
  expect shown.contains("2,400.00 on Fri 8 Jan 2027 will be dropped.") and shown.contains("y save")
  _ = driver.press("\r{escape}")
  expect driver.amounts() == "2,400.00 from 8 Jan, 100.00 from 8 Feb"

  _ = driver.press("e\t\t{left}\t{erase}2027-01-15\ry")
  expect driver.amounts() == "100.00 from 15 Jan"
}

test "on a short screen, a rule that drops nothing is saved at once" {
  var driver = card()
  driver.session.resize((80, 9))
  _ = driver.save_rule("2027-01-08", :four_weekly)
  expect driver.amounts() == "2,400.00 from 8 Jan, 100.00 from 5 Feb"
}

test "if even the notice doesn't fit, y waits for a larger screen" {
  var driver = card()
  _ = driver.type_rule("2027-01-15", :four_weekly)
  driver.session.resize((80, 3))
  expect driver.press("\ry").contains("Enlarge the screen")
  expect driver.amounts() == "2,400.00 from 8 Jan, 100.00 from 8 Feb"

  driver.session.resize((80, 5))
  expect driver.press("").contains("will be dropped")
  _ = driver.press("y")
  expect driver.amounts() == "100.00 from 15 Jan"
}

test "on a narrow screen, y waits for the last of the question too" {
  var driver = overtyped_rent()
  before = driver.amounts()
  driver.session.resize((13, 19))
  shown = driver.press_on("2027-02-15", "1300l")
  _ = driver.press("y")
  expect not unspaced(in_dialog(shown)).contains("Esccancel") and driver.amounts() == before
}

test "at every width, y goes ahead just when the dialog's last line has come into sight" {
  set_time_limit(120s)

  var driver = overtyped_rent()
  columns = each(12..=80)
  driver.session.resize((columns, 1))
  _ = driver.press_on("2027-02-15", each("1300l", "e\t\t{left}\r"))
  before = driver.screen.app.revision
  for lines in 2..=40 {
    driver.session.resize((columns, lines))
    is_in_sight = unspaced(in_dialog(driver.press(""))).ends_with("Esccancel")
    _ = driver.press("y")
    expect (driver.screen.app.revision != before) == is_in_sight
    if is_in_sight { break }
  }

  expect driver.screen.dialog is none
}

test "a save that failed is in sight on a short screen" {
  var driver = Driver(Budget { ..family(), cushion: 1100 })
  driver.screen.file_trouble = "NOT SAVED: the disk is full"
  driver.session.resize((80, each(1..=12)))
  expect driver.press("").contains("NOT SAVED")
}

test "Space says so if it would take the balance to a billion, and changes nothing" {
  var driver = Driver.with_row(:bill, 100, "2027-01-08", :monthly)
  _ = driver.press(" b999999999\r")
  before = driver.budget()
  expect driver.press(" ").contains("That would take the balance to a billion.")
  expect driver.budget() == before
}
