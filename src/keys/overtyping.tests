// Overtyping a cell, and what `l` asks first.
import ../budget { Budget }
import ../helpers { rule }
import ../row { Row }
import ./driver { Driver, down, erase, escape, left, page_down, page_up, right }
import ./samples { overtyped_rent }

test "typing over a cell changes that occurrence, or all later ones too" {
  var driver = Driver()
  expect driver.press(down + down + right + "99.5\r")
    .contains("Food 120.25 99.50* 120.25 120.25 120.25\n")
  expect driver.press(right + right + "130l").contains("Food 120.25 99.50* 120.25 130.00* 130.00\n")
  expect driver.press(left + "0\r").contains("Food 120.25 99.50* skip* 130.00* 130.00\n")
}

test "an amount can start with $ or a point, and a capital L is for all later too" {
  var driver = Driver.with_rent()
  expect driver.press(page_down + page_down + page_up + right + right)
    .contains("\n1,200.00 on Mon 15 Feb 2027\n")
  expect driver.press("$1,300L").contains("Safe to spend today 34,000.00")
  expect driver.amounts() == "1,200.00 from 15 Jan, 1,300.00 from 15 Feb"
  expect driver.press(".5\r").contains("Safe to spend today 35,299.50")
  expect driver.amounts() == "1,200.00 from 15 Jan, 0.50 from 15 Feb, 1,300.00 from 15 Mar"
}

test "the form says what 0 and the keys would do, to a part and to a whole occurrence" {
  var driver = Driver.with_rent()
  _ = driver.move("2027-01-15", "2027-01-22", "500")
  on_part = driver.press("\r")
  expect on_part.contains("╭ Rent on Fri 22 Jan 2027 ─")
  expect on_part.contains("│ It's 500.00 now. Type 0 to drop this part. │")
  expect driver.draw().contains(" Enter just this part   Esc cancel ")

  _ = driver.press(escape)
  expect driver.press_on("2027-02-15", "\r").contains("│ It's 1,200.00 now. Type 0 to skip it. │")
  expect driver.draw().contains(" Enter just this one   l this and all later   Esc cancel ")
}

test "Enter edits the amount that's there, and a mistake changes nothing" {
  var driver = Driver()
  expect driver.press(right + "\r5\r").contains("Amount isn't an amount like")
  expect driver.screen.app.revision == 0
  expect driver.press("\x7f\x7f5\r").contains("Pay · +1,000.05* · +1,000.00")
}

test "a cell that's paid or empty can't be overtyped" {
  var driver = Driver()
  expect driver.press("5").contains("Nothing is due in this cell.")
  expect driver.press(right + " 5").contains("That's marked as paid.")
}

test "an overdue bill that's skipped is no longer overdue" {
  var driver = Driver(Budget { rows: [Row.new("Vet", :bill, 80, rule("2027-01-04", :once))] })
  expect not driver.press("0\r").contains("overdue")
}

// The job's last payday is in March.
fn ended_job() -> Driver {
  var driver = Driver.with_row(:bill, 1200, "2027-01-15", :monthly)
  _ = driver.press("iJob\t2000\t{right}{right}\t2027-01-14\t{left}\r")
  expect driver.press_on("2027-04-14", "0l").contains("Safe to spend today 0.00")
  driver
}

test "l asks before it brings back a job that has ended" {
  var driver = ended_job()
  before = driver.press_on("2027-02-14", "")
  (budget, revision) = (driver.budget(), driver.screen.app.revision)
  expect driver.press("2100l").contains("│ 0.00 from Wed 14 Apr 2027 will be replaced. │")
  expect driver.press("\rl n{escape}") == before
  expect driver.budget() == budget and driver.screen.app.revision == revision

  expect driver.press("2100ly").contains("Safe to spend today 4,500.00")
  expect driver.amounts() == "2,000.00 from 14 Jan, 2,100.00 from 14 Feb"
  expect driver.press("u").contains("Safe to spend today 0.00")
}

test "nothing is asked by Enter, by the same amount, or in the cell that it was typed in" {
  var driver = ended_job()
  (date, keys) = each(("2027-02-14", "2100\r"), ("2027-02-14", "0l"), ("2027-04-14", "2100l"))
  before = driver.amounts()
  _ = driver.press_on(date, keys)
  expect driver.screen.dialog is none and driver.amounts() != before
}

test "l names the first one-time amount that it will replace, and the first for all later" {
  var driver = overtyped_rent()
  shown = driver.press_on("2027-02-15", "1300l")
  expect shown.contains("│ 2,400.00 on Mon 15 Mar 2027 will be replaced, the first of 2. │")
  expect shown.contains("│ 1,250.00 from Thu 15 Jul 2027 will be replaced. │")
  expect driver.press("y").contains("Safe to spend today 34,000.00")
  expect driver.amounts() == "1,200.00 from 15 Jan, 1,300.00 from 15 Feb"
}

test "l doesn't name an amount that's been paid" {
  var driver = overtyped_rent()
  _ = driver.press_on("2027-03-15", " ")
  expect driver.press_on("2027-02-15", "1300l")
    .contains("│ 0.00 on Sat 15 May 2027 will be replaced. │")
  _ = driver.press("y")
  expect driver.amounts()
    == "1,200.00 from 15 Jan, 1,300.00 from 15 Feb, 2,400.00 from 15 Mar, 1,300.00 from 15 Apr"
}

test "l asks about an amount for all later whose first bills are paid or overtyped, while any has it" {
  var driver = Driver.with_rent()
  _ = driver.press_on("2027-12-15", "1250l ")
  expect driver.press_on("2027-01-15", "1300l").contains("1,250.00 from Wed 15 Dec 2027 will be")
  _ = driver.press(escape)

  _ = driver.press_on("2027-10-15", "1100ly1300\r")
  _ = driver.press_on("2027-11-15", "1300l")
  _ = driver.press_on("2027-01-15", "1300l")
  expect driver.screen.dialog is none
}

test "l asks about an amount that has cut a partly paid bill, since that isn't paid off" {
  var driver = Driver.with_rent()
  _ = driver.press_on("2027-03-15", "m{erase}2027-01-07\t200\r ")
  _ = driver.press_on("2027-02-15", "120l ")
  _ = driver.press_on("2027-04-15", "1200l")
  expect driver.press_on("2027-01-15", "1200l").contains("120.00 from Mon 15 Feb 2027 will be")
}
