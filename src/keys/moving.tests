// Moving money by the keys, on Wednesday, January 6, 2027.
import json
import ../budget { Budget }
import ../dates
import ../helpers { day, rule }
import ../money
import ../row { Row }
import ./driver { Driver, down, erase, escape, in_dialog, right }

fn household(first_payday: Str = "2027-01-20") -> Budget {
  Budget {
    balance: 1400,
    cushion: 500,
    rows: [
      Row.new("Pay", :income, 2000, rule(first_payday, :monthly)),
      Row.new("Rent", :bill, 1200, rule("2027-01-15", :monthly)),
    ],
  }
}

// The cursor starts on the last row.
fn on_last_row(budget: Budget = household()) -> Driver {
  var driver = Driver(budget)
  _ = driver.press(down)
  driver
}

// Lists the cursor's row up to the end of March.
fn Driver.listed(self) -> Text {
  @screen.app.selected_row()
    .occurrences(day("2027-03-31"))
    .map(
      one => "{dates.day_and_month(one.date)} {money.format(one.amount)}{if one.is_paid { "✓" } else { "" }}"
    )
    .join(", ")
}

test "a bill is moved, is still moved after a restart, and goes back with a blank date" {
  var driver = on_last_row()
  expect driver.press_on("2027-01-15", "m").contains("Move to 2027-01-15")
  form = driver.press(each("", erase) + "2027-01-22")
  expect form.contains("Safe to spend will go from 0.00 to 500.00.")
  expect form.contains("Tightest day Mon 15 Feb 2027, at 1,000.00.")
  expect driver.budget() == household()

  shown = driver.press("\r")
  expect shown.contains("Rent · · 1,200.00→ · ·\n")
  expect shown.contains("\n1,200.00 on Fri 22 Jan 2027, due Fri 15 Jan 2027\n")
  expect driver.listed() == "22 Jan 1,200.00, 15 Feb 1,200.00, 15 Mar 1,200.00"

  driver.restart()
  driver.go_to_row(1)
  expect driver.press_on("2027-01-22", "") == shown.replace(" u undo", "")
  back = driver.press("m{erase}\r")
  expect back.contains("Rent · 1,200.00 · · ·\n") and back.contains("Safe to spend today 0.00")
  expect driver.budget() == household()
}

test "the date that the form starts with can be edited too" {
  var driver = on_last_row()
  expect driver.press_on("2027-01-15", "m\x7f\x7f23\r").contains("on Sat 23 Jan 2027, due")
}

test "a bill is paid in halves, and the row's form leaves the second half alone" {
  var driver = on_last_row()
  shown = driver.move("2027-01-15", "2027-01-23", "500")
  expect shown.contains("Rent · 700.00 500.00→ ·") and shown.contains("Safe to spend today 200.00")
  expect shown.contains("500.00 on Sat 23 Jan 2027, due Fri 15 Jan 2027, part of 1,200.00\n")
  expect driver.move("2027-01-15", "2027-01-23", "100").contains("Safe to spend today 300.00")

  paid = driver.press_on("2027-01-15", " ")
  expect paid.contains("Rent · 600.00✓ 600.00→ ·") and paid.contains("Balance 800.00")
  expect driver.press("e").contains("Next due 2027-02-15")
  expect driver.press("\t\t\t{erase}2027-01-15\r").contains("2027-01-15, which is partly paid.")
  expect not driver.press("{escape}e\t1,600\t\t{erase}2027-02-10").contains(" will ")
  expect driver.press("\r").contains("Safe to spend today 100.00")
  expect driver.listed() == "15 Jan 600.00✓, 23 Jan 600.00, 10 Feb 1,600.00, 10 Mar 1,600.00"
}

test "a day outside the calendar is refused, and so is nothing or too much" {
  (to, amount, mistake) = each(
    ("2027-01-05", "", "Move to has to be from 2027-01-06 to 2028-01-09."),
    ("2028-01-10", "", "Move to has to be from 2027-01-06 to 2028-01-09."),
    ("2027-02-30", "", "Move to isn't a date"),
    ("2027-01-22", "0", "Amount has to be from 0.01 to 1,200.00."),
    ("2027-01-22", "1,200.01", "Amount has to be from 0.01 to 1,200.00."),
    ("2027-01-22", "-1", "Amount can't be negative."),
  )
  var driver = on_last_row()
  shown = driver.move("2027-01-15", to, amount)
  expect shown.contains(mistake) and not shown.contains("will go from")
  expect driver.budget() == household()
}

test "the whole amount can be typed, and moved to the calendar's last day" {
  var driver = on_last_row()
  shown = driver.move("2027-01-15", "2028-01-09", "1,200")
  expect shown.contains("Safe to spend today 900.00")
  expect shown.contains("1,200.00 on Sun 9 Jan 2028, due Fri 15 Jan 2027\n")
}

test "an empty cell, a payment and a skip can't be moved" {
  var driver = on_last_row()
  expect driver.press("m").contains("Nothing is due in this cell.")
  expect driver.press("{right} m").contains("That's marked as paid.")
  expect driver.press(" 0\rm").contains("That's skipped, so there's nothing to move.")
}

test "late pay that's moved is counted again, and goes back to being overdue with a blank date" {
  var driver = on_last_row(household("2027-01-04"))
  shown = driver.press("o")
  expect shown.contains("1 overdue") and shown.contains("Safe to spend today 0.00")
  expect driver.press("m").contains("Move to 2027-01-06")
  moved = driver.press("2027-01-08\r")
  expect not moved.contains("overdue") and moved.contains("Safe to spend today 900.00")
  expect driver.press("e").contains("Next due 2027-02-04")
  expect driver.press("\t\t\t{erase}2027-01-04\r").contains("after 2027-01-04, which was moved.")
  expect driver.press("{escape}d").contains("Fri 8 Jan Pay +2,000.00→ 3,400.00")
  expect driver.press("db1500\r").contains("Balance 1,500.00") and driver.screen.dialog is none
  expect driver.press("m{erase}\r").contains("2,000.00 on Mon 4 Jan 2027: overdue")
}

test "a weekend's own day is where the rule moves it, and its due date is a move" {
  gym = Row.new("Gym", :bill, 30, rule("2027-01-31", :monthly, :friday_before))
  var driver = on_last_row(Budget { rows: [gym] })
  shown = driver.move("2027-01-29", "2027-01-31")
  expect shown.contains("30.00→") and shown.contains("on Sun 31 Jan 2027, due Sun 31 Jan 2027\n")
  _ = driver.move("2027-01-31", each("", "2027-01-29"))
  expect driver.budget().rows == [gym]
}

test "each part that's overdue counts as one, and the line below has room to say it all" {
  var driver = on_last_row()
  _ = driver.move("2027-01-15", "2027-01-16", "500")
  driver.set_today("2027-01-17")
  shown = driver.press("")
  expect shown.contains("2 overdue") and shown.contains("Rent 1,200.00!")
  expect shown.replace("\n", " ").contains(
    "500.00 on Sat 16 Jan 2027, due Fri 15 Jan 2027, part of 1,200.00: overdue, so it counts today (2 of 2, Tab for the next)"
  )
}

test "the cursor stays on its part, among others on the same day" {
  var driver = on_last_row()
  _ = driver.move("2027-01-15", "2027-01-22", "100")
  _ = driver.press(" ")
  expect driver.move("2027-01-15", "2027-01-22", "200").contains("\n200.00 on Fri 22 Jan")
  expect driver.press(" ").contains("\n200.00 on Fri 22 Jan")
  expect driver.press(" ").contains("\n200.00 on Fri 22 Jan")
  expect driver.press("\t ").contains("\n300.00 on Fri 22 Jan")
  expect driver.budget().balance == 1400
}

test "a move is undone, and one to the same day is no change" {
  var driver = on_last_row()
  expect not driver.move("2027-01-15", "2027-01-15", each("", "500")).contains("undo")
  _ = driver.move("2027-01-15", "2027-03-01", "500")
  expect driver.press("u").contains("\n1,200.00 on Fri 15 Jan 2027\n")
  expect driver.budget() == household()
}

// 500 of February's rent is on the 22nd.
fn split_february() -> Driver {
  var driver = on_last_row()
  _ = driver.move("2027-02-15", "2027-02-22", "500")
  driver
}

fn after_all_later(typed: Str) -> Text {
  var driver = split_february()
  _ = driver.press_on("2027-01-15", "{typed}l")
  driver.listed()
}

test after_all_later {
  "1,300" => "15 Jan 1,300.00, 15 Feb 700.00, 22 Feb 600.00, 15 Mar 1,300.00"
  "600"   => "15 Jan 600.00, 15 Feb 600.00, 15 Mar 600.00"
  "0"     => "15 Jan 0.00, 15 Feb 0.00, 15 Mar 0.00"
}

test "on a part, l is refused, and Enter changes only that part" {
  var driver = split_february()
  before = driver.budget()
  expect driver.press("525l").contains("Amount of a part can't be for all later.")
  expect driver.budget() == before
  expect driver.press("\r")
    .contains("525.00 on Mon 22 Feb 2027, due Mon 15 Feb 2027, part of 1,225.00")
  expect driver.listed() == "15 Jan 1,200.00, 15 Feb 700.00, 22 Feb 525.00, 15 Mar 1,200.00"
  expect driver.press("999999999\r").contains("has to leave the parts under a billion in all.")
}

test "the last part that's left is whole again, and can be skipped where it is" {
  var driver = split_february()
  _ = driver.press_on("2027-02-15", "0\r")
  expect driver.press_on("2027-02-22", "0l").contains(" skip→")
  expect driver.listed() == "15 Jan 1,200.00, 22 Feb 0.00, 15 Mar 0.00"
}

test "all later doesn't reach an earlier bill that was moved later" {
  var driver = on_last_row()
  shown = driver.move("2027-01-15", "2027-02-17")
  expect shown.contains("2,400.00&") and shown.contains("due Fri 15 Jan 2027 (2 of 2")
  expect driver.press("\t1,300l").contains("Safe to spend today 400.00")
  expect driver.listed() == "15 Feb 1,300.00, 17 Feb 1,200.00, 15 Mar 1,300.00"
}

test "an amount in the row's form becomes the total of a split that's to come" {
  var driver = split_february()
  _ = driver.press("e\t1,000\r")
  expect driver.listed() == "15 Jan 1,000.00, 15 Feb 700.00, 22 Feb 300.00, 15 Mar 1,000.00"
}

test "a new date takes a split along, and the moved part keeps its day" {
  var driver = split_february()
  expect not driver.press("e\t\t\t{erase}2027-01-21").contains(" will ")
  _ = driver.press("\r")
  expect driver.listed() == "21 Jan 1,200.00, 21 Feb 700.00, 22 Feb 500.00, 21 Mar 1,200.00"
}

test "the form says when a new repeat will drop a move, even if an amount is typed" {
  var driver = split_february()
  expect driver.press("e\t{each("", "1200")}\t{right}")
    .contains("The move of what's due Mon 15 Feb 2027 will be dropped.")
  _ = driver.press("\r")
  expect driver.listed() == "15 Jan 1,200.00"
}

test "a new repeat that has the same due date keeps the move" {
  var driver = split_february()
  expect not driver.press("e\t\t{right}\t{erase}2027-02-15").contains(" will ")
  _ = driver.press("\r")
  expect driver.listed() == "15 Feb 700.00, 22 Feb 500.00"
}

test "undo leaves the cursor on the part that was marked" {
  var driver = Driver.with_rent()
  _ = driver.move("2027-01-15", "2027-01-16", "500")
  shown = driver.press(" u").replace("\n", " ")
  expect shown.contains("500.00 on Sat 16 Jan 2027, due Fri 15 Jan 2027, part of 1,200.00 (2 of 2")
  expect driver.press(" ").contains("Balance 49,500.00")
}

// 200 of February's rent was paid on 7 January.
fn partly_paid() -> Driver {
  var driver = Driver.with_rent()
  _ = driver.move("2027-02-15", "2027-01-07", "200")
  expect driver.press(" ").contains("Safe to spend today 35,100.00")
  driver
}

// Lists what's unmarked of February's rent.
fn Driver.owed_for_february(self) -> Text {
  @screen.app.sheet.lines[0]
    .filter(one => one.due == day("2027-02-15") and not one.is_paid)
    .map(one => "{dates.day_and_month(one.date)} {money.format(one.amount)}")
    .join(", ")
}

test "what a cut took from a partly paid bill is owed again after a rise, even after a restart" {
  var driver = partly_paid()
  expect driver.press_on("2027-01-15", "120l").contains("Safe to spend today 47,980.00")
  expect driver.owed_for_february() == ""
  driver.restart()

  (typed, owed, safe) = each(
    ("1200", "15 Feb 1,000.00", "35,100.00"),
    ("1300", "15 Feb 1,100.00", "33,900.00"),
    ("200", "", "47,100.00"),
  )
  shown = driver.press_on("2027-01-15", "{typed}l")
  expect driver.owed_for_february() == owed
  expect shown.contains("Safe to spend today {safe}")
}

// The program wrote this file after 120 and `l` on January's.
const cut_rent_file: [u8] = embed "cut_rent.json"

test "a file that records a cut is written and read as it was, and a rise is still owed" {
  var writer = partly_paid()
  _ = writer.press_on("2027-01-15", "120l")
  expect "{json.pretty(json.encode(writer.budget()))}\n".bytes == cut_rent_file

  var reader = Driver(json.decode_saved<Budget>(cut_rent_file), "2027-01-07")
  expect reader.press("").contains("Safe to spend today 47,980.00")
  expect reader.press_on("2027-01-15", "1200l").contains("Safe to spend today 35,100.00")
}

test "a bill that's been cut is settled, and is owed again on its day after the row's date moves" {
  var driver = partly_paid()
  _ = driver.press_on("2027-01-15", "120l")
  expect in_dialog(driver.save_rule("2027-02-10", :monthly))
    .contains("Next due has to be after 2027-02-15, which is marked as paid.")
  _ = driver.press("{erase}2027-03-20\r")
  expect driver.press_on("2027-01-15", "1200l").contains("Safe to spend today 35,100.00")
  expect driver.listed() == "7 Jan 200.00✓, 15 Jan 1,200.00, 15 Feb 1,000.00, 20 Mar 1,200.00"
}

test "it's owed again on the day of the last part to go" {
  var driver = partly_paid()
  _ = driver.move("2027-02-15", "2027-02-22", "300")
  _ = driver.move("2027-02-15", "2027-02-18")
  _ = driver.press_on("2027-01-15", "0l1200l")
  expect driver.owed_for_february() == "18 Feb 1,000.00"
}

test "it's owed again if the cut only took it when it was unmarked" {
  var driver = partly_paid()
  _ = driver.press_on("2027-02-15", " ")
  _ = driver.press_on("2027-01-15", "120l")
  _ = driver.press_on("2027-02-15", " ")
  expect driver.owed_for_february() == ""
  _ = driver.press_on("2027-01-15", "1200l")
  expect driver.owed_for_february() == "15 Feb 1,000.00"
}

test "nothing more is owed if we marked the last part ourselves, or typed 0 in it" {
  var driver = partly_paid()
  (keys, safe) = each((" ", "34,000.00"), ("0\r", "35,000.00"))
  _ = driver.press_on("2027-02-15", keys)
  expect driver.press_on("2027-01-15", "1300l").contains("Safe to spend today {safe}")
  expect driver.owed_for_february() == ""
}

// The cut and the clearing can come in either order.
fn owed_after_clearing(today: Str, keys: Str) -> Text {
  var driver = partly_paid()
  driver.set_today(today)
  _ = driver.press_on("2027-01-15", "{keys}1200l")
  driver.owed_for_february()
}

test owed_after_clearing {
  "2027-01-10", "120lcy" => "15 Feb 1,000.00"
  "2027-01-11", "120lcy" => ""
  "2027-01-11", "cy120l" => "15 Feb 1,000.00"
}

test "the help has the key for moving, and is still two lines" {
  expect on_last_row(household("2027-01-04"))
    .press("")
    .ends_with(
      "Space paid m move it d days t tightest o overdue\na add bill i add income b balance e edit x delete c clear q quit"
    )
}
