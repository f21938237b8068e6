// What a row's form says before it's saved: its notices, and its line of days.
import json
import ../budget { Budget }
import ../schedule { Repeat }
import ./driver { Driver, dialog_lines, erase, escape, in_dialog, left, right, shift_tab }
import ./samples { card, gym_in_arrears }

test "the form says what a new repeat will drop" {
  var driver = card()
  expect driver.type_rule("2027-01-15", :four_weekly)
    .contains("2,400.00 on Fri 8 Jan 2027 will be dropped.")
  expect driver.press("\r").contains("Safe to spend today 3,200.00")
  expect driver.amounts() == "100.00 from 15 Jan"
}

test "an amount that was dropped comes back with undo, and not with the old rule" {
  var driver = card()
  _ = driver.save_rule("2027-01-15", :four_weekly)
  expect not driver.type_rule("2027-01-08", :monthly).contains("dropped")
  _ = driver.press("\r")
  expect driver.amounts() == "100.00 from 8 Jan"
  _ = driver.press("uu")
  expect driver.amounts() == "2,400.00 from 8 Jan, 100.00 from 8 Feb"
}

test "nothing is dropped if the new repeat is due that day too" {
  var driver = card()
  expect not driver.type_rule("2027-01-08", :four_weekly).contains("dropped")
  _ = driver.press("\r")
  expect driver.amounts() == "2,400.00 from 8 Jan, 100.00 from 5 Feb"
}

test "the form names the first of several, and leaves out what's paid or was typed over" {
  var driver = card()
  _ = driver.press(" ")
  for (date, keys) in [
    ("2027-06-08", "6\r"),
    ("2027-05-08", "100ly"),
    ("2027-04-08", "0\r"),
    ("2027-03-08", "1\r3\r3\r"),
    ("2027-02-08", "2\r"),
  ] {
    _ = driver.press_on(date, keys)
  }

  expect driver.type_rule("2027-02-08", :two_weekly)
    .contains("0.00 on Thu 8 Apr 2027 will be dropped.")
  expect driver.press("{erase}2027-02-09")
    .contains("2.00 on Mon 8 Feb 2027 will be dropped, the first of 3.")
}

test "there's no notice for a move, a date that's refused, or an amount typed in the form" {
  var driver = card()
  _ = driver.press(" ")
  _ = driver.press_on("2027-02-08", "900\r")
  expect not driver.type_rule("2027-02-20", :monthly).contains("dropped")
  expect driver.press("{shift_tab}{left}").contains("dropped")
  expect not driver.press("\t{erase}2027-01-07").contains("dropped")
  expect not driver.press("{erase}2027-02-20{shift_tab}{shift_tab}70").contains("dropped")
  _ = driver.press("\r")
  expect driver.amounts() == "2,400.00 from 8 Jan, 70.00 from 20 Feb"
}

test "the form says when no occurrence will have an amount that was for all later" {
  var driver = Driver.with_row(:bill, 100, "2027-01-08", :monthly)
  _ = driver.press_on("2027-02-08", "200l")
  _ = driver.press_on("2027-03-08", "300l")
  expect not driver.type_rule("2027-01-08", :weekly).contains("won't apply")
  _ = driver.press(escape)
  expect driver.type_rule("2027-01-08", :quarterly)
    .contains("200.00 from Mon 8 Feb 2027 won't apply to anything.")
}

test "a move says what it would push past the last date that there is" {
  var driver = card()
  _ = driver.press_on("2027-02-08", "900\r")
  expect driver.type_rule("9999-12-08", :monthly)
    .contains("900.00 on Mon 8 Feb 2027 will be dropped.")
}

test "the longest notices fit in the form" {
  var driver = Driver.with_row(:bill, 999_999_997, "2027-01-08", :weekly)
  _ = driver.press("{right}999999999l999999998\r{right}2l3\r{right}4l")
  shown = driver.type_rule("2027-02-28", :yearly)
  expect shown.contains("999,999,998.00 on Fri 15 Jan 2027 will be dropped")
  expect shown.contains("999,999,997.00 from Fri 8 Jan 2027 won't apply")
  expect shown.contains("the first of 3.")
  expect shown.contains("Day of month") and shown.contains("Esc cancel")
}

test "an amount that an earlier version dropped, and left in the file, doesn't come back" {
  saved = `{"rows":[{"name":"Card","kind":"bill",`
    + `"schedule":{"first":"2027-01-15","day":15,"repeat":"four_weekly","weekend":"stay"},`
    + `"amounts":{"initial":100,"changes":[{"due":"2027-02-08","amount":2400,"scope":"just_this"}]}}]}`
  var driver = Driver(json.decode<Budget>(saved))
  expect not driver.type_rule("2027-02-08", each(Repeat.monthly, :four_weekly)).contains("dropped")
  _ = driver.press("\r")
  expect driver.amounts() == "100.00 from 8 Feb"
}

test "the form says when no occurrence will have the amount that the row was added with" {
  var driver = Driver.with_rent(2400)
  expect driver.press_on("2027-02-15", "100l").contains("Safe to spend today 46,000.00")
  expect not driver.type_rule("2027-01-15", :four_weekly).contains("won't apply")
  expect driver.press("{erase}2027-02-15")
    .contains("│ 2,400.00 from Fri 15 Jan 2027 won't apply to anything. │")
  expect driver.press("\r").contains("Safe to spend today 48,300.00")
}

test "the amount that a row was added with is dated by the first occurrence that has it" {
  var driver = Driver.with_rent(2400)
  _ = driver.press_on("2027-01-15", "50\r")
  _ = driver.press_on("2027-03-15", "100l")
  expect driver.type_rule("2027-01-15", :quarterly).contains("2,400.00 from Mon 15 Feb 2027 won't")
  expect not driver.press("{shift_tab}{shift_tab}70").contains("won't apply")
}

test "the form says when a one-time amount would hide all that's left of one for all later" {
  var driver = Driver.with_rent(100)
  is_hidden = each(true, false)
  _ = driver.press_on("2027-02-15", "150l")
  if is_hidden { _ = driver.press_on("2027-04-15", "900\r") }
  _ = driver.press_on("2027-05-15", "200l")
  shown = driver.type_rule("2027-01-15", :quarterly)
  expect shown.contains("│ 150.00 from Mon 15 Feb 2027 won't apply to anything. │") == is_hidden
  expect shown.contains("won't apply") == is_hidden

  _ = driver.press("\r")
  april = if is_hidden { "900.00" } else { "150.00" }
  expect driver.amounts() == "100.00 from 15 Jan, {april} from 15 Apr, 200.00 from 15 Jul"
}

test "a payment that an amount for all later passed over doesn't count as having it" {
  var driver = Driver.with_rent(100)
  _ = driver.press_on("2027-02-15", " ")
  _ = driver.press_on("2027-01-15", "150l900\r")
  _ = driver.press_on("2027-04-15", "200l")
  expect driver.type_rule("2027-04-15", :quarterly).contains("150.00 from Fri 15 Jan 2027 won't")
}

test "the form says when overdue bills would go" {
  var driver = gym_in_arrears()
  expect driver.type_rule("2027-01-25", :monthly)
    .contains("Overdue will go from 3 (300.00) to 0 (0.00).")
  expect driver.press("\r").contains("Safe to spend today 3,300.00")
}

test "what will be overdue has the amount that's typed" {
  var driver = gym_in_arrears()
  expect driver.press("e\t120\t\t{erase}2026-12-25")
    .contains("Overdue will go from 3 (300.00) to 1 (120.00).")
  expect driver.press("\r").contains("Safe to spend today 2,940.00")
}

test "there's no notice if as many or more would be overdue" {
  var driver = gym_in_arrears()
  expect not driver.type_rule("2026-09-25", :monthly).contains("Overdue will")
  expect not driver.press("{erase}2026-10-25").contains("Overdue will")
  shown = driver.press("\r")
  expect shown.contains("3 overdue") and shown.contains("Safe to spend today 3,000.00")
  expect not driver.press("e\t1").contains("Overdue will")
}

test "the form says when an amount of 0 would skip overdue income" {
  var driver = Driver.with_row(:income, 1000, "2026-12-23", :weekly)
  expect driver.press("e\t0").contains("Overdue will go from 2 (2,000.00) to 0 (0.00).")
}

test "the form gives what's overdue along with what will be dropped" {
  var driver = gym_in_arrears()
  _ = driver.press("o250\r")
  shown = driver.type_rule("2027-01-25", :weekly)
  expect shown.contains("250.00 on Tue 20 Oct 2026 will be dropped.")
  expect shown.contains("Overdue will go from 3 (450.00) to 0 (0.00).")
}

// Returns the line of the form that lists days, which is the one after the blank line.
fn days_line(shown: Str) -> Text {
  lines = dialog_lines(shown)
  lines[(lines.find("") else panic("there's no form")) + 1]
}

test "the form only calls a day overdue if something will be" {
  var driver = Driver.with_rent()
  expect days_line(driver.type_rule("2027-01-04", :monthly)) == "It will be overdue: Mon 4 Jan 2027"
  _ = driver.press(escape)
  _ = driver.press_on("2027-01-15", "m2027-01-25\r")
  expect days_line(driver.type_rule("2027-01-04", :monthly))
    == "Falls on Mon 4 Jan 2027, Thu 4 Feb 2027, Thu 4 Mar 2027"
  expect days_line(driver.press("{erase}2026-12-04")) == "It will be overdue: Mon 4 Jan 2027"
  expect days_line(driver.press("{escape}aGas\t100\t\t2026-12-04"))
    == "It will be overdue: Fri 4 Dec 2026, Mon 4 Jan 2027"
}

test "the form lists the first three days that will be overdue, however many skips come first" {
  var driver = Driver.with_rent()
  _ = driver.press_on("2027-01-15", "0l")
  _ = driver.press_on("2027-04-15", "1200l")
  expect in_dialog(driver.type_rule("2026-05-04", :monthly))
    .contains("overdue: Tue 4 Aug 2026, Fri 4 Sep 2026, Sun 4 Oct 2026  Enter")
}

// The keys are typed in a form that has moved a skip to 4 January.
fn days_line_after(keys: Str) -> Text {
  var driver = Driver.with_rent()
  _ = driver.press_on("2027-01-15", "0\r")
  _ = driver.type_rule("2027-01-04", :monthly)
  days_line(driver.press(keys))
}

test days_line_after {
  ""                                         => "Falls on Mon 4 Jan 2027, Thu 4 Feb 2027, Thu 4 Mar 2027"
  "{shift_tab}{shift_tab}5"                  => "It will be overdue: Mon 4 Jan 2027"
  "{shift_tab}{shift_tab}x"                  => "It will be overdue: Mon 4 Jan 2027"
  "{shift_tab}{shift_tab}{shift_tab}{erase}" => "It will be overdue: Mon 4 Jan 2027"
  "{escape}aGas\t\t\t2027-01-04"             => "It will be overdue: Mon 4 Jan 2027"
  "{escape}aGas\t0\t\t2027-01-04"            => "Falls on Mon 4 Jan 2027, Thu 4 Feb 2027, Thu 4 Mar 2027"
  "{escape}aGas\t5\t\t2027-01-07"            => "Falls on Thu 7 Jan 2027, Sun 7 Feb 2027, Sun 7 Mar 2027"
}
