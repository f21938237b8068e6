// Entering a row and changing it in its form.
import json
import ../budget { Budget }
import ../helpers { day, family, rule }
import ../row { Row }
import ../schedule { Repeat, Weekend }
import ./driver { Driver, down, erase, escape, left, right }
import ./samples { card, gym_in_arrears, gym_with_skip }

test "a bill and a payday are entered, and fill the weeks" {
  var driver = Driver(Budget {})
  expect driver.press("").contains("Press i to add a payday")
  expect driver.press("aRent\t900\t\t2027-01-31\t{right}")
    .contains("Falls on Fri 29 Jan 2027, Fri 26 Feb 2027, Wed 31 Mar 2027")
  shown = driver.press("\riPay\t1,000.50\t\t2027-01-08\r")
  expect shown.contains("Pay +1,000.50 · +1,000.50 · +1,000.50\nRent · · · 900.00 ·\n")
}

test "a bill for the 31st can be entered in February" {
  var driver = Driver(Budget {})
  expect driver.press("aRent\t900\t\t2027-02-28").contains("Sun 28 Feb 2027, Sun 28 Mar 2027")
  expect driver.press("\t{left}").contains("Sun 28 Feb 2027, Wed 31 Mar 2027, Fri 30 Apr 2027")
  expect driver.press("\r").contains("Rent: monthly on the 31st")
}

test "Space goes through a field's choices, and a long name is trimmed but kept whole" {
  var driver = Driver.on_thursday([])
  expect driver.press("a  Home and contents insurance  \t600\t  ").contains("‹ every 6 months ›")
  form = driver.press("\t2027-01-09\t  ")
  expect form.contains("‹ move to Monday ›")
  expect form.contains("│ Falls on Mon 11 Jan 2027, Fri 9 Jul 2027, Mon 10 Jan 2028 │")

  shown = driver.press("\r")
  expect shown.contains("\nHome and content… ") and shown.contains("Safe to spend today 48,300.00")
  expect json.encode(driver.budget()).contains(`"name":"Home and contents insurance"`)
}

test "a mistake is named, and the cursor goes to its field" {
  var driver = Driver(Budget {})
  expect driver.press("a \t\r").contains("Name can't be blank.")
  expect driver.press("Gas\r-5\r").contains("Amount can't be negative.")
  expect driver.press("{erase}5\r{each("2027-02-30", "0000-01-01")}\r")
    .contains("Next due isn't a date")
  expect driver.press("{erase}2027-01-05").contains("It will be overdue")
  expect driver.press("\r").contains("Gas 5.00!")
}

test "Esc leaves a form without a change, and q in it is only a letter" {
  var driver = Driver()
  expect not driver.press("aq\t1\t\t2027-01-31{escape}").contains("New bill")
  expect driver.budget() == family() and not driver.session.has_quit()
}

test "changing a repeat rule leaves a paid occurrence as it was" {
  var driver = Driver()
  _ = driver.press(down + down + " ")
  expect driver.press("e").contains("Next due 2027-01-16")
  expect driver.press("\t200\t{right}\r").contains("Food 120.25✓ 200.00* · 200.00 ·\n")
}

test "a new rule can't start before a payment, and one in the same week shares its cell" {
  var driver = Driver()
  _ = driver.press(down + down + " e\t\t\t")
  expect driver.press("{erase}2027-01-09\r").contains("Next due has to be after 2027-01-09")
  shown = driver.press("{erase}2027-01-10\r")
  expect shown.contains("Food 240.50& 120.25") and shown.contains("Sat 9 Jan 2027: paid (1 of 2")
  expect driver.press("\t ").contains("Sun 10 Jan 2027: paid (2 of 2")
}

test "renaming a row keeps its overtyped amounts, and its 31st when February is next" {
  var driver = Driver()
  _ = driver.press(down + right.repeat(3) + " " + right.repeat(9) + "7\r")
  var expected = driver.budget()
  expected.rows[1].name = "Rent!"
  expect driver.press("e!").contains("Day of month ‹ 31st ›")
  _ = driver.press("\r")
  expect driver.budget() == expected
}

test "a one-off that's paid can be renamed, or given another date" {
  var driver = Driver(Budget { rows: [Row.new("Vet", :bill, 80, rule("2027-01-07", :once))] })
  expect driver.press(" es\r").contains("Vets 80.00✓ · ·")
  expect driver.press("e\t\t\t2027-01-14\r").contains("Vets 80.00✓ 80.00 ·")
}

test "an amount for just one occurrence goes with it to a new date" {
  var driver = card()
  expect driver.save_rule("2027-01-28", :monthly).contains("Safe to spend today 1,000.00")
  expect driver.amounts() == "2,400.00 from 28 Jan, 100.00 from 28 Feb"
}

test "a loan has as many payments left after its date moves" {
  var driver = Driver.with_row(:bill, 400, "2027-01-08", :monthly)
  expect driver.press_on("2027-04-08", "0l").contains("Safe to spend today 3,300.00")
  expect driver.save_rule("2027-01-28", :monthly).contains("Safe to spend today 3,300.00")
  expect driver.amounts() == "400.00 from 28 Jan, 0.00 from 28 Apr"
}

test "the second occurrence is still the second after the date moves" {
  var driver = Driver.with_row(:bill, 100, "2027-01-08", :monthly)
  _ = driver.press_on("2027-02-08", "900\r")
  _ = driver.save_rule("2027-01-28", :monthly)
  expect driver.amounts() == "100.00 from 28 Jan, 900.00 from 28 Feb, 100.00 from 28 Mar"
}

test "a date can move by months, and back again" {
  var driver = card()
  _ = driver.save_rule("2027-03-10", :monthly)
  expect driver.amounts() == "2,400.00 from 10 Mar, 100.00 from 10 Apr"
  expect driver.save_rule("2027-01-08", :monthly).contains("Safe to spend today 900.00")
  expect driver.amounts() == "2,400.00 from 8 Jan, 100.00 from 8 Feb"
}

test "moving a payday leaves what was received, and takes the next one's amount along" {
  var driver = Driver.with_row(:income, 1000, "2027-01-07", :two_weekly)
  _ = driver.press(" ")
  _ = driver.press_on("2027-01-21", "1500\r")
  expect driver.save_rule("2027-01-29", :two_weekly).contains("Row +1,000.00✓ · · +1,500.00*")
  expect driver.amounts() == "1,000.00 from 7 Jan, 1,500.00 from 29 Jan, 1,000.00 from 12 Feb"
}

test "a date can't move back over an occurrence that was unmarked after an earlier move" {
  var driver = card()
  _ = driver.press(" ")
  _ = driver.save_rule("2027-02-20", :monthly)
  _ = driver.press(" ")
  shown = driver.save_rule(each("2027-01-05", "2027-01-08"), :monthly)
  expect driver.amounts() == "2,400.00 from 8 Jan, 100.00 from 20 Feb"
  expect shown.contains("Next due has to be after 2027-01-08, which is still to come.")

  _ = driver.press("{erase}2027-01-09\r")
  expect driver.amounts() == "2,400.00 from 8 Jan, 100.00 from 9 Jan"
}

test "an amount in the form reaches an occurrence that was unmarked after an earlier move" {
  var driver = Driver.with_row(:bill, 100, "2027-01-08", :monthly)
  _ = driver.press(" ")
  _ = driver.save_rule("2027-02-20", :monthly)
  expect driver.press(" e").contains("100.00, or type one for all to come")
  shown = driver.press("\t300\r")
  expect driver.amounts() == "300.00 from 8 Jan"
  expect shown.contains("Safe to spend today 900.00")
}

test "a new repeat that starts earlier has the amount that was given for all later" {
  var driver = Driver.with_row(:bill, 100, "2027-01-20", :monthly)
  _ = driver.press_on("2027-01-20", "150l")
  expect driver.type_rule("2027-01-15", :four_weekly).contains("Amount 150.00, or type")
  expect driver.press("\r").contains("Safe to spend today 2,550.00")
  expect driver.amounts() == "150.00 from 15 Jan"
}

test "a past skip stays where it is when the date moves" {
  var driver = gym_with_skip("2026-12-20", "2026-12-20")
  form = driver.press("e")
  expect form.contains("Next due 2027-01-20") and form.contains("Amount 100.00, or type")
  expect not driver.press("\t\t\t{erase}2027-01-25").contains(" will ")
  shown = driver.press("\r")
  expect shown.contains("Row skip* · ·") and shown.contains("Safe to spend today 3,300.00")
  expect driver.amounts() == "0.00 from 20 Dec, 100.00 from 25 Jan"
}

test "an amount in the form doesn't bring back a past skip" {
  var driver = gym_with_skip("2026-12-20", "2026-12-20")
  shown = driver.press("e\t120\r")
  expect driver.amounts() == "0.00 from 20 Dec, 120.00 from 20 Jan"
  expect shown.contains("Safe to spend today 3,060.00") and not shown.contains("overdue")
}

test "Next due has to be after a past skip, until that's overtyped" {
  var driver = gym_with_skip("2026-12-20", "2026-12-20")
  expect driver.save_rule(each("2026-12-15", "2026-12-20"), each(Repeat.monthly, :weekly))
    .contains("Next due has to be after 2026-12-20, which was skipped.")
  expect driver.press("{escape}100\r").contains("100.00 on Sun 20 Dec 2026: overdue")
  expect driver.press("e").contains("Next due 2026-12-20")
}

test "an overdue bill from before a past skip stays owed" {
  var driver = gym_with_skip("2026-11-20", "2026-12-20")
  expect driver.press("e").contains("Next due 2027-01-20")
  expect not driver.press("\t\t\t{erase}2027-01-25").contains(" will ")
  shown = driver.press("\r")
  expect shown.contains("1 overdue") and shown.contains("Safe to spend today 3,200.00")
  expect driver.amounts() == "100.00 from 20 Nov, 0.00 from 20 Dec, 100.00 from 25 Jan"
}

test "a skip for today still moves with its row" {
  var driver = gym_with_skip("2027-01-06", "2027-01-06")
  expect driver.press("e").contains("Next due 2027-01-06")
  expect driver.press("\t\t\t{erase}2027-01-11\r").contains("Safe to spend today 3,400.00")
  expect driver.amounts() == "0.00 from 11 Jan, 100.00 from 11 Feb"
}

test "an amount in the form replaces a skip that the same form moves into the past" {
  var driver = gym_with_skip("2027-01-20", "2027-01-20")
  _ = driver.press("e\t120\t\t{erase}2026-12-25\r")
  expect driver.amounts() == "120.00 from 25 Dec"
}

test "a skip is past once its day is, after any move for a weekend" {
  // It's due on a Sunday.
  (weekend, today, next_due) = each(
    (Weekend.friday_before, "2027-01-08", "2027-01-10"),
    (:friday_before, "2027-01-09", "2027-02-10"),
    (:monday_after, "2027-01-11", "2027-01-10"),
    (:monday_after, "2027-01-12", "2027-02-10"),
  )
  var listed = Row.new("Gym", :bill, 100, rule("2027-01-10", :monthly, weekend))
  listed.overtype(day("2027-01-10"), 0, :just_this)
  var driver = Driver(Budget { rows: [listed] })
  driver.set_today(today)
  expect driver.press("e").contains("Next due {next_due}")
}

test "a one-off that's a past skip can be renamed, or given another date" {
  var driver = Driver.with_row(:bill, 80, "2027-01-04", :once)
  expect driver.press("0\re").contains("Next due as in")
  expect driver.press("s\r").contains("Rows skip* · ·")
  expect driver.press("e\t\t\t2027-01-14\r").contains("Rows skip* 80.00 ·")
}

test "a mistyped 0 in the form leaves past skips, which l corrects and the form doesn't" {
  var driver = gym_in_arrears()
  _ = driver.press("e\t0\re\t100\r")
  expect driver.amounts() == "0.00 from 20 Oct, 100.00 from 20 Jan"
  expect driver.press_on("2026-10-20", "100l").contains("Safe to spend today 3,000.00")
}
