// Screens that are too small for the calendar, or for what a dialog has to say.
import ../budget { Budget }
import ../helpers { day, family, rule }
import ../row { Row }
import ./driver { Driver, down, end, erase, escape, home, in_dialog, left, right }
import ./samples { card, gym_in_arrears, gym_with_skip, overtyped_rent }

test "a screen of any size can be drawn" (columns: u8, lines: u8) {
  var driver = Driver()
  driver.session.resize((Int(columns), Int(lines)))
  _ = driver.press(end + down)
}

test "a save that failed is in sight on a short screen" {
  var driver = Driver(Budget { ..family(), cushion: 1100 })
  driver.screen.file_trouble = "NOT SAVED: the disk is full"
  driver.session.resize((80, each(1..=12)))
  expect driver.press("").contains("NOT SAVED")
}

test "on a short screen, Enter shows what would be dropped, and y then saves" {
  var driver = card()
  driver.session.resize((80, 9))
  _ = driver.type_rule("2027-01-15", :four_weekly)
  shown = driver.press("\r")
  expect shown.contains("2,400.00 on Fri 8 Jan 2027 will be dropped.") and shown.contains("y save")
  _ = driver.press("\r{escape}")
  expect driver.amounts() == "2,400.00 from 8 Jan, 100.00 from 8 Feb"

  _ = driver.press("e\t\t{left}\t{erase}2027-01-15\ry")
  expect driver.amounts() == "100.00 from 15 Jan"
}

test "on a short screen, a rule that drops nothing is saved at once" {
  var driver = card()
  driver.session.resize((80, 9))
  _ = driver.save_rule("2027-01-08", :four_weekly)
  expect driver.amounts() == "2,400.00 from 8 Jan, 100.00 from 5 Feb"
}

test "on a small screen, Enter shows what's overdue by itself, and only y saves" {
  var driver = gym_in_arrears()
  driver.session.resize((60, 16))
  shown = driver.save_rule("2027-01-25", :monthly)
  expect shown.contains("Overdue will go from 3 (300.00) to 0 (0.00).")
  expect not shown.contains("Next due")
  expect driver.press("\r n").contains("3 overdue")
  expect driver.press("y").contains("Safe to spend today 3,300.00")
}

test "if even the notice doesn't fit, y waits for a larger screen" {
  var driver = card()
  _ = driver.type_rule("2027-01-15", :four_weekly)
  driver.session.resize((80, 3))
  expect driver.press("\ry").contains("Enlarge the screen")
  expect driver.amounts() == "2,400.00 from 8 Jan, 100.00 from 8 Feb"

  driver.session.resize((80, 5))
  expect driver.press("").contains("will be dropped")
  _ = driver.press("y")
  expect driver.amounts() == "100.00 from 15 Jan"
}

test "a skip that passes while a notice waits for y stays where it is" {
  var driver = gym_with_skip("2027-01-06", "2027-01-06")
  driver.session.resize((60, 16))
  expect driver.save_rule("2027-01-11", :weekly).contains("y save")
  driver.set_today("2027-01-07")
  expect driver.press("").contains("Edit bill")
  _ = driver.press("\r")
  expect driver.amounts() == "0.00 from 6 Jan, 100.00 from 11 Jan"
}

test "on a narrow screen, y waits for the last of the question too" {
  var driver = overtyped_rent()
  before = driver.amounts()
  driver.session.resize((13, 19))
  shown = driver.press_on("2027-02-15", "1300l")
  _ = driver.press("y")
  expect not unspaced(in_dialog(shown)).contains("Esccancel") and driver.amounts() == before
}

// A narrow dialog breaks its words across lines, so its text is compared without spaces.
fn unspaced(text: Str) -> Text { text.replace(" ", "") }

// Types the last keys of a form, and returns whether it can then be saved. That mustn't happen
// unless the notices are in sight.
fn Driver.try_to_save(edit self, last_keys: Str, notices: [Str]) -> Bool {
  var shown = @press(last_keys)
  before = @screen.app.revision
  for key in ["\r", "\r", "y"] {
    seen = unspaced(in_dialog(shown))
    shown = @press(key)
    if @screen.app.revision == before { continue }
    for notice in notices { expect seen.contains(unspaced(notice)) }
    return true
  }

  false
}

test "on a screen of any size, no key drops an amount unless the notice is in sight" {
  set_time_limit(120s)

  // The form has every field, a mistake and the longest notices of amounts.
  var driver = Driver.with_row(:bill, 100, "2027-01-08", :weekly)
  _ = driver.press("{right}999999999l999999998\r{right}2l3\r{right}4l")
  (columns, lines) = (each(1, 5, 12, 30, 50, 65, 66, 80), each(1..=24))
  driver.session.resize((columns, lines))
  _ = driver.type_rule("2026-02-", :yearly)
  is_saved = driver.try_to_save("\r28", [
    "999,999,998.00 on Fri 15 Jan 2027 will be dropped, the first of 2.",
    "999,999,999.00 from Fri 15 Jan 2027 won't apply to anything, the first of 2.",
  ])

  // Only a very small screen keeps it from being saved.
  expect is_saved or columns < 30 or lines < 12
}

test "on a screen of any size, no key leaves fewer overdue unless every notice is in sight" {
  set_time_limit(120s)

  // This makes the form as tall as it gets without a move, with two lines for each kind of notice.
  var driver = Driver.with_row(:bill, 999_999_999, "2026-12-04", :weekly)
  _ = driver.press("{right}999999999l999999998\r{right}2l3\r{right}4l")
  (columns, lines) = (each(1, 5, 12, 30, 50, 65, 66, 80), each(1..=24))
  driver.session.resize((columns, lines))
  _ = driver.type_rule("2025-02-", :yearly)
  is_saved = driver.try_to_save("\r28", [
    "999,999,998.00 on Fri 15 Jan 2027 will be dropped, the first of 2.",
    "999,999,999.00 from Fri 15 Jan 2027 won't apply to anything, the first of 2.",
    "Overdue will go from 5 (4,999,999,995.00) to 2 (1,999,999,998.00).",
  ])

  expect is_saved or columns < 30 or lines < 15
}

test "on a screen of any size, no key drops a move unless every notice is in sight" {
  set_time_limit(120s)

  // With all four notices, and two lines for each, the form is taller still.
  var listed = Row.new("Row", :bill, 999_999_999, rule("2026-12-04", :weekly))
  for one in listed.unpaid(day("2027-02-12")).last_items(2) {
    listed.move(one, day("2027-02-15"), one.amount)
  }

  var driver = Driver(Budget { rows: [listed] })
  _ = driver.press("{right}999999999l999999998\r{right}2l3\r{right}4l")
  (columns, lines) = (each(12, 30, 65, 66, 80), each(10..=24))
  driver.session.resize((columns, lines))
  _ = driver.type_rule("2025-02-", :yearly)
  is_saved = driver.try_to_save("\r28", [
    "999,999,998.00 on Fri 15 Jan 2027 will be dropped, the first of 2.",
    "999,999,999.00 from Fri 15 Jan 2027 won't apply to anything, the first of 2.",
    "The move of what's due Fri 5 Feb 2027 will be dropped, the first of 2.",
    "Overdue will go from 5 (4,999,999,995.00) to 2 (1,999,999,998.00).",
  ])

  expect is_saved or columns < 30 or lines < 18
}

test "on a screen of any size, l replaces nothing unless the whole question is in sight" {
  set_time_limit(120s)

  var driver = Driver.with_row(:bill, 100, "2027-01-08", :weekly)
  _ = driver.press("{right}999999999l999999998\r{right}{right}2l3\r{home}")
  (columns, lines) = (each(1, 12, 30, 66, 80), each(1..=12))
  driver.session.resize((columns, lines))
  is_saved = driver.try_to_save("5l", [
    "999,999,998.00 on Fri 15 Jan 2027 will be replaced, the first of 2.",
    "999,999,999.00 from Fri 15 Jan 2027 will be replaced, the first of 2.",
  ])

  expect is_saved or columns < 30 or lines < if columns < 80 { 12 } else { 6 }
}

test "at every width, y goes ahead just when the dialog's last line has come into sight" {
  set_time_limit(120s)

  var driver = overtyped_rent()
  columns = each(12..=80)
  driver.session.resize((columns, 1))
  _ = driver.press_on("2027-02-15", each("1300l", "e\t\t{left}\r"))
  before = driver.screen.app.revision
  for lines in 2..=40 {
    driver.session.resize((columns, lines))
    is_in_sight = unspaced(in_dialog(driver.press(""))).ends_with("Esccancel")
    _ = driver.press("y")
    expect (driver.screen.app.revision != before) == is_in_sight
    if is_in_sight { break }
  }

  expect driver.screen.dialog is none
}
