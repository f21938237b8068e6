// Marking what has been paid, and entering the balance.
import ../budget { Budget }
import ../helpers { rule }
import ../row { Row }
import ./driver { Driver, down, left, right }

test "Space marks an occurrence as paid, and again unmarks it" {
  var driver = Driver()
  expect driver.press(" ").contains("Nothing is due in this cell.")
  shown = driver.press(down + down + " ")
  expect shown.contains("Food 120.25✓ 120.25") and shown.contains("Sat 9 Jan 2027: paid")
  expect shown.contains("Balance 1,079.75") and shown.contains("Safe to spend today 98.75")
  expect driver.press(" ").contains("Balance 1,200.00")
}

test "pay that's late counts once it's marked as received" {
  var driver = Driver(Budget { rows: [Row.new("Pay", :income, 50, rule("2027-01-05", :once))] })
  expect driver.press("").contains("Safe to spend today 0.00")
  shown = driver.press(" ")
  expect shown.contains("Safe to spend today 50.00") and not shown.contains("overdue")
}

test "Space says so if it would take the balance to a billion, and changes nothing" {
  var driver = Driver.with_row(:bill, 100, "2027-01-08", :monthly)
  _ = driver.press(" b999999999\r")
  before = driver.budget()
  expect driver.press(" ").contains("That would take the balance to a billion.")
  expect driver.budget() == before
}

test "the balance and the cushion are entered, together or apart" {
  var driver = Driver()
  expect driver.press("b1,500\t100\r").contains("Safe to spend today 598.75")
  expect driver.press("b\t200\r").contains("Balance 1,500.00 Cushion 200.00")
  expect driver.press("b-12.5\r").contains("Balance -12.50 Cushion 200.00")
  expect driver.press("bten\r").contains("Balance isn't an amount")
}

test "a new balance has to say whether it includes what's due" (is_included: Bool) {
  var driver = Driver(Budget {
    rows: [
      Row.new("Pay", :income, 50, rule("2027-01-06", :once)),
      Row.new("Gas", :bill, 20, rule("2026-12-01", :once)),
      Row.new("Vet", :bill, 1, rule("2027-01-07", :once)),
    ],
  })

  shown = driver.press("b100\r")
  expect shown.contains("not marked as paid: Pay, Gas ") and shown.contains("needs a yes or a no")

  _ = driver.press("{if is_included { right } else { left }}\r")
  expect driver.budget().balance == 100
  expect driver.screen.app.sheet.forecast.tightest().balance == if is_included { 99 } else { 129 }
}
