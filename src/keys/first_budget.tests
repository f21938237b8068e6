// The first budget in README.md, key by key.
import ../budget { Budget }
import ./driver { Driver, left }

const readme: [u8] = embed "../../README.md"

const balance_keys = "b2500\t500\r"

const row_keys = "iPay\t1850\t\t2027-01-15\r"
  + "aRent\t1200\t\t2027-01-12\r"
  + "aGroceries\t210\t{left}{left}{left}\t2027-01-09\r"

test "the README's first budget leads to the screen that it shows" {
  var driver = Driver(Budget {}, "2027-01-07")
  _ = driver.press(balance_keys + row_keys)
  for line in driver.draw().lines() { expect readme.contains(line.trim()) }
}

test "on any day its first step has the same figures, and its keys add the three rows" {
  var driver = Driver(Budget {}, each("2026-06-01", "2027-01-07", "2027-01-31", "2031-02-28"))
  expect driver.press(balance_keys).contains("Safe to spend today 2,000.00")
  expect driver.press(row_keys).contains("Balance 2,500.00 Cushion 500.00")
  expect driver.budget().rows.map(listed => listed.name) == ["Pay", "Rent", "Groceries"]
}
