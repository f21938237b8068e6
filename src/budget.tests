import ./helpers { day, rule }
import ./money { Money }

fn monthly(name: Str, kind: row.Kind, amount: Amount) -> Row {
  Row.new(name, kind, amount, rule("2027-01-01", :monthly))
}

fn Budget.toggle_first(edit self, index: Size) {
  @toggle_paid(index, @rows[index].occurrences(day("2027-12-31"))[0])
}

test "income is listed above bills" {
  var budget = Budget {}
  expect budget.add(monthly("Rent", :bill, 1)) == 0
  expect budget.add(monthly("Pay", :income, 1)) == 0
  expect budget.add(monthly("Gas", :bill, 1)) == 2
  expect budget.add(monthly("Tips", :income, 1)) == 1
  expect budget.rows.map(one => one.name) == ["Pay", "Tips", "Rent", "Gas"]
}

test "marking moves the money, and unmarking puts back what was really paid" {
  var budget = Budget {
    balance: 100,
    rows: [monthly("Pay", :income, 50), monthly("Gas", :bill, 20.01)],
  }

  budget.toggle_first(0)
  budget.toggle_first(1)
  expect budget.balance == 129.99

  budget.rows[1].overtype(day("2026-12-01"), 70, :this_and_later)
  budget.toggle_first(1)
  expect budget.balance == 150
}

test "a payment that would take the balance to a billion is refused" {
  var budget = Budget { balance: 999_999_999.99, rows: [monthly("Pay", :income, 0.01)] }
  expect budget.toggle_first(0) fails BalanceTooLarge {}
  expect budget.rows[0].paid.is_empty()
}

test "a balance that includes what's due marks it in every row, by the day that its money moves" {
  var budget = Budget {
    balance: 100,
    rows: [
      Row.new("Pay", :income, 50, rule("2027-01-10", :weekly, :friday_before)),
      Row.new("Gas", :bill, 20, rule("2026-12-25", :weekly)),
      Row.new("Vet", :bill, 80, rule("2027-01-09", :once)),
    ],
  }

  budget.rows[1].overtype(day("2027-01-01"), 0, :just_this)
  expect budget.names_due(day("2027-01-08")) == ["Pay", "Gas"]
  budget.mark_included(day("2027-01-08"))
  expect budget.rows.map(listed => listed.paid.keys())
    == [[day("2027-01-10")], [day("2026-12-25"), day("2027-01-08")], []]
  expect budget.balance == 100 and budget.names_due(day("2027-01-08")).is_empty()
}

test "a balance that includes what's due marks just the parts whose days have come" {
  var budget = Budget { balance: 100, rows: [monthly("Gas", :bill, 20)] }
  for (date, amount) in [("2027-01-06", Money(5)), ("2027-01-07", Money(3))] {
    budget.rows[0].move(budget.rows[0].unpaid(day("2027-01-01"))[0], day(date), amount)
  }

  budget.mark_included(day("2027-01-06"))
  expect budget.rows[0].occurrences(day("2027-01-31")).map(one => (one.amount.units, one.is_paid))
    == [(1200, true), (500, true), (300, false)]
  budget.toggle_first(0)
  expect budget.balance == 112
}

test "clearing takes just the one-offs that have nothing left, and leaves the balance" {
  var budget = Budget { balance: 100, cushion: 10 }
  for (name, due, amount) in [
    ("Paid", "2027-01-03", Money(5)),
    ("Paid on Monday", "2027-01-04", Money(5)),
    ("Skipped", "2027-01-03", Money(0)),
    ("Overdue", "2027-01-03", Money(5)),
    ("Far off", "2040-01-01", Money(0)),
  ] {
    at = budget.add(Row.new(name, :bill, amount, rule(due, :once)))
    if name.starts_with("Paid") { budget.toggle_first(at) }
  }

  expect budget.clear_past(day(each("2027-01-04", "2027-01-10"))) == [1, 3, 4]
  expect budget.rows.map(listed => listed.name) == ["Paid on Monday", "Overdue", "Far off"]
  expect (budget.balance, budget.cushion) == (90, 10)
}
