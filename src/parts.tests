import ./helpers { day }

fn on(day_of_month: Int) -> CalendarDate { day("2027-02-{day_of_month}") }

// The unmarked parts by day, and then those that are paid, with a P.
fn Parts.summary(self) -> Text {
  owed = @unmarked.keys().sorted().map(date => "{date.day}={@unmarked[date].units / 100}")
  (owed + @paid.map(one => "{one.date.day}={one.amount.units / 100}P")).join(" ")
}

// It's 1,200, and due on the 15th.
fn in_thirds() -> Parts {
  var parts = Parts.new(on(15), 1200)
  parts.move(on(15), on(22), 500)
  parts.move(on(15), on(10), 100)
  parts
}

test "unmarked parts that meet on a day become one" {
  var parts = in_thirds()
  expect parts.summary() == "10=100 15=600 22=500"
  parts.move(on(10), on(22), 100)
  expect parts.summary() == "15=600 22=600" and not parts.is_back_in_place()
  parts.move(on(22), on(15), 600)
  expect parts.summary() == "15=1200" and parts.is_back_in_place()
}

test "a payment joins nothing until it's unmarked" {
  var parts = in_thirds()
  parts.mark_paid(on(22))
  parts.move(on(15), on(22), 600)
  expect parts.summary() == "10=100 22=600 22=500P"
  parts.mark_unpaid(parts.paid[0], 1200)
  expect parts.summary() == "10=100 22=1100"
}

fn with_total(total: Amount, paid_days: List<Int>) -> Text {
  var parts = in_thirds()
  for paid_day in paid_days { parts.mark_paid(on(paid_day)) }
  parts.set_total(total)
  parts.summary()
}

test with_total {
  1300, []           => "10=100 15=600 22=600"
  700, []            => "10=100 15=600"
  650, []            => "10=100 15=550"
  0, []              => "10=0"
  1300, [22]         => "10=100 15=700 22=500P"
  550, [22]          => "10=50 22=500P"
  500, [22]          => "22=500P"
  0, [22]            => "22=500P"
  1300, [10, 15, 22] => "10=100P 15=600P 22=500P"
}

test "a payment that's unmarked is fitted to the total as it is now" {
  var parts = in_thirds()
  parts.mark_paid(on(22))
  parts.set_total(300)
  parts.mark_unpaid(parts.paid[0], 300)
  expect parts.summary() == "22=300"
}

test "a part that's overtyped with 0 goes, unless it's the only one" {
  var parts = in_thirds()
  parts.overtype(on(15), 0)
  parts.overtype(on(10), 0)
  expect parts.summary() == "22=500"
  parts.overtype(on(22), 0)
  expect parts.summary() == "22=0"
}

test "only what's on its own day follows the rule" {
  var parts = in_thirds()
  parts.follow_rule(on(21))
  expect parts.summary() == "10=100 21=600 22=500"
  parts.follow_rule(on(22))
  expect parts.summary() == "10=100 22=1100"
}

test "a part that's cleared still counts toward the total" {
  var parts = in_thirds()
  parts.mark_paid(on(10))
  parts.mark_paid(on(15))
  parts.clear_before(on(15))
  expect parts.summary() == "22=500 15=600P" and parts.total() == 1200

  parts.clear_before(on(16))
  parts.set_total(1300)
  expect parts.summary() == "22=600" and parts.is_settled(on(10))
}

test "what's left after clearing is still a part, even on its own day" {
  var parts = Parts.new(on(15), 1200)
  parts.move(on(15), on(10), 100)
  parts.mark_paid(on(10))
  parts.clear_before(on(11))
  expect parts.summary() == "15=1100" and not parts.is_back_in_place()

  parts.overtype(on(15), 0)
  expect parts.summary() == "" and parts.is_all_paid_before(on(11))
}
