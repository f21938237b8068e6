import ./helpers { day, rule }
import ./row { Row }

fn once(kind: Kind, amount: Amount, date: Str) -> Row {
  Row.new("", kind, amount, rule(date, :once))
}

// It's a Wednesday.
fn forecast_of(balance: money.Balance, rows: [Row]) -> Forecast {
  Forecast.new(Budget { balance, rows }, day("2027-01-06"))
}

fn Forecast.lowest_around(self, date: Str) -> Day? { @lowest_in(dates.week_of(day(date))) }

test "a dip in the middle of a week is found, though the week ends higher" {
  forecast = forecast_of(500, [once(:bill, 450.01, "2027-01-12"), once(:income, 900, "2027-01-15")])
  expect forecast.lowest_around("2027-01-17") == Day { date: day("2027-01-12"), balance: 49.99 }
  expect forecast.lowest_around("2027-01-18") == Day { date: day("2027-01-18"), balance: 949.99 }
  expect forecast.safe_to_spend(40) == 9.99
  expect forecast.safe_to_spend(50) == 0
}

test "this week is counted from today, and earlier weeks have no balance" {
  forecast = forecast_of(500, [])
  expect forecast.lowest_around("2027-01-04") == Day { date: day("2027-01-06"), balance: 500 }
  expect forecast.lowest_around("2027-01-03") is none
}

test "a bill on the calendar's last day limits what's safe today" {
  forecast = forecast_of(500, [once(:bill, 300, "2028-01-09"), once(:bill, 99, "2028-01-10")])
  expect forecast.tightest() == Day { date: day("2028-01-09"), balance: 200 }
  expect forecast.safe_to_spend(50) == 150
}

test "an overdue bill counts today, and overdue income doesn't count" {
  forecast = forecast_of(500, [once(:bill, 100, "2026-11-02"), once(:income, 900, "2027-01-05")])
  expect forecast.balances.all(balance => balance == 400)
}

test "pay and a bill on the same day offset each other" {
  forecast = forecast_of(10, [once(:bill, 100, "2027-01-06"), once(:income, 100, "2027-01-06")])
  expect forecast.tightest().balance == 10
}

test "a year of dimes adds up exactly" {
  forecast = forecast_of(5.30, [Row.new("", :bill, 0.10, rule("2027-01-07", :weekly))])
  expect forecast.tightest() == Day { date: day("2028-01-06"), balance: 0 }
}

test "of days that tie, the first is shown" {
  forecast = forecast_of(500, [
    once(:bill, 100, "2027-01-08"),
    once(:bill, 300, "2027-01-12"),
    once(:income, 300, "2027-01-13"),
    once(:bill, 300, "2027-01-15"),
  ])

  expect forecast.tightest() == Day { date: day("2027-01-12"), balance: 100 }
  expect forecast.lowest_around("2027-01-17") == forecast.tightest()
  expect forecast.first_day_below(400.01) == day("2027-01-08")
  expect forecast.first_day_below(400) == day("2027-01-12")
  expect forecast.first_day_below(100) is none
}
