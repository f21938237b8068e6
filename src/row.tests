import ./helpers { day, rule }

fn rent() -> Row { Row.new("Rent", :bill, 900, rule("2027-01-01", :monthly)) }

// The occurrences up to the end of April, with a P after each that's paid.
fn Row.summary(self) -> Text {
  @occurrences(day("2027-04-30"))
    .map(one => {
      amount = one.amount.text().without_trailing_zeros()
      "{one.date.month}/{one.date.day}={amount}{if one.is_paid { "P" } else { "" }}"
    })
    .join(" ")
}

fn Row.pay(edit self, due: Str) {
  @mark_paid(
    @unpaid(day("2027-12-31")).first_where(one => one.due == day(due)) else panic("not due")
  )
}

test "overtyping changes just that occurrence" {
  var row = rent()
  row.overtype(day("2027-02-01"), 950.25, :just_this)
  expect row.summary() == "1/1=900 2/1=950.25 3/1=900 4/1=900"
  expect row.amounts.is_overtyped(day("2027-02-01"))
}

test "overtyping all later occurrences replaces what was typed in them before" {
  var row = rent()
  row.overtype(day("2027-03-01"), 1, :just_this)
  row.overtype(day("2027-04-01"), 2, :this_and_later)
  row.overtype(day("2027-02-01"), 950, :this_and_later)
  expect row.summary() == "1/1=900 2/1=950 3/1=950 4/1=950"
  expect not row.amounts.is_overtyped(day("2027-03-01"))

  row.overtype(day("2027-02-01"), 0, :just_this)
  expect row.summary() == "1/1=900 2/1=0 3/1=950 4/1=950"
}

test "overtyping all later occurrences passes over one that's paid" {
  var row = rent()
  row.pay("2027-03-01")
  row.overtype(day("2027-02-01"), 950, :this_and_later)
  expect row.summary() == "1/1=900 2/1=950 3/1=900P 4/1=950"

  row.mark_unpaid(day("2027-03-01"))
  expect row.summary() == "1/1=900 2/1=950 3/1=950 4/1=950"
}
