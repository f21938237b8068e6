import ./helpers { day, rule }

const today = day("2027-01-06")

fn rent() -> Row { Row.new("Rent", :bill, 900, rule("2027-01-01", :monthly)) }

// The occurrences up to the end of April, with a P after each that's paid.
fn Row.summary(self) -> Text {
  @occurrences(day("2027-04-30"))
    .map(one => {
      amount = one.amount.text().without_trailing_zeros()
      "{one.date.month}/{one.date.day}={amount}{if one.is_paid { "P" } else { "" }}"
    })
    .join(" ")
}

fn Row.pay(edit self, due: Str) {
  @mark_paid(
    @unpaid(day("2027-12-31")).first_where(one => one.due == day(due)) else panic("not due")
  )
}

// Returns the first that's listed on this day.
fn Row.on(self, date: Str) -> Occurrence {
  @occurrences(day("2027-12-31")).first_where(one => one.date == day(date)) else panic("none is")
}

fn Row.moves_dropped_by(self, schedule: Schedule) -> List<Date> {
  @moves_dropped_in(@try_rule(schedule, today))
}

fn Row.unmark(edit self, date: Str) { @mark_unpaid(@on(date)) }

test "overtyping changes just that occurrence" {
  var row = rent()
  row.overtype(day("2027-02-01"), 950.25, :just_this)
  expect row.summary() == "1/1=900 2/1=950.25 3/1=900 4/1=900"
  expect row.amounts.is_overtyped(day("2027-02-01"))
}

test "overtyping all later occurrences replaces what was typed in them before" {
  var row = rent()
  row.overtype(day("2027-03-01"), 1, :just_this)
  row.overtype(day("2027-04-01"), 2, :this_and_later)
  row.overtype(day("2027-02-01"), 950, :this_and_later)
  expect row.summary() == "1/1=900 2/1=950 3/1=950 4/1=950"
  expect not row.amounts.is_overtyped(day("2027-03-01"))

  row.overtype(day("2027-02-01"), 0, :just_this)
  expect row.summary() == "1/1=900 2/1=0 3/1=950 4/1=950"
}

test "overtyping all later occurrences passes over one that's paid" {
  var row = rent()
  row.pay("2027-03-01")
  row.overtype(day("2027-02-01"), 950, :this_and_later)
  expect row.summary() == "1/1=900 2/1=950 3/1=900P 4/1=950"

  row.unmark("2027-03-01")
  expect row.summary() == "1/1=900 2/1=950 3/1=950 4/1=950"
}

test "a new rule leaves a payment as it was" {
  var row = rent()
  row.pay("2027-01-01")
  row.reschedule(rule("2027-03-20", :two_weekly, :monday_after), today)
  expect row.summary() == "1/1=900P 3/22=900 4/5=900 4/19=900"

  // It's still an occurrence of this row, so it's owed again if it's unmarked.
  row.unmark("2027-01-01")
  expect row.summary() == "1/1=900 3/22=900 4/5=900 4/19=900"
}

test "a new weekend choice doesn't move a payment" {
  var row = Row.new("Gym", :bill, 30, rule("2027-01-31", :monthly, :friday_before))
  row.pay("2027-01-31")
  remaining = row.remaining_schedule(today) else panic("it repeats")
  row.reschedule(Schedule { ..remaining, weekend: :monday_after }, today)
  expect row.summary() == "1/29=30P 3/1=30 3/31=30 4/30=30"
}

test "after paying ahead, a new rule neither charges twice nor forgets what was passed over" {
  var row = rent()
  row.pay("2027-03-01")
  expect row.reschedule(
    rule(each("2027-02-05", "2027-03-01"), :monthly),
    today,
  ) fails StartsTooEarly { must_follow: day("2027-03-01") }

  row.reschedule(rule("2027-04-05", :monthly), today)
  expect row.summary() == "1/1=900 2/1=900 3/1=900P 4/5=900"
}

test "overtyped amounts go with their occurrences when the date moves" {
  var row = rent()
  row.overtype(day("2027-02-01"), 1, :just_this)
  row.overtype(day("2027-04-01"), 950, :this_and_later)
  row.reschedule(rule("2026-12-28", :monthly), today)
  expect row.summary() == "12/28=900 1/28=1 2/28=900 3/28=950 4/28=950"
  row.reschedule(rule("2027-02-03", :monthly), today)
  expect row.summary() == "2/3=900 3/3=1 4/3=900"
}

test "an amount that starts between two occurrences moves only as far as it has to" {
  var row = rent()
  row.overtype(day("2027-03-01"), 950, :this_and_later)
  row.reschedule(rule("2027-01-01", :four_weekly), today)

  var pushed_back = copy row
  pushed_back.reschedule(rule("2027-01-08", :four_weekly), today)
  expect pushed_back.summary() == "1/8=900 2/5=900 3/5=900 4/2=950 4/30=950"

  row.reschedule(rule("2027-01-02", :four_weekly), today)
  row.reschedule(rule("2027-01-01", :monthly), today)
  expect row.summary() == "1/1=900 2/1=900 3/1=950 4/1=950"
}

test "moving a one-off past an amount for all later doesn't uncover what that had replaced" {
  var row = rent()
  row.overtype(day("2027-04-01"), 1, :this_and_later)
  row.overtype(day("2027-02-01"), 950, :this_and_later)
  row.reschedule(rule("2027-01-01", :once), today)
  row.reschedule(rule("2027-02-10", :once), today)
  row.reschedule(rule("2027-02-10", :monthly), today)
  expect row.summary() == "2/10=900 3/10=950 4/10=950"
}

test "two new repeats that each start earlier don't uncover an amount that was typed over" {
  var row = Row.new("Gas", :bill, 100, rule("2027-01-31", :monthly))
  row.overtype(day("2027-01-31"), 1, :this_and_later)
  row.reschedule(rule("2027-02-01", :four_weekly), today)
  row.overtype(day("2027-02-01"), 5, :this_and_later)
  row.reschedule(rule("2027-01-29", :half_yearly), today)
  row.reschedule(rule("2027-01-03", :four_weekly), today)
  expect row.summary() == "1/3=5 1/31=5 2/28=5 3/28=5 4/25=5"
}

test "overtyped amounts stay with their dates when the repeat changes" {
  var row = rent()
  row.overtype(day("2027-02-01"), 1, :just_this)
  row.overtype(day("2027-03-01"), 950, :this_and_later)
  row.reschedule(rule("2027-01-01", :four_weekly), today)
  expect row.summary() == "1/1=900 1/29=900 2/26=900 3/26=950 4/23=950"
}

test "what a new repeat puts before Next due has the regular amount, and not a one-time one" {
  var row = rent()
  row.pay("2027-01-01")
  row.overtype(day("2027-02-01"), 950, :this_and_later)
  row.overtype(day("2027-02-01"), 1, :just_this)
  row.overtype(day("2027-04-01"), 990, :this_and_later)
  row.reschedule(rule("2027-01-04", :four_weekly), today)
  row.unmark("2027-01-01")
  expect row.summary() == "1/1=900 1/4=950 2/1=1 3/1=950 3/29=950 4/26=990"
}

test "a one-time amount that a new repeat dropped stays dropped" {
  var row = rent()
  row.overtype(day("2027-02-01"), 1, :just_this)
  row.reschedule(rule("2027-01-01", :quarterly), today)
  row.reschedule(rule("2027-01-01", :monthly), today)
  expect row.summary() == "1/1=900 2/1=900 3/1=900 4/1=900"
}

test "a one-off keeps its overtyped amount however far it moves" {
  var row = Row.new("Vet", :bill, 80, rule("2027-01-10", :once))
  row.overtype(day("2027-01-10"), 95, :just_this)
  row.reschedule(rule("2027-04-10", :once), today)
  expect row.summary() == "4/10=95"
}

test "a saved row isn't read if it would count an occurrence twice" {
  var row = rent()
  row.pay("2027-02-01")
  row.reschedule(rule("2027-03-05", :monthly), today)
  saved = json.encode(row)
  expect json.decode<Row>(saved) == row

  edited = saved.replace("2027-01-01", each("2027-02-01", "2027-03-05"))
  expect json.try_decode<Row>(edited) is none
  expect json.try_decode<Row>(saved.replace("2027-02-01", "2027-03-05")) is none
}

// 400 of February's is moved to the 20th.
fn split_rent() -> Row {
  var row = rent()
  row.move(row.on("2027-02-01"), day("2027-02-20"), 400)
  row
}

test "moved money is listed on its new day, and moving it back leaves no trace" {
  var row = split_rent()
  row.move(row.on("2027-01-01"), day("2027-02-20"), 900)
  expect row.summary() == "2/1=500 2/20=900 2/20=400 3/1=900 4/1=900"
  expect row.overdue(today).is_empty()
  expect row.split_total(day("2027-02-01")) == 900 and row.split_total(day("2027-01-01")) is none

  row.move(row.on("2027-02-20"), day("2027-01-01"), 900)
  row.move(row.on("2027-02-20"), day("2027-02-01"), 400)
  expect row == rent()
}

test "what's moved earlier is listed even if its own day is past the end" {
  var row = rent()
  row.move(row.on("2027-06-01"), day("2027-04-30"), 1)
  row.move(row.on("2027-04-01"), day("2027-05-01"), 2)
  expect row.summary() == "1/1=900 2/1=900 3/1=900 4/1=898 4/30=1"
}

test "each part is marked by itself, and is still moved when it's unmarked" {
  var row = split_rent()
  row.mark_paid(row.on("2027-02-20"))
  expect row.summary() == "1/1=900 2/1=500 2/20=400P 3/1=900 4/1=900"
  row.unmark("2027-02-20")
  expect row == split_rent()
  expect row.overdue(day("2027-02-21")).size == 3
}

test "a saved row isn't read if a move has no occurrence, or its parts don't add up" {
  saved = json.encode(split_rent())
  expect json.decode<Row>(saved) == split_rent()

  (from, to) = each(("2027-02-01", "2027-02-02"), ("400.00", "400.01"), (`"paid":{}`, both_paid))
  expect saved.contains(from) and json.try_decode<Row>(saved.replace(from, to)) is none
}

const both_paid = `"paid":{"2027-02-01":{"date":"2027-02-01","amount":900}}`

test "an amount for all later goes by due dates, and becomes a split occurrence's total" {
  var row = split_rent()
  row.move(row.on("2027-01-01"), day("2027-03-10"), 900)
  row.move(row.on("2027-04-01"), day("2027-01-10"), 900)
  row.overtype(day("2027-02-01"), 950, :this_and_later)
  expect row.summary() == "1/10=950 2/1=500 2/20=450 3/1=950 3/10=900"

  // A part that has gone doesn't come back.
  row.overtype(day("2027-02-01"), 500, :this_and_later)
  row.overtype(day("2027-02-01"), 950, :this_and_later)
  expect row.summary() == "1/10=950 2/1=950 3/1=950 3/10=900"
}

test "overtyping a part changes the total, which is still there when the parts meet again" {
  var row = split_rent()
  row.overtype_part(row.on("2027-02-01"), 525)
  expect row.summary() == "1/1=900 2/1=525 2/20=400 3/1=900 4/1=900"
  row.move(row.on("2027-02-20"), day("2027-02-01"), 400)
  expect row.summary() == "1/1=900 2/1=925 3/1=900 4/1=900"
}

test "an occurrence's parts stay under a billion in all" {
  var row = split_rent()
  expect row.overtype_part(row.on("2027-02-01"), 999_999_600) fails TotalTooLarge {}
  expect row == split_rent()
  row.overtype_part(row.on("2027-02-01"), 999_999_599.99)
}

test "when the date changes, moves go with their occurrences, and moved money keeps its day" {
  var row = split_rent()
  row.reschedule(rule("2027-02-07", :monthly, :friday_before), today)
  expect row.summary() == "2/5=900 2/20=400 3/5=500 4/7=900"

  // It's listed even when the rest of it is years away.
  row.reschedule(rule("2030-01-01", :monthly), today)
  expect row.summary() == "2/20=400"
}

test "money that a new date puts on its own day is no longer moved" {
  var row = split_rent()
  row.reschedule(rule("2027-01-20", :monthly), today)
  expect row.summary() == "1/20=900 2/20=900 3/20=900 4/20=900" and row.moves.is_empty()
}

test "a moved occurrence is settled once a part is paid, or its own day has passed" {
  var row = split_rent()
  expect row.last_settled(day("2027-02-01")) is none
  expect row.last_settled(day("2027-02-02")) == day("2027-02-01")

  row.mark_paid(row.on("2027-02-20"))
  row.reschedule(rule("2027-03-05", :quarterly), today)
  expect row.summary() == "1/1=900 2/1=500 2/20=400P 3/5=900"
}

test "a skip that was moved is past once its new day is" {
  var row = rent()
  row.move(row.on("2027-02-01"), day("2027-01-10"), 900)
  row.overtype(day("2027-02-01"), 0, :just_this)
  expect row.last_settled(day("2027-01-10")) is none
  expect row.last_settled(day("2027-01-11")) == day("2027-02-01")
}

test "a new repeat drops the moves whose due dates it lacks, and they stay dropped" {
  var row = split_rent()
  row.move(row.on("2027-04-01"), day("2027-04-02"), 900)
  row.move(row.on("2027-03-01"), day("2027-03-02"), 900)
  quarterly = rule("2027-01-01", :quarterly)
  expect row.moves_dropped_by(quarterly) == [day("2027-02-01"), day("2027-03-01")]
  row.reschedule(quarterly, today)
  row.reschedule(rule("2027-01-01", :monthly), today)
  expect row.summary() == "1/1=900 2/1=900 3/1=900 4/2=900"
}

test "a date that pushes a moved occurrence past the last date that there is drops its move" {
  expect split_rent().moves_dropped_by(rule("9999-12-01", :monthly)) == [day("2027-02-01")]
}

test "one that's ahead of Next due keeps its move under a new repeat, unless that would be cut" {
  var row = split_rent()
  row.mark_paid(row.on("2027-02-01"))
  row.reschedule(rule("2027-03-05", :monthly), today)
  row.unmark("2027-02-01")
  (regular, expected) = each((Money(950), "1/1=900 2/1=500 2/20=450"), (800, "1/1=900 2/1=800"))
  row.overtype(day("2027-03-05"), regular, :this_and_later)

  yearly = rule("2027-02-01", :yearly)
  expect row.moves_dropped_by(yearly).is_empty() == (regular > 900)
  row.reschedule(yearly, today)
  expect row.summary() == expected
}

test "what's cleared isn't owed again, and what's overdue among it stays" {
  var row = rent()
  row.pay("2027-02-01")
  row.overtype(day("2027-03-01"), 0, :just_this)
  row.clear_before(day("2027-03-01"))
  expect row.summary() == "1/1=900 3/1=0 4/1=900"
  row.clear_before(day("2027-03-02"))
  expect row.summary() == "1/1=900 4/1=900"

  row.pay("2027-01-01")
  row.clear_before(day("2027-03-02"))
  expect row.summary() == "4/1=900" and json.decode<Row>(json.encode(row)) == row
}

test "a bill on the 31st is back on the 31st after January's is cleared" {
  var row = Row.new("Gym", :bill, 30, rule("2027-01-31", :monthly))
  row.pay("2027-01-31")
  row.clear_before(day("2027-02-01"))
  expect row.summary() == "2/28=30 3/31=30 4/30=30"
}

test "clearing goes by the day that's shown, and not by the due date" {
  var row = Row.new("Gym", :bill, 30, rule("2027-01-03", :monthly, :monday_after))
  row.pay("2027-01-03")
  row.move(row.on("2027-03-03"), day("2027-01-02"), 30)
  row.pay("2027-03-03")
  row.clear_before(day("2027-01-04"))
  expect row.summary() == "1/4=30P 2/3=30 4/5=30"

  row.unmark("2027-01-04")
  expect row.summary() == "1/4=30 2/3=30 4/5=30"
}

test "an amount for all later doesn't charge again for a part that's been cleared" {
  var row = split_rent()
  row.mark_paid(row.on("2027-02-01"))
  row.clear_before(day("2027-02-08"))
  expect row.summary() == "1/1=900 2/20=400 3/1=900 4/1=900"
  row.overtype(day("2027-01-01"), 950, :this_and_later)
  expect row.summary() == "1/1=950 2/20=450 3/1=950 4/1=950"
}

test "a new rule can't go back over what's been cleared, or replace what's overdue before it" {
  var row = rent()
  row.pay("2027-02-01")
  row.clear_before(day("2027-02-08"))
  expect row.reschedule(
    rule("2027-02-01", each(Repeat.all)),
    day("2027-02-08"),
  ) fails StartsTooEarly { must_follow: day("2027-02-01") }

  row.reschedule(rule("2027-02-02", :quarterly), day("2027-02-08"))
  expect row.summary() == "1/1=900 2/2=900"
}

test "a one-off that's cleared is spent only when nothing is left from an earlier rule" {
  var row = rent()
  row.pay("2027-02-01")
  row.reschedule(rule("2027-02-05", :once), today)
  row.pay("2027-02-05")
  row.clear_before(day("2027-02-08"))
  expect row.summary() == "1/1=900" and not row.is_spent()
  expect row.remaining_schedule(today) is none

  row.pay("2027-01-01")
  row.clear_before(day("2027-02-08"))
  expect row.summary() == "" and row.is_spent()
}

test "a rule whose very last occurrence is cleared still owes those before it" {
  var row = rent()
  row.move(row.on("2027-02-01"), day("2027-01-07"), 900)
  row.reschedule(rule("9999-11-01", :monthly), today)
  row.pay("9999-12-01")
  row.clear_before(day("2027-01-11"))
  expect row.occurrences(day("9999-12-31")).map(one => one.due) == [day("9999-11-01")]
  expect json.decode<Row>(json.encode(row)) == row
}

test "a row that was saved before there was clearing opens as it was" {
  saved = `{"name":"Rent","kind":"bill","amounts":{"initial":900.00,"changes":[]},`
    + `"schedule":{"first":"2027-02-01","day":1,"repeat":"monthly","weekend":"stay"},`
    + `"former":[{"due":"2027-01-05","date":"2027-01-05"}],`
    + `"paid":{"2027-01-05":{"date":"2027-01-05","amount":900.00}},`
    + `"moves":{"2027-02-01":{"own_day":"2027-02-01","unmarked":{"2027-02-20":400.00},`
    + `"paid":[{"date":"2027-02-01","amount":500.00}]}}}`
  expect json.decode<Row>(saved).summary() == "1/5=900P 2/1=500P 2/20=400 3/1=900 4/1=900"
}

test "a row that was saved with no record of a cut owes nothing more for it" {
  saved = `{"name":"Rent","kind":"bill","amounts":{"initial":120.00,"changes":[]},`
    + `"schedule":{"first":"2027-01-01","day":1,"repeat":"monthly","weekend":"stay"},`
    + `"moves":{"2027-02-01":{"own_day":"2027-02-01","unmarked":{},`
    + `"paid":[{"date":"2027-01-07","amount":200.00}],"cleared":0.00}}}`
  var row = json.decode<Row>(saved)
  expect row.summary() == "1/1=120 1/7=200P 3/1=120 4/1=120"
  row.overtype(day("2027-01-01"), 900, :this_and_later)
  expect row.summary() == "1/1=900 1/7=200P 3/1=900 4/1=900"
}

test "what was typed for cleared occurrences isn't saved, unless another still has that amount" {
  var row = Row.new("Food", :bill, 100, rule("2027-01-01", :weekly))
  row.overtype(day("2027-01-01"), 101, :this_and_later)
  row.overtype(day("2027-01-08"), 102, :just_this)
  row.overtype(day("2027-01-22"), 0, :this_and_later)
  row.overtype(day("2027-01-29"), 103, :this_and_later)
  row.overtype(day("2027-01-29"), 104, :just_this)
  row.pay("2027-01-01")
  row.pay("2027-01-29")
  row.clear_before(day("2027-02-01"))
  expect row.summary().starts_with("1/8=102 1/15=101 2/5=103 2/12=103 ")
  expect row.amounts.is_overtyped(day("2027-01-08"))
  saved = json.encode(row)
  expect not saved.contains("2027-01-22") and not saved.contains("104")
}

test "a one-off that's been cleared has no amount to lose when it's given a new date" {
  var row = Row.new("Vet", :bill, 80, rule("2027-01-01", :once))
  row.overtype(day("2027-01-01"), 90, :this_and_later)
  row.pay("2027-01-01")
  row.clear_before(day("2027-01-04"))
  expect not row.amounts.typed().any(typed => row.is_in_use(typed))
  expect row.amounts_lost_in(row.try_rule(rule("2027-02-01", :once), today)).is_empty()
  row.reschedule(rule("2027-02-01", :once), today)
  expect row.summary() == "2/1=90"
}
