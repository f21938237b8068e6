// The form in which an occurrence, or some of it, is moved to another day.
import time { Date }
import extra/term_ui as ui
import ./budget { Budget }
import ./dates { CalendarDate }
import ./fields { Mistake }
import ./forecast { Forecast }
import ./money { Amount }
import ./row { Occurrence, Row }
import ./sheet { Sheet }

const day_label = "Move to"
const amount_label = "Amount"

pub type MoveForm {
  pub readonly name: Text,
  pub readonly occurrence: Occurrence,
  own_day: CalendarDate,
  day: Text,
  is_day_edited: Bool = false,
  amount: Text = "",
}

pub fn MoveForm.new(listed: Row, occurrence: Occurrence, today: Date) -> MoveForm {
  MoveForm {
    name: listed.name,
    occurrence,
    own_day: listed.own_day(occurrence),
    day: "{max(occurrence.date, today)}",
  }
}

pub fn MoveForm.read_day(self, today: Date) -> CalendarDate {
  // It's taken as typed, and is in the calendar.
  claim if @day.is_blank() {
    succeeds and result == @own_day
  } else if succeeds {
    result == Date.parse(@day.trim())
      and 0 <= time.days_between(today, result) < 8 - today.weekday() + 52 * 7
  }

  if @day.is_blank() { return @own_day }
  day = Date.parse(@day.trim()) else fail fields.not_a_date(day_label)
  last = dates.last_day(today)
  if day < today or day > last {
    fail Mistake { label: day_label, message: "has to be from {today} to {last}" }
  }

  day
}

pub fn MoveForm.read_amount(self) -> Amount {
  if @amount.is_blank() { return @occurrence.amount }
  amount = fields.read_amount(amount_label, @amount)
  if amount == 0 or amount > @occurrence.amount {
    fail Mistake {
      label: amount_label,
      message: "has to be from 0.01 to {money.format(@occurrence.amount)}",
    }
  }

  amount
}

// Draws the fields and what they would lead to, and returns true when Enter is pressed. `row` is
// the line that the occurrence is on.
pub fn MoveForm.show(edit self, sheet: Sheet, row: Size) -> Bool {
  var is_entered = @show_day()
  all_of_it = "all {money.format(@occurrence.amount)}, or type less"
  if fields.text(amount_label, edit @amount, placeholder: all_of_it) { is_entered = true }
  ui.label("")
  ui.text(@outcome(sheet, row) catch _ { " \n " })
  is_entered
}

// The field starts with a whole date, so whatever is first added to that replaces it.
fn MoveForm.show_day(edit self) -> Bool {
  before = copy @day
  is_entered = fields.text(day_label, edit @day, placeholder: "its own day, {dates.long(@own_day)}")
  if @day != before and not @is_day_edited {
    @is_day_edited = true
    @day = copy @day.trim_prefix(before)
  }

  is_entered
}

fn MoveForm.outcome(self, sheet: Sheet, row: Size) -> Text {
  (day, amount) = (@read_day(sheet.today), @read_amount())
  var revised: Budget = copy sheet.budget

  // allow(slow-guard): it looks through one row once, and the forecast goes through them all.
  revised.rows[row].move(@occurrence, day, amount)
  forecast = Forecast.new(revised, sheet.today)
  before = money.format(sheet.forecast.safe_to_spend(revised.cushion))
  after = money.format(forecast.safe_to_spend(revised.cushion))
  tightest = forecast.tightest()
  """
    Safe to spend will go from {before} to {after}.
    Tightest day {dates.long(tightest.date)}, at {money.format(tightest.balance)}.
    """
}
