// The state of the interface, and what the user can do to it. There are no ports here, so the
// caller says what day it is.
import time { Date }
import ./dates { Week }

pub type App {
  pub readonly today: Date,
  // The column that the cursor is in.
  pub readonly week: Week,
}

pub fn App.new(today: Date) -> App { App { today, week: dates.week_of(today) } }

pub fn App.first_week(self) -> Week { dates.week_of(@today) }

pub fn App.last_week(self) -> Week { dates.last_week(@today) }

// The cursor stops at the calendar's edges.
pub fn App.move_to_week(edit self, week: Week) { @week = week.clamp(@first_week(), @last_week()) }
