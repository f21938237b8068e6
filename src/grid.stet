// Draws the calendar, which has a column for each week.
import extra/term_ui as ui
import extra/tui { Frame, Style }
import ./app { App }
import ./dates { Week }

const name_width = 16
const cell_width = 10

// The first week that's in view.
pub data Scroll { week: Week }

pub fn show(state: App, edit scroll: Scroll) {
  ui.with_size((columns, _) => {
    week_count = max((columns - name_width) / cell_width, 1)
    scroll.week = first_in_view(
      scroll.week,
      week_count,
      cursor: state.week,
      first: state.first_week(),
      last: state.last_week(),
    )
    ui.canvas((edit frame) => {
      for week in scroll.week..=min(scroll.week + week_count - 1, state.last_week()) {
        draw_heading(edit frame, state, week, name_width + (week - scroll.week + 1) * cell_width)
      }
    })
  })
}

// Scrolls as little as it takes to show the cursor, and leaves no room unused after `last`.
fn first_in_view(previous: Int, count: Int, cursor: Int, first: Int, last: Int) -> Int {
  previous.clamp(cursor - count + 1, cursor).clamp(first, max(last - count + 1, first))
}

fn draw_heading(edit frame: Frame, state: App, week: Week, right: Int) {
  style = Style { bold: true, underline: week == state.week }
  put_right(edit frame, right - 1, 0, dates.day_and_month(dates.monday_of(week)), style)
}

// Writes text that ends just before the column `right`.
fn put_right(edit frame: Frame, right: Int, line: Int, text: Str, style: Style) {
  frame.put(right - tui.display_width(text), line, text, style)
}
