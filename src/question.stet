// Notices that have a dialog to themselves, and a change that waits there for `y`.
import time { Date }
import extra/term_ui as ui
import ./app { App }
import ./money { Amount }
import ./notices { show_notices }
import ./room { Room, usual_width }
import ./row { Row }
import ./row_form { RowForm }

// This has room for each amount that would be replaced on a line of its own.
const replacing_width = 76

pub data Question { notices: List<Text>, pending: Pending }

pub type Pending = save_row(Revision) | overtype_all_later(due: Date, amount: Amount)

// A row that's ready to be saved, as a form gave it on one day.
pub data Revision { form: RowForm, today: Date, revised: Row }

pub fn Question.width(self) -> Size {
  match @pending {
    :save_row(_) => usual_width
    :overtype_all_later(_, _) => replacing_width
  }
}

pub fn Question.title(self, room: Room) -> Str {
  if not @is_in_sight(room) { return "Enlarge the screen, or press Esc" }
  match @pending {
    :save_row(_) => "Save it anyway?"
    :overtype_all_later(_, _) => "Change all later?"
  }
}

pub fn Question.help(self) -> Str {
  match @pending {
    :save_row(_) => "y save   Esc cancel"
    :overtype_all_later(_, _) => "y replace   Esc cancel"
  }
}

fn Question.is_in_sight(self, room: Room) -> Bool {
  room.fits_text("{@notices.join("\n")}\n\n{@help()}", @width())
}

// Draws the notices, and returns true when `y` is pressed with the whole question in sight.
pub fn Question.show(self, room: Room) -> Bool {
  show_notices(@notices)
  ui.is_pressed(:char('y')) and @is_in_sight(room)
}

pub fn Question.apply(self, edit state: App) {
  match @pending {
    :save_row(revision) => state.replace_row(revision.revised)
    :overtype_all_later(due, amount) => state.overtype(due, amount, :this_and_later)
  }
}
