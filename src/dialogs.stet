// The boxes that open over the calendar.
import extra/term_ui as ui
import ./app { App }
import ./fields { Mistake }
import ./row_form { RowForm }

const width: ui.Length = :fixed(66)

pub type Content = new_row(RowForm) | overruled

pub data Dialog { content: Content, mistake: Mistake? = none }

// Draws the dialog, and returns true when it should close.
pub fn Dialog.show(edit self, edit state: App) -> Bool {
  var is_done = false
  ui.dialog("dialog", @title(), width: width, () => ui.column(padding: (1, 0), () => {
    is_done = show_content(edit @content, edit state) catch mistake {
      ui.focus(mistake.label)
      @mistake = mistake
      false
    }

    fields.footer(@mistake, @help())
    if ui.is_pressed(:escape) { is_done = true }
  }))

  is_done
}

fn Dialog.title(self) -> Text {
  match @content {
    :new_row(form) => "New {form.kind}"
    :overruled => "Your change wasn't saved"
  }
}

fn Dialog.help(self) -> Str {
  match @content {
    :new_row(_) => "Enter save   Tab next field   ←→ choose   Esc cancel"
    :overruled => "Esc close"
  }
}

// Returns true when the user has accepted it, and the change has been made.
fn show_content(edit content: Content, edit state: App) -> Bool {
  match edit content {
    :new_row(form) => {
      if not form.show(state.sheet.today) { return false }
      state.add_row(form.to_row())
    }
    :overruled => {
      ui.text(
        "The file was changed somewhere else first. That version is shown now, so please make your change again."
      )
      return false
    }
  }

  true
}
