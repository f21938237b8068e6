// The fields that forms are made of.
import extra/term_ui as ui
import extra/tui { Style }
import ./money { Amount }

const label_width = 14

// What's wrong with a form. A field is known by its label.
pub data Mistake { label: Text, message: Text }

pub fn not_a_date(label: Str) -> Mistake {
  Mistake { label, message: "isn't a date like 2027-01-31" }
}

pub fn read_amount(label: Str, typed: Str) -> Amount {
  money.parse_amount(typed) catch problem { fail Mistake { label, message: problem.message } }
}

// Returns true when Enter is pressed in it.
pub fn text(label: Str, edit value: Text, placeholder: Str = "") -> Bool {
  var is_entered = false
  labeled(label, () => is_entered = ui.text_input(label, edit value, placeholder: placeholder))
  is_entered
}

// One of several options, which Left and Right go round. Returns the one that's chosen now.
pub fn choice<T: Copy + Equal + Owned>(
  label: Str,
  options: [T],
  current: T,
  title: fn(T) -> Text,
) -> T {
  var at = options.find(current) else panic("it's one of the options")
  labeled(label, () => ui.control(label, has_focus => {
    ui.label("‹ {title(current)} ›", style: Style { reverse: has_focus }, width: :fit)
    if ui.is_pressed(:left) { at = (at - 1).floor_mod(options.size) }
    if ui.is_pressed(:right) or ui.is_pressed(:char(' ')) { at = (at + 1) % options.size }
  }))

  options[at]
}

fn labeled(label: Str, control: fn()) {
  ui.row(() => {
    ui.label(label, style: Style { bold: ui.has_focus(label) }, width: :fixed(label_width))
    control()
  })
}

// The bottom of a form.
pub fn footer(mistake: Mistake?, help: Str) {
  ui.text(
    if mistake is some(found) { "{found.label} {found.message}." } else { " " },
    style: ui.theme().error,
  )
  ui.text(help, style: ui.theme().muted)
}
