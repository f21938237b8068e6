// The size of the screen, and whether a dialog fits on it. One that's too tall scrolls.
import extra/tui

// A dialog's width takes in its border.
pub const usual_width = 66

// The border, its padding and ours take three columns on each side, and a line at each end.
const border_columns = 6
const border_lines = 2

pub data Room { columns: Size, lines: Size }

// Returns whether a dialog has its usual width, and this many lines inside its border.
pub fn Room.fits_lines(self, count: Size) -> Bool {
  @columns >= usual_width and count + border_lines <= @lines
}

// Returns whether all of this text is in sight in a dialog, which narrows with the screen.
pub fn Room.fits_text(self, text: Str, width: Size) -> Bool {
  columns = min(@columns, width) - border_columns
  columns > 0 and tui.wrap([tui.Run { text }], columns).size + border_lines <= @lines
}
