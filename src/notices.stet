// Notices, which say what a change would lose before it's made.
import extra/term_ui as ui
import extra/tui { Style }
import ./amounts { Change, Scope }
import ./dates
import ./money

pub const warning = Style { color: :yellow }

// Gives a line to the one-time amounts and a line to those for all later, with the first of each.
pub fn name_amounts(changes: [Change], one_time_fate: Str, later_fate: Str) -> List<Text> {
  var notices = List<Text>()
  for scope in Scope.all {
    alike = changes.filter(change => change.scope == scope)
    first = alike.first() else continue
    fate = match scope {
      :just_this => "on {dates.long(first.due)} {one_time_fate}"
      :this_and_later => "from {dates.long(first.due)} {later_fate}"
    }

    notices.push("{money.format(first.amount)} {fate}{first_of(alike.size)}.")
  }

  notices
}

// Ends a notice that names only the first of several.
pub fn first_of(count: Size) -> Text {
  if count > 1 { ", the first of {count}" } else { "" }
}

pub fn show_notices(notices: [Text]) {
  for notice in notices { ui.text(notice, style: warning) }
}
