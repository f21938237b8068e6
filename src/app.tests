import ./helpers { day, rule }
import ./row { Kind }

const today = day("2027-01-06")

type Name = rent | phone | gym

// The rows that are added before ours, and after it.
type Others = (List<(Kind, Name)>, List<(Kind, Name)>)

fn with_others(ours: Row, others: Others) -> Budget {
  var budget = Budget {}
  for listed in unlike(ours, others.0) + [ours] + unlike(ours, others.1) { _ = budget.add(listed) }
  budget
}

// One of the other kind can have our row's name.
fn unlike(ours: Row, others: [(Kind, Name)]) -> List<Row> {
  others
    .map(((kind, name)) => Row.new(name.name, kind, 1000, rule("2027-01-14", :weekly)))
    .filter(other => other.kind != ours.kind or other.name != ours.name)
}

test "whatever other rows come or go, the cursor stays on its occurrence" (
  kind: Kind,
  before: Others,
  after: Others,
) {
  // It has two occurrences in the week of 11 January.
  var ours = Row.new("phone", kind, 50, rule("2027-01-11", :weekly))
  ours.mark_paid(ours.unpaid(day("2027-01-11"))[0])
  ours.reschedule(rule("2027-01-15", :weekly), today)

  var state = App.new(with_others(ours, before), today)
  state.move_by(state.sheet.budget.rows.find(ours) else panic("it was added"), 1)
  state.select_next_in_cell()
  state.reload(with_others(ours, after))
  expect state.selected_row() == ours and state.selected()?.date == day("2027-01-15")
}

// Each letter is a bill's name.
fn bills(names: Str) -> Budget {
  Budget {
    rows: names.char_list().map(name => Row.new("{name}", :bill, 1, rule("2027-01-07", :once))),
  }
}

fn line_after_reload(before: Str, line: Size, after: Str) -> Size {
  var state = App.new(bills(before), today)
  state.move_by(line, 0)
  state.reload(bills(after))
  state.cursor.row
}

test line_after_reload {
  "ABAA", 2, "CCABAA" => 4
  "ABAA", 3, "AACB"   => 1
  "ABC", 1, "DAEC"    => 1
  "ABC", 2, "A"       => 0
  "ABC", 2, ""        => 0
  "", 0, "AB"         => 0
}

// A letter renames the cursor's row, + adds a bill, - deletes one, < and > go up and down, u undoes
// and s saves.
fn line_after_overruling(before: Str, steps: Str, theirs: Str) -> Size {
  var state = App.new(bills(before), today)
  for step in steps.chars {
    match step {
      '+' => state.add_row(bills("N").rows[0])
      '-' => state.delete_row()
      '<' => state.move_by(-1, 0)
      '>' => state.move_by(1, 0)
      'u' => state.undo()
      's' => state.note_saved()
      else => state.replace_row(bills("{step}").rows[0])
    }
  }

  state.reload(bills(theirs))
  state.cursor.row
}

test line_after_overruling {
  "AB", "X", "CAB"       => 1
  "AB", "XY", "CAB"      => 1
  "AB", "X", "XCAB"      => 2
  "AB", "X", "CBX"       => 2
  "AB", "X", "CD"        => 0
  "AB", "X>", "CAB"      => 2
  "AB", "B", "CAB"       => 1
  "AA", ">X", "CAA"      => 2
  "AB", "Xs", "ACX"      => 2
  "AB", "XsY", "ACX"     => 2
  "AB", "Xsu", "ACX"     => 2
  "AB", "-X", "ACB"      => 2
  "AB", "-su>X", "ACB"   => 2
  "AB", "-+X", "BAC"     => 1
  "AB", "+sX<Y>", "CABN" => 3
}
