import ./helpers { day, rule }
import ./row { Kind }

const today = day("2027-01-06")

type Name = rent | phone | gym

// The rows that are added before ours, and after it.
type Others = (List<(Kind, Name)>, List<(Kind, Name)>)

fn with_others(ours: Row, others: Others) -> Budget {
  var budget = Budget {}
  for listed in unlike(ours, others.0) + [ours] + unlike(ours, others.1) { _ = budget.add(listed) }
  budget
}

// One of the other kind can have our row's name.
fn unlike(ours: Row, others: [(Kind, Name)]) -> List<Row> {
  others
    .map(((kind, name)) => Row.new(name.name, kind, 1000, rule("2027-01-14", :weekly)))
    .filter(other => other.kind != ours.kind or other.name != ours.name)
}

test "whatever other rows come or go, the cursor stays on its occurrence" (
  kind: Kind,
  before: Others,
  after: Others,
) {
  // It has two occurrences in the week of 11 January.
  var ours = Row.new("phone", kind, 50, rule("2027-01-11", :weekly))
  ours.mark_paid(ours.unpaid(day("2027-01-11"))[0])
  ours.reschedule(rule("2027-01-15", :weekly), today)

  var state = App.new(with_others(ours, before), today)
  state.move_by(state.sheet.budget.rows.find(ours) else panic("it was added"), 1)
  state.select_next_in_cell()
  state.reload(with_others(ours, after))
  expect state.selected_row() == ours and state.selected()?.date == day("2027-01-15")
}

type Days = Int where 0 <= it <= 9

type Step =
  | next_in_cell
  | go(rows: Bool, weeks: Bool)
  | mark
  | move_half(Days)
  | skip
  | add
  | delete
  | clear
  | midnight
  | undo

test "whatever was done, undo puts the cursor back on what it was on" (steps: [Step; 24]) {
  // The cursor starts on the last of three parts in a cell.
  var state = App.new(bills("AB"), today)
  for date in ["2027-01-08", "2027-01-09"] { state.move_money(state.cell()[0], day(date), 0.25) }

  var was_on = List<(Size, Occurrence?)>()
  for step in steps {
    revision = state.revision
    before = (state.cursor.row, state.selected())
    match step {
      :next_in_cell => state.select_next_in_cell()
      :go(is_down, is_on) => state.move_by(if is_down { 1 } else { -1 }, if is_on { 1 } else { -1 })
      :mark => state.toggle_paid() catch _ {}
      :move_half(days) => {
        one = state.selected_to_move() catch _ { continue }
        to = state.sheet.today.plus_days(days) else panic("it's in 2027")
        state.move_money(one, to, money.Money.units(one.amount.units.ceil_div(2)))
      }
      :skip =>
        state.overtype((state.selected_to_overtype() catch _ { continue }).due, 0, :just_this)
      :add => state.add_row(Row.new("Pay", :income, 1, rule("2027-01-08", :weekly)))
      :delete => if state.has_rows() { state.delete_row() }
      :clear => state.clear_past()
      :midnight => state.set_today(state.sheet.today.plus_days(3) else panic("it's in 2027"))
      :undo => {
        expected = was_on.pop() else continue
        state.undo()
        expect state.cursor.row == expected.0
        expect expected.1 is none or state.selected() == expected.1
        continue
      }
    }

    if state.revision != revision { was_on.push(before) }
  }
}

// Each letter is a bill's name.
fn bills(names: Str) -> Budget {
  Budget {
    rows: names.char_list().map(name => Row.new("{name}", :bill, 1, rule("2027-01-07", :once))),
  }
}

fn line_after_reload(before: Str, line: Size, after: Str) -> Size {
  var state = App.new(bills(before), today)
  state.move_by(line, 0)
  state.reload(bills(after))
  state.cursor.row
}

test line_after_reload {
  "ABAA", 2, "CCABAA" => 4
  "ABAA", 3, "AACB"   => 1
  "ABC", 1, "DAEC"    => 1
  "ABC", 2, "A"       => 0
  "ABC", 2, ""        => 0
  "", 0, "AB"         => 0
}

// A letter renames the cursor's row, + adds a bill, - deletes one, < and > go up and down, u undoes
// and s saves.
fn line_after_overruling(before: Str, steps: Str, theirs: Str) -> Size {
  var state = App.new(bills(before), today)
  for step in steps.chars {
    match step {
      '+' => state.add_row(bills("N").rows[0])
      '-' => state.delete_row()
      '<' => state.move_by(-1, 0)
      '>' => state.move_by(1, 0)
      'u' => state.undo()
      's' => state.note_saved()
      else => state.replace_row(bills("{step}").rows[0])
    }
  }

  state.reload(bills(theirs))
  state.cursor.row
}

test line_after_overruling {
  "AB", "X", "CAB"       => 1
  "AB", "XY", "CAB"      => 1
  "AB", "X", "XCAB"      => 2
  "AB", "X", "CBX"       => 2
  "AB", "X", "CD"        => 0
  "AB", "X>", "CAB"      => 2
  "AB", "B", "CAB"       => 1
  "AA", ">X", "CAA"      => 2
  "AB", "Xs", "ACX"      => 2
  "AB", "XsY", "ACX"     => 2
  "AB", "Xsu", "ACX"     => 2
  "AB", "-X", "ACB"      => 2
  "AB", "-su>X", "ACB"   => 2
  "AB", "-+X", "BAC"     => 1
  "AB", "+sX<Y>", "CABN" => 3
}
