// Taking up a budget that another copy has saved, and finding the cursor's row in it.
part of app

pub fn App.note_saved(edit self) { @saved = @current }

// Shows a budget that was saved by someone else. An undo would now erase their work.
pub fn App.reload(edit self, take budget: Budget) {
  // The cursor looks for its row by the name that we last saved, and then by the one that it has
  // here. If there's neither, it keeps its line.
  spec saved = (old @saved).budget.rows
  spec before = (old @sheet).budget.rows
  spec line = (old @cursor).row
  spec theirs = old budget
  claim identical(@sheet.budget, theirs)
  claim if (old self).line_before_renaming() is some(saved_line)
      and saved.get(saved_line) is some(ours)
      and namesakes(theirs.rows, ours) > 0 {
    is_found_at(saved, saved_line, theirs.rows, @cursor.row)
  } else if before.get(line) is some(ours) {
    if namesakes(theirs.rows, ours) > 0 {
      is_found_at(before, line, theirs.rows, @cursor.row)
    } else {
      @cursor.row == min(line, max(theirs.rows.size - 1, 0))
    }
  }

  var row: Size? = none
  if @line_before_renaming() is some(saved_line) {
    row = find_again(@saved.budget.rows, saved_line, budget.rows)
  }

  if row is none and @has_rows() {
    row = find_again(@sheet.budget.rows, @cursor.row, budget.rows)
  }

  @lay_out(Frozen.of(Version.new(budget)), @sheet.today, row)
  @history.clear()
  @note_saved()
}

// If the cursor's row has been renamed since the last save, returns the line that it had then.
fn App.line_before_renaming(self) -> Size? {
  line = try @current.line_in(@saved, @cursor.row)
  if @saved.budget.rows[line].name != @selected_row().name { line } else { none }
}

// Returns the line that a row has among other rows, where it's known by its kind and name. Of
// several such rows the second stays the second, or becomes the last if there are now too few.
fn find_again(before: [Row], line: Size, after: [Row]) -> Size? {
  require line < before.size
  claim (result is none) == (namesakes(after, before[line]) == 0)
  claim if result is some(at) {
    at < after.size
      and is_namesake(after[at], before[line])
      and namesakes(after[..at], before[line])
        == min(namesakes(before[..line], before[line]), namesakes(after, before[line]) - 1)
  }

  ours = before[line]
  place = before[..line].count(other => is_namesake(other, ours))
  var found: Size? = none, passed = 0
  for at, other in after {
    invariant passed == namesakes(after[..at], ours) and passed <= place
    invariant match found {
      none => passed == 0
      some(last) => last < at
        and is_namesake(after[last], ours)
        and namesakes(after[..last], ours) == passed - 1
    }

    if not is_namesake(other, ours) { continue }
    if passed == place { return at }
    found = at
    passed += 1
  }

  found
}

fn is_namesake(a: Row, b: Row) -> Bool { a.kind == b.kind and a.name == b.name }

spec fn namesakes(rows: [Row], ours: Row) -> Int {
  rows.count(other => other.kind == ours.kind and other.name == ours.name)
}

// Returns whether the row at `line` of `before` is found at `at` in `after`. It keeps its place
// among the rows of its kind and name, as far as there are enough.
spec fn is_found_at(before: [Row], line: Int, after: [Row], at: Int) -> Bool {
  before.get(line) is some(ours)
    and after.get(at) is some(found)
    and found.kind == ours.kind
    and found.name == ours.name
    and namesakes(after[..at], ours)
      == min(namesakes(before[..line], ours), namesakes(after, ours) - 1)
}
