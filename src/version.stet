// A budget as it was at one point in a run, with an id for each row. The ids tell which rows of two
// versions are the same, whatever they're called, and they aren't saved.
import time { Date }
import ./budget { Budget }
import ./row { Row }

// A row was either on some line of the budget that was loaded, or added in some revision since.
type RowId = loaded(line: Size) | added(revision: Int)

pub type Version { pub readonly budget: Budget, row_ids: List<RowId> }
  where row_ids.size == budget.rows.size

pub fn Version.new(take budget: Budget) -> Version {
  claim identical(result.budget, old budget)

  row_ids = List.filled_by(budget.rows.size, line => RowId.loaded(line))
  Version { budget, row_ids }
}

// Returns the line that one of these rows has in another version, if it's there.
pub fn Version.line_in(self, other: Version, line: Size) -> Size? {
  claim if result is some(found) { line < @budget.rows.size and found < other.budget.rows.size }

  other.row_ids.find(try @row_ids.get(line))
}

// Makes any change that leaves each row on its line.
pub fn Version.revise<E>(edit self, apply: fn(edit Budget) fails E) { apply(edit @budget) }

// Returns its line. No other row may have been added in this revision.
pub fn Version.add_row(edit self, added: Row, revision: Int) -> Size {
  line = @budget.add(added)
  @row_ids.insert(line, :added(revision))
  line
}

pub fn Version.delete_row(edit self, line: Size) {
  _ = @budget.rows.remove(line)
  _ = @row_ids.remove(line)
}

// Returns the line that each row that's left had before.
pub fn Version.clear_past(edit self, today: Date) -> List<Size> {
  claim @budget.balance == (old @budget).balance and @budget.cushion == (old @budget).cushion

  lines = @budget.clear_past(today)
  @row_ids = lines.map(line => @row_ids[line])
  lines
}
