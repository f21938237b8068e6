// The lemmas behind the claims in amounts.stet.
part of amounts

proof fn counts_go_up(rule: Schedule, earlier: Date, later: Date) {
  require earlier <= later
  claim rule.count_before(earlier) <= rule.count_before(later)
}

proof fn counts_are_exact(rule: Schedule, date: Date) {
  claim rule.count_before(date) == 0
    or (rule.due(rule.count_before(date) - 1) is some(due) and due < date)
}

proof fn redating_stays_in_range(change: Change, before: Schedule, after: Schedule) {
  require change.scope is :this_and_later
  claim if change.redated(before, after) is some(same) { same.due >= min(change.due, after.first) }
}

proof fn redating_keeps_order(first: Change, second: Change, before: Schedule, after: Schedule) {
  require first.scope is :this_and_later, second.scope is :this_and_later, first.due <= second.due
  claim if second.redated(before, after) is some(later) {
    first.redated(before, after) is some(earlier) and earlier.due <= later.due
  }

  (i, j) = (before.count_before(first.due), before.count_before(second.due))
  counts_go_up(before, first.due, second.due)
  counts_go_up(after, first.due, second.due)
  counts_are_exact(after, first.due)
  counts_are_exact(after, second.due)
  schedule.is_in_order(before, i)
  schedule.is_in_order(before, j)
  schedule.is_in_order(after, i)
  schedule.is_in_order(after, j)
  if i > 0 { schedule.is_in_order(after, i - 1) }
  if j > 0 { schedule.is_in_order(after, j - 1) }
}
