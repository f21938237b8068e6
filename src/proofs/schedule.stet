// The lemmas behind the claims in schedule.stet.
part of schedule

proof fn weekend_keeps_order(weekend: Weekend, earlier: CalendarDate, later: CalendarDate) {
  require earlier <= later
  claim weekend.apply(earlier) <= weekend.apply(later)
}

// A move for a weekend never takes an occurrence past another.
proof fn slots_are_in_order(rule: Schedule, earlier: Size, later: Size) {
  require earlier < later
  claim if rule.slot(later) is some(second) {
    rule.slot(earlier) is some(first) and first.due < second.due and first.date <= second.date
  }

  is_in_order(rule, earlier)
  if rule.due(earlier) is some(first) and rule.due(later) is some(second) {
    weekend_keeps_order(rule.weekend, first, second)
  }
}

// A rule that starts at one of another's occurrences has the same ones from there on.
proof fn goes_on(rule: Schedule, rest: Schedule, count: Size, index: Size) {
  require count <= index, rule.due(count) == rest.first
  require rest.repeat == rule.repeat, rest.weekend == rule.weekend
  require rule.repeat.months == 0 or rest.day == rule.day
  claim rest.slot(index - count) == rule.slot(index)
}

// What follows for a list of a rule's first few occurrences.
proof fn first_slots(rule: Schedule, slots: [Slot]) {
  require slots.size <= 1 << 48, every index, slot in slots { slot == rule.slot(index) }
  claim is_by_due(slots)
  claim every slot in slots { rule.gives(slot) and rule.first <= slot.due }
  claim every slot: Slot {
    if rule.gives(slot) and not slots.has(slot) {
      rule.slot(slots.size) is some(next) and next.due <= slot.due and next.date <= slot.date
    }
  }

  prove every index: Size {
    if index > slots.size and rule.slot(index) is some(slot) {
      rule.slot(slots.size) is some(next) and next.due <= slot.due and next.date <= slot.date
    }
  } by {
    slots_are_in_order(rule, slots.size, index)
  }
}
