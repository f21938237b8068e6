// Where one occurrence's money is, once some or all of it has been moved.
import json { Json }
import time { Date }
import ./dates { CalendarDate }
import ./money { Amount, Money }
import ./row { Payment }

pub type Parts {
  // The day that the rule gives, after any move for a weekend.
  pub readonly own_day: CalendarDate,
  // These are kept by day, so two that meet become one.
  pub readonly unmarked: Map<CalendarDate, Amount>,
  pub readonly paid: List<Payment> = [],
  // The sum of the paid parts that have been cleared. They still count toward the total.
  pub readonly cleared: Amount = 0,
  // If a cut took the last unmarked part, this is its day. A rise is owed there.
  cut_day: CalendarDate? = none,
}
  // There's always a part, if only a cleared one, and one of 0.00 is the only one. A file is tested
  // against these.
  claim @unmarked.size + @paid.size > 0 or @cleared > 0
  claim every _, amount in @unmarked {
    amount > 0 or (@unmarked.size + @paid.size == 1 and @cleared == 0)
  }
  claim every payment in @paid {
    payment.amount > 0 or (@unmarked.size + @paid.size == 1 and @cleared == 0)
  }
  claim @cut_day is none or (@unmarked.is_empty() and every payment in @paid { payment.amount > 0 })

  claim every method except [clear_before] { @cleared == old @cleared }

pub Parts is Json

// An occurrence that hasn't been moved yet.
pub fn Parts.new(own_day: CalendarDate, amount: Amount) -> Parts {
  claim result.own_day == own_day and not result.is_any_paid() and result.adds_up_to(amount)
  claim every day: CalendarDate {
    result.unmarked.get(day) == if day == own_day { amount } else { none }
  }

  var unmarked = Map<CalendarDate, Amount>()
  unmarked[own_day] = amount
  Parts { own_day, unmarked }
}

pub spec fn Parts.cents_owed(self) -> Int { @unmarked.values().sum(amount => amount.units) }

pub spec fn Parts.cents_paid(self) -> Int {
  @cleared.units + @paid.sum(payment => payment.amount.units)
}

pub spec fn Parts.cents_on(self, day: CalendarDate) -> Int { @unmarked.get(day)?.units else 0 }

// It's paid off once the user has marked its last part, or typed 0 in it.
pub fn Parts.is_paid_off(self) -> Bool { @unmarked.is_empty() and @cut_day is none }

// Payments never change, so they can be more than the total, or less once it's paid off.
pub spec fn Parts.adds_up_to(self, total: Amount) -> Bool {
  if @unmarked.is_empty() {
    @is_paid_off() or total.units <= @cents_paid()
  } else {
    @cents_owed() + @cents_paid() == total.units
  }
}

pub fn Parts.is_split(self) -> Bool { @unmarked.size + @paid.size > 1 or @cleared > 0 }

pub fn Parts.is_any_paid(self) -> Bool { not @paid.is_empty() or @cleared > 0 }

// Returns whether it's all unmarked and on its own day, like an occurrence that was never moved.
pub fn Parts.is_back_in_place(self) -> Bool { not @is_split() and @unmarked.has(@own_day) }

// It's settled once any of it is paid, or its own day has passed.
pub fn Parts.is_settled(self, today: Date) -> Bool { @is_any_paid() or @own_day < today }

// Returns whether all the money that was moved in `before` is still on its day.
pub fn Parts.keeps_moved(self, before: Parts) -> Bool {
  claim result == every day: CalendarDate {
    day == before.own_day or @cents_on(day) >= before.cents_on(day)
  }

  before.unmarked.all(
    (day, amount) => day == before.own_day or (@unmarked.get(day) else 0) >= amount
  )
}

pub fn Parts.total(self) -> Money {
  claim result.units == @cents_owed() + @cents_paid()

  @cleared + Money.units(
    @unmarked.values().sum(amount => amount.units) + @paid.sum(payment => payment.amount.units)
  )
}

pub fn Parts.move(edit self, from: CalendarDate, to: CalendarDate, amount: Amount) {
  require @unmarked.get(from) is some(there) and (amount == there or 0 < amount < there)
  claim @cents_owed() == (old self).cents_owed() and not @unmarked.is_empty()
  claim @own_day == old @own_day and @paid == old @paid
  claim every day: CalendarDate {
    @cents_on(day)
      == (old self).cents_on(day)
        - (if day == from { amount.units } else { 0 })
        + (if day == to { amount.units } else { 0 })
  }

  if amount == @unmarked[from] {
    _ = @unmarked.swap_remove(from)
  } else {
    @unmarked[from] -= amount
  }

  @unmarked[to] = (@unmarked.get(to) else 0) + amount
}

// The rule now gives another day. Moved money keeps its day, and the rest follows the rule.
pub fn Parts.follow_rule(edit self, own_day: CalendarDate) {
  claim @own_day == own_day and @paid == old @paid and @cents_owed() == (old self).cents_owed()
  claim @unmarked.is_empty() == (old @unmarked).is_empty() and @cut_day == old @cut_day
  claim every day: CalendarDate {
    @cents_on(day)
      == (if day == old @own_day { 0 } else { (old self).cents_on(day) })
        + (if day == own_day { (old self).cents_on(old @own_day) } else { 0 })
  }

  if @unmarked.get(@own_day) is some(amount) { @move(@own_day, own_day, amount) }
  @own_day = own_day
}

// A rise goes to the latest unmarked part. A cut comes off that one, then the one before, and so
// on.
pub fn Parts.set_total(edit self, total: Amount) {
  claim @adds_up_to(total) and @own_day == old @own_day and @paid == old @paid

  // What's paid counts toward the total. No total pays it off, or undoes that.
  claim @is_paid_off() == (old self).is_paid_off()
  claim @cents_owed() == if @is_paid_off() { 0 } else { max(total.units - @cents_paid(), 0) }

  // No money goes to a new day, but for that of the last part to go, which was the earliest.
  claim every day, _ in @unmarked { (old @unmarked).has(day) or day == old @cut_day }
  claim if @cut_day is some(day) { day == ((old @unmarked).keys().min() else old @cut_day) }

  // Parts go from the latest, and only the latest that's left changes.
  claim every later, _ in @unmarked {
    every day, amount in old @unmarked {
      if day < later { @unmarked.get(day) == amount }
    }
  }

  claim if (old self).adds_up_to(total) { identical(self, old self) }

  if @total() == total { return }
  if @cut_day is some(day) and @total() < total {
    @unmarked[day] = total - @total()
    @cut_day = none
    return
  }

  while @unmarked.keys().max() is some(latest) {
    invariant every day, amount in @unmarked { (old @unmarked).get(day) == amount }
    invariant every later, _ in @unmarked {
      every day, _ in old @unmarked { later <= day or @unmarked.has(day) }
    }

    invariant if (old @unmarked).is_empty() { identical(self, old self) }
    invariant if @unmarked.is_empty() and not (old @unmarked).is_empty() {
      total.units <= @cents_paid() and @cut_day == (old @unmarked).keys().min()
    }

    left = total - (@total() - @unmarked[latest])
    if left > 0 or not @is_split() {
      @unmarked[latest] = left
      return
    }

    _ = @unmarked.swap_remove(latest)
    if @unmarked.is_empty() { @cut_day = latest }
  }
}

// A part that falls to 0.00 goes. If it's the only one, it's a skip.
pub fn Parts.overtype(edit self, day: CalendarDate, amount: Amount) {
  require @unmarked.has(day)
  claim @own_day == old @own_day and @paid == old @paid
  claim every other: CalendarDate {
    @cents_on(other) == if other == day { amount.units } else { (old self).cents_on(other) }
  }

  if amount == 0 and @is_split() { _ = @unmarked.swap_remove(day) } else { @unmarked[day] = amount }
}

pub fn Parts.mark_paid(edit self, day: CalendarDate) {
  require @unmarked.has(day)

  @paid.push(Payment { date: day, amount: @unmarked[day] })
  _ = @unmarked.swap_remove(day)
}

// As with a whole payment, what's owed again goes by the total as it is now.
pub fn Parts.mark_unpaid(edit self, payment: Payment, total: Amount) {
  require @paid.has(payment)
  claim @adds_up_to(total)

  _ = @paid.remove(@paid.find(payment) else panic("it's paid"))
  @unmarked[payment.date] = (@unmarked.get(payment.date) else 0) + payment.amount
  @cut_day = none
  @set_total(total)
}

// Returns whether there's nothing here but payments from before this day.
pub fn Parts.is_all_paid_before(self, day: Date) -> Bool {
  @unmarked.is_empty() and @paid.all(payment => payment.date < day)
}

// Keeps only the sum of the payments from before this day. Some other part has to be left.
pub fn Parts.clear_before(edit self, day: Date) {
  require not @is_all_paid_before(day)
  claim @paid == (old @paid).filter(payment => payment.date >= day)
  claim @own_day == old @own_day
    and identical(@unmarked, old @unmarked)
    and @cut_day == old @cut_day
  claim @cents_paid() == (old self).cents_paid()
  claim @is_split() == (old self).is_split() and @is_any_paid() == (old self).is_any_paid()

  @cleared += @paid.filter(payment => payment.date < day).sum(payment => payment.amount)
  @paid.retain(payment => payment.date >= day)
}
