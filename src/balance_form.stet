// The form in which the bank's balance and the cushion are entered.
import time { Date }
import extra/term_ui as ui
import ./budget { Budget }
import ./fields { Mistake }
import ./money

const balance_label = "Balance"
const cushion_label = "Cushion"
const included_label = "Already in it"

// Whether the new balance includes what's due but not marked. A guess either way could count a
// payday twice or forget a bill, so the user has to say.
table Included | title: Str {
  unanswered   | "choose"
  all_of_it    | "yes, so mark them"
  none_of_it   | "no, still to come"
}

pub type BalanceForm { balance: Text = "", cushion: Text = "", included: Included = :unanswered }

pub fn BalanceForm.new() -> BalanceForm { BalanceForm {} }

// A field that's left blank stays as it was.
pub fn BalanceForm.revise(self, take budget: Budget, today: Date) -> Budget {
  if not @balance.is_blank() {
    budget.balance = money.parse_balance(@balance) catch problem {
      fail Mistake { label: balance_label, message: problem.message }
    }
  }

  if not @cushion.is_blank() { budget.cushion = fields.read_amount(cushion_label, @cushion) }
  if @balance.is_blank() or budget.names_due(today).is_empty() { return budget }
  match @included {
    :unanswered => fail Mistake { label: included_label, message: "needs a yes or a no" }
    :all_of_it => budget.mark_included(today)
    :none_of_it => {}
  }

  budget
}

// Draws the fields, and returns true when Enter is pressed.
pub fn BalanceForm.show(edit self, budget: Budget, today: Date) -> Bool {
  var is_entered = fields.text(balance_label, edit @balance, money.format(budget.balance))
  if fields.text(cushion_label, edit @cushion, money.format(budget.cushion)) { is_entered = true }
  due = budget.names_due(today)
  if not @balance.is_blank() and not due.is_empty() {
    ui.text("\nDue by today, and not marked as paid: {due.join(", ")}")
    @included = fields.choice(included_label, Included.all, @included, option => option.title)
  }

  is_entered or ui.is_pressed(:enter)
}
