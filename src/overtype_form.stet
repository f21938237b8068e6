// The form in which a cell is overtyped, for just that occurrence or for all later ones too.
import extra/term_ui as ui
import ./amounts { Scope }
import ./app { App }
import ./fields { Mistake }
import ./money { Amount }
import ./notices { name_amounts }
import ./question { Question }
import ./row { Occurrence, Row }

const amount_label = "Amount"

pub type OvertypeForm {
  pub readonly name: Text,
  pub readonly occurrence: Occurrence,
  pub readonly is_part: Bool,
  amount: Text,
  // This is set by the key that enters the amount.
  scope: Scope = :just_this,
}

// With no key to start from, it starts from the amount that's there.
pub fn OvertypeForm.new(listed: Row, occurrence: Occurrence, first_key: Char?) -> OvertypeForm {
  OvertypeForm {
    name: listed.name,
    occurrence,
    is_part: listed.split_total(occurrence.due) is not none,
    amount: if first_key is some(key) { "{key}" } else { money.format(occurrence.amount) },
  }
}

// Draws the field, and returns true when Enter or `l` is pressed.
pub fn OvertypeForm.show(edit self) -> Bool {
  var is_entered = fields.text(amount_label, edit @amount)
  if is_entered { @scope = :just_this }
  action = if @is_part { "drop this part" } else { "skip it" }
  ui.label(
    "It's {money.format(@occurrence.amount)} now. Type 0 to {action}.",
    style: ui.theme().muted,
  )
  ui.intercept_keys(event => {
    if event is not :key(:char('l' | 'L'), :plain) { return false }
    @scope = :this_and_later
    is_entered = true
    true
  })

  is_entered
}

fn OvertypeForm.read_amount(self) -> Amount {
  amount = fields.read_amount(amount_label, @amount)
  if @is_part and @scope is :this_and_later {
    fail Mistake { label: amount_label, message: "of a part can't be for all later" }
  }

  amount
}

// An amount for all later has to be asked about first, if it would replace others.
pub fn OvertypeForm.question(self, listed: Row) -> Question? {
  if @scope is :just_this { return none }
  (due, amount) = (@occurrence.due, @read_amount())
  replaced = listed.amounts_replaced_by(due, amount)
  if replaced.is_empty() { return none }
  Question {
    notices: name_amounts(replaced, "will be replaced", "will be replaced"),
    pending: :overtype_all_later(due, amount),
  }
}

pub fn OvertypeForm.apply(self, edit state: App) {
  amount = @read_amount()
  if not @is_part { return state.overtype(@occurrence.due, amount, @scope) }
  state.overtype_part(@occurrence, amount) catch _ {
    fail Mistake { label: amount_label, message: "has to leave the parts under a billion in all" }
  }
}
