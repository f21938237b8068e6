// What follows from the claims in row/overtyping.stet.
part of row

// Correcting a mistyped amount for all later leaves as much owed as if it had been typed right.
pub fn correcting_a_typo(listed: Row, due: Date, typo: Amount, right: Amount) -> ProofOnly<Bool> {
  claim result

  var corrected = copy listed, typed_right = copy listed
  corrected.overtype(due, typo, :this_and_later)
  corrected.overtype(due, right, :this_and_later)
  typed_right.overtype(due, right, :this_and_later)
  proof_only(every other: Date { corrected.cents_owed(other) == typed_right.cents_owed(other) })
}
