// Decides which quantity a rate should have. Flat fees only have use for one if they're waived
// where it's 0, as they are for unanswered calls.

part of rate_search

// Whether there's no quantity, or the rows where it's 0 are charged less than half as often as the
// others.
fn Probe.suits_flat_fees(self, pairing: Pairing) -> Bool {
  if pairing.quantity == @no_quantity() { return true }
  amounts = @columns[pairing.target]
  charged_with = pairing.rows.count(row => amounts[row] != 0)
  charged_without = amounts.count(amount => amount != 0) - charged_with
  2 * charged_without * pairing.rows.size < charged_with * (amounts.size - pairing.rows.size)
}

// Takes the quantity from flat fees, unless they get more of the sample's amounts right with it.
fn without_false_waiver(sample: [Bill], target: Field, take rate: Rate) -> Rate {
  if rate.quantity is none or rate.has_price() { return rate }
  never_waived = Rate { ..rate, quantity: none }
  is_waived = exception_count(sample, target, rate) < exception_count(sample, target, never_waived)
  if is_waived { rate } else { never_waived }
}

fn exception_count(sample: [Bill], target: Field, rate: Rate) -> Int {
  formula = Formula.rate(rate)
  sample.sum(bill => formula.discrepancies(bill, target).count(discrepancy => discrepancy != 0))
}
