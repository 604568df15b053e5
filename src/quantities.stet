// Decides which quantity a rate should have. Flat fees only have use for one if they're waived
// where it's 0, as they are for unanswered calls.

import ./bills { Bill, Field }
import ./formulas { Formula }
import ./key_search
import ./pairings { Pairing, Quantity }
import ./probes { Probe, rough_bits }
import ./rates { Rate }
import ./surveys { Survey }

// Each quantity is searched with every key, so with no limit, the work would go as a layout's width
// cubed.
const quantities_tried = 16

// Pairs a target with the quantities that best smooth its amounts, either alone or under the keys
// that help with no quantity. They stay in the layout's order.
pub fn likely_pairings(
  survey: Survey,
  probe: Probe,
  target: Field,
  quantities: [Quantity],
) -> List<Pairing> {
  var options = List<Pairing>()
  for quantity in quantities {
    if quantity.field != target { options.push(Pairing.with_quantity(probe, target, quantity)) }
  }

  if options.size <= quantities_tried { return options }
  key_sets = key_search.climb(survey, Pairing.without_quantity(probe, target))
  gains = options.map(pairing => {
    by_keys = key_sets.map(set => set.bits - key_search.bits_with(pairing, set.partition))
    (by_keys.max() else panic("there's always the empty set")) - bits_left_out(pairing)
  })

  gains.sorted_indexes((a, b) => a > b).first_items(quantities_tried).sorted().map(i => options[i])
}

// Estimates the bits that the amounts take where the quantity is 0, and so a rate predicts 0.
fn bits_left_out(pairing: Pairing) -> Int {
  pairing.amounts.sum(rough_bits) - pairing.amount_bits()
}

// Takes the quantity from flat fees, unless they get more of the sample's amounts right with it.
pub fn without_false_waiver(sample: [Bill], target: Field, take rate: Rate) -> Rate {
  if rate.quantity is none or rate.has_price() { return rate }
  never_waived = Rate { ..rate, quantity: none }
  is_waived = exception_count(sample, target, rate) < exception_count(sample, target, never_waived)
  if is_waived { rate } else { never_waived }
}

fn exception_count(sample: [Bill], target: Field, rate: Rate) -> Int {
  formula = Formula.rate(rate)
  sample.sum(bill => formula.discrepancies(bill, target).count(discrepancy => discrepancy != 0))
}
