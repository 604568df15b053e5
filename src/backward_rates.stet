// Spots rates with ranges that would only undo a better rate. A call's charge follows from its zone
// and its seconds, so each of those roughly follows from the charge. Such a rate is slow to fit,
// and planning would drop it anyway, since it closes a loop.

import ./bills { Field }
import ./probes { Probe, rough_bits }
import ./rate_fitting { Scored }
import ./rate_keys { Key }

// The best rates for each field that has been searched.
pub type Shortlists = Map<Field, List<Scored>>

// Returns the fields whose price a code chooses. The code's own ranges needn't be sought in those.
pub fn priced_by(probe: Probe, code: Field, shortlists: Shortlists) -> List<Field> {
  // The code has no rate yet, but none could save more than this.
  code_bits = probe.column(code).sum(rough_bits)
  shortlists.filter_map((field, shortlist) => {
    is_priced = shortlist.any(forward => {
      forward.rate.keys.has(Key { field: code }) and is_sure_to_win(forward, code_bits)
    })

    if is_priced { field } else { none }
  })
}

// Whether a rate has ranges, and a quantity that's itself priced from the rate's target.
pub fn is_backward(scored: Scored, target: Field, shortlists: Shortlists) -> Bool {
  quantity = scored.rate.quantity else return false
  scored.rate.has_ranges() and shortlists[quantity].any(forward => {
    forward.rate.quantity == target and is_sure_to_win(forward, scored.net_saving())
  })
}

// Savings are only estimates, so a rate has to save half as much again as its rival, and a closer
// contest is left to planning. It also needs a price, since flat fees work as well either way
// round.
fn is_sure_to_win(forward: Scored, rival_saving: Int) -> Bool {
  forward.rate.has_price() and 2 * forward.net_saving() > 3 * rival_saving
}
