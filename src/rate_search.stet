// Proposes rates. The summary, and then each section, goes through these stages:
//
// 1. Draw some of the sample's lines, and survey their fields (probes, surveys).
// 2. Take each field that varies as the target. Pair it with no quantity, and with each likely one
//    (pairings, quantities).
// 3. For each pairing, find the keys that may choose a tariff by value (key_search), and fit their
//    tariffs (rate_fitting).
// 4. From those rates, look for keys that choose by range (range_search, suspects), though not
//    among the fields whose price the target chooses (backward_rates).
// 5. Keep a shortlist of the target's best rates.
// 6. Once each target has its shortlist, drop the rates that only undo better ones
//    (backward_rates).
// 7. Finish the rest on the whole sample, which settles their boundaries (range_fitting) and
//    whether their flat fees are waived (quantities).
//
// Every saving here is an estimate. Planning measures the proposals, and decides which are adopted.

import ./backward_rates { Shortlists }
import ./bills { Bill, Field, Layout }
import ./key_search
import ./pairings { Pairing, Quantity }
import ./planning { Proposal }
import ./probes { Probe }
import ./quantities
import ./range_fitting
import ./range_search { RangeSearch }
import ./rate_fitting { Scored }
import ./rates { Positive, Rate }
import ./surveys { Survey }
import ./tariff_fitting { Pricing }

// It's large so that a rare destination still has enough calls to show its tariff.
const probe_size = 16_384

const proposals_per_field = 8

pub fn propose(layout: Layout, sample: [Bill], steps: [Positive]) -> List<Proposal> {
  pricing = Pricing.allowed_by(steps)
  summary = layout.fields_in(none)
  var proposals = propose_among(sample, summary, [], pricing)
  for section in 0..layout.sections.size {
    proposals.append(propose_among(sample, layout.fields_in(section), summary, pricing))
  }

  proposals
}

fn propose_among(
  sample: [Bill],
  own: [Field],
  further_keys: [Field],
  pricing: Pricing,
) -> List<Proposal> {
  [first_field, ..] = own else return []
  probe = Probe.of(sample, first_field.section, own + further_keys, probe_size)
  survey = Survey.of(probe, own + further_keys)
  targets = own.filter(field => survey.value_count(field) > 1)
  shortlists = search(probe, survey, targets, pricing)

  var proposals = List<Proposal>()
  for field in targets {
    for scored in shortlists[field] {
      if backward_rates.is_backward(scored, field, shortlists) { continue }
      rate = finished(sample, probe, field, scored.rate, pricing)
      proposals.push(Proposal { field, formula: :rate(rate) })
    }
  }

  proposals
}

fn search(probe: Probe, survey: Survey, targets: [Field], pricing: Pricing) -> Shortlists {
  lines_per_row = probe.line_count.ceil_div(probe_size)
  all_quantities = targets.map(field => Quantity.of(probe, field))
  var shortlists: Shortlists = Map()

  // Amounts go before codes, so that it's known by then which prices a code chooses.
  for target in targets.sorted_by(field => -survey.value_count(field)) {
    barred = backward_rates.priced_by(probe, target, shortlists)

    // Of two rates that save as much, the first is kept, so those with no quantity come first.
    var found = rates_for(survey, Pairing.without_quantity(probe, target), barred, pricing)
    for pairing in quantities.likely_pairings(survey, probe, target, all_quantities) {
      found += rates_for(survey, pairing, barred, pricing)
    }

    shortlists[target] = worth_measuring(found, lines_per_row)
  }

  shortlists
}

fn rates_for(survey: Survey, pairing: Pairing, barred: [Field], pricing: Pricing) -> List<Scored> {
  key_sets = key_search.likely_keys(survey, pairing)
  by_value = key_sets.map(set => rate_fitting.fit(pairing, set.keys(), pricing))
  can_show_price = pairing.quantity is not none and tariff_fitting.differ_widely(pairing.amounts)
  ranges = RangeSearch {
    survey,
    pairing,
    barred,
    pricing: if can_show_price { pricing } else { :flat_only },
  }

  // A rate with no inputs is a constant, which a column's code deals with.
  (by_value + ranges.run(key_sets, by_value)).filter(
    scored => scored.net_saving() > 0 and not scored.rate.inputs().is_empty()
  )
}

// Savings are only estimated here, so a rate with ranges doesn't push out one without. It's slow to
// finish, so it also has to come near the best.
fn worth_measuring(found: [Scored], lines_per_row: Int) -> List<Scored> {
  by_value =
    found.filter(scored => not scored.rate.has_ranges()).sorted_by(scored => -scored.net_saving())
  best = shortlist(found.sorted_by(scored => -scored.sample_saving(lines_per_row)))
  shortlist(by_value) + best.filter(scored => {
    scored.rate.has_ranges()
      and 4 * scored.sample_saving(lines_per_row) > 3 * best[0].sample_saving(lines_per_row)
  })
}

// A worse rate is only of use if a better one would close a loop, so it has to do without at least
// one input of each better one.
fn shortlist(best_first: [Scored]) -> List<Scored> {
  var kept = List<Scored>()
  for scored in best_first {
    if kept.size == proposals_per_field { break }
    inputs = scored.rate.inputs()
    if kept.all(better => better.rate.inputs().any(input => not inputs.has(input))) {
      kept.push(scored)
    }
  }

  kept
}

fn finished(
  sample: [Bill],
  probe: Probe,
  target: Field,
  take rate: Rate,
  pricing: Pricing,
) -> Rate {
  if rate.has_ranges() and probe.line_count > probe_size {
    rate = range_fitting.fitted_to_all(sample, target, rate, pricing)
  }

  quantities.without_false_waiver(sample, target, rate)
}
