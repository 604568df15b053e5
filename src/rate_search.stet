// Proposes rates: for each field and each likely quantity, it looks for the keys that choose a
// tariff, and then fits a tariff to each category.

part range_search

import ./backward_rates { Shortlists }
import ./bills { Bill, Field, Layout }
import ./boundary_fitting { max_range_count }
import ./formulas { Formula }
import ./key_search { KeySet }
import ./pairings { Pairing, Quantity, scaled_amount }
import ./partitions { Partition, max_values_per_key }
import ./planning { Proposal }
import ./probes { Probe, rough_bits }
import ./quantities { likely_pairings, without_false_waiver }
import ./range_fitting { fit_ranges, fitted_to_all, with_values_joined }
import ./rate_fitting { Scored, bits_per_tariff, model_bits }
import ./rate_keys { Key }
import ./rates { Category, Positive, Rate, Tariff, max_key_count, max_keys_with_ranges }
import ./spreads { Signed, Spread }
import ./surveys { Survey }
import ./tariff_fitting { Point, Pricing }

// It's large so that a rare destination still has enough calls to show its tariff.
const probe_size = 16_384

const proposals_per_field = 8

pub fn propose(layout: Layout, sample: [Bill], steps: [Positive]) -> List<Proposal> {
  pricing = Pricing.allowed_by(steps)
  summary = layout.fields_in(none)
  var proposals = propose_among(sample, summary, [], pricing)
  for section in 0..layout.sections.size {
    proposals.append(propose_among(sample, layout.fields_in(section), summary, pricing))
  }

  proposals
}

fn propose_among(
  sample: [Bill],
  own: [Field],
  further_keys: [Field],
  pricing: Pricing,
) -> List<Proposal> {
  [first_field, ..] = own else return []
  probe = Probe.of(sample, first_field.section, own + further_keys, probe_size)
  survey = Survey.of(probe, own + further_keys)
  lines_per_row = probe.line_count.ceil_div(probe_size)
  targets = own.filter(field => survey.value_count(field) > 1)
  all_quantities = targets.map(field => Quantity.of(probe, field))
  var shortlists: Shortlists = Map()

  // Amounts go before codes, so that it's known by then which prices a code chooses.
  for target in targets.sorted_by(field => -survey.value_count(field)) {
    barred = backward_rates.priced_by(probe, target, shortlists)

    // Of two rates that save as much, the first is kept, so those with no quantity come first.
    var rates_found = rates_for(survey, Pairing.without_quantity(probe, target), barred, pricing)
    for pairing in likely_pairings(survey, probe, target, all_quantities) {
      rates_found += rates_for(survey, pairing, barred, pricing)
    }

    shortlists[target] = worth_measuring(rates_found, lines_per_row)
  }

  var proposals = List<Proposal>()
  for field in targets {
    for scored in shortlists[field] {
      if backward_rates.is_backward(scored, field, shortlists) { continue }
      is_rough = scored.rate.has_ranges() and probe.line_count > probe_size
      rate = if is_rough { fitted_to_all(sample, field, scored.rate, pricing) } else { scored.rate }
      proposals.push(Proposal { field, formula: :rate(without_false_waiver(sample, field, rate)) })
    }
  }

  proposals
}

fn rates_for(survey: Survey, pairing: Pairing, barred: [Field], pricing: Pricing) -> List<Scored> {
  key_sets = key_search.likely_keys(survey, pairing)
  plain = key_sets.map(set => rate_fitting.fit(pairing, set.keys(), pricing))
  can_show_price = pairing.quantity is not none and tariff_fitting.differ_widely(pairing.amounts)
  search = RangeSearch {
    survey,
    pairing,
    barred,
    pricing: if can_show_price { pricing } else { :flat_only },
  }

  // A rate with no inputs is a constant, which a column's code deals with.
  (plain + search.run(key_sets, plain)).filter(
    scored => scored.net_saving() > 0 and not scored.rate.inputs().is_empty()
  )
}

// Savings are only estimated here, so a rate with ranges doesn't push out one without. It's slow to
// finish, so it also has to come near the best.
fn worth_measuring(found: [Scored], lines_per_row: Int) -> List<Scored> {
  plain =
    found.filter(scored => not scored.rate.has_ranges()).sorted_by(scored => -scored.net_saving())
  best = shortlist(found.sorted_by(scored => -scored.sample_saving(lines_per_row)))
  shortlist(plain) + best.filter(scored => {
    scored.rate.has_ranges()
      and 4 * scored.sample_saving(lines_per_row) > 3 * best[0].sample_saving(lines_per_row)
  })
}

// A worse rate is only of use if a better one would close a loop, so it has to do without at least
// one input of each better one.
fn shortlist(best_first: [Scored]) -> List<Scored> {
  var kept = List<Scored>()
  for scored in best_first {
    if kept.size == proposals_per_field { break }
    inputs = scored.rate.inputs()
    if kept.all(better => better.rate.inputs().any(input => not inputs.has(input))) {
      kept.push(scored)
    }
  }

  kept
}
