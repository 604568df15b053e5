// Proposes rates: for each field and each likely quantity, it looks for the keys that choose a
// tariff, and then fits a tariff to each category.

part pairings, range_search, range_fitting, quantities

import ./bills { Bill, Field, Layout }
import ./boundary_fitting { Line, max_range_count }
import ./formulas { Formula }
import ./partitions { Partition, max_values_per_key }
import ./planning { Proposal }
import ./probes { Probe, rough_bits }
import ./rate_keys { Key }
import ./rates { Category, Positive, Rate, Tariff, max_key_count, max_keys_with_ranges }
import ./spreads { Signed, Spread }
import ./surveys { Survey }
import ./tariff_fitting { Point, Pricing }

// It's large so that a rare destination still has enough calls to show its tariff.
const probe_size = 16_384

const first_keys_tried = 3
const proposals_per_field = 8

// Roughly what one more tariff, or one more boundary, adds to a saved model.
const bits_per_tariff = 64
const bits_per_boundary = 24

pub fn propose(layout: Layout, sample: [Bill], steps: [Positive]) -> List<Proposal> {
  pricing = Pricing.allowed_by(steps)
  summary = layout.fields_in(none)
  var proposals = propose_among(sample, summary, [], pricing)
  for section in 0..layout.sections.size {
    proposals.append(propose_among(sample, layout.fields_in(section), summary, pricing))
  }

  proposals
}

data KeySet { partition: Partition, roughness: Int }

fn KeySet.keys(self) -> [Key] { @partition.keys }

// A rate, and the rough bits that it takes off a probe's amounts.
data Scored { rate: Rate, bits_saved: Int }

// What's left of that once the rate itself is stored.
fn Scored.net_saving(self) -> Int { @bits_saved - model_bits(@rate) }

fn propose_among(
  sample: [Bill],
  own: [Field],
  further_keys: [Field],
  pricing: Pricing,
) -> List<Proposal> {
  [first_field, ..] = own else return []
  probe = Probe.of(sample, first_field.section, own + further_keys, probe_size)
  survey = Survey.of(probe, own + further_keys)
  lines_per_row = probe.line_count.ceil_div(probe_size)
  targets = own.filter(field => survey.value_count(field) > 1)
  quantities = targets.map(field => Quantity.of(probe, field))
  var found = Map<Field, List<Scored>>()

  // Amounts go before codes, so that it's known by then which prices a code chooses.
  for target in targets.sorted_by(field => -survey.value_count(field)) {
    barred = priced_by(probe, target, found)

    // Of two rates that save as much, the first is kept, so those with no quantity come first.
    var rates_found = rates_for(survey, Pairing.without_quantity(probe, target), barred, pricing)
    for pairing in likely_pairings(survey, probe, target, quantities) {
      rates_found += rates_for(survey, pairing, barred, pricing)
    }

    found[target] = worth_measuring(rates_found, lines_per_row)
  }

  var proposals = List<Proposal>()
  for field in targets {
    for scored in found[field] {
      if scored.rate.has_ranges() and is_backward(scored, field, found) { continue }
      rate = fitted_to_all(sample, field, scored.rate, pricing)
      proposals.push(Proposal { field, formula: :rate(without_false_waiver(sample, field, rate)) })
    }
  }

  proposals
}

fn rates_for(survey: Survey, pairing: Pairing, barred: [Field], pricing: Pricing) -> List<Scored> {
  key_sets = likely_keys(survey, pairing)
  plain = key_sets.map(set => fit(pairing, set.keys(), pricing))
  can_show_price = pairing.quantity is not none and tariff_fitting.differ_widely(pairing.amounts)
  search = RangeSearch {
    survey,
    pairing,
    barred,
    pricing: if can_show_price { pricing } else { :flat_only },
  }

  // A rate with no inputs is a constant, which a column's code deals with.
  (plain + search.run(key_sets, plain)).filter(
    scored => scored.net_saving() > 0 and not scored.rate.inputs().is_empty()
  )
}

// Savings are only estimated here, so a rate with ranges doesn't push out one without. It's slow to
// finish, so it also has to come near the best.
fn worth_measuring(found: [Scored], lines_per_row: Int) -> List<Scored> {
  plain =
    found.filter(scored => not scored.rate.has_ranges()).sorted_by(scored => -scored.net_saving())
  best = shortlist(found.sorted_by(scored => -scored.sample_saving(lines_per_row)))
  shortlist(plain) + best.filter(scored => {
    scored.rate.has_ranges()
      and 4 * scored.sample_saving(lines_per_row) > 3 * best[0].sample_saving(lines_per_row)
  })
}

// A narrow range may only pay over the whole sample. What it saves there is rare exceptions, which
// take about twice their rough bits.
fn Scored.sample_saving(self, lines_per_row: Int) -> Int {
  2 * lines_per_row * @bits_saved - model_bits(@rate)
}

// A worse rate is only of use if a better one would close a loop, so it has to do without at least
// one input of each better one.
fn shortlist(best_first: [Scored]) -> List<Scored> {
  var kept = List<Scored>()
  for scored in best_first {
    if kept.size == proposals_per_field { break }
    inputs = scored.rate.inputs()
    if kept.all(better => better.rate.inputs().any(input => not inputs.has(input))) {
      kept.push(scored)
    }
  }

  kept
}

// Fitting is slow, and most pairs of fields are unrelated.
fn likely_keys(survey: Survey, pairing: Pairing) -> List<KeySet> {
  promising = pairing.scatter() * 7 / 8
  climb(survey, pairing)
    .filter(set => set.roughness < promising and pairing.suits_quantity(set.partition))
}

// Starts from each of the best single keys, and adds more for as long as they help.
fn climb(survey: Survey, pairing: Pairing) -> List<KeySet> {
  var singles = List<read Partition>()
  for single in survey.single_keys {
    if single.keys[0].field != pairing.target { singles.push(single) }
  }

  ranked = List.filled_by(singles.size, i => (pairing.roughness(singles[i]), i)).sorted()
  whole = Partition.of(pairing.probe, [])
  var tried = List<KeySet>()
  tried.push(KeySet { roughness: pairing.roughness(whole), partition: whole })
  for (first_roughness, first) in ranked.first_items(first_keys_tried) {
    var partition: Partition = singles[first], roughness = first_roughness
    loop {
      if tried.any(set => set.keys() == partition.keys) { break }
      tried.push(KeySet { partition, roughness })
      if partition.keys.size == max_key_count { break }

      // With any more categories, the tariffs alone would take more bits than there are to save.
      max_count = roughness / bits_per_tariff
      options = singles.filter_map(single => partition.split_by(single, max_count))
      finer = options.min_by(option => pairing.roughness(option)) else break
      finer_roughness = pairing.roughness(finer)
      if finer_roughness >= roughness { break }
      (partition, roughness) = (finer, finer_roughness)
    }
  }

  tried
}

fn fit(pairing: Pairing, take keys: List<Key>, pricing: Pricing) -> Scored {
  var tariffs = List<(Category, Tariff)>(), bits = 0
  for category, rows in pairing.probe.by_category(pairing.rows, keys) {
    points = rows.map(row => pairing.point(row))
    tariff = tariff_fitting.fit(points, pricing) else continue
    tariffs.push((category, tariff))
    bits += points.sum(point => bits_saved(tariff, point))
  }

  tariffs.sort_by(((category, _)) => category)
  rate = Rate { quantity: pairing.quantity?.field, keys, tariffs: Map.of_pairs(tariffs) }
  Scored { rate, bits_saved: bits }
}

fn model_bits(rate: Rate) -> Int {
  bits_per_tariff * rate.tariffs.size
    + bits_per_boundary * rate.keys.sum(key => key.boundaries.size)
}

fn bits_saved(tariff: Tariff, point: Point) -> Int {
  rough_bits(point.amount) - rough_bits(point.amount -% tariff.charge(point.quantity))
}
