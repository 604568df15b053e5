// Proposes rates: for each field and each likely quantity, it looks for the keys that choose a
// tariff, and then fits a tariff to each category.

part pairings, range_search, range_fitting, quantities

import ./bills { Bill, Field, Layout }
import ./boundary_fitting { Line, max_range_count }
import ./formulas { Formula }
import ./planning { Proposal }
import ./probes { rough_bits }
import ./rate_keys { Key }
import ./rates { Category, Positive, Rate, Tariff, max_key_count, max_keys_with_ranges }
import ./spreads { Signed, Spread }
import ./sums { Source }
import ./tariff_fitting { Point, Pricing }

// It's large so that a rare destination still has enough calls to show its tariff.
const probe_size = 16_384
const max_values_per_key = 512

const first_keys_tried = 3
const proposals_per_field = 8

// Roughly what one more tariff, or one more boundary, adds to a saved model.
const bits_per_tariff = 64
const bits_per_boundary = 24

pub fn propose(layout: Layout, sample: [Bill], steps: [Positive]) -> List<Proposal> {
  pricing = Pricing.allowed_by(steps)
  summary = layout.fields_in(none)
  var proposals = propose_among(sample, summary, [], pricing)
  for section in 0..layout.sections.size {
    proposals.append(propose_among(sample, layout.fields_in(section), summary, pricing))
  }

  proposals
}

// Some lines of one section.
data Probe {
  fields: List<Field>,
  indexes: Map<Field, Int>,
  columns: List<List<Int>>,
  all_rows: List<Int>,

  // How many lines of the sample the rows were drawn from.
  line_count: Int,
  single_keys: List<Grouping> = [],
  spreads: List<Spread> = [],
  varying_fields: List<Field> = [],
}

// Sorts a probe's rows by the values of some keys. The groups are numbered from 0.
data Grouping { keys: List<Key>, group_of: List<Int>, count: Size }

data KeySet { grouping: Grouping, roughness: Int }

fn KeySet.keys(self) -> [Key] { @grouping.keys }

// A rate, and the rough bits that it takes off a probe's amounts.
data Scored { rate: Rate, bits_saved: Int }

// What's left of that once the rate itself is stored.
fn Scored.net_saving(self) -> Int { @bits_saved - model_bits(@rate) }

fn propose_among(
  sample: [Bill],
  own: [Field],
  further_keys: [Field],
  pricing: Pricing,
) -> List<Proposal> {
  [first_field, ..] = own else return []
  var probe = Probe.draw(sample, first_field.section, own + further_keys, probe_size)
  probe.survey()
  lines_per_row = probe.line_count.ceil_div(probe_size)
  quantities =
    own.filter(field => probe.varies(probe.index_of(field))).map(field => Quantity.of(probe, field))
  var found = List.filled(own.size, List<Scored>())

  // Amounts go before codes, so that it's known by then which prices a code chooses.
  value_counts = probe.spreads[..own.size].map(spread => spread.value_count())
  for target in value_counts.sorted_indexes((a, b) => a > b) {
    if not probe.varies(target) { continue }
    barred = probe.priced_by(target, found)

    // Of two rates that save as much, the first is kept, so those with no quantity come first.
    var rates_found = probe.rates_for(Pairing.without_quantity(probe, own[target]), barred, pricing)
    for pairing in probe.likely_pairings(own[target], quantities) {
      rates_found += probe.rates_for(pairing, barred, pricing)
    }

    found[target] = worth_measuring(rates_found, lines_per_row)
  }

  var proposals = List<Proposal>()
  for target, field in own {
    for scored in found[target] {
      if scored.rate.has_ranges() and probe.is_backward(scored, field, found) { continue }
      rate = fitted_to_all(sample, field, scored.rate, pricing)
      proposals.push(Proposal { field, formula: :rate(without_false_waiver(sample, field, rate)) })
    }
  }

  proposals
}

fn Probe.rates_for(self, pairing: Pairing, barred: [Field], pricing: Pricing) -> List<Scored> {
  key_sets = @likely_keys(pairing)
  plain = key_sets.map(set => @fit(pairing, set.keys(), pricing))
  can_show_price = pairing.quantity is not none and tariff_fitting.differ_widely(pairing.amounts)
  search = RangeSearch {
    probe: self,
    pairing,
    barred,
    pricing: if can_show_price { pricing } else { :flat_only },
  }

  // A rate with no inputs is a constant, which a column's code deals with.
  (plain + search.run(key_sets, plain)).filter(
    scored => scored.net_saving() > 0 and not scored.rate.inputs().is_empty()
  )
}

// Savings are only estimated here, so a rate with ranges doesn't push out one without. It's slow to
// finish, so it also has to come near the best.
fn worth_measuring(found: [Scored], lines_per_row: Int) -> List<Scored> {
  plain =
    found.filter(scored => not scored.rate.has_ranges()).sorted_by(scored => -scored.net_saving())
  best = shortlist(found.sorted_by(scored => -scored.sample_saving(lines_per_row)))
  shortlist(plain) + best.filter(scored => {
    scored.rate.has_ranges()
      and 4 * scored.sample_saving(lines_per_row) > 3 * best[0].sample_saving(lines_per_row)
  })
}

// A narrow range may only pay over the whole sample. What it saves there is rare exceptions, which
// take about twice their rough bits.
fn Scored.sample_saving(self, lines_per_row: Int) -> Int {
  2 * lines_per_row * @bits_saved - model_bits(@rate)
}

fn line_count(sample: [Bill], section: Size?) -> Int {
  sample.sum(bill => bill.line_count(section))
}

// A worse rate is only of use if a better one would close a loop, so it has to do without at least
// one input of each better one.
fn shortlist(best_first: [Scored]) -> List<Scored> {
  var kept = List<Scored>()
  for scored in best_first {
    if kept.size == proposals_per_field { break }
    inputs = scored.rate.inputs()
    if kept.all(better => better.rate.inputs().any(input => not inputs.has(input))) {
      kept.push(scored)
    }
  }

  kept
}

// Returns a probe that's enough for fitting a rate.
fn Probe.draw(sample: [Bill], section: Size?, take fields: List<Field>, max_size: Size) -> Probe {
  columns = probes.draw(sample, section, fields.map(field => Source.value(field)), max_size)
  indexes = Map.of_pairs(List.filled_by(fields.size, i => (fields[i], i)))
  all_rows = List.filled_by(columns[0].size, row => row)
  Probe { fields, indexes, columns, all_rows, line_count: line_count(sample, section) }
}

// Adds what's needed to search for keys.
fn Probe.survey(edit self) {
  for i, column in @columns {
    @spreads.push(Spread.of(column))
    if @varies(i) { @varying_fields.push(@fields[i]) }
    values = probes.categories(column, max_values_per_key) else continue
    group_of = column.map(value => values.partition_point(other => other < value))
    @single_keys.push(Grouping { keys: [Key { field: @fields[i] }], group_of, count: values.size })
  }
}

fn Probe.varies(self, column: Size) -> Bool { @spreads[column].value_count() > 1 }

fn Probe.index_of(self, field: Field) -> Int {
  @indexes.get(field) else panic("a search only uses its probe's fields")
}

fn Probe.column(self, field: Field) -> [Int] { @columns[@index_of(field)] }

// Fitting is slow, and most pairs of fields are unrelated.
fn Probe.likely_keys(self, pairing: Pairing) -> List<KeySet> {
  promising = pairing.scatter() * 7 / 8
  @key_sets(pairing)
    .filter(set => set.roughness < promising and pairing.suits_quantity(set.grouping))
}

// Starts from each of the best single keys, and adds more for as long as they help.
fn Probe.key_sets(self, pairing: Pairing) -> List<KeySet> {
  var singles = List<read Grouping>()
  for single in @single_keys {
    if single.keys[0].field != pairing.target { singles.push(single) }
  }

  ranked = List.filled_by(singles.size, i => (pairing.roughness(singles[i]), i)).sorted()
  ungrouped = @grouping_by([])
  var tried = List<KeySet>()
  tried.push(KeySet { roughness: pairing.roughness(ungrouped), grouping: ungrouped })
  for (first_roughness, first) in ranked.first_items(first_keys_tried) {
    var grouping: Grouping = singles[first], roughness = first_roughness
    loop {
      if tried.any(set => set.keys() == grouping.keys) { break }
      tried.push(KeySet { grouping, roughness })
      if grouping.keys.size == max_key_count { break }

      // With any more groups, the tariffs alone would take more bits than there are to save.
      max_count = roughness / bits_per_tariff
      options = singles.filter_map(single => grouping.split_by(single, max_count))
      finer = options.min_by(option => pairing.roughness(option)) else break
      finer_roughness = pairing.roughness(finer)
      if finer_roughness >= roughness { break }
      (grouping, roughness) = (finer, finer_roughness)
    }
  }

  tried
}

fn Probe.grouping_by(self, keys: [Key]) -> Grouping {
  groups = @by_category(@all_rows, keys).values()
  var group_of = List.filled(@all_rows.size, 0)
  for group, rows in groups {
    for row in rows { group_of[row] = group }
  }

  Grouping { keys, group_of, count: groups.size }
}

// Returns none if that makes too many groups.
fn Grouping.split_by(self, other: Grouping, max_count: Int) -> Grouping? {
  var numbers: List<Int?> = List.filled(@count * other.count, none), count = 0
  var group_of = List<Int>()
  for row, group in @group_of {
    edit number = numbers[group * other.count + other.group_of[row]]
    group_of.push(number else count)
    if number is not none { continue }
    if count == max_count { return none }
    number = count
    count += 1
  }

  Grouping { keys: rate_keys.in_order(@keys + other.keys), group_of, count }
}

fn Probe.fit(self, pairing: Pairing, take keys: List<Key>, pricing: Pricing) -> Scored {
  var tariffs = List<(Category, Tariff)>(), bits = 0
  for category, rows in @by_category(pairing.rows, keys) {
    points = rows.map(row => pairing.point(row))
    tariff = tariff_fitting.fit(points, pricing) else continue
    tariffs.push((category, tariff))
    bits += points.sum(point => bits_saved(tariff, point))
  }

  tariffs.sort_by(((category, _)) => category)
  rate = Rate { quantity: pairing.quantity?.field, keys, tariffs: Map.of_pairs(tariffs) }
  Scored { rate, bits_saved: bits }
}

fn model_bits(rate: Rate) -> Int {
  bits_per_tariff * rate.tariffs.size
    + bits_per_boundary * rate.keys.sum(key => key.boundaries.size)
}

fn bits_saved(tariff: Tariff, point: Point) -> Int {
  rough_bits(point.amount) - rough_bits(point.amount -% tariff.charge(point.quantity))
}

// The rows of each category stay in the order that they're given in.
fn Probe.by_category(self, rows: [Int], keys: [Key]) -> Map<Category, List<Int>> {
  if keys.is_empty() and not rows.is_empty() {
    return Map.of_pairs([([0; max_key_count], copy rows)])
  }

  columns = keys.map(key => @column(key.field))
  rows.group_by(row => {
    var category: Category = [0; max_key_count]
    for i, key in keys { category[i] = key.choice(columns[i][row]) }
    category
  })
}
