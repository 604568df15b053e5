// Proposes rates: for each pair of fields, it looks for the keys that choose a tariff, and then
// fits a tariff to each category.

part range_fitting

import ./bills { Bill, Field, Layout }
import ./boundary_fitting { Line }
import ./planning { Proposal }
import ./probes { rough_bits }
import ./rate_keys { Key }
import ./rates { Category, Positive, Rate, Tariff, max_key_count, max_keys_with_ranges }
import ./sums { Source }
import ./tariff_fitting { Point }

// It's large so that a rare destination still has enough calls to show its tariff.
const probe_size = 16_384
const max_values_per_key = 512

const first_keys_tried = 3
const proposals_per_field = 8

// Roughly what one more tariff, or one more boundary, adds to a saved model.
const bits_per_tariff = 64
const bits_per_boundary = 24

pub fn propose(layout: Layout, sample: [Bill], steps: [Positive]) -> List<Proposal> {
  summary = layout.fields_in(none)
  var proposals = propose_among(sample, summary, [], steps)
  for section in 0..layout.sections.size {
    proposals.append(propose_among(sample, layout.fields_in(section), summary, steps))
  }

  proposals
}

// Some lines of one section. Targets, quantities and keys are all indexes of its columns.
data Probe { fields: List<Field>, columns: List<List<Int>>, single_keys: List<Grouping> }

// Sorts a probe's rows by the values of some keys. The groups are numbered from 0.
data Grouping { keys: List<Int>, group_of: List<Int>, count: Size }

// A target and a quantity, with the rows that have some quantity, from least to most.
data Pairing { target: Size, quantity: Size, rows: [Int] }

data Scored { rate: Rate, saving: Int }

fn propose_among(
  sample: [Bill],
  own: [Field],
  further_keys: [Field],
  steps: [Positive],
) -> List<Proposal> {
  [first_field, ..] = own else return []
  probe = Probe.draw(sample, first_field.section, own + further_keys)
  var found = List.filled(own.size, List<Scored>())
  for quantity in 0..own.size {
    rows = probe.rows_by(quantity)
    for target in 0..own.size {
      if target == quantity { continue }
      pairing = Pairing { target, quantity, rows }
      key_sets = probe.likely_keys(pairing).map(keys => keys.map(key => probe.fields[key]))
      for by_value in key_sets {
        plain = probe.fit(pairing, Guess { by_value }.keys(), steps)
        found[target].push(plain)
        ranged = probe.with_values_joined(pairing, plain, steps)
        if ranged.rate.has_ranges() { found[target].push(ranged) }
      }

      found[target].retain(scored => scored.saving > 0)
    }
  }

  var proposals = List<Proposal>()
  for target, field in own {
    // Savings are only estimated here, so a rate with ranges doesn't push out one without.
    var best = shortlist(found[target].filter(scored => not scored.rate.has_ranges()))
    for rate in shortlist(found[target]) {
      if rate.has_ranges() { best.push(fitted_to_all(sample, field, rate, steps)) }
    }

    for rate in best { proposals.push(Proposal { field, formula: :rate(rate) }) }
  }

  proposals
}

// A worse rate is only of use if a better one would close a loop, so it has to do without at least
// one input of each better one.
fn shortlist(found: [Scored]) -> List<Rate> {
  var kept = List<Rate>()
  for scored in found.sorted_by(scored => -scored.saving) {
    if kept.size == proposals_per_field { break }
    inputs = scored.rate.inputs()
    if kept.all(better => better.inputs().any(input => not inputs.has(input))) {
      kept.push(scored.rate)
    }
  }

  kept
}

fn Probe.draw(sample: [Bill], section: Size?, take fields: List<Field>) -> Probe {
  columns = probes.draw(sample, section, fields.map(field => Source.value(field)), probe_size)
  var single_keys = List<Grouping>()
  for key, column in columns {
    values = probes.categories(column, max_values_per_key) else continue
    group_of = column.map(value => values.partition_point(other => other < value))
    single_keys.push(Grouping { keys: [key], group_of, count: values.size })
  }

  Probe { fields, columns, single_keys }
}

fn Probe.column(self, field: Field) -> [Int] {
  @columns[@fields.find(field) else panic("a search only uses its probe's fields")]
}

// Returns the rows that have some quantity, from least to most.
fn Probe.rows_by(self, quantity: Size) -> List<Int> {
  quantities = @columns[quantity]
  var rows = List.filled_by(quantities.size, row => row).filter(row => quantities[row] != 0)
  rows.sort_by_int(row => quantities[row])
  rows
}

// Starts from each of the best single keys, and adds more for as long as they help.
fn Probe.likely_keys(self, pairing: Pairing) -> List<List<Int>> {
  usable = List
    .filled_by(@single_keys.size, i => i)
    .filter(i => { not @single_keys[i].keys.has(pairing.target) })

  ranked = usable.map(i => (@roughness(pairing, @single_keys[i]), i)).sorted()
  ungrouped = Grouping { keys: [], group_of: List.filled(@columns[0].size, 0), count: 1 }
  var tried: List<(List<Int>, Int)> = [([], @roughness(pairing, ungrouped))]
  for (first_roughness, first) in ranked.first_items(first_keys_tried) {
    var grouping = @single_keys[first], roughness = first_roughness
    loop {
      tried.push_unique((grouping.keys.sorted(), roughness))
      if grouping.keys.size == max_key_count { break }
      options = usable.map(i => grouping.split_by(@single_keys[i]))
      finer = options.min_by(option => @roughness(pairing, option)) else break
      finer_roughness = @roughness(pairing, finer)
      if finer_roughness >= roughness { break }
      (grouping, roughness) = (finer, finer_roughness)
    }
  }

  // Fitting is slow, and most pairs of fields are unrelated.
  promising = @scatter(pairing) * 7 / 8
  tried.filter_map(((keys, roughness)) => if roughness < promising { keys } else { none })
}

// Estimates the bits that the amounts take with no formula, from neighbors in the probe's random
// order.
fn Probe.scatter(self, pairing: Pairing) -> Int {
  amounts = @columns[pairing.target]
  pairing.rows.sum(row => rough_bits(amounts[row] -% amounts[(row + 1) % amounts.size]))
}

fn Grouping.split_by(self, other: Grouping) -> Grouping {
  var numbers: List<Int?> = List.filled(@count * other.count, none), count = 0
  group_of = List.filled_by(@group_of.size, row => {
    edit number = numbers[@group_of[row] * other.count + other.group_of[row]]
    if number is some(known) { return known }
    number = count
    count += 1
    count - 1
  })

  Grouping { keys: @keys + other.keys, group_of, count }
}

// Estimates the bits that a rate would leave, with no tariff fitted. Under one tariff, an amount is
// close to that of the next smaller quantity, either as it stands or scaled up. So each key that
// matters lowers this, even while others are still missing.
fn Probe.roughness(self, pairing: Pairing, grouping: Grouping) -> Int {
  (amounts, quantities) = (@columns[pairing.target][..], @columns[pairing.quantity][..])
  var latest = List.filled(grouping.count, Point { quantity: 1, amount: 0 })
  var bits = bits_per_tariff * grouping.count
  for row in pairing.rows {
    point = Point { quantity: quantities[row], amount: amounts[row] }
    below = replace(edit latest[grouping.group_of[row]], point)
    scaled = (below.amount *% point.quantity).checked_div(below.quantity) else below.amount
    bits += min(rough_bits(point.amount -% below.amount), rough_bits(point.amount -% scaled))
  }

  bits
}

fn Probe.fit(self, pairing: Pairing, take keys: List<Key>, steps: [Positive]) -> Scored {
  var tariffs = List<(Category, Tariff)>()
  var saving = -bits_per_boundary * keys.sum(key => key.boundaries.size)
  for category, rows in @by_category(pairing.rows, keys) {
    points = rows.map(row => @point(pairing, row))
    tariff = tariff_fitting.fit(points, steps) else continue
    tariffs.push((category, tariff))
    saving += points.sum(point => bits_saved(tariff, point)) - bits_per_tariff
  }

  tariffs.sort_by(((category, _)) => category)
  Scored {
    rate: Rate { quantity: @fields[pairing.quantity], keys, tariffs: Map.of_pairs(tariffs) },
    saving,
  }
}

fn bits_saved(tariff: Tariff, point: Point) -> Int {
  rough_bits(point.amount) - rough_bits(point.amount -% tariff.charge(point.quantity))
}

fn Probe.point(self, pairing: Pairing, row: Int) -> Point {
  Point { quantity: @columns[pairing.quantity][row], amount: @columns[pairing.target][row] }
}

// The rows of each category stay in the order that they're given in.
fn Probe.by_category(self, rows: [Int], keys: [Key]) -> Map<Category, List<Int>> {
  columns = keys.map(key => @column(key.field))
  rows.group_by(row => {
    var category: Category = [0; max_key_count]
    for i, key in keys { category[i] = key.choice(columns[i][row]) }
    category
  })
}
