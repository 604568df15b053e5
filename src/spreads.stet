// How a column's values are spread, and whether something about its rows goes with them.

import ./boundary_fitting { max_range_count }

// A column is cut into about this many bins. With two for each range, most lie inside one.
pub const max_bin_count = 2 * max_range_count
pub const min_rows_per_bin = 10

const categories_weighed_apart = 16

data Run { value: Int, count: Size }

pub type Spread { runs: List<Run>, bin_of: List<Int>, bin_count: Size }

pub fn Spread.of(column: [Int]) -> Spread {
  runs =
    column.sorted().chunks_by(value => value).map(run => Run { value: run[0], count: run.size })
  edges = bin_edges(runs, max(column.size.ceil_div(max_bin_count), min_rows_per_bin))
  bin_of = column.map(value => edges.partition_point(edge => edge <= value))
  Spread { runs, bin_of, bin_count: edges.size + 1 }
}

pub fn Spread.value_count(self) -> Size { @runs.size }

// The share of the rows that have the commonest value.
pub fn Spread.largest_share(self) -> F64 {
  commonest = @runs.max_by(run => run.count) else return 0.0
  F64(commonest.count) / F64(@bin_of.size)
}

// Returns boundaries that cut the column into about this many equal parts.
pub fn Spread.quantiles(self, part_count: Int) -> List<Int> {
  bin_edges(@runs, @bin_of.size.ceil_div(part_count))
}

// Returns the lowest value of each bin but the first. A value that fills a bin gets its own.
fn bin_edges(runs: [Run], capacity: Int) -> List<Int> {
  var edges = List<Int>(), filled = 0
  for run in runs {
    if filled > 0 and filled + run.count > capacity {
      edges.push(run.value)
      filled = 0
    }

    filled += run.count
  }

  edges
}

// Whether two columns put their rows in nearly the same order, as a date and a due date do.
pub fn Spread.is_like(self, other: Spread) -> Bool {
  var distance = 0
  for row, bin in @bin_of { distance += (bin - other.bin_of[row]).abs() }
  max_bin_count * distance < @bin_count * @bin_of.size
}

// A row's sign is 1 if its amount is more than expected, -1 if it's less, and otherwise 0.
pub data Signed { row: Int, sign: Int }

// The signs of some rows that should share a tariff, each less their mean. So a column only stands
// out by what it shows within categories, and not by telling one category from another.
pub type CenteredSigns { deviations: List<Deviation>, pub readonly squares: F64 }

data Deviation { row: Int, size: F64 }

// Returns none if the signs are all alike.
pub fn CenteredSigns.of(signs: [Signed]) -> CenteredSigns? {
  if signs.all(signed => signed.sign == signs[0].sign) { return none }
  mean = F64(signs.sum(signed => signed.sign)) / F64(signs.size)
  deviations = signs.map(signed => Deviation { row: signed.row, size: F64(signed.sign) - mean })
  CenteredSigns { squares: deviations.sum(deviation => deviation.size.powi(2)), deviations }
}

// How much the signs differ between bins. `broad` also counts bins that are joined into wider ones,
// so it's highest where the signs change with the order of the values.
pub data Bunching { fine: F64, broad: F64 }

// Returns none if the differences could well be chance. A small change shows best with the
// categories together. But one category's signs may rise where another's fall, so the first few are
// also weighed apart.
pub fn Spread.bunching(self, categories: [CenteredSigns]) -> Bunching? {
  if @bin_count < 2 { return none }
  var together = Evidence {}, apart = Evidence {}
  together.add(self, categories)
  if categories.size > 1 {
    for alone in categories.first_items(categories_weighed_apart).chunks(1) {
      apart.add(self, alone)
    }
  }

  [together, apart].filter_map(evidence => evidence.bunching()).max_by(bunching => bunching.broad)
}

// A chi-squared statistic, less its mean, which is its degrees of freedom.
data Excess { size: F64 = 0.0, degrees: F64 = 0.0 }

// That's four standard deviations, and a little more for the long tail that few bins give.
fn Excess.beats_chance(self) -> Bool { @size > 4.0 * (2.0 * @degrees).sqrt() + 4.0 }

// An excess for the bins as they are, and then as they're joined into ever wider ones.
data Evidence { excesses: [Excess; 4] = [Excess {}; 4] }

data BinTotal { sum: F64 = 0.0, count: Int = 0 }

fn Evidence.add(edit self, spread: Spread, categories: [CenteredSigns]) {
  var bins = List.filled(spread.bin_count, BinTotal {})
  for category in categories {
    for deviation in category.deviations {
      edit bin = bins[spread.bin_of[deviation.row]]
      bin.sum += deviation.size
      bin.count += 1
    }
  }

  bins.retain(bin => bin.count > 0)
  if bins.size < 2 { return }
  variance = categories.sum(category => category.squares)
    / F64(categories.sum(category => category.deviations.size - 1))
  for i, part_count in [Int(bins.size), 16, 8, 4] {
    width = bins.size.ceil_div(part_count)
    var explained = 0.0
    for part in bins.chunks(width) { explained += weight(part) }

    degrees = F64(bins.size.ceil_div(width) - 1)
    @excesses[i].size += explained / variance - degrees
    @excesses[i].degrees += degrees
  }
}

fn Evidence.bunching(self) -> Bunching? {
  if not @excesses.any(excess => excess.beats_chance()) { return none }
  Bunching { fine: @excesses[0].size, broad: @excesses.sum(excess => excess.size) }
}

// The part of the squared deviations in these bins that their mean accounts for.
fn weight(bins: [BinTotal]) -> F64 {
  bins.sum(bin => bin.sum).powi(2) / F64(bins.sum(bin => bin.count))
}
