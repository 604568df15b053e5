// How a column's values are spread, and whether something about its rows goes with them.

import ./boundary_fitting { max_range_count }

// A column is cut into about this many bins. With two for each range, most lie inside one.
pub const max_bin_count = 2 * max_range_count
pub const min_rows_per_bin = 10

data Run { value: Int, count: Size }

pub type Spread { runs: List<Run>, bin_of: List<Int>, bin_count: Size }

pub fn Spread.of(column: [Int]) -> Spread {
  runs =
    column.sorted().chunks_by(value => value).map(run => Run { value: run[0], count: run.size })
  edges = bin_edges(runs, max(column.size.ceil_div(max_bin_count), min_rows_per_bin))
  bin_of = column.map(value => edges.partition_point(edge => edge <= value))
  Spread { runs, bin_of, bin_count: edges.size + 1 }
}

pub fn Spread.value_count(self) -> Size { @runs.size }

// The share of the rows that have the commonest value.
pub fn Spread.largest_share(self) -> F64 {
  commonest = @runs.max_by(run => run.count) else return 0.0
  F64(commonest.count) / F64(@bin_of.size)
}

// Returns boundaries that cut the column into about this many equal parts.
pub fn Spread.quantiles(self, part_count: Int) -> List<Int> {
  bin_edges(@runs, @bin_of.size.ceil_div(part_count))
}

// Returns the lowest value of each bin but the first. A value that fills a bin gets its own.
fn bin_edges(runs: [Run], capacity: Int) -> List<Int> {
  var edges = List<Int>(), filled = 0
  for run in runs {
    if filled > 0 and filled + run.count > capacity {
      edges.push(run.value)
      filled = 0
    }

    filled += run.count
  }

  edges
}

// Whether two columns put their rows in nearly the same order, as a date and a due date do.
pub fn Spread.is_like(self, other: Spread) -> Bool {
  var distance = 0
  for row, bin in @bin_of { distance += (bin - other.bin_of[row]).abs() }
  max_bin_count * distance < @bin_count * @bin_of.size
}

// A row's sign is 1 if its amount is more than expected, -1 if it's less, and otherwise 0.
pub data Signed { row: Int, sign: Int }

data Bin { sum: Int = 0, count: Int = 0 }

// How much the signs differ between bins. `broad` also counts bins that are joined into wider ones,
// so it's highest where the signs change with the order of the values.
pub data Bunching { fine: F64, broad: F64 }

// Returns none if the differences could well be chance.
pub fn Spread.bunching(self, rows: [Signed]) -> Bunching? {
  if @bin_count < 2 { return none }
  var bins = List.filled(@bin_count, Bin {}), squares = 0
  for signed in rows {
    edit bin = bins[@bin_of[signed.row]]
    bin.sum += signed.sign
    bin.count += 1
    squares += signed.sign * signed.sign
  }

  bins.retain(bin => bin.count > 0)
  if bins.size < 2 { return none }
  variance = (F64(squares) - weight(bins)) / F64(rows.size)
  if variance == 0.0 { return none }

  // Each is a chi-squared statistic, less its mean.
  var excesses = List<F64>(), beats_chance = false
  for part_count in [Int(bins.size), 16, 8, 4] {
    parts = bins.chunks(bins.size.ceil_div(part_count)).map(part => weight(part))
    degrees = F64(parts.size - 1)
    excess = (parts.sum() - weight(bins)) / variance - degrees
    excesses.push(excess)

    // That's four standard deviations, and a little more for the long tail that few bins give.
    beats_chance = beats_chance or excess > 4.0 * (2.0 * degrees).sqrt() + 4.0
  }

  if beats_chance { Bunching { fine: excesses[0], broad: excesses.sum() } } else { none }
}

// The part of the squared signs in these bins that their mean accounts for.
fn weight(bins: [Bin]) -> F64 {
  F64(bins.sum(bin => bin.sum)).powi(2) / F64(bins.sum(bin => bin.count))
}
