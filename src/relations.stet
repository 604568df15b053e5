// Finds columns that cancel out when some are added and others subtracted, however many they are.
//
// It's Gaussian elimination, modulo a prime. One wrong row hides a relation from that, so it's run
// on many short windows of rows, in the hope that some are free of slips.

import random

// The columns that cancel out, in order. There can be thousands of columns and nearly as many
// relations, so a relation names only those that take part.
pub type Relation = List<Member>

// The sign is 1 or -1.
pub data Member { column: Int, sign: Int }

const prime = (1 << 31) - 1
const window_count = 32

// With a few more rows than columns, columns hardly ever cancel by chance.
const spare_rows = 3

// Only the first `count` columns take part. A relation is only known to hold in one window.
pub fn find(columns: [List<Int>], count: Size) -> List<Relation> {
  row_count = columns.first()?.size else return []
  window_size = min(count + spare_rows, row_count)
  start_count = row_count - window_size + 1
  var found = Set<Relation>(), order = List.filled_by(count, i => i), rng = random.new(0)
  for _ in 0..min(window_count, start_count) {
    // Another order gives other combinations of the same relations.
    rng.shuffle(edit order)
    start = rng.below(start_count)
    found.extend(eliminate(columns, order, start, window_size))
  }

  found.keys()
}

// A column that has been combined with those before it in the basis. The entries are its values in
// the window, and then a coefficient for each of those columns and for its own. The value at the
// pivot is 1.
data Reduced { column: Int, pivot: Int, entries: List<Int> }

// Returns a relation for each column that's a plain sum of those before it in the order.
fn eliminate(columns: [List<Int>], order: [Int], start: Size, size: Size) -> List<Relation> {
  var basis = List<Reduced>(), relations = List<Relation>()
  for column in order {
    var entries = columns[column][start..start + size].map(value => value.floor_mod(prime))
    entries.grow_by(basis.size, 0)
    entries.push(1)
    for earlier in basis {
      if entries[earlier.pivot] == 0 { continue }
      factor = prime - entries[earlier.pivot]
      for i, entry in earlier.entries { entries[i] = (entries[i] + factor * entry) % prime }
    }

    if entries[..size].find_where(entry => entry != 0) is some(pivot) {
      scale = inverse(entries[pivot])
      basis.push(Reduced { column, pivot, entries: entries.map(entry => entry * scale % prime) })
    } else {
      combined = basis.map(each => each.column) + [column]
      if relation_of(combined, entries[size..]) is some(found) { relations.push(found) }
    }
  }

  relations
}

// Returns none unless each coefficient is -1, 0 or 1.
fn relation_of(columns: [Int], coefficients: [Int]) -> Relation? {
  var members = List<Member>()
  for i, column in columns {
    sign = if coefficients[i] == prime - 1 { -1 } else { coefficients[i] }
    if sign > 1 { return none }
    if sign != 0 { members.push(Member { column, sign }) }
  }

  members.sorted_by(member => member.column)
}

// By Fermat's little theorem, that's the number to the power of prime - 2.
fn inverse(number: Int) -> Int {
  var power = 1
  for bit in reverse 0..31 {
    power = power * power % prime
    if ((prime - 2) >> bit) & 1 == 1 { power = power * number % prime }
  }

  power
}
