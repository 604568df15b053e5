// Finds columns that cancel out when some are added and others subtracted, however many they are.
//
// It's Gaussian elimination, modulo a prime. One wrong row hides a relation from that, so it's run
// on many short windows of rows, in the hope that some are free of slips.

import random

// Each column's coefficient, which is -1, 0 or 1.
pub type Relation = List<Int>

const prime = (1 << 31) - 1
const window_count = 32

// With a few more rows than columns, columns hardly ever cancel by chance.
const spare_rows = 3

// Only the first `count` columns take part. A relation is only known to hold in one window.
pub fn find(columns: [List<Int>], count: Size) -> List<Relation> {
  row_count = columns.first()?.size else return []
  window_size = min(count + spare_rows, row_count)
  start_count = row_count - window_size + 1
  var found = Set<Relation>(), order = List.filled_by(count, i => i), rng = random.new(0)
  for _ in 0..min(window_count, start_count) {
    // Another order gives other combinations of the same relations.
    rng.shuffle(edit order)
    start = rng.below(start_count)
    found.extend(eliminate(columns, order, start, window_size))
  }

  found.keys()
}

// A combination of columns: its values in the window, and then each column's coefficient in it.
// The value at the pivot is 1.
data Reduced { pivot: Int, entries: List<Int> }

// Returns a relation for each column that's a plain sum of those before it in the order.
fn eliminate(columns: [List<Int>], order: [Int], start: Size, size: Size) -> List<Relation> {
  var basis = List<Reduced>(), relations = List<Relation>()
  for index in order {
    var entries = columns[index][start..start + size].map(value => value.floor_mod(prime))
    entries.grow_by(columns.size, 0)
    entries[size + index] = 1
    for earlier in basis {
      factor = prime - entries[earlier.pivot]
      for i, entry in earlier.entries { entries[i] = (entries[i] + factor * entry) % prime }
    }

    if entries[..size].find_where(entry => entry != 0) is some(pivot) {
      scale = inverse(entries[pivot])
      basis.push(Reduced { pivot, entries: entries.map(entry => entry * scale % prime) })
    } else {
      relation = entries[size..].map(entry => if entry == prime - 1 { -1 } else { entry })
      if relation.all(coefficient => coefficient <= 1) { relations.push(relation) }
    }
  }

  relations
}

// By Fermat's little theorem, that's the number to the power of prime - 2.
fn inverse(number: Int) -> Int {
  var power = 1
  for bit in reverse 0..31 {
    power = power * power % prime
    if ((prime - 2) >> bit) & 1 == 1 { power = power * number % prime }
  }

  power
}
