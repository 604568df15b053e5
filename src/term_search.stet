// Looks for columns whose sum comes close to a target column, by hill climbing.

import ./probes { rough_bits }
import ./relations { Relation }

// Whether each column is added (1), subtracted (-1) or left out (0).
pub type Signs = List<Int>

const max_search_count = 8

// Roughly what one more term adds to a saved model.
const bits_per_term = 40

// Returns several good sums. The best one may turn out to
// close a loop, so each of the others does without some terms that were found before.
pub fn find(columns: [List<Int>], target: Size, relations: [Relation]) -> List<Signs> {
  var found = List<Signs>(), bans = Deque<List<Int>>()
  bans.push_back([target])
  for _ in 0..max_search_count {
    search = Search { columns, target, banned: bans.pop_front() else break }
    signs = search.climb(search.best_start(relations))
    used = used_columns(signs)
    if used.is_empty() or found.has(signs) { continue }
    found.push(signs)
    if used.size > 1 { bans.push_back(search.banned + used) }
    for column in used { bans.push_back(search.banned + [column]) }
  }

  found
}

pub fn used_columns(signs: [Int]) -> List<Int> {
  List.filled_by(signs.size, i => i).filter(i => signs[i] != 0)
}

// Returns the target less the sum, on each row.
pub fn leftovers(columns: [List<Int>], target: Size, signs: [Int]) -> List<Int> {
  var left = copy columns[target]
  for i in used_columns(signs) {
    for row, value in columns[i] { left[row] -%= signs[i] *% value }
  }

  left
}

data Search { columns: [List<Int>], target: Size, banned: List<Int> }

// Climbing from nothing can't find a difference of two large numbers, since neither helps alone. So
// start from a known relation, solved for the target, if there's one that's any good.
fn Search.best_start(self, relations: [Relation]) -> Signs {
  var best = List.filled(@columns.size, 0), lowest_cost = @cost(best)
  for relation in relations {
    own = relation.first_where(member => member.column == @target) else continue
    var signs = List.filled(@columns.size, 0)
    for member in relation { signs[member.column] = -member.sign * own.sign }
    signs[@target] = 0
    if @banned.any(column => signs[column] != 0) { continue }
    cost = @cost(signs)
    if cost < lowest_cost { (best, lowest_cost) = (signs, cost) }
  }

  best
}

fn Search.climb(self, take signs: Signs) -> Signs {
  loop {
    var better = @with_best_addition(signs)
    if better == signs { better = @with_best_replacement(signs) else return signs }
    if @cost(better) >= @cost(signs) { return signs }
    signs = better
  }
}

// Drops a term, and adds another if that helps.
fn Search.with_best_replacement(self, signs: Signs) -> Signs? {
  options = used_columns(signs).map(dropped => {
    var fewer = copy signs
    fewer[dropped] = 0
    @with_best_addition(fewer)
  })

  options.min_by(option => @cost(option))
}

// Returns the signs as they were if no term is worth adding.
fn Search.with_best_addition(self, take signs: Signs) -> Signs {
  left = leftovers(@columns, @target, signs)
  var fewest_bits = left.sum(rough_bits) - bits_per_term, best: (Int, Int)? = none
  for i, column in @columns {
    if signs[i] != 0 or @banned.has(i) { continue }
    for sign in [1, -1] {
      bits = bits_left(left, column, sign, fewest_bits)
      if bits < fewest_bits { (fewest_bits, best) = (bits, (i, sign)) }
    }
  }

  if best is some((i, sign)) { signs[i] = sign }
  signs
}

// It stops counting once it reaches the limit.
fn bits_left(left: [Int], column: [Int], sign: Int, limit: Int) -> Int {
  var bits = 0
  for row, value in column {
    if bits >= limit { break }
    bits += rough_bits(left[row] -% sign *% value)
  }

  bits
}

fn Search.cost(self, signs: Signs) -> Int {
  leftovers(@columns, @target, signs).sum(rough_bits) + bits_per_term * used_columns(signs).size
}
