import random

const pricing = Pricing.by_steps([1, 6, 60])

// Returns a call for each value, with the charge that's worked out from its value and its seconds.
fn calls_at(values: [Int], charge: fn(Int, Int) -> Int) -> List<ChargedLine> {
  var rng = random.new(1)
  values.map(value => {
    quantity = rng.between(1, 1_800)
    ChargedLine { value, point: Point { quantity, amount: charge(value, quantity) } }
  })
}

fn priced(values: [Int], price_at: fn(Int) -> Int) -> List<ChargedLine> {
  calls_at(values, (value, seconds) => seconds.ceil_div(60) * price_at(value))
}

fn multiples(count: Size, spacing: Int = 1) -> List<Int> { List.filled_by(count, i => i * spacing) }

test "a boundary in a gap is the lowest value that any cohort charges anew" {
  sparse = priced(multiples(30, 100), value => if value < 1_001 { 5 } else { 6 })
  dense = priced(multiples(100, 30), value => if value < 1_001 { 14 } else { 16 })
  unchanged = priced(multiples(3_000), _ => 60)
  expect fit([sparse], pricing) == [1_100]
  expect fit([sparse, unchanged, dense], pricing) == [1_020]
  expect fit([unchanged], pricing) == []
  expect fit([[]], pricing) == []
}

test "a line that both tariffs explain stays with the old one" {
  (earlier, later) = (Tariff { step: 60, price: 12 }, Tariff { step: 60, price: 12, minimum: 50 })
  lines =
    calls_at(multiples(600), (value, seconds) => [earlier, later][value / 300].charge(seconds))
  first_short_call = try lines[300..].first_where(line => line.point.quantity <= 240)
  expect first_short_call.value > 300
  expect fit([lines], pricing) == [first_short_call.value]
}

test "twenty lines make a range wherever they are, and the old tariff can return" {
  start = 100 + 7 * each(0..20)
  lines = priced(multiples(500), value => if start <= value < start + 20 { 8 } else { 2 })
  expect fit([lines], pricing) == [start, start + 20]
}

test "sixteen ranges are found, and no more" {
  lines = priced(multiples(17 * 30), value => 10 + value / 30)
  expect fit([copy lines[..16 * 30]], pricing) == multiples(16, 30)[1..]
  expect fit([lines], pricing).size == 15
}

test "scattered wrong amounts make no range, even if they're all wrong alike" {
  var rng = random.new(each(0..4))
  chance = each(0.01, 0.1, 0.25)
  expect fit([priced(multiples(3_000), _ => if rng.chance(chance) { 15 } else { 12 })], pricing)
    == []
}

type Price = Int where 0 <= it < 3

test "boundaries rise, whatever the values and prices" (cohorts: [List<(Int, Price)>; 3]) {
  lines = cohorts.map(
    cohort => cohort.sorted()
      .flat_map(((value, price)) => priced(List.filled(10, value), _ => price))
  )
  found = fit(lines, pricing)
  expect found == Set.of(found).keys().sorted() and found.size < max_range_count
}

test "a hundred lines make a range among many wrong amounts" {
  var rng = random.new(1)
  (start, chance) = (500 + 271 * each(0..8), each(0.02, 0.2))
  lines = calls_at(multiples(4_000), (value, seconds) => {
    slip = if rng.chance(chance) { rng.between(1, 9) } else { 0 }
    seconds.ceil_div(60) * (if start <= value < start + 100 { 30 } else { 12 }) + slip
  })

  // Wrong amounts beside a boundary shift it.
  found = fit([lines], pricing)
  expect found.size == 2 and 0 <= found[0] - start < 5 and 0 <= found[1] - start - 100 < 5
}
