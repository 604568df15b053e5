import random

const pricing = Pricing.by_steps([1, 6, 30, 60, 1_024])

// One charge in ten is wrong, and half of those by just a cent.
fn charged_by(tariff: Tariff, seed: Int, longest: Int) -> List<Point> {
  var rng = random.new(seed)
  List.filled_by(400, _ => 1 + rng.below(longest >> rng.below(6))).sorted().map(quantity => {
    slip = if rng.chance(0.1) { [1, -1, 70, -300][rng.below(4)] } else { 0 }
    Point { quantity, amount: tariff.charge(quantity) + slip }
  })
}

test "common tariffs are recovered exactly, in spite of slips" {
  (tariff, longest) = each(
    (Tariff { step: 60, price: 10 }, 3_600),
    (Tariff { step: 60, price: 60 }, 3_600),
    (Tariff { step: 6, price: 9, fee: 25 }, 3_600),
    (Tariff { step: 30, price: 49, per: 10, rounding: :nearest }, 3_600),
    (Tariff { price: 7, per: 30, rounding: :up, minimum: 14 }, 3_600),
    (Tariff { price: 25, fee: -7_500, minimum: 0 }, 2_000),
    (Tariff { step: 1_024, price: 2 }, 500_000),
    (Tariff { price: 71, per: 800, rounding: :nearest }, 50_000),
    (Tariff { price: -3, per: 20 }, 50_000),
    (Tariff { price: 0, fee: 15 }, 3_600),
  )

  expect fit(charged_by(tariff, each(0..8), longest), pricing) == tariff
}

test "amounts that don't follow from the quantity have no tariff" {
  var rng = random.new(1)
  points = List.filled_by(300, i => Point { quantity: i + 1, amount: i + rng.below(20) })
  expect fit(points, pricing) is none
  expect fit([], pricing) is none
}

test "a tariff that's found explains most of the points, however odd" (points: List<Point>) {
  found = fit(points.sorted_by(point => point.quantity), pricing)
  expect found.map(tariff => 2 * miss_count(tariff, points, points.size) < points.size) else true
}
