// Fits a tariff to each category of some keys, and estimates what the rate would save.

import ./pairings { Pairing }
import ./probes { rough_bits }
import ./rate_keys { Key }
import ./rates { Category, Rate, Tariff }
import ./tariff_fitting { Point, Pricing }

// Roughly what one more tariff, or one more boundary, adds to a saved model.
pub const bits_per_tariff = 64
const bits_per_boundary = 24

// A rate, and the rough bits that it takes off a probe's amounts.
pub data Scored { rate: Rate, bits_saved: Int }

// What's left of that once the rate itself is stored.
pub fn Scored.net_saving(self) -> Int { @bits_saved - model_bits(@rate) }

// A narrow range may only pay over the whole sample. What it saves there is rare exceptions, which
// take about twice their rough bits.
pub fn Scored.sample_saving(self, lines_per_row: Int) -> Int {
  2 * lines_per_row * @bits_saved - model_bits(@rate)
}

pub fn fit(pairing: Pairing, take keys: List<Key>, pricing: Pricing) -> Scored {
  var tariffs = List<(Category, Tariff)>(), bits = 0
  for category, rows in pairing.probe.by_category(pairing.rows, keys) {
    points = rows.map(row => pairing.point(row))
    tariff = tariff_fitting.fit(points, pricing) else continue
    tariffs.push((category, tariff))
    bits += points.sum(point => bits_saved(tariff, point))
  }

  tariffs.sort_by(((category, _)) => category)
  rate = Rate { quantity: pairing.quantity?.field, keys, tariffs: Map.of_pairs(tariffs) }
  Scored { rate, bits_saved: bits }
}

pub fn model_bits(rate: Rate) -> Int {
  bits_per_tariff * rate.tariffs.size
    + bits_per_boundary * rate.keys.sum(key => key.boundaries.size)
}

fn bits_saved(tariff: Tariff, point: Point) -> Int {
  rough_bits(point.amount) - rough_bits(point.amount -% tariff.charge(point.quantity))
}
