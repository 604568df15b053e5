// A field whose amounts a rate might predict, paired with the quantity that the rate would have.

import ./bills { Field }
import ./partitions { Partition }
import ./probes { Probe, rough_bits }
import ./tariff_fitting { Point }

// Flat fees can do without a quantity.
pub data Pairing {
  probe: read Probe,
  target: Field,
  amounts: [Int],
  quantity: read Quantity?,

  // The rows that the rate would charge. With no quantity, that's all of them.
  rows: [Int],
}

// Its rows are those where it isn't 0, from least to most.
pub data Quantity { field: Field, values: [Int], rows: List<Int> }

pub fn Quantity.of(probe: Probe, field: Field) -> Quantity {
  values = probe.column(field)
  var rows = probe.all_rows.filter(row => values[row] != 0)
  rows.sort_by_int(row => values[row])
  Quantity { field, values, rows }
}

pub fn Pairing.with_quantity(probe: Probe, target: Field, quantity: Quantity) -> Pairing {
  Pairing { probe, target, amounts: probe.column(target), quantity, rows: quantity.rows }
}

pub fn Pairing.without_quantity(probe: Probe, target: Field) -> Pairing {
  Pairing { probe, target, amounts: probe.column(target), quantity: none, rows: probe.all_rows }
}

// With no quantity, each line counts as one, as it does in a Rate.
pub inline fn Pairing.point(self, row: Int) -> Point {
  Point {
    quantity: if @quantity is some(quantity) { quantity.values[row] } else { 1 },
    amount: @amounts[row],
  }
}

// Estimates the bits that the amounts on its rows take as they stand.
pub fn Pairing.amount_bits(self) -> Int { @rows.sum(row => rough_bits(@amounts[row])) }

// Estimates the bits that the amounts take with no formula, from neighbors in the probe's random
// order.
pub fn Pairing.scatter(self) -> Int {
  @rows.sum(row => rough_bits(@amounts[row] -% @amounts[(row + 1) % @amounts.size]))
}

// Estimates the bits that a rate would leave, with no tariff fitted. Under one tariff, an amount is
// close to that of the next smaller quantity, either as it stands or scaled up. So each key that
// matters lowers this, even while others are still missing.
pub fn Pairing.roughness(self, partition: Partition) -> Int {
  var latest = List.filled(partition.category_count, Point { quantity: 1, amount: 0 })
  var bits = 0
  for row in @rows {
    point = @point(row)
    below = replace(edit latest[partition.category_of[row]], point)
    scaled = scaled_amount(below, point.quantity)
    bits += min(rough_bits(point.amount -% below.amount), rough_bits(point.amount -% scaled))
  }

  bits
}

pub fn scaled_amount(point: Point, quantity: Int) -> Int {
  (point.amount *% quantity).checked_div(point.quantity) else point.amount
}

// Whether a rate with these categories has any use for its quantity. Keys that give the amounts by
// themselves, as a charge gives its tax, would otherwise be fitted again with every quantity.
pub fn Pairing.suits_quantity(self, partition: Partition) -> Bool {
  @suits_flat_fees() or @is_smoothed_by_quantity(partition)
}

// Putting the rows in any other order moves their roughness a little, so the quantity has to save
// over a sixteenth of it.
fn Pairing.is_smoothed_by_quantity(self, partition: Partition) -> Bool {
  @roughness(partition) < Pairing.without_quantity(@probe, @target).roughness(partition) * 15 / 16
}

// Whether there's no quantity, or the rows where it's 0 are charged less than half as often as the
// others.
pub fn Pairing.suits_flat_fees(self) -> Bool {
  if @quantity is none { return true }
  charged_with = @rows.count(row => @amounts[row] != 0)
  charged_without = @amounts.count(amount => amount != 0) - charged_with
  2 * charged_without * @rows.size < charged_with * (@amounts.size - @rows.size)
}
