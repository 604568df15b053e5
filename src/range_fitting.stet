// Fits a rate with ranges, once there's a guess at which fields choose its tariff.

import ./bills { Bill, Field }
import ./boundary_fitting { ChargedLine, max_range_count }
import ./pairings { Pairing, Quantity }
import ./probes { Probe }
import ./rate_fitting { Scored }
import ./rate_keys { Key }
import ./rates { Category, Rate, Tariff, max_keys_with_ranges }
import ./tariff_fitting { Pricing }

// Finds new boundaries for the keys whose fields are in `by_range`, starting with the last. A key
// that turns out to need none is dropped.
pub fn fit_ranges(pairing: Pairing, guess: [Key], by_range: [Field], pricing: Pricing) -> Scored {
  var keys = rate_keys.in_order(guess)

  // Each key is fitted while the other stands still. That one may be rough at first, so two keys
  // get two turns each.
  turns = if by_range.size == 2 { by_range + by_range } else { copy by_range }
  for turn, field in turns.reversed() {
    var refitted = keys.filter(key => key.field != field)
    boundaries = fit_boundaries(pairing, field, refitted, pricing)
    if not boundaries.is_empty() { refitted.push(Key { field, boundaries }) }
    earlier = replace(edit keys, rate_keys.in_order(refitted))
    if turn > 0 and keys == earlier { break }
  }

  loop {
    scored = rate_fitting.fit(pairing, keys, pricing)
    keys = without_idle_boundaries(scored.rate)
    if keys == scored.rate.keys { return scored }
  }
}

fn fit_boundaries(pairing: Pairing, field: Field, others: [Key], pricing: Pricing) -> List<Int> {
  values = pairing.probe.column(field)

  // Rows with equal values go back to the probe's random order, so that any stretch of them has all
  // sizes of quantity.
  var rows = copy pairing.rows
  rows.sort_by_int(row => row)
  rows.sort_by_int(row => values[row])
  cohorts = pairing.probe.by_category(rows, others).map((_, members) => {
    members.map(row => ChargedLine { value: values[row], point: pairing.point(row) })
  })

  boundary_fitting.fit(cohorts, pricing)
}

// Returns a rate's keys, less each boundary that has the same tariffs on both sides, and less any
// key that loses all of its boundaries.
fn without_idle_boundaries(rate: Rate) -> List<Key> {
  var keys = List<Key>()
  for index, key in rate.keys {
    var boundaries = List<Int>()
    for range, boundary in key.boundaries {
      if price_list(rate, index, range) != price_list(rate, index, range + 1) {
        boundaries.push(boundary)
      }
    }

    if key.has_ranges() and boundaries.is_empty() { continue }
    keys.push(Key { field: key.field, boundaries })
  }

  keys
}

// Returns the tariffs for one choice of one key, by what the other keys choose.
fn price_list(rate: Rate, key: Size, choice: Int) -> Map<Category, Tariff> {
  var tariffs = Map<Category, Tariff>()
  for category, tariff in rate.tariffs {
    if category[key] != choice { continue }
    var others = category
    others[key] = 0
    tariffs[others] = tariff
  }

  tariffs
}

// Turns keys by value into keys by range where that saves bits, as it does for the hour of the day.
// The key with the most values has the most to gain, so it goes first.
pub fn with_values_joined(pairing: Pairing, scored: Scored, pricing: Pricing) -> Scored? {
  rate = scored.rate
  choices = List.filled_by(rate.keys.size, key => {
    Set.of(rate.tariffs.map((category, _) => category[key])).keys().sorted()
  })

  var best = scored
  for index in choices.sorted_indexes((a, b) => a.size > b.size) {
    key = rate.keys[index]
    by_range = rate_keys.fields_by_range(best.rate.keys)
    if by_range.size == max_keys_with_ranges { break }
    if key.has_ranges() or not falls_into_ranges(rate, index, choices[index]) { continue }

    joined = fit_ranges(pairing, best.rate.keys, by_range + [key.field], pricing)
    if joined.net_saving() > best.net_saving() { best = joined }
  }

  if best.net_saving() > scored.net_saving() { best } else { none }
}

// Whether a key has two values in a row that share some tariff and differ in none, and isn't
// changing its tariffs far more often than ranges could. It also has to have a third value, or
// joining the two would leave it nothing to choose.
fn falls_into_ranges(rate: Rate, key: Size, values: [Int]) -> Bool {
  lists = values.map(value => price_list(rate, key, value))
  var has_neighbors_alike = false, change_count = 0
  for i in 1..lists.size {
    matches = lists[i].filter_map(
      (others, tariff) => lists[i - 1].get(others).map(below => below == tariff)
    )
    if matches.has(false) {
      change_count += 1
    } else if matches.has(true) {
      has_neighbors_alike = true
    }
  }

  lists.size > 2 and has_neighbors_alike and change_count < 2 * max_range_count
}

// A probe leaves out lines beside each boundary, so the last fit is to every line of the sample.
pub fn fitted_to_all(sample: [Bill], target: Field, rate: Rate, pricing: Pricing) -> Rate {
  whole = Probe.of(sample, target.section, [target] + rate.inputs())
  quantity = rate.quantity.map(field => Quantity.of(whole, field))
  pairing = match quantity {
    some(present) => Pairing.with_quantity(whole, target, present)
    none => Pairing.without_quantity(whole, target)
  }

  needed = if rate.has_price() { pricing } else { :flat_only }
  fit_ranges(pairing, rate.keys, rate_keys.fields_by_range(rate.keys), needed).rate
}
