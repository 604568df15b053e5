// Fits a rate with ranges, once there's a guess at which fields choose its tariff.

part of rate_search

// A key in `by_range` that has no boundaries is one range, so it chooses nothing.
data Guess { by_value: List<Field>, by_range: List<Key> = [] }

fn Guess.of(rate: Rate) -> Guess {
  Guess {
    by_value: rate.keys.filter(key => not key.has_ranges()).map(key => key.field),
    by_range: rate.keys.filter(key => key.has_ranges()),
  }
}

// Keys by value come before those by range, and a line's fields before the summary's.
fn Guess.keys(self) -> List<Key> {
  keys = @by_value.map(field => Key { field }) + @by_range.filter(key => key.has_ranges())
  keys.sorted_by(key => (key.has_ranges(), key.field.section is none, key.field.column))
}

// Fits each key's boundaries while the other's stand still. Those may be rough at first, so two
// keys get two turns each.
fn Probe.fit_ranges(self, pairing: Pairing, take guess: Guess, pricing: Pricing) -> Scored {
  for turn in 0..[0, 1, 4][guess.by_range.size] {
    key = guess.by_range.pop() else panic("the guess has a key by range")
    boundaries = @fit_boundaries(pairing, key.field, guess.keys(), pricing)
    guess.by_range.insert(0, Key { field: key.field, boundaries })
    if turn > 0 and boundaries == key.boundaries { break }
  }

  loop {
    scored = @fit(pairing, guess.keys(), pricing)
    guess.by_range = without_idle_boundaries(scored.rate)
    if guess.keys() == scored.rate.keys { return scored }
  }
}

fn Probe.fit_boundaries(
  self,
  pairing: Pairing,
  field: Field,
  others: [Key],
  pricing: Pricing,
) -> List<Int> {
  values = @column(field)

  // Rows with equal values go back to the probe's random order, so that any stretch of them has all
  // sizes of quantity.
  var rows = copy pairing.rows
  rows.sort_by_int(row => row)
  rows.sort_by_int(row => values[row])
  groups = @by_category(rows, others).map((_, members) => {
    members.map(row => Line { value: values[row], point: pairing.point(row) })
  })

  boundary_fitting.fit(groups, pricing)
}

// Returns the keys that have ranges, less each boundary that has the same tariffs on both sides.
fn without_idle_boundaries(rate: Rate) -> List<Key> {
  var keys = List<Key>()
  for index, key in rate.keys {
    if not key.has_ranges() { continue }
    var boundaries = List<Int>()
    for range, boundary in key.boundaries {
      if price_list(rate, index, range) != price_list(rate, index, range + 1) {
        boundaries.push(boundary)
      }
    }

    keys.push(Key { field: key.field, boundaries })
  }

  keys
}

// Returns the tariffs for one choice of one key, by what the other keys choose.
fn price_list(rate: Rate, key: Size, choice: Int) -> Map<Category, Tariff> {
  var tariffs = Map<Category, Tariff>()
  for category, tariff in rate.tariffs {
    if category[key] != choice { continue }
    var others = category
    others[key] = 0
    tariffs[others] = tariff
  }

  tariffs
}

// Turns keys by value into keys by range where that saves bits, as it does for the hour of the day.
// The key with the most values has the most to gain, so it goes first.
fn Probe.with_values_joined(self, pairing: Pairing, scored: Scored, pricing: Pricing) -> Scored? {
  rate = scored.rate
  choices = List.filled_by(rate.keys.size, key => {
    Set.of(rate.tariffs.map((category, _) => category[key])).keys().sorted()
  })

  var best = scored
  for index in choices.sorted_indexes((a, b) => a.size > b.size) {
    key = rate.keys[index]
    var guess = Guess.of(best.rate)
    if guess.by_range.size == max_keys_with_ranges { break }
    if key.has_ranges() or not falls_into_ranges(rate, index, choices[index]) { continue }

    guess.by_value.retain(field => field != key.field)
    guess.by_range.push(key)
    joined = @fit_ranges(pairing, guess, pricing)
    if joined.saving > best.saving { best = joined }
  }

  if best.saving > scored.saving { best } else { none }
}

// Whether a key has two values in a row that share some tariff and differ in none, and isn't
// changing its tariffs far more often than ranges could. It also has to have a third value, or
// joining the two would leave it nothing to choose.
fn falls_into_ranges(rate: Rate, key: Size, values: [Int]) -> Bool {
  lists = values.map(value => price_list(rate, key, value))
  var has_neighbors_alike = false, change_count = 0
  for i in 1..lists.size {
    matches = lists[i].filter_map(
      (others, tariff) => lists[i - 1].get(others).map(below => below == tariff)
    )
    if matches.has(false) {
      change_count += 1
    } else if matches.has(true) {
      has_neighbors_alike = true
    }
  }

  lists.size > 2 and has_neighbors_alike and change_count < 2 * max_range_count
}

// A probe leaves out lines beside each boundary, so the last fit is to every line of the sample.
fn fitted_to_all(sample: [Bill], target: Field, rate: Rate, pricing: Pricing) -> Rate {
  size = line_count(sample, target.section)
  if not rate.has_ranges() or size <= probe_size { return rate }

  whole = Probe.draw(sample, target.section, [target] + rate.inputs(), size)
  quantity = rate.quantity.map(field => Quantity.of(whole, field))
  pairing = match quantity {
    some(present) => Pairing.with_quantity(whole, target, present)
    none => Pairing.without_quantity(whole, target)
  }

  needed = if rate.has_price() { pricing } else { :flat_only }
  whole.fit_ranges(pairing, Guess.of(rate), needed).rate
}
