// Looks for the fields whose ranges choose a tariff. A rate that lacks such a field charges too
// little among some of its values and too much among others, while wrong amounts fall anywhere.

part of rate_search

const suspects_tried = 4
const fields_taken_on_trust = 8
const max_fits_per_start = 8

// A guess is tried on a few lines of a few categories before its boundaries are fitted.
const trial_count = 8
const rows_per_trial = 16

// A price only shows over a wide stretch of quantities.
const quantity_bin_count = 4

// The search for one pairing's rates with ranges. They may not read the barred fields.
data RangeSearch { survey: read Survey, pairing: Pairing, barred: [Field], pricing: Pricing }

// Some keys, and a field that they're suspected to lack. Those by range are in the order that they
// were added.
data Lead { keys: List<Key>, suspect: Field }

// `plain` has the rate that was fitted for each set of keys by value.
fn RangeSearch.run(self, key_sets: [KeySet], plain: [Scored]) -> List<Scored> {
  if @barred.any(field => field == @quantity()) { return [] }
  if @pricing is :flat_only and not @pairing.suits_flat_fees() { return [] }

  var found = List<Scored>(), starts = List<(Rate, Size)>()
  for i, scored in plain {
    if scored.rate.keys.any(key => @barred.has(key.field)) { continue }
    found.push(scored)
    if is_good_start(key_sets, i) {
      starts.push((scored.rate, key_sets[i].partition.category_count))
    }
  }

  // Under many prices, an amount can look unrelated to its quantity.
  var tried = starts.map(((start, _)) => start.keys)
  if key_sets.all(set => not set.keys().is_empty()) {
    found += @follow(@leads([], @without_tariffs([])), edit tried)
  }

  for (start, category_count) in starts {
    if found.any(scored => @outdoes(scored, category_count)) { continue }

    // With no tariff, only like quantities are compared, which can't show a price for large ones.
    var leads = @leads(start.keys, start)
    if start.tariffs.is_empty() and @quantity() is some(field) {
      leads.insert(0, Lead { keys: start.keys, suspect: field })
    }

    found += @follow(leads, edit tried)
  }

  if @has_hidden_prices(found) { found += @follow(@paired_leads(), edit tried) }
  found += found.filter_map(scored => with_values_joined(@pairing, scored, @pricing))
  found.retain(scored => scored.rate.has_ranges())
  found
}

// Whether a rate with ranges takes fewer bits, even with all of the sample's exceptions, than the
// tariffs for this many categories would by themselves.
fn RangeSearch.outdoes(self, scored: Scored, category_count: Size) -> Bool {
  if not scored.rate.has_ranges() { return false }
  bits_in_probe = @pairing.amount_bits() - scored.bits_saved
  bits_in_sample = bits_in_probe * @pairing.probe.line_count / @pairing.probe.all_rows.size
  bits_in_sample + model_bits(scored.rate) < bits_per_tariff * category_count
}

// Whether each key of a set helps, and it doesn't just group the rows much as a better set does.
fn is_good_start(key_sets: [KeySet], index: Int) -> Bool {
  set = key_sets[index]
  key_sets[..index].all(earlier => earlier.bits != set.bits) and not key_sets.any(other => {
    is_part = other.keys().all(key => set.keys().has(key))
    is_alike = tells_bills_apart(other) and tells_bills_apart(set)
    other.bits < set.bits and (is_part or is_alike)
  })
}

// Summary fields with this many values, such as a date or a total, do little else.
fn tells_bills_apart(set: KeySet) -> Bool {
  set.partition.category_count > 4 * max_range_count
    and set.keys().all(key => key.field.section is none)
}

// Adds keys, one at a time, for as long as some field is suspected. It follows each lead to its end
// before it takes the next.
fn RangeSearch.follow(self, take leads: List<Lead>, edit tried: List<List<Key>>) -> List<Scored> {
  var found = List<Scored>()
  while found.size < max_fits_per_start and leads.pop() is some(lead) {
    guess = @guess_from(lead) else continue
    keys = rate_keys.in_order(guess)
    if tried.has(keys) { continue }
    tried.push(keys)

    // The first of two may only resemble the right field, as a bill's total does its date.
    by_range = rate_keys.fields_by_range(guess)
    if by_range is [_, second] {
      leads.insert(0, Lead { keys: guess.filter(key => not key.has_ranges()), suspect: second })
    }

    if not @pairing.suits_quantity(Partition.of(@pairing.probe, keys)) { continue }
    if @pricing_worth_fitting(keys) is some(pricing) {
      scored = fit_ranges(@pairing, guess, by_range, pricing)
      found.push(scored)
      if scored.rate.keys.any(key => key.field == lead.suspect) {
        leads += @leads(guess, scored.rate)
        continue
      }
    }

    // The suspect may only show its worth along with another key.
    leads += @leads(guess, @without_tariffs(keys)).last_items(1)
  }

  found
}

// Adds the suspect to a lead's keys, if there's room. Until they're fitted, ranges are even bins.
fn RangeSearch.guess_from(self, lead: Lead) -> List<Key>? {
  if not has_room_for(lead.keys, lead.suspect) { return none }
  var by_value = lead.keys.filter(key => not key.has_ranges())
  var by_range = rate_keys.fields_by_range(lead.keys)
  value_count = @survey.value_count(lead.suspect)
  if value_count > max_range_count and by_range.size < max_keys_with_ranges {
    by_range.push(lead.suspect)
  } else if value_count <= max_values_per_key {
    by_value.push(Key { field: lead.suspect })
  } else {
    return none
  }

  var room = @pairing.rows.size / spreads.min_rows_per_bin
  for key in by_value { room /= @survey.value_count(key.field) }
  if by_range.size == 2 { room = room.isqrt() }
  by_value + by_range.map(field => {
    most = if field == @quantity() { quantity_bin_count } else { spreads.max_bin_count }
    Key { field, boundaries: @survey.spreads[field].quantiles(room.clamp(2, most)) }
  })
}

fn has_room_for(keys: [Key], field: Field) -> Bool {
  keys.size < max_key_count and keys.all(key => key.field != field)
}

// Fitting boundaries is slow, so this tries a few categories, which are picked by their size. It
// returns none if nothing is worth fitting.
fn RangeSearch.pricing_worth_fitting(self, keys: [Key]) -> Pricing? {
  // With two fields in bins, more categories lie across a boundary. But if one amount is common,
  // tariffs explain many lines by chance.
  leeway = if keys.count(key => key.has_ranges()) == 2 { 0.8 } else { 0.65 }
  by_chance = 2.0 * @survey.spreads[@pairing.target].largest_share()
  allowed = F64(trial_count) * max(leeway - by_chance, 0.25)

  var rows_passed = 0, trial = 0, missed = 0.0, shows_price = false
  for _, rows in @pairing.probe.by_category(@pairing.rows, keys) {
    rows_passed += rows.size
    while (2 * trial + 1) * @pairing.rows.size < 2 * trial_count * rows_passed {
      points = rows.map(row => @pairing.point(row))
      tariff = tariff_fitting.fit(tariff_fitting.thinned(points, rows_per_trial), @pricing)
      hits = points.filter(point => point.is_explained_by(tariff))
      missed += 1.0 - F64(hits.size) / F64(points.size)
      if missed > allowed { return none }
      shows_price = shows_price
        or (3 * hits.size > 2 * points.size
          and tariff_fitting.differ_widely(hits.map(point => point.amount)))
      trial += 1
    }
  }

  if shows_price { return @pricing }
  if @pairing.suits_flat_fees() { :flat_only } else { none }
}

// Suspects the fields that best tell a rate's dear lines from its cheap ones. The likeliest is
// last.
fn RangeSearch.leads(self, keys: [Key], rate: Rate) -> List<Lead> {
  fields = @survey.varying_fields.filter(field => @may_read(field) and has_room_for(keys, field))
  if fields.is_empty() { return [] }

  var groups = @signs(rate).filter_map(signs => spreads.Group.of(signs))
  groups.sort_by(group => -group.squares)
  var ranked = fields.filter_map(
    field => @survey.spreads[field].bunching(groups).map(bunching => (bunching, field))
  )
  (best, _) = ranked.max_by(((bunching, _)) => bunching.fine) else return []
  ranked.sort_by(((bunching, _)) => -bunching.broad)
  var suspects = List<Field>()
  for (bunching, field) in ranked {
    if suspects.size == suspects_tried { break }
    if bunching.fine < 0.6 * best.fine { continue }
    if not suspects.any(better => @survey.spreads[better].is_like(@survey.spreads[field])) {
      suspects.push(field)
    }
  }

  suspects.reversed().map(suspect => Lead { keys, suspect })
}

// Whether the amounts look like a mix of a few exact prices, which no rate so far tells apart.
fn RangeSearch.has_hidden_prices(self, found: [Scored]) -> Bool {
  @pairing.rows.size >= 4 * spreads.min_rows_per_bin
    and not found.any(scored => scored.rate.has_ranges())
    and tariff_fitting.differ_widely(@pairing.amounts)
    and @pairing.suits_quantity(Partition.of(@pairing.probe, []))
    and 0.125 <= @share_as_expected(@without_tariffs([])) < 0.75
    and found.all(scored => @share_as_expected(scored.rate) < 0.75)
}

fn RangeSearch.share_as_expected(self, rate: Rate) -> F64 {
  F64(@signs(rate).sum(signs => signs.count(signed => signed.sign == 0))) / F64(@pairing.rows.size)
}

// Where prices trade places, neither field shows anything alone. So this takes each of the first
// few on trust, and sees what's suspected then.
fn RangeSearch.paired_leads(self) -> List<Lead> {
  fields = @survey.varying_fields.filter(field => @may_read(field) and field != @quantity())
  var leads = List<Lead>()
  for field in fields.first_items(fields_taken_on_trust) {
    guess = @guess_from(Lead { keys: [], suspect: field }) else continue
    leads += @leads(guess, @without_tariffs(guess)).last_items(1)
  }

  leads
}

// Compares each amount with its tariff's charge. With no tariff, it's compared with the amount for
// the next smaller quantity, as it stands or scaled up. There's a list for each category.
fn RangeSearch.signs(self, rate: Rate) -> List<List<Signed>> {
  @pairing.probe.by_category(@pairing.rows, rate.keys).map((category, rows) => {
    tariff = rate.tariffs.get(category)
    var below = @pairing.point(rows[0])
    rows.map(row => {
      point = @pairing.point(row)
      expected = if tariff is some(known) {
        known.charge(point.quantity)
      } else if point.amount == below.amount {
        below.amount
      } else {
        scaled_amount(below, point.quantity)
      }

      below = point
      Signed { row, sign: Int(point.amount > expected) - Int(point.amount < expected) }
    })
  })
}

fn RangeSearch.may_read(self, field: Field) -> Bool {
  field != @pairing.target and not @barred.has(field)
}

fn RangeSearch.quantity(self) -> Field? { @pairing.quantity?.field }

fn RangeSearch.without_tariffs(self, take keys: List<Key>) -> Rate {
  Rate { quantity: @quantity(), keys, tariffs: Map() }
}
