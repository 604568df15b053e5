// Looks for the fields whose ranges choose a tariff. It picks rates by value to start from, adds
// the keys that they're suspected to lack, and then joins neighboring values into ranges.

import ./bills { Field }
import ./boundary_fitting { max_range_count }
import ./key_search { KeySet }
import ./pairings { Pairing }
import ./partitions { Partition, max_values_per_key }
import ./range_fitting { fit_ranges, with_values_joined }
import ./rate_fitting { Scored, bits_per_tariff, model_bits }
import ./rate_keys { Key }
import ./rates { Rate, max_key_count, max_keys_with_ranges }
import ./spreads
import ./surveys { Survey }
import ./suspects { share_as_expected }
import ./tariff_fitting { Pricing }

const fields_taken_on_trust = 8
const max_fits_per_start = 8

// A guess is tried on a few lines of a few categories before its boundaries are fitted.
const trial_count = 8
const rows_per_trial = 16

// A price only shows over a wide stretch of quantities.
const quantity_bin_count = 4

// Two fields need at least two bins each.
const min_rows_for_pairs = 4 * spreads.min_rows_per_bin

// In a mix of up to eight prices, at least this share of the rows have the same one as their
// neighbor. Amounts with no exact price agree less often.
const min_share_in_a_mix = 0.125

// Once this share of the rows are as expected, the rest are taken for wrong amounts.
const explained_share = 0.75

// The search for one pairing's rates with ranges. They may not read the barred fields.
pub data RangeSearch { survey: read Survey, pairing: Pairing, barred: [Field], pricing: Pricing }

// A rate by value that's worth adding keys to. Some of its categories may have no tariff.
data Start { rate: Rate, category_count: Size }

// The sets of keys that have been tried, and the rates that were fitted to some of them.
data Trail { tried: List<List<Key>>, fitted: List<Scored> = [] }

// Some keys, and a field that they're suspected to lack. Those by range are in the order that they
// were added.
data Lead { keys: List<Key>, suspect: Field }

// Returns rates with ranges. `by_value` has the rate that was fitted for each of the key sets.
pub fn RangeSearch.run(self, key_sets: [KeySet], by_value: [Scored]) -> List<Scored> {
  if @barred.any(field => field == @quantity()) { return [] }
  if @pricing is :flat_only and not @pairing.suits_flat_fees() { return [] }

  usable = by_value.filter(scored => @may_use(scored.rate))
  extended = @add_keys(@starts(key_sets, by_value), usable)
  joined = @join_values(usable) + @join_values(extended)

  // A key may have been added by value, or have lost its boundaries as they were fitted.
  (extended + joined).filter(scored => scored.rate.has_ranges())
}

fn RangeSearch.starts(self, key_sets: [KeySet], by_value: [Scored]) -> List<Start> {
  var starts = List<Start>()
  for i, scored in by_value {
    if not @may_use(scored.rate) or not is_good_start(key_sets, i) { continue }
    starts.push(Start { rate: scored.rate, category_count: key_sets[i].partition.category_count })
  }

  starts
}

// Whether each key of a set helps, and it doesn't just group the rows much as a better set does.
fn is_good_start(key_sets: [KeySet], index: Int) -> Bool {
  set = key_sets[index]
  key_sets[..index].all(earlier => earlier.bits != set.bits) and not key_sets.any(other => {
    is_part = other.keys().all(key => set.keys().has(key))
    is_alike = tells_bills_apart(other) and tells_bills_apart(set)
    other.bits < set.bits and (is_part or is_alike)
  })
}

// Summary fields with this many values, such as a date or a total, do little else.
fn tells_bills_apart(set: KeySet) -> Bool {
  set.partition.category_count > 4 * max_range_count
    and set.keys().all(key => key.field.section is none)
}

// Follows three kinds of lead in turn, and returns each rate that was fitted on the way.
fn RangeSearch.add_keys(self, starts: [Start], by_value: [Scored]) -> List<Scored> {
  var trail = Trail { tried: starts.map(start => start.rate.keys) }

  // Under many prices, an amount can look unrelated to its quantity, and get no rate without keys.
  if by_value.all(scored => not scored.rate.keys.is_empty()) {
    @follow(@leads([], @without_tariffs([])), edit trail)
  }

  for start in starts {
    if trail.fitted.any(scored => @outdoes(scored, start)) { continue }
    @follow(@leads_from(start.rate), edit trail)
  }

  if @has_hidden_prices(by_value + trail.fitted) { @follow(@paired_leads(), edit trail) }
  trail.fitted
}

// Whether a rate with ranges takes fewer bits, even with all of the sample's exceptions, than a
// tariff for each of the start's categories would by themselves.
fn RangeSearch.outdoes(self, scored: Scored, start: Start) -> Bool {
  if not scored.rate.has_ranges() { return false }
  bits_in_probe = @pairing.amount_bits() - scored.bits_saved
  bits_in_sample = bits_in_probe * @pairing.probe.line_count / @pairing.probe.all_rows.size
  bits_in_sample + model_bits(scored.rate) < bits_per_tariff * start.category_count
}

fn RangeSearch.leads_from(self, start: Rate) -> List<Lead> {
  var leads = @leads(start.keys, start)

  // With no tariff, only like quantities are compared, which can't show a price for large ones.
  if start.tariffs.is_empty() and @quantity() is some(suspect) {
    leads.insert(0, Lead { keys: start.keys, suspect })
  }

  leads
}

// Adds keys, one at a time, for as long as some field is suspected. It follows each lead to its end
// before it takes the next.
fn RangeSearch.follow(self, take leads: List<Lead>, edit trail: Trail) {
  limit = trail.fitted.size + max_fits_per_start
  while trail.fitted.size < limit and leads.pop() is some(lead) {
    guess = @guess_from(lead) else continue
    keys = rate_keys.in_order(guess)
    if trail.tried.has(keys) { continue }
    trail.tried.push(keys)

    // The first of two may only resemble the right field, as a bill's total does its date.
    by_range = rate_keys.fields_by_range(guess)
    if by_range is [_, second] {
      leads.insert(0, Lead { keys: guess.filter(key => not key.has_ranges()), suspect: second })
    }

    if not @pairing.suits_quantity(Partition.of(@pairing.probe, keys)) { continue }
    if @pricing_worth_fitting(keys) is some(pricing) {
      scored = fit_ranges(@pairing, guess, by_range, pricing)
      trail.fitted.push(scored)
      if scored.rate.keys.any(key => key.field == lead.suspect) {
        leads += @leads(guess, scored.rate)
        continue
      }
    }

    // The suspect may only show its worth along with another key.
    leads += @leads(guess, @without_tariffs(keys)).last_items(1)
  }
}

// Adds the suspect to a lead's keys, if there's room. Until they're fitted, ranges are even bins.
fn RangeSearch.guess_from(self, lead: Lead) -> List<Key>? {
  if not has_room_for(lead.keys, lead.suspect) { return none }
  var by_value = lead.keys.filter(key => not key.has_ranges())
  var by_range = rate_keys.fields_by_range(lead.keys)
  value_count = @survey.value_count(lead.suspect)
  if value_count > max_range_count and by_range.size < max_keys_with_ranges {
    by_range.push(lead.suspect)
  } else if value_count <= max_values_per_key {
    by_value.push(Key { field: lead.suspect })
  } else {
    return none
  }

  var room = @pairing.rows.size / spreads.min_rows_per_bin
  for key in by_value { room /= @survey.value_count(key.field) }
  if by_range.size == 2 { room = room.isqrt() }
  by_value + by_range.map(field => {
    most = if field == @quantity() { quantity_bin_count } else { spreads.max_bin_count }
    Key { field, boundaries: @survey.spreads[field].quantiles(room.clamp(2, most)) }
  })
}

fn has_room_for(keys: [Key], field: Field) -> Bool {
  keys.size < max_key_count and keys.all(key => key.field != field)
}

// Fitting boundaries is slow, so this tries a few categories, which are picked by their size. It
// returns none if nothing is worth fitting.
fn RangeSearch.pricing_worth_fitting(self, keys: [Key]) -> Pricing? {
  // With two fields in bins, more categories lie across a boundary. But if one amount is common,
  // tariffs explain many lines by chance.
  leeway = if keys.count(key => key.has_ranges()) == 2 { 0.8 } else { 0.65 }
  by_chance = 2.0 * @survey.spreads[@pairing.target].largest_share()
  allowed = F64(trial_count) * max(leeway - by_chance, 0.25)

  var rows_passed = 0, trial = 0, missed = 0.0, shows_price = false
  for _, rows in @pairing.probe.by_category(@pairing.rows, keys) {
    rows_passed += rows.size
    while (2 * trial + 1) * @pairing.rows.size < 2 * trial_count * rows_passed {
      points = rows.map(row => @pairing.point(row))
      tariff = tariff_fitting.fit(tariff_fitting.thinned(points, rows_per_trial), @pricing)
      hits = points.filter(point => point.is_charged_by(tariff))
      missed += 1.0 - F64(hits.size) / F64(points.size)
      if missed > allowed { return none }
      shows_price = shows_price
        or (3 * hits.size > 2 * points.size
          and tariff_fitting.differ_widely(hits.map(point => point.amount)))
      trial += 1
    }
  }

  if shows_price { return @pricing }
  if @pairing.suits_flat_fees() { :flat_only } else { none }
}

// The rate has these keys, or what was left of them after fitting. The likeliest lead is last.
fn RangeSearch.leads(self, keys: [Key], rate: Rate) -> List<Lead> {
  fields = @survey.varying_fields.filter(field => @may_read(field) and has_room_for(keys, field))
  suspects.among(fields, @survey, @pairing, rate).reversed().map(suspect => Lead { keys, suspect })
}

// Whether the amounts look like a mix of a few exact prices, which no rate so far tells apart.
fn RangeSearch.has_hidden_prices(self, so_far: [Scored]) -> Bool {
  @pairing.rows.size >= min_rows_for_pairs
    and not so_far.any(scored => scored.rate.has_ranges())
    and tariff_fitting.differ_widely(@pairing.amounts)
    and @pairing.suits_quantity(Partition.of(@pairing.probe, []))
    and min_share_in_a_mix <= share_as_expected(@pairing, @without_tariffs([])) < explained_share
    and so_far.all(scored => share_as_expected(@pairing, scored.rate) < explained_share)
}

// Where prices trade places, neither field shows anything alone. So this takes each of the first
// few on trust, and sees what's suspected then.
fn RangeSearch.paired_leads(self) -> List<Lead> {
  fields = @survey.varying_fields.filter(field => @may_read(field) and field != @quantity())
  var leads = List<Lead>()
  for field in fields.first_items(fields_taken_on_trust) {
    guess = @guess_from(Lead { keys: [], suspect: field }) else continue
    leads += @leads(guess, @without_tariffs(guess)).last_items(1)
  }

  leads
}

fn RangeSearch.join_values(self, fitted: [Scored]) -> List<Scored> {
  fitted.filter_map(scored => with_values_joined(@pairing, scored, @pricing))
}

fn RangeSearch.may_read(self, field: Field) -> Bool {
  field != @pairing.target and not @barred.has(field)
}

fn RangeSearch.may_use(self, rate: Rate) -> Bool { rate.keys.all(key => @may_read(key.field)) }

fn RangeSearch.quantity(self) -> Field? { @pairing.quantity?.field }

fn RangeSearch.without_tariffs(self, take keys: List<Key>) -> Rate {
  Rate { quantity: @quantity(), keys, tariffs: Map() }
}
