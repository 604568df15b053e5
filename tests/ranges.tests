// The rules for ranges, whatever the prices are: where their boundaries fall, how many and how
// narrow they can be, and what makes no range. Each kind of change is tested in
// price_changes.tests.

import billpack { Bill, Layout }
import random
import ../demo/slips { slip }
import ./helpers { bill_of, drawn, is_close_to_free, layout_of, model_of, reloaded }
import ./samples { all_at, calls_at, dated, days, on_dates }

fn every_other_day(later_price: Int, slip_chance: F64) -> List<Bill> {
  var rng = random.new(1)
  List.filled_by(1_000, i => {
    date = 19_000 + 2 * i
    price = if date < 20_001 { 12 } else { later_price }
    bill_of([date], calls_at(edit rng, all_at(price), slip_chance))
  })
}

test "one rise is found, and its first and last ranges have no end" {
  set_time_limit(120s)
  sample = every_other_day(15, 0.0)
  model = model_of(dated, sample)
  expect is_close_to_free(model, sample)
  expect model.formulas().join("\n") == """
    calls.charge = by date
      before 20002: ceil(calls.seconds / 60) * 12
      from 20002: ceil(calls.seconds / 60) * 15
    """

  for date in [20_001, 0, Int.min_value(), 20_002, 25_000, Int.max_value()] {
    var sizes = List<Int>()
    for price in [12, 15] {
      var rng = random.new(2)
      bill = bill_of([date], calls_at(edit rng, all_at(price)))
      expect model.decode(model.encode(bill)) == bill
      sizes.push(model.encode(bill).size)
    }

    expect if date < 20_002 { sizes[0] < sizes[1] } else { sizes[1] < sizes[0] }
  }
}

test "wrong charges at one price make no range" {
  set_time_limit(120s)
  expect model_of(dated, every_other_day(12, 0.01)).formulas()
    == ["calls.charge = ceil(calls.seconds / 60) * 12"]
}

test "hours that share a price become one range, and zones that don't stay apart" {
  layout = layout_of([], ["hour", "zone", "seconds", "charge"])
  sample = drawn(100, (edit rng) => {
    calls = List.filled_by(40, _ => {
      (hour, zone, seconds) = (rng.below(24), rng.below(3), rng.below(600))
      price = [2, 9, 40][zone] * if 7 <= hour < 19 { 3 } else { 1 }
      [hour, zone, seconds, seconds.ceil_div(60) * price + slip(edit rng, 0.01)].list()
    })

    bill_of([], calls)
  })

  expect model_of(layout, sample).formulas().join("\n") == """
    calls.charge = by calls.zone, calls.hour
      0, before 7: ceil(calls.seconds / 60) * 2
      0, 7 to 18: ceil(calls.seconds / 60) * 6
      0, from 19: ceil(calls.seconds / 60) * 2
      1, before 7: ceil(calls.seconds / 60) * 9
      1, 7 to 18: ceil(calls.seconds / 60) * 27
      1, from 19: ceil(calls.seconds / 60) * 9
      2, before 7: ceil(calls.seconds / 60) * 40
      2, 7 to 18: ceil(calls.seconds / 60) * 120
      2, from 19: ceil(calls.seconds / 60) * 40
    """
}

test "sixteen ranges are found among dates that reach both ends of the integers" {
  set_time_limit(120s)
  var dates = days(160).map(day => (day - 80).pow(9))
  (dates[0], dates[159]) = (Int.min_value(), Int.max_value())
  price_count = each(2, 16)
  sample = on_dates(dates, (day, seconds) => seconds.ceil_div(60) * (5 + day / 10 % price_count))
  lines = model_of(dated, sample).formulas().join("\n").lines()
  expect lines.size == 17
  for range in 1..15 {
    expect lines[range + 1]
      == "  {dates[10 * range]} to {dates[10 * range + 10] - 1}: ceil(calls.seconds / 60) * {5 + range % price_count}"
  }
}

test "a range with one line in 500 is found, wherever it is" {
  set_time_limit(120s)
  first_day = each(0, 333, 998)
  sample = on_dates(days(1_000), (day, seconds) => {
    seconds.ceil_div(60) * if first_day <= day < first_day + 2 { 11 } else { 12 }
  })

  range = ["before 2", "333 to 334", "from 998"][first_day / 333]
  lines = model_of(dated, sample).formulas().join("\n").lines()
  expect lines.filter(line => line.ends_with("11")) == ["  {range}: ceil(calls.seconds / 60) * 11"]
}

// The sample has more lines than a search looks at, and nearly every one has its own time. Calls
// that weren't answered, and those in zone 0, cost the same under both price lists.
test "a boundary is the first time in the whole sample that only the new price explains" {
  set_time_limit(120s)
  var rng = random.new(each(0..6)), first_new = Int.max_value()
  rise = 1_700_000_000 + rng.between(1_000_000, 29_000_000)
  sample = List.filled_by(40, _ => {
    calls = List.filled_by(800, _ => {
      (start, zone) = (1_700_000_000 + rng.below(30_000_000), rng.below(3))
      seconds = if rng.chance(0.2) { 0 } else { rng.between(1, 1_800) }
      old_charge = seconds.ceil_div(60) * [5, 14, 60][zone]
      charge = old_charge + if start < rise { 0 } else { seconds.ceil_div(60) * zone }
      if charge != old_charge { first_new = min(first_new, start) }
      [start, zone, seconds, charge].list()
    })

    bill_of([], calls)
  })

  model = billpack.learn(layout_of([], ["start", "zone", "seconds", "charge"]), sample)
  expect model.formulas().join("\n") == """
    calls.charge = by calls.zone, calls.start
      0, before {first_new}: ceil(calls.seconds / 60) * 5
      0, from {first_new}: ceil(calls.seconds / 60) * 5
      1, before {first_new}: ceil(calls.seconds / 60) * 14
      1, from {first_new}: ceil(calls.seconds / 60) * 15
      2, before {first_new}: ceil(calls.seconds / 60) * 60
      2, from {first_new}: ceil(calls.seconds / 60) * 62
    """
}

test "whatever the dates and prices, a model loads and each bill comes back" (
  lists: [(Int, Int, Int); 4],
) {
  set_time_limit(120s)
  var sample = List<Bill>()
  for (first_date, price, fee) in lists {
    for day in 0..25 {
      units = 1 + day * day % 13
      sample.push(Bill { summary: [first_date +% day, units, units *% price +% fee] })
    }
  }

  model = billpack.learn(Layout { summary: ["date", "units", "charge"] }, sample, steps: [1])
  loaded = reloaded(model)
  expect loaded.formulas() == model.formulas()
  for bill in sample { expect loaded.decode(model.encode(bill)) == bill }
}
