import billpack { Bill, Layout, Model }
import random
import ../demo/slips { slip }
import ./helpers { bill_of, drawn, layout_of, model_of }

test "hours that share a price become one range, and zones that don't stay apart" {
  layout = layout_of([], ["hour", "zone", "seconds", "charge"])
  sample = drawn(100, (edit rng) => {
    calls = List.filled_by(40, _ => {
      (hour, zone, seconds) = (rng.below(24), rng.below(3), rng.below(600))
      price = [2, 9, 40][zone] * if 7 <= hour < 19 { 3 } else { 1 }
      [hour, zone, seconds, seconds.ceil_div(60) * price + slip(edit rng, 0.01)].list()
    })

    bill_of([], calls)
  })

  expect model_of(layout, sample).formulas().join("\n") == """
    calls.charge = by calls.zone, calls.hour
      0, before 7: ceil(calls.seconds / 60) * 2
      0, 7 to 18: ceil(calls.seconds / 60) * 6
      0, from 19: ceil(calls.seconds / 60) * 2
      1, before 7: ceil(calls.seconds / 60) * 9
      1, 7 to 18: ceil(calls.seconds / 60) * 27
      1, from 19: ceil(calls.seconds / 60) * 9
      2, before 7: ceil(calls.seconds / 60) * 40
      2, 7 to 18: ceil(calls.seconds / 60) * 120
      2, from 19: ceil(calls.seconds / 60) * 40
    """
}

// Learns from a bill of 40 calls for each date. A charge is worked out from the bill's position and
// the call's seconds.
fn learned_by_date(dates: [Int], charge: fn(Int, Int) -> Int) -> Text {
  var rng = random.new(1)
  sample = List.filled_by(dates.size, i => {
    calls = List.filled_by(40, _ => {
      seconds = rng.between(1, 600)
      [seconds, charge(i, seconds) + slip(edit rng, 0.005)].list()
    })

    bill_of([dates[i]], calls)
  })

  billpack.learn(layout_of(["date"], ["seconds", "charge"]), sample).formulas().join("\n")
}

fn days(count: Size) -> List<Int> { List.filled_by(count, day => day) }

table Change | described: Str {
  step       | "ceil(calls.seconds / 30) * 6"
  fee        | "ceil(calls.seconds / 60) * 12 + 1"
  minimum    | "max(30, ceil(calls.seconds / 60) * 12)"
  fraction   | "round_up(calls.seconds * 7 / 30)"
  free       | "0"
}

fn Change.charge(self, seconds: Int) -> Int {
  match self {
    :step => (seconds + 29) / 30 * 6
    :fee => (seconds + 59) / 60 * 12 + 1
    :minimum => max((seconds + 59) / 60 * 12, 30)
    :fraction => (seconds * 7 + 29) / 30
    :free => 0
  }
}

test "any part of a tariff can change" {
  (change, first_day) = (each(Change.all), each(20, 50, 97))
  formulas = learned_by_date(days(100), (day, seconds) => {
    if day < first_day { seconds.ceil_div(60) * 12 } else { change.charge(seconds) }
  })

  expect formulas == """
    calls.charge = by date
      before {first_day}: ceil(calls.seconds / 60) * 12
      from {first_day}: {change.described}
    """
}

test "only the rounding can change" {
  expect learned_by_date(days(100), (day, seconds) => (seconds * 7 + day / 50 * 29) / 30) == """
    calls.charge = by date
      before 50: round_down(calls.seconds * 7 / 30)
      from 50: round_up(calls.seconds * 7 / 30)
    """
}

test "sixteen ranges are found among dates that reach both ends of the integers" {
  set_time_limit(120s)
  var dates = days(160).map(day => (day - 80).pow(9))
  (dates[0], dates[159]) = (Int.min_value(), Int.max_value())
  price_count = each(2, 16)
  lines = learned_by_date(
    dates,
    (day, seconds) => seconds.ceil_div(60) * (5 + day / 10 % price_count),
  ).lines()
  expect lines.size == 17
  for range in 1..15 {
    expect lines[range + 1]
      == "  {dates[10 * range]} to {dates[10 * range + 10] - 1}: ceil(calls.seconds / 60) * {5 + range % price_count}"
  }
}

test "a range with one line in 500 is found, wherever it is" {
  set_time_limit(120s)
  first_day = each(0, 333, 998)
  formulas = learned_by_date(days(1_000), (day, seconds) => {
    seconds.ceil_div(60) * if first_day <= day < first_day + 2 { 11 } else { 12 }
  })

  range = ["before 2", "333 to 334", "from 998"][first_day / 333]
  expect formulas.lines().filter(line => line.ends_with("11"))
    == ["  {range}: ceil(calls.seconds / 60) * 11"]
}

test "a quantity can choose its own price" {
  sample = List.filled_by(600, i => Bill {
    summary: [3 * i, (3 * i).ceil_div(60) * if i < 300 { 12 } else { 10 }],
  })

  expect billpack.learn(Layout { summary: ["seconds", "charge"] }, sample).formulas().join("\n")
    == """
      charge = by seconds
        before 900: ceil(seconds / 60) * 12
        from 900: ceil(seconds / 60) * 10
      """
}

test "a flat fee can rise, though the total that includes it is derived too" {
  layout = Layout { summary: ["total", "usage", "fee", "date"] }
  sample = drawn(2_000, (edit rng) => {
    (usage, date) = (rng.below(30_000), 100 + rng.below(90))
    fee = [1_499, 1_650, 2_999][(date - 100) / 30]
    Bill { summary: [usage + fee, usage, fee, date] }
  })

  formulas = model_of(layout, sample).formulas()
  expect formulas.has("fee = by date\n  before 130: 1499\n  130 to 159: 1650\n  from 160: 2999")
  expect formulas.size == 2
}

// The sample has more lines than a search looks at, and nearly every one has its own time. Calls
// that weren't answered, and those in zone 0, cost the same under both price lists.
test "a boundary is the first time in the whole sample that only the new price explains" {
  set_time_limit(120s)
  var rng = random.new(each(0..6)), first_new = Int.max_value()
  rise = 1_700_000_000 + rng.between(1_000_000, 29_000_000)
  sample = List.filled_by(40, _ => {
    calls = List.filled_by(800, _ => {
      (start, zone) = (1_700_000_000 + rng.below(30_000_000), rng.below(3))
      seconds = if rng.chance(0.2) { 0 } else { rng.between(1, 1_800) }
      old_charge = seconds.ceil_div(60) * [5, 14, 60][zone]
      charge = old_charge + if start < rise { 0 } else { seconds.ceil_div(60) * zone }
      if charge != old_charge { first_new = min(first_new, start) }
      [start, zone, seconds, charge].list()
    })

    bill_of([], calls)
  })

  model = billpack.learn(layout_of([], ["start", "zone", "seconds", "charge"]), sample)
  expect model.formulas().join("\n") == """
    calls.charge = by calls.zone, calls.start
      0, before {first_new}: ceil(calls.seconds / 60) * 5
      0, from {first_new}: ceil(calls.seconds / 60) * 5
      1, before {first_new}: ceil(calls.seconds / 60) * 14
      1, from {first_new}: ceil(calls.seconds / 60) * 15
      2, before {first_new}: ceil(calls.seconds / 60) * 60
      2, from {first_new}: ceil(calls.seconds / 60) * 62
    """
}

test "whatever the dates and prices, a model loads and each bill comes back" (
  lists: [(Int, Int, Int); 4],
) {
  set_time_limit(120s)
  var sample = List<Bill>()
  for (first_date, price, fee) in lists {
    for day in 0..25 {
      units = 1 + day * day % 13
      sample.push(Bill { summary: [first_date +% day, units, units *% price +% fee] })
    }
  }

  model = billpack.learn(Layout { summary: ["date", "units", "charge"] }, sample, steps: [1])
  loaded = Model.from_bytes(model.to_bytes())
  expect loaded.formulas() == model.formulas()
  for bill in sample { expect loaded.decode(model.encode(bill)) == bill }
}
