// Which changes of price `learn` finds when the bill has no code for them: what may choose a price,
// and what about it may change. The rules for the ranges themselves are tested in ranges.tests.

import billpack { Bill, Layout }
import random { Rng }
import ./helpers { bill_of, is_close_to_free, layout_of, model_of }
import ./samples { all_at, calls_at, dated, day_and_night, days, is_daytime, on_dates, timed }

fn total_charge(calls: [List<Int>]) -> Int { calls.sum(call => call[call.size - 1]) }

test "the night price returns after the day's" {
  set_time_limit(120s)
  sample = day_and_night(1_000)
  model = model_of(timed, sample)
  expect is_close_to_free(model, sample)
  expect model.formulas().join("\n") == """
    calls.charge = by calls.minute
      before 420: ceil(calls.seconds / 60) * 2
      420 to 1139: ceil(calls.seconds / 60) * 8
      from 1140: ceil(calls.seconds / 60) * 2
    """
}

test "six years of rises by zone are found, and a change of tax" {
  set_time_limit(120s)
  var rng = random.new(1)
  sample = List.filled_by(2_190, day => {
    calls = List.filled_by(40, _ => {
      zone = rng.below(3)
      ([zone].list(), [5, 14, 60][zone] + day / 365 * [1, 2, 5][zone])
    })

    lines = calls_at(edit rng, calls, 1.0 / 300.0)
    usage = total_charge(lines)
    tax = (usage * (if day < 1_000 { 175 } else { 200 }) + 500) / 1_000
    bill_of([18_000 + day, usage, tax], lines)
  })

  var charge = "calls.charge = by calls.zone, date"
  years = [
    "before 18365", "18365 to 18729", "18730 to 19094", "19095 to 19459", "19460 to 19824",
    "from 19825",
  ]
  for zone, (first, rise) in [(5, 1), (14, 2), (60, 5)] {
    for year, dates in years {
      charge.add("\n  {zone}, {dates}: ceil(calls.seconds / 60) * {first + year * rise}")
    }
  }

  model = model_of(layout_of(["date", "usage", "tax"], ["zone", "seconds", "charge"]), sample)
  expect is_close_to_free(model, sample)
  expect model.formulas().join("\n") == """
    {charge}
    usage = sum(calls.charge)
    tax = by date
      before 19000: round_nearest(usage * 7 / 40)
      from 19000: round_nearest(usage / 5)
    """
}

// Each day of 2023 and 2024, written like 20240401.
fn two_years() -> List<Int> {
  var dates = List<Int>()
  for year in [2_023, 2_024] {
    for month, length in [31, 28 + Int(year == 2_024), 31, 30, 31, 30, 31, 31, 30, 31, 30, 31] {
      for day in 1..=length { dates.push(year * 10_000 + (month + 1) * 100 + day) }
    }
  }

  dates
}

fn price_in(zone: Int, is_day: Bool, has_risen: Bool) -> Int {
  (if is_day { [8, 17, 60] } else { [2, 9, 40] })[zone] + 3 * Int(has_risen)
}

test "a rise in the middle of a bill is found along with zones and times of day" {
  set_time_limit(120s)
  var rng = random.new(1)
  dates = two_years()
  sample = List.filled_by(2_000, _ => {
    first_day = rng.below(dates.size - 29)
    calls = List.filled_by(40, _ => dates[first_day + rng.below(30)]).sorted().map(date => {
      (minute, zone) = (rng.below(1_440), rng.below(3))
      ([date, minute, zone].list(), price_in(zone, is_daytime(minute), date >= 20_240_401))
    })

    bill_of([], calls_at(edit rng, calls, 1.0 / 300.0))
  })

  var charge = "calls.charge = by calls.zone, calls.date, calls.minute"
  for zone in 0..3 {
    for rises, days in ["before 20240401", "from 20240401"] {
      for part, minutes in ["before 420", "420 to 1139", "from 1140"] {
        price = price_in(zone, part == 1, rises == 1)
        charge.add("\n  {zone}, {days}, {minutes}: ceil(calls.seconds / 60) * {price}")
      }
    }
  }

  model = model_of(layout_of([], ["date", "minute", "zone", "seconds", "charge"]), sample)
  expect is_close_to_free(model, sample)
  expect model.formulas().has(charge)
}

table Change | described: Str {
  step       | "ceil(calls.seconds / 30) * 6"
  fee        | "ceil(calls.seconds / 60) * 12 + 1"
  minimum    | "max(30, ceil(calls.seconds / 60) * 12)"
  fraction   | "round_up(calls.seconds * 7 / 30)"
  free       | "0"
}

fn Change.charge(self, seconds: Int) -> Int {
  match self {
    :step => (seconds + 29) / 30 * 6
    :fee => (seconds + 59) / 60 * 12 + 1
    :minimum => max((seconds + 59) / 60 * 12, 30)
    :fraction => (seconds * 7 + 29) / 30
    :free => 0
  }
}

test "any part of a tariff can change" {
  (change, first_day) = (each(Change.all), each(20, 50, 97))
  sample = on_dates(days(100), (day, seconds) => {
    if day < first_day { seconds.ceil_div(60) * 12 } else { change.charge(seconds) }
  })

  expect model_of(dated, sample).formulas().join("\n") == """
    calls.charge = by date
      before {first_day}: ceil(calls.seconds / 60) * 12
      from {first_day}: {change.described}
    """
}

test "only the rounding can change" {
  sample = on_dates(days(100), (day, seconds) => (seconds * 7 + day / 50 * 29) / 30)
  expect model_of(dated, sample).formulas().join("\n") == """
    calls.charge = by date
      before 50: round_down(calls.seconds * 7 / 30)
      from 50: round_up(calls.seconds * 7 / 30)
    """
}

test "a quantity can choose its own price" {
  sample = List.filled_by(600, i => Bill {
    summary: [3 * i, (3 * i).ceil_div(60) * if i < 300 { 12 } else { 10 }],
  })

  expect billpack.learn(Layout { summary: ["seconds", "charge"] }, sample).formulas().join("\n")
    == """
      charge = by seconds
        before 900: ceil(seconds / 60) * 12
        from 900: ceil(seconds / 60) * 10
      """
}

test "a total can't both follow from the charges and choose their price" {
  set_time_limit(120s)
  var rng = random.new(1)
  sample = List.filled_by(1_000, i => {
    calls = if i % 10 == 0 { all_at(10, 300) } else { all_at(12, 20) }
    lines = calls_at(edit rng, calls, longest: 600)
    bill_of([total_charge(lines)], lines)
  })

  formulas = model_of(layout_of(["usage"], ["seconds", "charge"]), sample).formulas()
  expect formulas.count(formula => formula.contains("usage") and formula.contains("calls.charge"))
    <= 1
}

// Which of a price list's prices a call pays. The night's comes before the day's.
table Chooser | column: Str {
  two_zones   | "zone"
  three_zones | "zone"
  time_of_day | "minute"
}

// Returns the call's value in that column, and the index of its price.
fn Chooser.draw(self, edit rng: Rng) -> (Int, Int) {
  if self == :time_of_day {
    minute = rng.below(1_440)
    return (minute, Int(is_daytime(minute)))
  }

  index = rng.below(@price_count())
  (index + 1, index)
}

fn Chooser.price_count(self) -> Size {
  if self == :three_zones { 3 } else { 2 }
}

// Each price list lasts for some days, with a bill on each. Returns the charge's formula, and the
// size of a record on average, rounded up.
fn learned_from_lists(chooser: Chooser, lists: [(List<Int>, Size)], seed: Int) -> (Text, Int) {
  var rng = random.new(seed), sample = List<Bill>()
  for (prices, day_count) in lists {
    for _ in 0..day_count {
      calls = List.filled_by(40, _ => {
        (value, index) = chooser.draw(edit rng)
        ([value].list(), prices[index])
      })

      sample.push(bill_of([19_000 + sample.size], calls_at(edit rng, calls)))
    }
  }

  model = model_of(layout_of(["date"], [chooser.column, "seconds", "charge"]), sample)
  charge = model.formulas().filter(formula => formula.starts_with("calls.charge")).join("")
  (charge, sample.sum(bill => model.encode(bill).size).ceil_div(sample.size))
}

test "one zone's price can fall as another's rises" {
  set_time_limit(120s)
  (first, second) = each((9, 40), (12, 15))
  (charge, size) =
    learned_from_lists(:two_zones, [([10, 20], 500), ([first, second], 500)], each(1, 2))
  expect size <= 70
  expect charge == """
    calls.charge = by calls.zone, date
      1, before 19500: ceil(calls.seconds / 60) * 10
      1, from 19500: ceil(calls.seconds / 60) * {first}
      2, before 19500: ceil(calls.seconds / 60) * 20
      2, from 19500: ceil(calls.seconds / 60) * {second}
    """
}

test "the night's price can fall as the day's rises" {
  set_time_limit(120s)
  (charge, size) = learned_from_lists(:time_of_day, [([5, 10], 500), ([3, 12], 500)], each(1, 2))
  expect size <= 117
  expect charge == """
    calls.charge = by calls.minute, date
      before 420, before 19500: ceil(calls.seconds / 60) * 5
      before 420, from 19500: ceil(calls.seconds / 60) * 3
      420 to 1139, before 19500: ceil(calls.seconds / 60) * 10
      420 to 1139, from 19500: ceil(calls.seconds / 60) * 12
      from 1140, before 19500: ceil(calls.seconds / 60) * 5
      from 1140, from 19500: ceil(calls.seconds / 60) * 3
    """
}

// With so few, prices often stay, swap, merge or split.
type Level = Int where 0 <= it < 5

table Timing | old_days: Size | new_days: Size {
  early      | 15             | 45
  halfway    | 30             | 30
  late       | 45             | 15
}

// Fifteen days give each tariff just over the 100 lines that the README asks for.
test "a new price list is found, whichever way each price moves" (
  chooser: Chooser,
  levels: [[Level; 3]; 2],
  timing: Timing,
  seed: Int,
) {
  set_time_limit(120s)
  lists = levels.map(list => list[..chooser.price_count()].map(level => [3, 9, 10, 11, 40][level]))
  if lists[0] == lists[1] { return }

  (charge, _) =
    learned_from_lists(chooser, [(lists[0], timing.old_days), (lists[1], timing.new_days)], seed)
  for i, side in ["before", "from"] {
    for price in lists[i] {
      tariff = "{side} {19_000 + timing.old_days}: ceil(calls.seconds / 60) * {price}"
      expect charge.lines().any(line => line.ends_with(tariff))
    }
  }
}
