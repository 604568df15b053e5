// Charges that don't grow with any quantity.

import billpack { Bill, Layout }
import random
import ./helpers { bill_of, calls_on, drawn, layout_of, model_of, prefers, reloaded, sample_of }
import ./samples { price_and_fee, zoned }

test "the night's fee applies at midnight" {
  var rng = random.new(each(1..4))
  sample = sample_of(1_000, _ => {
    hour = rng.below(24)
    [hour, if 7 <= hour <= 18 { 15 } else { 5 }]
  })

  learned = billpack.learn(layout_of([], ["hour", "charge"]), sample)
  for model in [learned, reloaded(learned)] {
    expect prefers(model, [0, 5], [0, 0])
    expect model.formulas().join("\n") == """
      calls.charge = by calls.hour
        before 7: 5
        7 to 18: 15
        from 19: 5
      """
  }
}

test "a field that has no part in a fee can't waive it" {
  sample = sample_of(100, n => [1 + 37 * n % 100, 1 + n % 3, [9, 25, 60][n % 3]])
  model = model_of(layout_of([], ["kilobytes", "zone", "charge"]), sample)
  expect model.formulas().has("calls.charge = by calls.zone\n  1: 9\n  2: 25\n  3: 60")
  expect prefers(model, [0, 2, 25], [0, 2, 0])
}

test "fees are waived for unanswered calls" {
  var rng = random.new(each(1..4))
  sample = sample_of(1_000, _ => {
    zone = rng.between(1, 3)
    if rng.chance(0.2) {
      [0, zone, 0]
    } else {
      [rng.between(1, 1_800), zone, [9, 25, 60][zone - 1]]
    }
  })

  model = model_of(layout_of([], ["seconds", "zone", "charge"]), sample)
  expect prefers(model, [0, 2, 0], [0, 2, 25]) and prefers(model, [1, 2, 25], [1, 2, 0])
  expect model.formulas().join("\n") == """
    calls.charge = by calls.zone
      1: 9, or 0 if calls.seconds is 0
      2: 25, or 0 if calls.seconds is 0
      3: 60, or 0 if calls.seconds is 0
    """
}

// What chooses a fee. It takes each of its values from 0 up, and the fee changes at each third.
table Chooser | value_count: Int {
  zone        | 3
  hour        | 24
  minute      | 1_440
}

table Share  | chance: F64 {
  no_calls   | 0.0
  few_calls  | 0.01
  many_calls | 0.3
  most_calls | 0.7
}

test "learned fees are waived just as the sample's are" (
  chooser: Chooser,
  unanswered: Share,
  without_data: Share,
  seed: Int,
) {
  set_time_limit(120s)
  var rng = random.new(seed)
  (usual, peak) = (rng.between(1, 30), rng.between(40, 99))
  (fees, third) = ([usual, peak, usual], chooser.value_count / 3)
  sample = sample_of(50, _ => {
    value = rng.below(chooser.value_count)
    kilobytes = if rng.chance(without_data.chance) { 0 } else { rng.between(1, 5_000) }
    seconds = if rng.chance(unanswered.chance) { 0 } else { rng.between(1, 1_800) }
    [kilobytes, seconds, value, if seconds == 0 { 0 } else { fees[value / third] }]
  })

  model = model_of(layout_of([], ["kilobytes", "seconds", "chooser", "charge"]), sample)
  for value in [0, third + third / 2, chooser.value_count - 1] {
    for (kilobytes, seconds) in [(0, 0), (0, 9), (9, 0), (9, 9)] {
      call: List<Int> = [kilobytes, seconds, value]
      is_waived = seconds == 0 and unanswered != :no_calls
      (charge, other) = if is_waived { (0, fees[value / third]) } else { (fees[value / third], 0) }
      expect prefers(model, call + [charge], call + [other])
    }
  }
}

test "a fee among prices is waived where their quantity is 0" {
  model = model_of(zoned, price_and_fee())
  expect prefers(model, [2, 0, 0], [2, 0, 25])
  expect model.formulas().join("\n") == """
    calls.charge = by calls.zone
      1: ceil(calls.seconds / 60) * 12
      2: 25, or 0 if calls.seconds is 0
    """
}

test "a text's fee can rise, though the only other column is mostly 0" {
  sample = List.filled_by(200, i => bill_of([19_000 + i], calls_on(i, n => {
    if n * n % 101 % 5 == 0 {
      [1, 30]
    } else {
      [0, if i < 100 { 10 } else { 12 }]
    }
  })))

  expect model_of(layout_of(["date"], ["abroad", "charge"]), sample).formulas().join("\n") == """
    calls.charge = by calls.abroad, date
      0, before 19100: 10
      0, from 19100: 12
      1, before 19100: 30
      1, from 19100: 30
    """
}

test "a plan's fee gets no formula if that would only save padding" {
  sample = List.filled_by(600, i => Bill { summary: [i % 3, [999, 1_500, 2_999][i % 3]] })
  model = model_of(Layout { summary: ["plan", "fee"] }, sample)
  expect model.formulas() == []
  expect sample.all(bill => model.encode(bill).size == 5)
}

test "a flat fee can rise, though the total that includes it is derived too" {
  layout = Layout { summary: ["total", "usage", "fee", "date"] }
  sample = drawn(2_000, (edit rng) => {
    (usage, date) = (rng.below(30_000), 100 + rng.below(90))
    fee = [1_499, 1_650, 2_999][(date - 100) / 30]
    Bill { summary: [usage + fee, usage, fee, date] }
  })

  formulas = model_of(layout, sample).formulas()
  expect formulas.has("fee = by date\n  before 130: 1499\n  130 to 159: 1650\n  from 160: 2999")
  expect formulas.size == 2
}
