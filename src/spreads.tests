import random

fn counting(count: Size) -> List<Int> { List.filled_by(count, i => i) }

test "a common value gets a bin of its own" {
  expect Spread.of(counting(100)).quantiles(4) == [25, 50, 75]
  expect Spread.of(counting(10) + List.filled(90, 5)).quantiles(4) == [5, 6]
  expect Spread.of([]).quantiles(4) == []
}

fn centered(signs: [List<Signed>]) -> List<CenteredSigns> {
  signs.filter_map(category => CenteredSigns.of(category))
}

test "signs bunch if they come together, and not if they're scattered or all alike" {
  spread = Spread.of(counting(2_000))
  var rng = random.new(each(0..8))
  together = counting(2_000).map(row => Signed { row, sign: Int(700 <= row < 720) })
  scattered = counting(2_000).map(row => Signed { row, sign: Int(rng.chance(0.01)) })
  expect spread.bunching(centered([together])) is not none
  expect spread.bunching(centered([scattered])) is none
  expect spread.bunching(centered([counting(2_000).map(row => Signed { row, sign: 1 })])) is none
}

test "signs bunch if they change in opposite ways in two categories, and not if the categories just differ" {
  spread = Spread.of(counting(2_000))
  opposite = [0, 1].map(category => {
    counting(1_000).map(i => Signed { row: 2 * i + category, sign: [1, -1][category] * (i / 500) })
  })

  unlike = [0, 1].map(category => {
    counting(1_000)
      .map(i => Signed { row: 1_000 * category + i, sign: [1, -1][category] * (i % 2) })
  })

  expect spread.bunching(centered(opposite)) is not none
  expect spread.bunching(centered(unlike)) is none
}

test "a date is like its due date, and not like the day of the week" {
  dates = Spread.of(counting(700))
  expect dates.is_like(Spread.of(counting(700).map(day => day + 21)))
  expect not dates.is_like(Spread.of(counting(700).map(day => day % 7)))
}
