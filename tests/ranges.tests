import billpack { Bill, Lines }
import ./helpers { layout_of, learned, slip }

test "hours that share a price become one range, and zones that don't stay apart" {
  formulas = learned(layout_of([], ["hour", "zone", "seconds", "charge"]), 100, (edit rng) => {
    var calls = Lines(4)
    for _ in 0..40 {
      (hour, zone, seconds) = (rng.below(24), rng.below(3), rng.below(600))
      price = [2, 9, 40][zone] * if 7 <= hour < 19 { 3 } else { 1 }
      calls.add([hour, zone, seconds, seconds.ceil_div(60) * price + slip(edit rng, 0.01)])
    }

    Bill { summary: [], sections: [calls] }
  })

  expect formulas.join("\n") == """
    calls.charge = by calls.zone, calls.hour
      0, before 7: ceil(calls.seconds / 60) * 2
      0, 7 to 18: ceil(calls.seconds / 60) * 6
      0, from 19: ceil(calls.seconds / 60) * 2
      1, before 7: ceil(calls.seconds / 60) * 9
      1, 7 to 18: ceil(calls.seconds / 60) * 27
      1, from 19: ceil(calls.seconds / 60) * 9
      2, before 7: ceil(calls.seconds / 60) * 40
      2, 7 to 18: ceil(calls.seconds / 60) * 120
      2, from 19: ceil(calls.seconds / 60) * 40
    """
}
