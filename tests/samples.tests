// Made-up bills that several files of tests learn from.

import billpack { Bill }
import random { Rng }
import ../demo/slips { slip }
import ./helpers { bill_of, drawn, layout_of, sample_of }

// The length of a sample's nth call.
pub fn seconds_on(n: Int) -> Int { 1 + n * n % 1_789 }

pub const zoned = layout_of([], ["zone", "seconds", "charge"])

// Zone 1 costs 12 for a started minute, and zone 2 costs 25 a call.
pub fn price_and_fee() -> List<Bill> {
  sample_of(100, n => {
    (zone, seconds) = (1 + n * n % 101 % 2, seconds_on(n))
    [zone, seconds, if zone == 1 { seconds.ceil_div(60) * 12 } else { 25 }]
  })
}

// Each call has the given columns, and then its seconds and its charge at the given price.
pub fn calls_at(
  edit rng: Rng,
  calls: [(List<Int>, Int)],
  slip_chance: F64 = 0.0,
  longest: Int = 1_800,
) -> List<List<Int>> {
  calls.map(((columns, price)) => {
    seconds = rng.between(1, longest)
    columns + [seconds, (seconds + 59) / 60 * price + slip(edit rng, slip_chance)]
  })
}

pub const timed = layout_of([], ["minute", "seconds", "charge"])

pub fn is_daytime(minute: Int) -> Bool { 420 <= minute <= 1_139 }

// A started minute costs 8 by day, and 2 by night.
pub fn day_and_night(bill_count: Size) -> List<Bill> {
  drawn(bill_count, (edit rng) => {
    calls = List.filled_by(40, _ => {
      minute = rng.below(1_440)
      ([minute].list(), if is_daytime(minute) { 8 } else { 2 })
    })

    bill_of([], calls_at(edit rng, calls))
  })
}

pub fn all_at(price: Int, count: Size = 40) -> List<(List<Int>, Int)> {
  List.filled(count, (List<Int>(), price))
}

pub const dated = layout_of(["date"], ["seconds", "charge"])

// Returns a bill of 40 calls for each date, with one charge in 200 wrong. A charge is worked out
// from the bill's position and the call's seconds.
pub fn on_dates(dates: [Int], charge: fn(Int, Int) -> Int) -> List<Bill> {
  var rng = random.new(1)
  List.filled_by(dates.size, i => {
    calls = List.filled_by(40, _ => {
      seconds = rng.between(1, 600)
      [seconds, charge(i, seconds) + slip(edit rng, 0.005)].list()
    })

    bill_of([dates[i]], calls)
  })
}

pub fn days(count: Size) -> List<Int> { List.filled_by(count, day => day) }
