// Made-up bills that several files of tests learn from.

import billpack { Bill }
import ./helpers { layout_of, sample_of }

// The length of a sample's nth call.
pub fn seconds_on(n: Int) -> Int { 1 + n * n % 1_789 }

pub const zoned = layout_of([], ["zone", "seconds", "charge"])

// Zone 1 costs 12 for a started minute, and zone 2 costs 25 a call.
pub fn price_and_fee() -> List<Bill> {
  sample_of(100, n => {
    (zone, seconds) = (1 + n * n % 101 % 2, seconds_on(n))
    [zone, seconds, if zone == 1 { seconds.ceil_div(60) * 12 } else { 25 }]
  })
}
