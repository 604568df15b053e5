// Wrong amounts, for the made-up bills of the benchmarks and the tests.

import random { Rng }

// With the given chance, returns a few cents to add to an amount. Otherwise it returns 0.
pub fn slip(edit rng: Rng, chance: F64) -> Int {
  if rng.chance(chance) { rng.between(1, 9) } else { 0 }
}
