// A summary might give any column's subtotal for any value of a code, so a section with a few dozen
// columns has thousands of possible terms.

import billpack { Layout, Section }
import random
import tasks
import ./helpers { bill_of }

// A code has few values, like an hour of the day. A rare column is nearly always 0, and a repeat
// is the same as the column before it.
type Kind = code | flag | unused | constant | rare | amount | repeat

// Each call has columns of these kinds, and then the charge that the total adds up.
fn formulas_within_16_mb(kinds: [Kind], bill_count: Size, seed: Int) -> List<Text> {
  columns = kinds.map(kind => "{kind}") + ["charge"]
  layout = Layout { summary: ["total"], sections: [Section { name: "calls", columns }] }
  var rng = random.new(seed)
  sample = List.filled_by(bill_count, _ => {
    calls = List.filled_by(10, _ => {
      var line = List<Int>()
      for kind in kinds {
        line.push(match kind {
          :code => rng.below(24)
          :flag => rng.below(2)
          :unused => 0
          :constant => 1
          :rare => Int(rng.chance(0.02))
          :amount => rng.below(1 << 20)
          :repeat => line.last() else 0
        })
      }

      line + [rng.below(1 << 20)]
    })

    bill_of([calls.sum(call => call[kinds.size])], calls)
  })

  tasks.isolated(limits: tasks.Limits { memory: 16 << 20 }, () => {
    billpack.learn(layout, sample).formulas()
  })
}

test "a few bills with many codes and unused columns take little memory to learn from" {
  set_time_limit(120s)
  kinds = List.filled(10, Kind.code) + List.filled(19, Kind.unused)
  expect formulas_within_16_mb(kinds, 12, 1).has("total = sum(calls.charge)")
}

type BillCount = Int where 0 <= it <= 12

test "learning takes little memory, whatever the columns hold" (
  kinds: [Kind; 6],
  bill_count: BillCount,
  seed: Int,
) {
  set_time_limit(120s)
  formulas = formulas_within_16_mb(kinds.flat_map(kind => List.filled(4, kind)), bill_count, seed)
  expect bill_count < 10 or formulas.has("total = sum(calls.charge)")
}
