// Samples of the kinds that give the searches the most to try.

import billpack { Bill, Layout }
import random { Rng }

pub data Sample { layout: Layout, bills: List<Bill> }

fn summaries(field_count: Size, bill_count: Size, summary: fn() -> List<Int>) -> Sample {
  Sample {
    layout: Layout { summary: List.filled_by(field_count, i => "field_{i}") },
    bills: List.filled_by(bill_count, _ => Bill { summary: summary() }),
  }
}

// A summary whose first fields are unrelated amounts, and whose others are 0.
pub fn unrelated(edit rng: Rng, field_count: Size, used_count: Size, bill_count: Size) -> Sample {
  summaries(field_count, bill_count, () => {
    List.filled_by(field_count, i => if i < used_count { rng.below(10_000) } else { 0 })
  })
}
