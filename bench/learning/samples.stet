// Samples of the kinds that give the searches the most to try.

import billpack { Bill, Layout, Lines, Section }
import random { Rng }
import ../../demo/slips { slip }

pub data Sample { layout: Layout, bills: List<Bill> }

fn summaries(field_count: Size, bill_count: Size, summary: fn() -> List<Int>) -> Sample {
  Sample {
    layout: Layout { summary: List.filled_by(field_count, i => "field_{i}") },
    bills: List.filled_by(bill_count, _ => Bill { summary: summary() }),
  }
}

// A summary whose first fields are unrelated amounts, and whose others are 0.
pub fn unrelated(edit rng: Rng, field_count: Size, used_count: Size, bill_count: Size) -> Sample {
  summaries(field_count, bill_count, () => {
    List.filled_by(field_count, i => if i < used_count { rng.below(10_000) } else { 0 })
  })
}

fn tax_on(amount: Int, percent: Int) -> Int { (amount * percent + 50) / 100 }

pub data Services {
  count: Size,
  step: Int = 60,
  first_price: Int = 11,
  tax_percent: Int = 20,
  slip_chance: F64 = 0.0,
}

// Each service has its units, a charge, a tax and their sum. The last field is the total.
pub fn Services.sample(self, edit rng: Rng) -> Sample {
  summaries(4 * @count + 1, 2_000, () => {
    var summary = List<Int>(), total = 0
    for service in 0..@count {
      units = rng.between(1, 3_000)
      charge = units.ceil_div(@step) * (@first_price + service) + slip(edit rng, @slip_chance)
      tax = tax_on(charge, @tax_percent)
      summary.extend([units, charge, tax, charge + tax])
      total += charge + tax
    }

    summary + [total]
  })
}

// Prices are for a minute, and are charged by the second.
pub data Rises {
  bill_count: Size,
  first_price: Int = 20,
  rise: Int = 3,
  longest_call: Int = 600,
  tax_percent: Int = 20,
  slip_chance: F64 = 0.0,
}

// Six years of bills, with VAT on each call and a rise in each year.
pub fn Rises.sample(self, edit rng: Rng) -> Sample {
  layout = Layout {
    summary: ["date", "due", "net", "tax", "total"],
    sections: [Section { name: "calls", columns: ["seconds", "charge", "vat", "gross"] }],
  }

  bills = List.filled_by(@bill_count, i => {
    day = i * 2_190 / @bill_count
    price = @first_price + @rise * (day / 365)
    var calls = Lines(4), net = 0
    for _ in 0..40 {
      seconds = rng.between(1, @longest_call)
      charge = (seconds * price).ceil_div(60) + slip(edit rng, @slip_chance)
      vat = tax_on(charge, @tax_percent)
      calls.add([seconds, charge, vat, charge + vat])
      net += charge
    }

    tax = tax_on(net, @tax_percent)
    Bill { summary: [19_000 + day, 19_021 + day, net, tax, net + tax], sections: [calls] }
  })

  Sample { layout, bills }
}
