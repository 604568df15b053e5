import billpack { Bill, Layout, Section }
import ../demo/slips { slip }
import ./helpers { bill_of, calls_on, drawn, layout_of, model_of, prefers, record_of, sample_of }
import ./samples { seconds_on }

test "a tax and the total that includes it are both derived" {
  layout = Layout { summary: ["total", "tax", "net"] }
  sample = drawn(200, (edit rng) => {
    net = rng.below(30_000)
    tax = (net * 19 + 50) / 100 + slip(edit rng, 0.05)
    Bill { summary: [net + tax + slip(edit rng, 0.05), tax, net] }
  })

  expect model_of(layout, sample).formulas().sorted()
    == ["tax = round_nearest(net * 19 / 100)", "total = tax + net"]
}

test "VAT on a credit rounds a tie away from 0" {
  sample = sample_of(100, n => {
    net = n * n % 4_001 - 2_000
    [net, net.sign() * ((net.abs() + 5) / 10)]
  })

  model = model_of(layout_of([], ["net", "vat"]), sample)
  expect model.formulas() == ["calls.vat = round_nearest(calls.net / 10)"]
  expect prefers(model, [-25, -3], [-25, -2])
}

test "a tariff can depend on the plan, the zone and the time of day" {
  layout = Layout {
    summary: ["plan"],
    sections: [Section { name: "calls", columns: ["zone", "peak", "seconds", "charge"] }],
  }

  prices = [3, 8, 21, 13, 5, 34, 2, 55]
  sample = drawn(30, (edit rng) => {
    plan = rng.below(2)
    calls = List.filled_by(30, _ => {
      (zone, peak, seconds) = (rng.below(2), rng.below(2), rng.below(900))
      charge = (seconds + 59) / 60 * prices[4 * zone + 2 * peak + plan]
      [zone, peak, seconds, charge + slip(edit rng, 0.02)].list()
    })

    bill_of([plan], calls)
  })

  expect model_of(layout, sample).formulas().join("\n") == """
    calls.charge = by calls.zone, calls.peak, plan
      0, 0, 0: ceil(calls.seconds / 60) * 3
      0, 0, 1: ceil(calls.seconds / 60) * 8
      0, 1, 0: ceil(calls.seconds / 60) * 21
      0, 1, 1: ceil(calls.seconds / 60) * 13
      1, 0, 0: ceil(calls.seconds / 60) * 5
      1, 0, 1: ceil(calls.seconds / 60) * 34
      1, 1, 0: ceil(calls.seconds / 60) * 2
      1, 1, 1: ceil(calls.seconds / 60) * 55
    """
}

fn bill_in(year: Int, price: Int, index: Int = 0) -> Bill {
  bill_of([year], calls_on(index, n => [seconds_on(n), seconds_on(n).ceil_div(60) * price]))
}

test "a few years choose by value, so one that the sample lacks is predicted as 0" {
  sample = List.filled_by(120, i => bill_in(2_020 + i % 6, 10 + i % 6, i))
  model = model_of(layout_of(["year"], ["seconds", "charge"]), sample)
  expect model.formulas().join("\n") == """
    calls.charge = by year
      2020: ceil(calls.seconds / 60) * 10
      2021: ceil(calls.seconds / 60) * 11
      2022: ceil(calls.seconds / 60) * 12
      2023: ceil(calls.seconds / 60) * 13
      2024: ceil(calls.seconds / 60) * 14
      2025: ceil(calls.seconds / 60) * 15
    """

  expect record_of(model, bill_in(2_025, 15)).size < record_of(model, bill_in(2_025, 0)).size
  expect record_of(model, bill_in(2_026, 0)).size < record_of(model, bill_in(2_026, 15)).size
}

test "only the steps that are passed are tried" {
  layout = Layout { summary: ["seconds", "charge"] }
  sample = List.filled_by(200, i => Bill { summary: [7 * i, (7 * i + 59) / 60 * 12] })
  expect model_of(layout, sample).formulas() == ["charge = ceil(seconds / 60) * 12"]
  for model in [model_of(layout, sample, steps: [45]), model_of(layout, sample, steps: [])] {
    expect not model.formulas().any(formula => formula.contains("/ 60"))
  }
}

test "a caller can name an unusual billing step" {
  sample = List.filled_by(200, i => Bill { summary: [7 * i, (7 * i + 44) / 45 * 12] })
  model = billpack.learn(Layout { summary: ["seconds", "charge"] }, sample, steps: [45])
  expect model.formulas() == ["charge = ceil(seconds / 45) * 12"]
}

test "an unusual step can be added to the usual ones" {
  layout = Layout { summary: ["local", "local_charge", "abroad", "abroad_charge"] }
  sample = List.filled_by(200, i => {
    (local, abroad) = (7 * i, i * i % 997)
    Bill { summary: [local, (local + 59) / 60 * 5, abroad, (abroad + 44) / 45 * 12] }
  })

  expect billpack.learn(layout, sample, steps: billpack.usual_steps + [45]).formulas().sorted()
    == ["abroad_charge = ceil(abroad / 45) * 12", "local_charge = ceil(local / 60) * 5"]
}

test "a charge is priced from its call, though it could be worked back from the gross" {
  layout = Layout {
    summary: [],
    sections: [Section { name: "calls", columns: ["zone", "day", "seconds", "net", "gross"] }],
  }

  sample = drawn(30, (edit rng) => {
    calls = List.filled_by(30, _ => {
      (zone, seconds) = (rng.below(4), rng.below(1_024))
      net = (seconds + 29) / 30 * [7, 11, 30, 49][zone] + slip(edit rng, 0.02)
      [zone, rng.below(8), seconds, net, (net * 12 + 5) / 10].list()
    })

    bill_of([], calls)
  })

  formulas = model_of(layout, sample).formulas().sorted()
  expect formulas.map(formula => formula.lines()[0])
    == ["calls.gross = round_nearest(calls.net * 6 / 5)", "calls.net = by calls.zone"]
}

test "a price that only one plan pays is found among many other fields" {
  layout = Layout { summary: List.filled(40, "other") + ["plan", "seconds", "charge"] }
  sample = drawn(400, (edit rng) => {
    (plan, seconds) = (rng.below(10), rng.between(1, 3_000))
    charge = if plan == 0 { seconds.ceil_div(60) * 1_200 } else { 0 }
    Bill { summary: List.filled_by(40, _ => rng.below(4_096)) + [plan, seconds, charge] }
  })

  formulas = model_of(layout, sample).formulas()
  expect formulas.any(formula => {
    formula.starts_with("charge = by plan") and formula.contains(": ceil(seconds / 60) * 1200")
  })
}
