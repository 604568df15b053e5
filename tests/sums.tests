import billpack { Bill, Layout, Section }
import ../demo/slips { slip }
import ./helpers { bill_of, drawn, model_of }

test "unrelated numbers get no formula" {
  layout = Layout { summary: ["a", "b", "c"] }
  sample = drawn(200, (edit rng) => Bill { summary: List.filled_by(3, _ => rng.below(9_999)) })
  expect model_of(layout, sample).formulas() == []
}

test "of three copies of a date, one stays free" {
  layout = Layout { summary: ["issued", "due", "printed"] }
  sample = drawn(100, (edit rng) => {
    day = rng.below(9_999)
    Bill { summary: [day, day + 21, day] }
  })

  // Any of the three would do as the free one.
  expect model_of(layout, sample).formulas().size == 2
}

test "a total of many charges is found, with a credit and a rare late fee" {
  layout = Layout { summary: ["a", "b", "c", "d", "e", "f", "g", "credit", "late", "total"] }
  sample = drawn(400, (edit rng) => {
    charges = List.filled_by(7, _ => rng.below(5_000))
    credit = rng.below(5_000)
    late = if rng.chance(0.04) { 500 + rng.below(500) } else { 0 }
    Bill { summary: charges + [credit, late, charges.sum() - credit + late + slip(edit rng, 0.03)] }
  })

  expect model_of(layout, sample).formulas()
    == ["total = a + b + c + d + e + f + g + late - credit"]
}

test "a sum is found though a third of the bills get it wrong" {
  layout = Layout { summary: ["net", "fees", "total"] }
  sample = drawn(200, (edit rng) => {
    (net, fees) = (rng.below(8_192), rng.below(8_192))
    Bill { summary: [net, fees, net + fees + slip(edit rng, 0.33)] }
  })

  expect model_of(layout, sample).formulas() == ["total = net + fees"]
}

test "a summary's count, total and subtotal are found" {
  layout = Layout {
    summary: ["count", "total", "abroad"],
    sections: [Section { name: "calls", columns: ["kind", "charge"] }],
  }

  sample = drawn(100, (edit rng) => {
    calls = List.filled_by(rng.below(12), _ => [rng.below(4), rng.below(512)].list())
    total = 1_999 + calls.sum(call => call[1])
    abroad = calls.filter(call => call[0] == 2).sum(call => call[1])
    bill_of([calls.size, total, abroad], calls, width: 2)
  })

  expect model_of(layout, sample).formulas().sorted() == [
    "abroad = sum(calls.charge where calls.kind is 2)",
    "count = count(calls)",
    "total = sum(calls.charge) + 1999",
  ]
}

test "a prepaid balance is found, with its opening and closing fields" {
  layout = Layout {
    summary: ["closing", "opening"],
    sections: [Section { name: "log", columns: ["top_up", "charge", "balance"] }],
  }

  sample = drawn(100, (edit rng) => {
    opening = rng.below(65_536)
    var balance = opening
    log = List.filled_by(1 + rng.below(6), _ => {
      (top_up, charge) = (1_000 * Int(rng.chance(0.1)), rng.below(512))
      balance += top_up - charge + slip(edit rng, 0.02)
      [top_up, charge, balance].list()
    })

    bill_of([balance, opening], log)
  })

  expect model_of(layout, sample).formulas().sorted() == [
    "closing = last(log.balance)",
    "log.balance = previous(log.balance) + log.top_up - log.charge, starting from opening",
  ]
}
