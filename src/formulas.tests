import ../tests/helpers { bill_of }
import ./bills { Section }
import ./formula_helpers { copy_of }
import ./sums { Filter, Source }

const layout = Layout {
  summary: ["opening", "total"],
  sections: [Section { name: "calls", columns: ["kind", "charge", "balance"] }],
}

const opening = Field { section: none, column: 0 }
const total = Field { section: none, column: 1 }
const kind = Field { section: 0, column: 0 }
const charge = Field { section: 0, column: 1 }
const balance = Field { section: 0, column: 2 }

fn prepaid_balance() -> Formula {
  change = Sum { terms: [Term { source: :value(charge), is_subtracted: true }] }
  :running(Running { opening, change })
}

// Returns what the source predicts on a bill with three calls, and on one with none.
fn predictions(source: Source) -> List<Int> {
  bills = [
    bill_of([100, 0], [[1, 10, 90], [2, 25, 65], [1, 5, 60]]),
    bill_of([100, 0], [], width: 3),
  ]
  bills.map(bill => -copy_of(source).discrepancies(bill, total)[0])
}

test predictions {
  :value(opening)                                   => [100, 100]
  :first(charge)                                    => [10, 0]
  :last(balance)                                    => [60, 0]
  :total(charge)                                    => [40, 0]
  :subtotal(charge, Filter { key: kind, value: 1 }) => [15, 0]
  :line_count(0)                                    => [3, 0]
}

test "a slip in a running balance is one discrepancy, though it's carried forward" {
  bill = bill_of([100, 40], [[1, 10, 90], [2, 25, 66], [1, 5, 61]])
  expect prepaid_balance().discrepancies(bill, balance) == [0, 1, 0]
}

test "amounts are restored from their discrepancies and the inputs alone" (
  start: Int,
  constant: Int,
  calls: List<[Int; 3]>,
) {
  terms: List<Term> = [Term { source: :previous(charge) }, Term { source: :total(kind) }]
  formula = each(Formula.free, prepaid_balance(), :sum(Sum { terms, constant }))
  bill = bill_of([start, 7], calls.map(call => call.list()), width: 3)

  var known = layout.blank_bill([calls.size])
  for input in formula.inputs() {
    known.set_column(input, Formula.free.discrepancies(bill, input))
  }

  var amounts = formula.discrepancies(bill, balance)
  formula.restore(known, edit amounts)
  expect amounts == calls.map(call => call[2])
}

test "formulas are described by the layout's names" {
  expect prepaid_balance().describe(layout, balance)
    == "calls.balance = previous(calls.balance) - calls.charge, starting from opening"

  refund = Sum { terms: [Term { source: :total(charge), is_subtracted: true }], constant: -5 }
  expect Formula.sum(refund).describe(layout, total) == "total = - sum(calls.charge) - 5"
}
