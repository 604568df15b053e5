import ./bills { Section }
import ./code_fitting
import ./formula_helpers { copy_of }
import ./formulas { Running }
import ./rate_keys { Key }
import ./rates { Rate }
import ./sums { Filter, Sum }

const total = Field { section: none, column: 0 }
const call = Field { section: 0, column: 0 }
const payment = Field { section: 1, column: 0 }

fn is_accepted(formulas: [(Field, Formula)]) -> Bool {
  sections = ["calls", "payments"].map(name => Section { name, columns: ["amount"] })
  steps = formulas.map(((field, formula)) => Step { field, formula, code: ColumnCode.fit([]) })
  codes = List.filled(2, code_fitting.fit([]))
  Plan.of(Layout { summary: ["total"], sections }, codes, steps) is not none
}

test "a step has to come after its inputs" {
  sum = copy_of(:total(call))
  expect is_accepted([(call, :free), (total, sum), (payment, copy_of(:value(total)))])
  expect not is_accepted([(total, sum), (call, :free), (payment, :free)])
}

test "a field can't be derived from itself, directly or through another" {
  expect not is_accepted([(call, :free), (payment, :free), (total, copy_of(:value(total)))])

  opens_at_total = Formula.running(Running { opening: total, change: Sum { terms: [] } })
  closing = copy_of(:last(call))
  expect is_accepted([(payment, :free), (total, :free), (call, opens_at_total)])
  expect not is_accepted([(payment, :free), (total, closing), (call, opens_at_total)])
  expect not is_accepted([(payment, :free), (call, opens_at_total), (total, closing)])
}

test "each of the layout's fields needs exactly one step" {
  expect not is_accepted([(call, :free), (total, :free)])
  third = each(call, Field { section: 2, column: 0 }, Field { section: none, column: 1 })
  expect not is_accepted([(call, :free), (total, :free), (third, :free)])
}

test "the lines of two sections can't be read side by side" {
  formula = each(
    copy_of(:value(call)),
    copy_of(:previous(call)),
    copy_of(:subtotal(total, Filter { key: call, value: 1 })),
    :rate(Rate { quantity: call, keys: [], tariffs: Map() }),
    :rate(Rate { quantity: total, keys: [Key { field: call }], tariffs: Map() }),
  )

  expect not is_accepted([(call, :free), (total, :free), (payment, formula)])
}

test "only a section that exists can be counted" {
  expect is_accepted([(total, copy_of(:line_count(1))), (call, :free), (payment, :free)])
  expect not is_accepted([(total, copy_of(:line_count(2))), (call, :free), (payment, :free)])
}
