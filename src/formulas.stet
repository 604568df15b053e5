// The family of formulas. A formula predicts a field, and a record holds only the discrepancies:
// the amounts as they were issued, less their predictions.
//
// A prediction uses the issued amounts of its inputs. So one wrong charge makes one discrepancy,
// and doesn't spoil the totals and balances that were worked out from it.

import ./bills { Bill, Field, Layout }
import ./rates { Rate }
import ./sums { Sum, Term }

pub type Formula =
  // It predicts 0, so the field's own values are stored.
  | free
  | sum(Sum)
  | running(Running)
  | rate(Rate)

// Each line is the one above plus a change. The first starts from the opening field, or from 0.
pub data Running { opening: Field?, change: Sum }

// A running balance's own line above doesn't count, since that's restored before it's needed.
pub spec fn Formula.reads(self, input: Field) -> Bool {
  match self {
    :free => false
    :sum(sum) => sum.reads(input)
    :rate(rate) => input == rate.quantity or rate.keys.has(input)
    :running(running) => running.opening == input or running.change.reads(input)
  }
}

pub fn Formula.inputs(self) -> List<Field> {
  claim every input: Field { result.has(input) == @reads(input) }

  match self {
    :free => []
    :sum(sum) => sum.inputs()
    :rate(rate) => rate.inputs()
    :running(running) => {
      var inputs = running.change.inputs()
      if running.opening is some(opening) { inputs.push(opening) }
      inputs
    }
  }
}

// Whether everything that it reads line by line has a value on each of the target's lines, and the
// layout has each section that it counts.
pub fn Formula.suits(self, layout: Layout, target: Field) -> Bool {
  match self {
    :free => true
    :sum(sum) => sum.suits(layout, target)
    :rate(rate) => rate.inputs().all(input => input.lines_up_with(target))
    :running(running) => running.opening?.section is none and running.change.suits(layout, target)
  }
}

pub fn Formula.discrepancies(self, bill: Bill, field: Field) -> List<Int> {
  column = bill.column(field)
  var amounts = List.filled_by(bill.line_count(field.section), line => column.at(line))
  if self is :running(running) {
    var above = running.opening_balance(bill)
    for edit amount in amounts { (amount, above) = (amount -% above, amount) }
  }

  @add_prediction(bill, -1, edit amounts)
  amounts
}

// Turns a field's discrepancies back into its amounts. The bill only needs the formula's inputs.
pub fn Formula.restore(self, bill: Bill, edit amounts: [Int]) {
  @add_prediction(bill, 1, edit amounts)
  if self is :running(running) {
    var balance = running.opening_balance(bill)
    for edit amount in amounts {
      balance +%= amount
      amount = balance
    }
  }
}

// For a running balance, what's predicted is each line's change.
fn Formula.add_prediction(self, bill: Bill, sign: Int, edit amounts: [Int]) {
  match self {
    :free => {}
    :sum(sum) => sum.add_to(bill, sign, edit amounts)
    :rate(rate) => rate.add_to(bill, sign, edit amounts)
    :running(running) => running.change.add_to(bill, sign, edit amounts)
  }
}

fn Running.opening_balance(self, bill: Bill) -> Int {
  if @opening is some(field) { bill.column(field).at(0) } else { 0 }
}

pub fn Formula.describe(self, layout: Layout, field: Field) -> Text {
  name = layout.name(field)
  match self {
    :free => "{name} is free"
    :sum(sum) => "{name} = {sum.describe(layout)}"
    :rate(rate) => "{name} = {rate.describe(layout)}"
    :running(running) => {
      var sum = copy running.change
      sum.terms.insert(0, Term { source: :previous(field) })
      start = running.opening.map(opening => ", starting from {layout.name(opening)}") else ""
      "{name} = {sum.describe(layout)}{start}"
    }
  }
}
