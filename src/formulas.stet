// The family of formulas. A formula predicts a field, and a record holds only the discrepancies:
// the amounts as they were issued, less their predictions.
//
// A prediction uses the issued amounts of its inputs. So one wrong charge makes one discrepancy,
// and doesn't spoil the totals and balances that were worked out from it.

part proofs/formulas

import ./bills { Bill, Field, Layout }
import ./rates { Rate }
import ./sums { Sign, Sum, Term, shifted }

pub type Formula =
  // It predicts 0, so the field's own values are stored.
  | free
  | sum(Sum)
  | running(Running)
  | rate(Rate)

// Each line is the one above plus a change. The first starts from the opening field, or from 0.
pub data Running { opening: Field?, change: Sum }

// A running balance's own line above doesn't count, since that's restored before it's needed.
pub spec fn Formula.reads(self, input: Field) -> Bool {
  match self {
    :free => false
    :sum(sum) => sum.reads(input)
    :rate(rate) => rate.quantity == input or any key in rate.keys { key.field == input }
    :running(running) => running.opening == input or running.change.reads(input)
  }
}

pub fn Formula.inputs(self) -> List<Field> {
  claim every input: Field { result.has(input) == @reads(input) }

  match self {
    :free => []
    :sum(sum) => sum.inputs()
    :rate(rate) => rate.inputs()
    :running(running) => {
      var inputs = running.change.inputs()
      if running.opening is some(opening) { inputs.push(opening) }
      inputs
    }
  }
}

// Whether everything that it reads line by line has a value on each of the target's lines, and the
// layout has each section that it counts.
pub fn Formula.suits(self, layout: Layout, target: Field) -> Bool {
  match self {
    :free => true
    :sum(sum) => sum.suits(layout, target)
    :rate(rate) => (rate.quantity?.lines_up_with(target) else true)
      and rate.keys.all(key => key.field.lines_up_with(target))
    :running(running) => running.opening?.section is none and running.change.suits(layout, target)
  }
}

// Whether the bill has all that the formula reads, for this many lines.
pub spec fn Formula.can_run_on(self, bill: Bill, count: Int) -> Bool {
  match self {
    :free => true
    :sum(sum) => sum.can_run_on(bill, count)
    :rate(rate) => (if rate.quantity is some(field) { bill.can_supply(field, count) } else { true })
      and every key in rate.keys { bill.can_supply(key.field, count) }
    :running(running) => running.change.can_run_on(bill, count)
      and if running.opening is some(opening) { bill.can_supply(opening, 1) } else { true }
  }
}

// What's stored for a field on one line.
pub spec fn Formula.discrepancy(self, bill: Bill, field: Field, line: Int) -> Int {
  Int.wrap(bill.amount(field, line) - @carried(bill, field, line) - @prediction(bill, line))
}

// For a running balance, what's predicted is each line's change.
spec fn Formula.prediction(self, bill: Bill, line: Int) -> Int {
  opaque

  match self {
    :free => 0
    :sum(sum) => sum.on(bill, line)
    :rate(rate) => rate.on(bill, line)
    :running(running) => running.change.on(bill, line)
  }
}

// The balance that's carried into a line.
spec fn Formula.carried(self, bill: Bill, field: Field, line: Int) -> Int {
  if self is :running(_) and line > 0 { bill.amount(field, line - 1) } else { @opening(bill) }
}

spec fn Formula.opening(self, bill: Bill) -> Int {
  if self is :running(running) and running.opening is some(field) {
    bill.amount(field, 0)
  } else {
    0
  }
}

// Whether a bill has the issued one's lines, and its amounts for the fields that the formula names.
// Its other fields may hold anything.
pub spec fn Formula.has_inputs(self, bill: Bill, issued: Bill) -> Bool {
  bill.is_shaped_like(issued) and every input: Field {
    if @reads(input) { bill.agrees_on(input, issued) }
  }
}

// A field's discrepancy on each of its lines.
pub spec fn Formula.stored(self, bill: Bill, field: Field) -> [Int] {
  opaque

  claim result.size == bill.lines_in(field.section)
  claim every line in 0..result.size { result[line] == @discrepancy(bill, field, line) }

  range_list(0, bill.lines_in(field.section)).map(line => @discrepancy(bill, field, line))
}

pub fn Formula.discrepancies(self, bill: Bill, field: Field) -> List<Int> {
  claim result == @stored(bill, field)

  column = bill.column(field)
  var amounts = List.filled_by(bill.line_count(field.section), line => column.at(line))
  if self is :running(running) {
    var above = running.opening_balance(bill)
    for line, edit amount in amounts {
      invariant above == @carried(bill, field, line)
      invariant every i in 0..line {
        amounts[i] == Int.wrap(bill.amount(field, i) - @carried(bill, field, i))
      }

      invariant every i in line..amounts.size { amounts[i] == bill.amount(field, i) }

      (amount, above) = (amount -% above, amount)
    }
  }

  @add_prediction(bill, -1, edit amounts)
  amounts
}

// Turns a field's discrepancies back into its amounts. The bill only needs the formula's inputs.
pub fn Formula.restore(self, bill: Bill, edit amounts: [Int]) {
  proved require @can_run_on(bill, amounts.size)

  claim never panics
  claim every line in 0..amounts.size { amounts[line] == @restored(bill, old amounts, line) }

  @add_prediction(bill, 1, edit amounts)
  if self is :running(running) {
    var balance = running.opening_balance(bill)
    for line, edit amount in amounts {
      invariant balance == @restored(bill, old amounts, line - 1)
      invariant every i in 0..line { amounts[i] == @restored(bill, old amounts, i) }

      balance +%= amount
      amount = balance
    }
  }
}

// What `restore` makes of one line. Above the first line is the opening balance.
pub spec fn Formula.restored(self, bill: Bill, discrepancies: [Int], line: Int) -> Int {
  decreases line + 1

  if line < 0 { return @opening(bill) }
  above = if self is :running(_) { @restored(bill, discrepancies, line - 1) } else { 0 }
  Int.wrap(above + @prediction(bill, line) + (discrepancies.get(line) else 0))
}

fn Formula.add_prediction(self, bill: Bill, sign: Sign, edit amounts: [Int]) {
  claim every line in 0..amounts.size {
    amounts[line] == shifted((old amounts)[line], sign, @prediction(bill, line))
  }

  match self {
    :free => {}
    :sum(sum) => sum.add_to(bill, sign, edit amounts)
    :rate(rate) => rate.add_to(bill, sign, edit amounts)
    :running(running) => running.change.add_to(bill, sign, edit amounts)
  }
}

fn Running.opening_balance(self, bill: Bill) -> Int {
  if @opening is some(field) { bill.column(field).at(0) } else { 0 }
}

pub fn Formula.describe(self, layout: Layout, field: Field) -> Text {
  name = layout.name(field)
  match self {
    :free => "{name} is free"
    :sum(sum) => "{name} = {sum.describe(layout)}"
    :rate(rate) => "{name} = {rate.describe(layout)}"
    :running(running) => {
      var sum = copy running.change
      sum.terms.insert(0, Term { source: :previous(field) })
      start = running.opening.map(opening => ", starting from {layout.name(opening)}") else ""
      "{name} = {sum.describe(layout)}{start}"
    }
  }
}
