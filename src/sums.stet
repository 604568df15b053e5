// Sums and differences of a bill's numbers. A copied field is a sum with one term.
//
// The arithmetic wraps on purpose. A sum only predicts a field, and the discrepancy that's stored
// wraps the same way, so every Int comes back exactly.

part proofs/sums

import ./bills { Bill, Field, Layout }

pub data Sum { terms: List<Term>, constant: Int = 0 }

pub data Term { source: Source, is_subtracted: Bool = false }

pub type Source =
  // The field on the same line, or in the summary.
  | value(Field)
  // The field on the line above, or 0 on the first line.
  | previous(Field)
  // These four are 0 for a section with no lines.
  | first(Field)
  | last(Field)
  | total(Field)
  | subtotal(Field, Filter)
  | line_count(Size)

// Picks the lines on which a field has some value, such as the calls of one kind.
pub data Filter { key: Field, value: Int }

// What a sum comes to on one line, before any wrapping.
pub spec fn Sum.on(self, bill: Bill, line: Int) -> Int {
  @constant + @terms.sum(term => term.on(bill, line))
}

spec fn Term.on(self, bill: Bill, line: Int) -> Int {
  if @is_subtracted { -@source.on(bill, line) } else { @source.on(bill, line) }
}

spec fn Source.on(self, bill: Bill, line: Int) -> Int {
  opaque

  match self {
    :value(field) => bill.amount(field, line)
    :previous(field) => if line > 0 { bill.amount(field, line - 1) } else { 0 }
    :first(field) => if bill.lines_in(field.section) > 0 { bill.amount(field, 0) } else { 0 }
    :last(field) => {
      count = bill.lines_in(field.section)
      if count > 0 { bill.amount(field, count - 1) } else { 0 }
    }
    :total(field) => total_of(bill, field, none, bill.lines_in(field.section))
    :subtotal(field, filter) => total_of(bill, field, filter, bill.lines_in(field.section))
    :line_count(section) => bill.lines_in(section)
  }
}

// Adds up those of the first `count` lines that pass the filter.
spec fn total_of(bill: Bill, field: Field, filter: Filter?, count: Int) -> Int {
  if count <= 0 { return 0 }
  is_skipped = filter is some(only) and bill.amount(only.key, count - 1) != only.value
  total_of(bill, field, filter, count - 1)
    + if is_skipped { 0 } else { bill.amount(field, count - 1) }
}

// Whether a prediction is to be added to some amounts, or taken from them.
pub type Sign = Int where it == 1 or it == -1

pub spec fn shifted(amount: Int, sign: Int, prediction: Int) -> Int {
  Int.wrap(if sign == 1 { amount + prediction } else { amount - prediction })
}

// Adds the sum, times the sign, to the amount for each line of a section.
pub fn Sum.add_to(self, bill: Bill, sign: Sign, edit amounts: [Int]) {
  claim every line in 0..amounts.size {
    amounts[line] == shifted((old amounts)[line], sign, @on(bill, line))
  }

  if @constant != 0 { add_to_all(sign, @constant, edit amounts) }
  for at, term in @terms {
    invariant every line in 0..amounts.size {
      so_far = @constant + @terms[..at].sum(earlier => earlier.on(bill, line))
      amounts[line] == shifted((old amounts)[line], sign, so_far)
    }

    term.source.add_to(bill, if term.is_subtracted { -sign } else { sign }, edit amounts)
  }
}

pub fn Source.add_to(self, bill: Bill, sign: Sign, edit amounts: [Int]) {
  claim every line in 0..amounts.size {
    amounts[line] == shifted((old amounts)[line], sign, @on(bill, line))
  }

  match self {
    :value(field) => {
      column = bill.column(field)
      for line in 0..amounts.size { amounts[line] +%= sign *% column.at(line) }
    }
    :previous(field) => {
      column = bill.column(field)
      for line in 1..amounts.size { amounts[line] +%= sign *% column.at(line - 1) }
    }
    :first(field) | :last(field) => {
      count = bill.line_count(field.section)
      line = if self is :first(_) { 0 } else { count - 1 }
      if count > 0 { add_to_all(sign, bill.column(field).at(line), edit amounts) }
    }
    :total(field) => add_to_all(sign, total(bill, field), edit amounts)
    :subtotal(field, filter) => add_to_all(sign, subtotal(bill, field, filter), edit amounts)
    :line_count(section) => add_to_all(sign, bill.line_count(section), edit amounts)
  }
}

fn add_to_all(sign: Sign, addend: Int, edit amounts: [Int]) {
  claim every line in 0..amounts.size {
    amounts[line] == shifted((old amounts)[line], sign, addend)
  }

  for edit amount in amounts { amount +%= sign *% addend }
}

fn total(bill: Bill, field: Field) -> Int {
  claim result == Int.wrap(total_of(bill, field, none, bill.lines_in(field.section)))

  column = bill.column(field)
  var sum = 0
  for line in 0..bill.line_count(field.section) {
    invariant sum == Int.wrap(total_of(bill, field, none, line))

    sum +%= column.at(line)
  }

  sum
}

fn subtotal(bill: Bill, field: Field, filter: Filter) -> Int {
  claim result == Int.wrap(total_of(bill, field, filter, bill.lines_in(field.section)))

  (column, keys) = (bill.column(field), bill.column(filter.key))
  var sum = 0
  for line in 0..bill.line_count(field.section) {
    invariant sum == Int.wrap(total_of(bill, field, filter, line))

    sum +%= Int(keys.at(line) == filter.value) * column.at(line)
  }

  sum
}

pub spec fn Sum.reads(self, input: Field) -> Bool {
  any term in @terms { term.source.reads(input) }
}

spec fn Source.reads(self, input: Field) -> Bool {
  match self {
    :value(field) | :previous(field) | :first(field) | :last(field) | :total(field) =>
      input == field
    :subtotal(field, filter) => input == field or input == filter.key
    :line_count(_) => false
  }
}

pub fn Sum.inputs(self) -> List<Field> {
  claim every input: Field { result.has(input) == @reads(input) }

  @terms.flat_map(term => term.source.inputs())
}

pub fn Source.inputs(self) -> List<Field> {
  claim every input: Field { result.has(input) == @reads(input) }

  match self {
    :value(field) | :previous(field) | :first(field) | :last(field) | :total(field) => [field]
    :subtotal(field, filter) => [field, filter.key]
    :line_count(_) => []
  }
}

pub fn Sum.suits(self, layout: Layout, target: Field) -> Bool {
  @terms.all(term => match term.source {
    :value(field) | :previous(field) => field.lines_up_with(target)
    :subtotal(field, filter) => filter.key.lines_up_with(field)
    :first(_) | :last(_) | :total(_) => true
    :line_count(section) => section < layout.sections.size
  })
}

// Whether the bill has all that the sum reads, for this many lines.
pub spec fn Sum.can_run_on(self, bill: Bill, count: Int) -> Bool {
  every term in @terms {
    match term.source {
      :value(field) | :previous(field) => bill.can_supply(field, count)
      :first(field) | :last(field) | :total(field) => bill.has(field)
      :subtotal(field, filter) =>
        bill.has(field) and bill.can_supply(filter.key, bill.lines_in(field.section))
      :line_count(section) => section < bill.sections.size
    }
  }
}

pub fn Sum.describe(self, layout: Layout) -> Text {
  var text = ""
  for term in @terms {
    text.add(" {if term.is_subtracted { "-" } else { "+" }} {term.source.describe(layout)}")
  }

  text.add(describe_addend(@constant))
  text.trim_prefix(" +").trim_prefix(" ")
}

// Returns " + 5", " - 5" or, for 0, nothing.
pub fn describe_addend(addend: Int) -> Text {
  if addend > 0 { " + {addend}" } else if addend < 0 { " - {-i128(addend)}" } else { "" }
}

fn Source.describe(self, layout: Layout) -> Text {
  match self {
    :value(field) => layout.name(field)
    :previous(field) => "previous({layout.name(field)})"
    :first(field) => "first({layout.name(field)})"
    :last(field) => "last({layout.name(field)})"
    :total(field) => "sum({layout.name(field)})"
    :subtotal(field, filter) =>
      "sum({layout.name(field)} where {layout.name(filter.key)} is {filter.value})"
    :line_count(section) => "count({layout.sections[section].name})"
  }
}
