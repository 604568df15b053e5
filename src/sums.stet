// Sums and differences of a bill's numbers. A copied field is a sum with one term.
//
// The arithmetic wraps on purpose. A sum only predicts a field, and the discrepancy that's stored
// wraps the same way, so every Int comes back exactly.

import ./bills { Bill, Field, Layout }

pub data Sum { terms: List<Term>, constant: Int = 0 }

pub data Term { source: Source, is_subtracted: Bool = false }

pub type Source =
  // The field on the same line, or in the summary.
  | value(Field)
  // The field on the line above, or 0 on the first line.
  | previous(Field)
  // These four are 0 for a section with no lines.
  | first(Field)
  | last(Field)
  | total(Field)
  | subtotal(Field, Filter)
  | line_count(Size)

// Picks the lines on which a field has some value, such as the calls of one kind.
pub data Filter { key: Field, value: Int }

// Adds the sum, times the sign, to the amount for each line of a section.
pub fn Sum.add_to(self, bill: Bill, sign: Int, edit amounts: [Int]) {
  if @constant != 0 { add_to_all(sign *% @constant, edit amounts) }
  for term in @terms {
    term.source.add_to(bill, if term.is_subtracted { -sign } else { sign }, edit amounts)
  }
}

pub fn Source.add_to(self, bill: Bill, sign: Int, edit amounts: [Int]) {
  match self {
    :value(field) => {
      column = bill.column(field)
      for line in 0..amounts.size { amounts[line] +%= sign *% column.at(line) }
    }
    :previous(field) => {
      column = bill.column(field)
      for line in 1..amounts.size { amounts[line] +%= sign *% column.at(line - 1) }
    }
    :first(field) | :last(field) => {
      count = bill.line_count(field.section)
      line = if self is :first(_) { 0 } else { count - 1 }
      if count > 0 {
        add_to_all(sign *% bill.column(field).at(line), edit amounts)
      }
    }
    :total(field) => add_to_all(sign *% total_where(bill, field, _ => true), edit amounts)
    :subtotal(field, filter) => {
      keys = bill.column(filter.key)
      total = total_where(bill, field, line => keys.at(line) == filter.value)
      add_to_all(sign *% total, edit amounts)
    }
    :line_count(section) => add_to_all(sign *% bill.line_count(section), edit amounts)
  }
}

fn add_to_all(addend: Int, edit amounts: [Int]) {
  for edit amount in amounts { amount +%= addend }
}

fn total_where(bill: Bill, field: Field, is_counted: fn(Int) -> Bool) -> Int {
  column = bill.column(field)
  var total = 0
  for line in 0..bill.line_count(field.section) {
    total +%= Int(is_counted(line)) * column.at(line)
  }

  total
}

pub spec fn Sum.reads(self, input: Field) -> Bool {
  any term in @terms { term.source.reads(input) }
}

spec fn Source.reads(self, input: Field) -> Bool {
  match self {
    :value(field) | :previous(field) | :first(field) | :last(field) | :total(field) =>
      input == field
    :subtotal(field, filter) => input == field or input == filter.key
    :line_count(_) => false
  }
}

pub fn Sum.inputs(self) -> List<Field> {
  claim every input: Field { result.has(input) == @reads(input) }

  @terms.flat_map(term => term.source.inputs())
}

pub fn Source.inputs(self) -> List<Field> {
  claim every input: Field { result.has(input) == @reads(input) }

  match self {
    :value(field) | :previous(field) | :first(field) | :last(field) | :total(field) => [field]
    :subtotal(field, filter) => [field, filter.key]
    :line_count(_) => []
  }
}

pub fn Sum.suits(self, layout: Layout, target: Field) -> Bool {
  @terms.all(term => match term.source {
    :value(field) | :previous(field) => field.lines_up_with(target)
    :subtotal(field, filter) => filter.key.lines_up_with(field)
    :first(_) | :last(_) | :total(_) => true
    :line_count(section) => section < layout.sections.size
  })
}

pub fn Sum.describe(self, layout: Layout) -> Text {
  var text = ""
  for term in @terms {
    text.add(" {if term.is_subtracted { "-" } else { "+" }} {term.source.describe(layout)}")
  }

  text.add(describe_addend(@constant))
  text.trim_prefix(" +").trim()
}

// Returns " + 5", " - 5" or, for 0, nothing.
pub fn describe_addend(addend: Int) -> Text {
  if addend > 0 { " + {addend}" } else if addend < 0 { " - {-i128(addend)}" } else { "" }
}

fn Source.describe(self, layout: Layout) -> Text {
  match self {
    :value(field) => layout.name(field)
    :previous(field) => "previous({layout.name(field)})"
    :first(field) => "first({layout.name(field)})"
    :last(field) => "last({layout.name(field)})"
    :total(field) => "sum({layout.name(field)})"
    :subtotal(field, filter) =>
      "sum({layout.name(field)} where {layout.name(filter.key)} is {filter.value})"
    :line_count(section) => "count({layout.sections[section].name})"
  }
}
