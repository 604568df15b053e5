// Proposes sums, copied fields and running balances.

import ./bills { Bill, Field, Layout }
import ./formulas { Formula, Running }
import ./planning { Proposal }
import ./probes { rough_bits }
import ./relations
import ./sums { Filter, Source, Sum, Term }
import ./term_search
import ./voting { majority }

const probe_size = 1_024
const max_subtotals_per_key = 32

pub fn propose(layout: Layout, sample: [Bill]) -> List<Proposal> {
  summary = layout.fields_in(none)
  var proposals = List<Proposal>(), aggregates = List<Source>()
  for section in 0..layout.sections.size {
    fields = layout.fields_in(section)
    aggregates.append(aggregates_of(sample, section, fields))
    var found = find_sums(sample, fields, values_of(summary), 0)

    // A first line has none above it, and would hide the sums that read the line above.
    above = fields.map(field => Source.previous(field))
    for pair in find_sums(sample, fields, above + values_of(summary), 1) { found.push_unique(pair) }
    for (field, sum) in found {
      for formula in formulas_for(sample, summary, field, sum) {
        proposals.push(Proposal { field, formula })
      }
    }
  }

  for (field, sum) in find_sums(sample, summary, aggregates, 0) {
    proposals.push(Proposal { field, formula: :sum(sum) })
  }

  proposals
}

fn values_of(fields: [Field]) -> List<Source> { fields.map(field => Source.value(field)) }

// Returns what a summary might say about a section.
fn aggregates_of(sample: [Bill], section: Size, fields: [Field]) -> List<Source> {
  var sources: List<Source> = [:line_count(section)]
  for field in fields { sources.extend([:total(field), :last(field), :first(field)]) }
  for i, column in probes.draw(sample, section, values_of(fields), probe_size) {
    values = probes.categories(column, max_subtotals_per_key) else continue
    for field in fields.filter(field => field != fields[i]) {
      for value in values {
        sources.push(:subtotal(field, Filter { key: fields[i], value }))
      }
    }
  }

  sources
}

// Finds sums for each of a section's fields, over its other fields and some further sources.
fn find_sums(
  sample: [Bill],
  fields: [Field],
  further: [Source],
  first_line: Size,
) -> List<(Field, Sum)> {
  [first_field, ..] = fields else return []
  sources = values_of(fields) + further
  columns = probes.draw(sample, first_field.section, sources, probe_size, first_line)

  // Comparing each row with the next takes any constant out of the search.
  changes = columns.map(column => differences(column))

  // Fewer columns need a shorter run of rows with no slip, so the fields are also tried alone.
  exact = relations.find(changes, fields.size) + relations.find(changes, sources.size)

  var found = List<(Field, Sum)>()
  for target, field in fields {
    for signs in term_search.find(changes, target, exact) {
      terms = term_search.used_columns(signs)
        .map(i => { Term { source: sources[i], is_subtracted: signs[i] < 0 } })

      constant = usual_or_zero(term_search.leftovers(columns, target, signs))
      found.push((field, Sum { terms: terms.sorted_by(term => term.is_subtracted), constant }))
    }
  }

  found
}

fn differences(column: [Int]) -> List<Int> {
  List.filled_by(max(column.size - 1, 0), row => column[row + 1] -% column[row])
}

fn usual_or_zero(numbers: [Int]) -> Int {
  usual = majority(numbers)
  if 2 * numbers.count(number => number == usual) > numbers.size { usual } else { 0 }
}

// A sum that adds its own field's line above is a running balance. That's proposed both with and
// without an opening field, since reading one might close a loop.
fn formulas_for(sample: [Bill], summary: [Field], field: Field, sum: Sum) -> List<Formula> {
  if not sum.inputs().has(field) { return [:sum(sum)] }
  own_term = sum.terms.find(Term { source: :previous(field) }) else return []
  var change = copy sum
  change.terms.remove(own_term)

  from_zero = Formula.running(Running { opening: none, change })
  opening = likeliest_opening(sample, summary, field, from_zero) else return [from_zero]
  [from_zero, :running(Running { opening, change })]
}

// Finds the summary field that's nearest to what a balance from zero misses on each first line.
fn likeliest_opening(sample: [Bill], summary: [Field], field: Field, from_zero: Formula) -> Field? {
  var bits = List.filled(summary.size, 0)
  for bill in sample {
    [missed, ..] = from_zero.discrepancies(bill, field) else continue
    for i, amount in bill.summary { bits[i] += rough_bits(missed -% amount) }
  }

  summary.min_by(opening => bits[opening.column])
}
