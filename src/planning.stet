// Turns proposed formulas into a plan. The searches only guess from part of the sample, so each
// proposal is measured here on all of it, with the code that would really store its exceptions.

import ./adoption { Cost, Offer }
import ./bills { Bill, Field, Layout }
import ./code_fitting
import ./column_code { ColumnCode }
import ./formulas { Formula }
import ./model_format
import ./number_code { NumberCode }
import ./plans { Plan, Step }
import ./selection { Candidate }

pub data Proposal { field: Field, formula: Formula }

data Measured { step: Step, cost: Cost }

pub fn plan_from(layout: Layout, sample: [Bill], proposals: [Proposal]) -> Plan {
  fields = layout.fields()
  free = fields.map(field => measure(sample, field, :free))
  derived = proposals.map(proposal => measure(sample, proposal.field, proposal.formula))
  candidates = derived.map(measured => {
    field = index_of(fields, measured.step.field)
    inputs = measured.step.formula.inputs().map(input => index_of(fields, input))
    Candidate { field, inputs, saving: total_bits(free[field].cost) - total_bits(measured.cost) }
  })

  picks = selection.select(fields.size, candidates)
  picked = List.filled_by(fields.size, field => {
    if picks[field] is some(pick) { derived[pick] } else { free[field] }
  })

  line_count_codes = List.filled_by(layout.sections.size, section => {
    code_fitting.fit(sample.map(bill => Int(bill.line_count(section))))
  })

  adopted = adoption.adopt(
    sample.map(bill => line_count_bits(line_count_codes, bill)),
    List.filled_by(fields.size, i => Offer { free: free[i].cost, derived: picked[i].cost }),
  )

  steps = selection.evaluation_order(candidates, picks).map(field => {
    if adopted[field] { picked[field].step } else { free[field].step }
  })

  Plan.of(layout, line_count_codes, steps) else panic("selected formulas have no loop")
}

fn measure(sample: [Bill], field: Field, take formula: Formula) -> Measured {
  columns = sample.map(bill => formula.discrepancies(bill, field))
  step = Step { field, formula, code: ColumnCode.fit(columns) }
  record_bits = columns.map(column => step.code.bit_count(column))
  Measured { cost: Cost { model_bytes: model_format.saved_size(step), record_bits }, step }
}

fn total_bits(cost: Cost) -> Int { 8 * cost.model_bytes + cost.record_bits.sum() }

fn line_count_bits(codes: [NumberCode], bill: Bill) -> Size {
  var bits = 0
  for section, code in codes { bits += code.bit_count(bill.line_count(section)) }
  bits
}

fn index_of(fields: [Field], field: Field) -> Int {
  fields.find(field) else panic("a proposal names only the layout's fields")
}
