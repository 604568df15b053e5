// Turns proposed formulas into a plan. The searches only guess from part of the sample, so each
// proposal is measured here on all of it, with the code that would really store its exceptions.

part proofs/planning

import ./adoption { Cost, Offer }
import ./bills { Bill, Field, Layout }
import ./code_fitting
import ./column_code { ColumnCode }
import ./formulas { Formula }
import ./model_format
import ./number_code { NumberCode }
import ./plans { Plan, Step }
import ./proofs/orders { sum_in_any_order }
import ./records
import ./selection { Candidate }

pub data Proposal { field: Field, formula: Formula }

data Measured { step: Step, cost: Cost }

// A field's two ways to be coded. If no formula was selected for it, they're the same.
data Choice { free: Measured, derived: Measured }

fn Choice.step(self, is_adopted: Bool) -> read Step {
  if is_adopted { @derived.step } else { @free.step }
}

// The bytes that `save` writes for a plan with these steps, and that `encode` writes for the
// sample.
pub spec fn size_with(plan: Plan, steps: [Step], sample: [Bill]) -> Int {
  opaque

  model_format.overhead(plan.layout, plan.line_count_codes, steps.size)
    + steps.sum(step => model_format.step_bytes(step).size)
    + sample.sum(bill => records.record_size(plan.line_count_codes, steps, bill))
}

// Whether a step stores a field with no formula, in the code that's fitted to the sample's values.
pub spec fn is_free_step(step: Step, field: Field, sample: [Bill]) -> Bool {
  opaque

  measure(sample, field, :free) returns _ and identical(step, measure(sample, field, :free).step)
}

pub fn free_step(field: Field, sample: [Bill]) -> Step {
  claim is_free_step(result, field, sample) and result.field == field and result.formula is :free

  measure(sample, field, :free).step
}

pub spec fn each_formula_pays(plan: Plan, sample: [Bill]) -> Bool {
  every i, step in plan.steps {
    every free: Step {
      if step.formula is not :free and is_free_step(free, step.field, sample) {
        size_with(plan, plan.steps, sample)
          < size_with(plan, plan.steps.with_item_at(i, free), sample)
      }
    }
  }
}

pub spec fn is_no_worse_than_none(plan: Plan, sample: [Bill]) -> Bool {
  every free: List<Step> {
    if free.size == plan.steps.size
        and every i, step in plan.steps { is_free_step(free[i], step.field, sample) } {
      size_with(plan, plan.steps, sample) <= size_with(plan, free, sample)
    }
  }
}

pub fn plan_from(layout: Layout, sample: [Bill], proposals: [Proposal]) -> Plan {
  claim result.layout == layout
  claim each_formula_pays(result, sample) and is_no_worse_than_none(result, sample)

  (choices, order) = select(layout, sample, proposals.filter(proposal => proposal.suits(layout)))
  line_count_codes = List.filled_by(layout.sections.size, section => {
    code_fitting.fit(sample.map(bill => Int(bill.line_count(section))))
  })

  other_bits = sample.map(bill => line_count_bits(line_count_codes, bill))
  offers = choices.map(choice => Offer { free: choice.free.cost, derived: choice.derived.cost })
  adopted = adoption.adopt(other_bits, offers)
  steps: List<Step> = order.map(field => choices[field].step(adopted[field]))
  proof any_choice_makes_a_plan(layout, choices, order, steps)
  plan = Plan(layout, line_count_codes, steps)

  spec inputs = Inputs { sample, choices, order, other_bits, offers }

  // Adoption was given this plan's real costs, and the steps follow its decisions.
  prove inputs.are_for(plan) and inputs.give(adopted, plan.steps)
  proof adopted_formulas_pay(inputs, adopted, plan)
  proof adopting_is_no_worse(inputs, adopted, plan)
  plan
}

// Nothing is proved of the searches, so this decides which of their proposals can be evaluated.
fn Proposal.suits(self, layout: Layout) -> Bool {
  layout.has(@field)
    and @formula.suits(layout, @field)
    and @formula.inputs().all(input => layout.has(input))
}

// Returns a choice for each field, and an order that suits any of their formulas.
fn select(layout: Layout, sample: [Bill], proposals: [Proposal]) -> (List<Choice>, List<Int>) {
  proved require every proposal in proposals { proposal.suits(layout) }

  claim are_for_each_field(layout, result.0) and is_order_for(result.0, result.1)
  claim every choice in result.0 { choice.is_measured_on(sample) }

  fields = layout.fields()
  free = measure_each(sample, fields.map(field => Proposal { field, formula: :free }))
  derived = measure_each(sample, proposals)
  var candidates = List<Candidate>()
  for at, measured in derived {
    invariant candidates.size == at
    invariant every i, candidate in candidates { stands_for(candidate, derived[i].step, fields) }

    candidates.push(candidate_for(measured, fields, free))
  }

  chosen = selection.select(fields.size, candidates)
  choices = List.filled_by(fields.size, field => {
    Choice {
      free: free[field],
      derived: if chosen.picks[field] is some(pick) { derived[pick] } else { free[field] },
    }
  })

  order = chosen.dependencies.evaluation_order()
  prove every i, choice in choices {
    choice.free.step.field == fields[i] and choice.derived.step.field == fields[i]
  }

  prove every i, choice in choices {
    every input: Field {
      if choice.derived.step.formula.reads(input) {
        any j in chosen.dependencies.inputs[i] { fields[j] == input }
      }
    }
  }

  (choices, order)
}

fn candidate_for(measured: Measured, fields: [Field], free: [Measured]) -> Candidate {
  proved require fields.has(measured.step.field)
  proved require every input: Field {
    if measured.step.formula.reads(input) { fields.has(input) }
  }

  claim stands_for(result, measured.step, fields)

  field = index_of(fields, measured.step.field)
  named = measured.step.formula.inputs()
  var inputs = List<Int>()
  for at, input in named {
    invariant inputs.size == at and every i, index in inputs { fields.get(index) == named[i] }

    inputs.push(index_of(fields, input))
  }

  Candidate { field, inputs, saving: total_bits(free[field].cost) - total_bits(measured.cost) }
}

// This is a loop because the prover can't yet prove `map` for a closure that calls `measure`.
fn measure_each(sample: [Bill], proposals: [Proposal]) -> List<Measured> {
  claim result.size == proposals.size
  claim every i, measured in result { measured.is_of(proposals[i], sample) }

  var all = List<Measured>()
  for at, proposal in proposals {
    invariant all.size == at and every i, measured in all { measured.is_of(proposals[i], sample) }

    all.push(measure(sample, proposal.field, proposal.formula))
  }

  all
}

fn measure(sample: [Bill], field: Field, take formula: Formula) -> Measured {
  claim result.step.field == field and identical(result.step.formula, formula)
  claim is_cost_of(result.cost, result.step, sample)

  columns = sample.map(bill => formula.discrepancies(bill, field))
  step = Step { field, formula, code: ColumnCode.fit(columns) }
  record_bits = columns.map(column => step.code.bit_count(column))
  Measured { cost: Cost { model_bytes: model_format.saved_size(step), record_bits }, step }
}

fn total_bits(cost: Cost) -> Int { 8 * cost.model_bytes + cost.record_bits.sum() }

fn line_count_bits(codes: [NumberCode], bill: Bill) -> Size {
  claim result == records.count_bits(codes, bill, codes.size)

  var bits = 0
  for section, code in codes { bits += code.bit_count(bill.line_count(section)) }
  bits
}

fn index_of(fields: [Field], field: Field) -> Int {
  proved require fields.has(field)

  fields.find(field) else panic("each caller has proved that it's there")
}
