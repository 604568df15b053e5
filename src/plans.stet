// A plan says how each field is predicted and coded, in an order that a reader can follow.

import ./bills { Bill, Field, Layout }
import ./column_code { ColumnCode }
import ./formulas { Formula }
import ./number_code { NumberCode }

pub data Step { field: Field, formula: Formula, code: ColumnCode }

// The bits that a step adds to a bill's record.
pub spec fn Step.bits_for(self, bill: Bill) -> Int {
  @code.bits_above(@formula.stored(bill, @field), bill.lines_in(@field.section))
}

pub type Plan {
  pub readonly layout: Layout,
  pub readonly line_count_codes: List<NumberCode>,
  pub readonly steps: List<Step>,
} where line_count_codes.size == layout.sections.size
  claim is_in_order(@steps)
  claim every field: Field { has_step_for(@steps, field) == @layout.has(field) }
  claim every step in @steps { step.formula.suits(@layout, step.field) }

// Whether each of the layout's fields has one step, which can be worked out in its turn.
pub spec fn make_a_plan(layout: Layout, steps: [Step]) -> Bool {
  is_in_order(steps)
    and (every field: Field { has_step_for(steps, field) == layout.has(field) })
    and every step in steps { step.formula.suits(layout, step.field) }
}

pub fn Plan.new(
  take layout: Layout,
  take line_count_codes: List<NumberCode>,
  take steps: List<Step>,
) -> Plan {
  require line_count_codes.size == layout.sections.size
  proved require make_a_plan(layout, steps)

  Plan { layout, line_count_codes, steps }
}

// Checks steps that were read from outside.
pub fn Plan.of(
  take layout: Layout,
  take line_count_codes: List<NumberCode>,
  take steps: List<Step>,
) -> Plan? {
  require line_count_codes.size == layout.sections.size

  claim (result is not none) == make_a_plan(layout, steps)

  all_fields = layout.fields()
  fields = Set.of(all_fields)
  proof if make_a_plan(layout, steps) {
    pigeonhole(steps, step => step.field, all_fields)
    pigeonhole(all_fields, field => field, steps.map(step => step.field))
  }

  if steps.size != all_fields.size or not can_follow(steps) { return none }
  if not steps.all(step => fields.has(step.field) and step.formula.suits(layout, step.field)) {
    return none
  }

  proof pigeonhole(steps, step => step.field, all_fields)
  Plan(layout, line_count_codes, steps)
}

// No field has two steps, and each step reads only the fields of earlier ones.
spec fn is_in_order(steps: [Step]) -> Bool {
  every i in 0..steps.size { can_come_after(steps[i], steps[..i]) }
}

spec fn can_come_after(step: Step, earlier: [Step]) -> Bool {
  not has_step_for(earlier, step.field) and every input: Field {
    if step.formula.reads(input) { has_step_for(earlier, input) }
  }
}

spec fn has_step_for(steps: [Step], field: Field) -> Bool {
  any step in steps { step.field == field }
}

fn can_follow(steps: [Step]) -> Bool {
  claim result == is_in_order(steps)

  var known = Set<Field>()
  for at, step in steps {
    invariant every field: Field { known.has(field) == has_step_for(steps[..at], field) }

    if known.has(step.field) or not step.formula.inputs().all(input => known.has(input)) {
      return false
    }

    known.add(step.field)
  }

  true
}

// Each step in the chain reads the field of the next one.
pub spec fn Plan.is_chain(self, chain: [Size]) -> Bool {
  (every index in chain { index < @steps.size })
    and every i in 1..chain.size { @steps[chain[i - 1]].formula.reads(@steps[chain[i]].field) }
}

pub proof fn no_field_is_derived_from_itself(plan: Plan, chain: [Size]) {
  require chain.size >= 2, plan.is_chain(chain)

  claim plan.steps[chain[0]].field != plan.steps[chain[chain.size - 1]].field

  chain_leads_back(plan, chain, chain.size - 1)
}

proof fn chain_leads_back(plan: Plan, chain: [Size], end: Int) {
  require 1 <= end < chain.size, plan.is_chain(chain)

  claim chain[end] < chain[0]

  if end > 1 { chain_leads_back(plan, chain, end - 1) }
}
