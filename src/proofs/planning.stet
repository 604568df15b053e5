// Why the steps that were chosen make a plan, and why its size is the one that adoption judged.

part of planning

spec fn stands_for(candidate: Candidate, step: Step, fields: [Field]) -> Bool {
  fields.get(candidate.field) == step.field
    and (every i in candidate.inputs { 0 <= i < fields.size })
    and every input: Field {
      if step.formula.reads(input) {
        any i in candidate.inputs { fields[i] == input }
      }
    }
}

spec fn are_for_each_field(layout: Layout, choices: [Choice]) -> Bool {
  choices.all_distinct(choice => choice.free.step.field)
    and (every field: Field {
      layout.has(field) == any choice in choices { choice.free.step.field == field }
    })
    and every choice in choices {
      (free, derived) = (choice.free.step, choice.derived.step)
      free.formula is :free
        and derived.field == free.field
        and derived.formula.suits(layout, derived.field)
    }
}

spec fn is_order_for(choices: [Choice], order: [Int]) -> Bool {
  is_permutation(order, range_list(0, choices.size))
    and (every i in order { 0 <= i < choices.size })
    and every at, i in order {
      every input: Field {
        if choices[i].derived.step.formula.reads(input) {
          any earlier in 0..at { choices[order[earlier]].free.step.field == input }
        }
      }
    }
}

proof fn any_choice_makes_a_plan(layout: Layout, choices: [Choice], order: [Int], steps: [Step]) {
  require are_for_each_field(layout, choices),
    is_order_for(choices, order),
    steps.size == order.size
  require every at, i in order {
    identical(steps[at], choices[i].free.step) or identical(steps[at], choices[i].derived.step)
  }

  claim plans.make_a_plan(layout, steps)

  prove order.all_distinct(i => i)
  prove every at, i in order { steps[at].field == choices[i].free.step.field }
}

// ## Sizes

spec fn is_cost_of(cost: Cost, step: Step, sample: [Bill]) -> Bool {
  cost.model_bytes == model_format.step_bytes(step).size
    and every i, bill in sample { cost.record_bits.get(i) == step.bits_for(bill) }
}

spec fn Measured.is_of(self, proposal: Proposal, sample: [Bill]) -> Bool {
  @step.field == proposal.field
    and identical(@step.formula, proposal.formula)
    and is_cost_of(@cost, @step, sample)
    and (proposal.formula is not :free or is_free_step(@step, @step.field, sample))
}

spec fn Choice.is_measured_on(self, sample: [Bill]) -> Bool {
  is_free_step(@free.step, @free.step.field, sample)
    and is_cost_of(@free.cost, @free.step, sample)
    and is_cost_of(@derived.cost, @derived.step, sample)
}

// What adoption was given, and what that was made from.
spec data Inputs {
  sample: List<Bill>,
  choices: List<Choice>,
  order: List<Int>,
  other_bits: List<Size>,
  offers: List<Offer>,
}

spec fn Inputs.are_for(self, plan: Plan) -> Bool {
  codes = plan.line_count_codes
  is_permutation(@order, range_list(0, @offers.size))
    and @offers.size == @choices.size
    and @other_bits.size == @sample.size
    and (every i, bill in @sample {
      @other_bits[i] == records.count_bits(codes, bill, codes.size)
    })
    and every i, choice in @choices {
      @offers[i] == Offer { free: choice.free.cost, derived: choice.derived.cost }
        and choice.is_measured_on(@sample)
        and choice.free.step.formula is :free
        and choice.derived.step.field == choice.free.step.field
    }
}

// Whether these are the steps that follow from some decisions.
spec fn Inputs.give(self, adopted: [Bool], steps: [Step]) -> Bool {
  adopted.size == @choices.size and steps.size == @order.size and every at, i in @order {
    0 <= i < @choices.size and identical(steps[at], @choices[i].step(adopted[i]))
  }
}

// The written size is the one that adoption works with, plus bytes that no decision changes.
proof fn sizes_agree(inputs: Inputs, adopted: [Bool], plan: Plan, steps: [Step]) {
  require inputs.are_for(plan), inputs.give(adopted, steps)

  claim size_with(plan, steps, inputs.sample)
    == adoption.size_with(inputs.other_bits, inputs.offers, adopted)
      + model_format.overhead(plan.layout, plan.line_count_codes, steps.size)
      + 4 * inputs.sample.size

  Inputs { sample, order, other_bits, offers, .. } = inputs

  sum_in_any_order(
    steps,
    order,
    offers.size,
    step => model_format.step_bytes(step).size,
    i => adoption.cost(offers, adopted, i)?.model_bytes else 0,
  )
  prove every n, bill in sample {
    steps.sum(step => step.bits_for(bill)) == adoption.field_bits(offers, adopted, n, offers.size)
  } by {
    sum_in_any_order(
      steps,
      order,
      offers.size,
      step => step.bits_for(bill),
      i => adoption.cost(offers, adopted, i)?.record_bits.get(n) else 0,
    )
  }

  prove every n in 0..=sample.size {
    sample[..n].sum(bill => records.record_size(plan.line_count_codes, steps, bill))
      == adoption.record_bytes(other_bits, offers, adopted, n) + 4 * n
  }
}

proof fn adopted_formulas_pay(inputs: Inputs, adopted: [Bool], plan: Plan) {
  require inputs.are_for(plan), inputs.give(adopted, plan.steps)
  require every i, is_adopted in adopted {
    if is_adopted { adoption.pays(inputs.other_bits, inputs.offers, adopted, i) }
  }

  claim each_formula_pays(plan, inputs.sample)

  prove every at, i in inputs.order {
    without_it = plan.steps.with_item_at(at, inputs.choices[i].free.step)
    if adopted[i] {
      size_with(plan, plan.steps, inputs.sample) < size_with(plan, without_it, inputs.sample)
    }
  } by {
    sizes_agree(
      inputs,
      adoption.replaced(adopted, i, false),
      plan,
      plan.steps.with_item_at(at, inputs.choices[i].free.step),
    )
  }
}

proof fn adopting_is_no_worse(inputs: Inputs, adopted: [Bool], plan: Plan) {
  require inputs.are_for(plan), inputs.give(adopted, plan.steps)

  nothing = inputs.offers.map(_ => false)

  require adoption.size_with(inputs.other_bits, inputs.offers, adopted)
    <= adoption.size_with(inputs.other_bits, inputs.offers, nothing)

  claim is_no_worse_than_none(plan, inputs.sample)

  all_free = inputs.order.map(i => inputs.choices[i].free.step)
  sizes_agree(inputs, nothing, plan, all_free)
  prove every free: List<Step> {
    if free.size == plan.steps.size
        and every i, step in plan.steps { is_free_step(free[i], step.field, inputs.sample) } {
      identical(free, all_free)
    }
  }
}
