// Why the steps that were chosen make a plan.

part of planning

spec fn stands_for(candidate: Candidate, step: Step, fields: [Field]) -> Bool {
  fields.get(candidate.field) == step.field
    and (every i in candidate.inputs { 0 <= i < fields.size })
    and every input: Field {
      if step.formula.reads(input) {
        any i in candidate.inputs { fields[i] == input }
      }
    }
}

spec fn are_for_each_field(layout: Layout, choices: [Choice]) -> Bool {
  choices.all_distinct(choice => choice.free.step.field)
    and (every field: Field {
      layout.has(field) == any choice in choices { choice.free.step.field == field }
    })
    and every choice in choices {
      (free, derived) = (choice.free.step, choice.derived.step)
      free.formula is :free
        and derived.field == free.field
        and derived.formula.suits(layout, derived.field)
    }
}

spec fn is_order_for(choices: [Choice], order: [Int]) -> Bool {
  is_permutation(order, range_list(0, choices.size))
    and (every i in order { 0 <= i < choices.size })
    and every at, i in order {
      every input: Field {
        if choices[i].derived.step.formula.reads(input) {
          any earlier in 0..at { choices[order[earlier]].free.step.field == input }
        }
      }
    }
}

proof fn any_choice_makes_a_plan(layout: Layout, choices: [Choice], order: [Int], steps: [Step]) {
  require are_for_each_field(layout, choices),
    is_order_for(choices, order),
    steps.size == order.size
  require every at, i in order {
    identical(steps[at], choices[i].free.step) or identical(steps[at], choices[i].derived.step)
  }

  claim plans.make_a_plan(layout, steps)

  prove order.all_distinct(i => i)
  prove every i in 0..choices.size { order.has(i) }
  prove every at, i in order { steps[at].field == choices[i].free.step.field }
}
