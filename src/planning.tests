import random
import ../demo/carrier
import ../tests/helpers { bill_of }
import ./bills { Section }
import ./formula_helpers { copy_of }
import ./rate_search
import ./records
import ./sum_search

// Writes the model and the records out, so that it owes nothing to the planner's own counting.
fn real_size(plan: Plan, sample: [Bill]) -> Int {
  saved = model_format.save(plan, model_format.own_fingerprint(plan))
  saved.size + sample.sum(bill => records.encode(plan, 0, bill).size)
}

fn each_formula_saves_bytes(plan: Plan, sample: [Bill]) -> Bool {
  size = real_size(plan, sample)
  plan.steps.size.all_below(i => {
    if plan.steps[i].formula is :free { return true }
    var steps = copy plan.steps
    steps[i] = measure(sample, steps[i].field, :free).step
    without_it =
      Plan.of(plan.layout, plan.line_count_codes, steps) else panic("it's still in order")
    size < real_size(without_it, sample)
  })
}

const two_fields = Layout { summary: ["due", "slip"] }

// The slip is a copy of what's due, except on the first few bills.
fn copies(seed: Int, count: Size, exception_count: Size) -> List<Bill> {
  var rng = random.new(seed)
  List.filled_by(count, i => {
    due = rng.below(4_000)
    Bill { summary: [due, if i < exception_count { rng.below(4_000) } else { due }] }
  })
}

fn plan_for_copies(sample: [Bill]) -> Plan {
  fields = two_fields.fields()
  plan_from(two_fields, sample, List.filled_by(2, i => {
    Proposal { field: fields[i], formula: copy_of(:value(fields[1 - i])) }
  }))
}

fn formula_count(count: Size, exception_count: Size) -> Int {
  plan_for_copies(copies(1, count, exception_count)).steps.count(step => step.formula is not :free)
}

test formula_count {
  200, 0   => 1
  200, 100 => 1
  200, 195 => 0
  1, 0     => 0
  0, 0     => 0
}

test "an adopted formula makes the written bytes fewer" (seed: Int, count: u8, right_count: u8) {
  sample = copies(seed, count, max(Int(count) - right_count, 0))
  plan = plan_for_copies(sample)
  expect each_formula_saves_bytes(plan, sample)
  expect real_size(plan, sample) <= real_size(plan_from(two_fields, sample, []), sample)
}

// With so few bills, many formulas are close to breaking even.
test "each formula learned from a carrier makes the written bytes fewer" {
  set_time_limit(120s)
  (layout, sample) = (carrier.layout, carrier.bills(1, each(2, 7, 16), each(0.0, 0.4)))
  proposals = sum_search.propose(layout, sample) + rate_search.propose(layout, sample, [1, 6, 60])
  expect proposals.all(proposal => proposal.suits(layout))
  plan = plan_from(layout, sample, proposals)
  expect each_formula_saves_bytes(plan, sample)
  expect real_size(plan, sample) < real_size(plan_from(layout, sample, []), sample)
}

// With only three values, proposals often read each other, or a section or column that isn't there.
type Few = Int where 0 <= it < 3

fn field_at(place: (Few?, Few)) -> Field { Field { section: place.0, column: place.1 } }

test "loops and nonsense among the proposals still give a plan that works" (
  offers: List<((Few?, Few), (Few?, Few))>,
) {
  layout = Layout { summary: ["a", "b"], sections: [Section { name: "s", columns: ["c", "d"] }] }
  sample = List.filled_by(12, i => {
    amount = i * i * 1_000_003
    bill_of([amount, amount], List.filled(i % 3, [amount, amount].list()), width: 2)
  })

  plan = plan_from(layout, sample, offers.map(((target, input)) => Proposal {
    field: field_at(target),
    formula: copy_of(:value(field_at(input))),
  }))

  expect Plan.of(layout, plan.line_count_codes, plan.steps) is not none
  expect each_formula_saves_bytes(plan, sample)
  for bill in sample {
    expect records.decode(plan, 0, records.encode(plan, 0, bill), 99) == bill
  }
}
