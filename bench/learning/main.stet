// Times learning on hard samples, and exits with 1 if any is too slow or learns too little. A limit
// is a multiple of the time that bench/main.stet's sample takes, so it suits any machine.
//
// The argument, if there is one, is a seed.

import billpack { Model }
import random { Rng }
import ../../demo/carrier
import ./samples { Rises, Sample, Services }

data Goal {
  max_multiple: Int,
  formula_count: Size? = none,
  max_record_size: Size? = none,
  formula: Text? = none,
}

fn timed(sample: Sample) -> (Model, Duration) {
  start = Clock.monotonic()
  model = billpack.learn(sample.layout, sample.bills)
  (model, Clock.monotonic() - start)
}

fn time_benchmark() -> Duration {
  (_, time) = timed(Sample { layout: carrier.layout, bills: carrier.bills(0, 2_000) })
  Console.print("The benchmark: {time}")
  time
}

type Judge { benchmark_time: Duration, has_failures: Bool = false }

fn Judge.check(edit self, name: Str, sample: Sample, goal: Goal) {
  (model, first_time) = timed(sample)
  var time = first_time

  // The machine may have become busier since the benchmark ran.
  if time > @benchmark_time * goal.max_multiple {
    @benchmark_time = time_benchmark()
    time = timed(sample).1
  }

  formula_count = model.formulas().size
  record_size =
    sample.bills.sum(bill => model.encode(bill).size).ceil_div(max(sample.bills.size, 1))
  Console.print("{name}: {time}, {formula_count} formulas, {record_size} bytes a bill")
  @insist(time <= @benchmark_time * goal.max_multiple, "too slow")
  @insist(formula_count == (goal.formula_count else formula_count), "the wrong number of formulas")
  @insist(record_size <= (goal.max_record_size else record_size), "the records are too large")
  if goal.formula is some(formula) { @insist(model.formulas().has(formula), "no {formula}") }
}

fn Judge.insist(edit self, holds: Bool, complaint: Str) {
  if holds { return }
  Console.print("  FAILED: {complaint}")
  @has_failures = true
}

fn main() -> u8 {
  var rng = random.new(Env.args().first()?.to_int() else 1)
  var judge = Judge { benchmark_time: time_benchmark() }
  judge.check_wide_summaries(edit rng)
  judge.check_services(edit rng)
  judge.check_rises(edit rng)
  u8(Int(judge.has_failures))
}

fn Judge.check_wide_summaries(edit self, edit rng: Rng) {
  no_bills = samples.unrelated(edit rng, 600, 0, 0)
  @check("600 fields, and no bills", no_bills, Goal { max_multiple: 1, formula_count: 0 })
  mostly_unused = samples.unrelated(edit rng, 600, 20, 100)
  @check("600 fields, with 20 in use", mostly_unused, Goal { max_multiple: 1 })

  // However the width is made up, a sample this small shouldn't take long.
  for (most_used, most_bills) in [(40, 100), (300, 100), (1_000, 5)] {
    field_count = rng.between(1_000, 1_200)
    used_count = rng.between(most_used * 2 / 3, most_used)
    bill_count = rng.between(most_bills * 2 / 3, most_bills)
    name = "{field_count} fields, with {used_count} in use on {bill_count} bills"
    sample = samples.unrelated(edit rng, field_count, used_count, bill_count)
    @check(name, sample, Goal { max_multiple: 2 })
  }
}

fn Judge.check_services(edit self, edit rng: Rng) {
  for (count, max_multiple, max_record_size) in [(6, 2, 16), (24, 20, 49)] {
    goal = Goal { max_multiple, formula_count: 3 * count + 1, max_record_size }
    @check("{count} services", Services { count }.sample(edit rng), goal)
  }

  for (step, slip_chance) in [(6, 0.0), (30, 0.02), (120, 0.005)] {
    services = Services {
      count: rng.between(4, 6),
      step,
      first_price: rng.between(5, 60),
      tax_percent: rng.between(5, 27),
      slip_chance,
    }

    goal = Goal { max_multiple: 2, formula_count: 3 * services.count + 1 }
    @check("{services}", services.sample(edit rng), goal)
  }
}

// Each year's range starts with its first bill.
fn six_prices(sample: Sample) -> Text {
  dates = sample.bills.map(bill => bill.summary[0])
  starts = dates.chunks_by(date => (date - 19_000) / 365).map(year => year[0])
  """
    calls.charge = by date
      before {starts[1]}: round_up(calls.seconds / 3)
      {starts[1]} to {starts[2] - 1}: round_up(calls.seconds * 23 / 60)
      {starts[2]} to {starts[3] - 1}: round_up(calls.seconds * 13 / 30)
      {starts[3]} to {starts[4] - 1}: round_up(calls.seconds * 29 / 60)
      {starts[4]} to {starts[5] - 1}: round_up(calls.seconds * 8 / 15)
      from {starts[5]}: round_up(calls.seconds * 7 / 12)
    """
}

fn Judge.check_rises(edit self, edit rng: Rng) {
  for bill_count in [500, 2_000] {
    sample = Rises { bill_count }.sample(edit rng)
    goal = Goal {
      max_multiple: 3,
      formula_count: 7,
      max_record_size: 57,
      formula: six_prices(sample),
    }

    @check("Yearly rises on {bill_count} bills", sample, goal)
  }

  // With up to 512 bills, each date or total can choose a tariff by its value.
  for (fewest, most, slip_chance) in [(200, 512, 0.0), (400, 512, 0.01), (513, 1_000, 0.005)] {
    rises = Rises {
      bill_count: rng.between(fewest, most),
      first_price: rng.between(10, 50),
      rise: rng.between(1, 5),
      longest_call: rng.between(300, 1_800),
      tax_percent: rng.between(5, 27),
      slip_chance,
    }

    @check("{rises}", rises.sample(edit rng), Goal { max_multiple: 3, formula_count: 7 })
  }
}
