import billpack
import ../demo/carrier
import ./helpers { reloaded }

test "a whole carrier's arithmetic is found, and later bills come back small and exact" {
  set_time_limit(120s)
  model = billpack.learn(carrier.layout, carrier.bills(1, each(60, 150), slip_chance: 0.03))
  formulas = model.formulas()
  expected = [
    "calls.charge = by calls.kind, plan",
    "calls.so_far = previous(calls.so_far) + calls.charge",
    "data.charge = ceil(data.kilobytes / 1024) * 2",
    "data.left = previous(data.left) - data.kilobytes, starting from data_cap",
    "paid = sum(payments.amount)",
    "call_count = count(calls)",
    "call_charges = sum(calls.charge)",
    "of_which_abroad = sum(calls.charge where calls.kind is 2)",
    "data_charges = sum(data.charge)",
    "subtotal = monthly_fee + call_charges + data_charges",
    "tax = round_nearest(subtotal * 33 / 400)",
    "total = subtotal + tax",
    "amount_due = brought_forward + total - paid",
    "payment_slip = amount_due",
  ]

  first_lines = formulas.map(formula => formula.lines()[0])
  for formula in expected { expect first_lines.has(formula) }

  loaded = reloaded(model)
  for slip_chance in [0.0, 0.03, 1.0] {
    for bill in carrier.bills(2, 50, slip_chance) {
      expect loaded.decode(model.encode(bill)) == bill
    }
  }

  // These bills average about 550 numbers.
  expect carrier.bills(3, 200).sum(bill => model.encode(bill).size) / 200 < 460
}
