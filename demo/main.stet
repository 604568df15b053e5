// Learns from some of a made-up carrier's bills, stores others, and opens one of them again.

import billpack { Model }
import ./carrier

fn main() {
  model = billpack.learn(carrier.layout, carrier.bills(1, 500))
  Console.print("Formulas learned from 500 bills:\n")
  for formula in model.formulas() { Console.print(formula) }

  // An archive keeps the model once, and a record for each bill.
  bills = carrier.bills(2, 1_000)
  saved_model = model.to_bytes()
  records = bills.map(bill => model.encode(bill))

  call_count = bills.sum(bill => bill.sections[0].size)
  byte_count = records.sum(record => record.size)
  Console.print("\nThe model takes {saved_model.size} bytes.")
  Console.print(
    "A new bill averages {call_count / bills.size} calls and {byte_count / bills.size} bytes."
  )

  // Years later, a customer asks for one bill.
  opened = Model.from_bytes(saved_model).decode(records[417])
  Console.print("Bill 417 came back as it was issued: {opened == bills[417]}")
}
