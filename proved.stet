// The promises that take several calls to state. Each function here makes the calls that a user
// would, so that its claims are about the real code. Nothing needs to run them.

import ./billpack { Bill, Model }

// Whatever the model, and however wrong the bill's arithmetic, its record alone gives it back.
pub fn stored_and_opened(model: Model, bill: Bill, max_numbers: Size) -> Bill {
  claim succeeds == (model.layout().fits(bill) and bill.number_count() <= max_numbers)
  claim if succeeds { result == bill }

  model.decode(model.encode(bill), max_numbers)
}
