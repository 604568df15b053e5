// Why `restore` undoes `discrepancies`, given only the fields that a formula names.

part of formulas

// Every amount is restored from its discrepancy, however wrong the bill's arithmetic was.
pub proof fn restores_every_amount(
  formula: Formula,
  field: Field,
  issued: Bill,
  known: Bill,
  discrepancies: [Int],
  line: Size,
) {
  require discrepancies == formula.stored(issued, field), formula.has_inputs(known, issued)
  require line < discrepancies.size

  claim formula.restored(known, discrepancies, line) == issued.amount(field, line)

  depends_only_on_inputs(formula, known, issued, line)
  if line > 0 {
    restores_every_amount(formula, field, issued, known, discrepancies, line - 1)
  }
}

// A formula predicts the same, whatever is in the fields that it doesn't name.
pub proof fn depends_only_on_inputs(formula: Formula, a: Bill, b: Bill, line: Size) {
  require formula.has_inputs(a, b)

  claim formula.prediction(a, line) == formula.prediction(b, line)
  claim formula.opening(a) == formula.opening(b)

  if formula is :sum(sum) { sums.depends_only_on_inputs(sum, a, b, line) }
  if formula is :rate(rate) { rates.depends_only_on_inputs(rate, a, b, line) }
  if formula is :running(running) { sums.depends_only_on_inputs(running.change, a, b, line) }
}
