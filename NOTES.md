# Notes

## Open questions
- **What does a bill look like?** SPEC.md gives no format. Here it's whole numbers only: a summary, and any number of itemized sections. Names, addresses and other text stay with the caller.
- **Is a running balance "derived from itself"?** It reads its own column, but only on the line above, so it's allowed. Any other loop between columns is refused, even one that steps back a line.
- **Does "the sample's size" include the model?** Here it does, so a formula also has to pay for its own description.
- **Does "decodes independently" allow a shared model?** Here a record needs the model that wrote it, and no other record. So last month's total is never used to work out this month's opening balance.
- **Can a record or a model come from someone who isn't trusted?** Here both come from the caller's own archive, so `decode` has no limit unless it's given one. Without one, a forged record of 12 bytes can end the program by exhausting memory. A default limit would stop that, but would refuse the largest real bills. Nothing limits the work that a forged model asks for.

## Rules that must always hold
1. Every amount comes back to the cent as it was issued, even when the bill's arithmetic was wrong.
2. I can open any one bill without any other bill's record.
3. No field is derived from itself through other fields.
4. A formula is adopted only if it makes the sample smaller, after its exceptions are counted.
5. A damaged record, or one that another model wrote, is refused, and isn't shown to me as a bill.
6. A model and records that were saved years ago still open.

## Other rules
- The same layout, sample and steps give the same model, and the same model and bill give the same record.
- An empty sample gives a model with no formulas, which still encodes any bill of the layout.
- A formula reads the amounts as they were issued, so a wrong charge that was carried into the total is one exception.
- A rate predicts 0 for a quantity of 0, and for a category that it has no tariff for.
- In a formula's description, `round_down` is toward 0. `round_up`, and a tie in `round_nearest`, are away from it.
- `learn` only tries subtotals by a column with at most 32 values, and tariffs by fields with at most 512 each. It only finds a price that explains most of its lines, and that the sample shows for at least three different counts of steps.
- A layout's names are only labels, and needn't differ.
