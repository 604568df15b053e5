# Notes

## Open questions
- **What does a bill look like?** SPEC.md gives no format. Here it's whole numbers only: a summary, and any number of itemized sections. Names, addresses and other text stay with the caller.
- **Is a running balance "derived from itself"?** It reads its own column, but only on the line above, so it's allowed. Any other loop between columns is refused, even one that steps back a line.
- **Does "the sample's size" include the model?** Here it does, so a formula also has to pay for its own description.
- **Does "decodes independently" allow a shared model?** Here a record needs the model that wrote it, and no other record. So last month's total is never used to work out this month's opening balance.

## Rules that must always hold
1. Every amount comes back to the cent as it was issued, even when the bill's arithmetic was wrong.
2. I can open any one bill without any other bill's record.
3. No field is derived from itself through other fields.
4. A formula is adopted only if it makes the sample smaller, after its exceptions are counted.
5. A damaged record, or one that another model wrote, is refused, and isn't shown to me as a bill.
6. A model and records that were saved years ago still open.

## Other rules
- The same layout, sample and steps give the same model, and the same model and bill give the same record.
- An empty sample gives a model with no formulas, which still encodes any bill of the layout.
- A formula reads the amounts as they were issued, so a wrong charge that was carried into the total is one exception.
- A rate predicts 0 for a quantity of 0, and for a category that it has no tariff for.
- A layout's names are only labels, and needn't differ.
