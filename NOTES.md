# Notes

## Open questions
None.

## Rules that must always hold
1. Every amount comes back to the cent as it was issued, even when the bill's arithmetic was wrong, and on either side of any boundary.
2. I can open any one bill with just its record and the model that wrote it. So last month's total is never used to work out this month's opening balance.
3. No field is derived from itself through other fields, even by choosing a range.
4. A formula is adopted only if it makes the sample smaller, after its exceptions are counted. The sample's size includes the model, so a formula also pays for its own description, boundaries and tariffs.
5. A damaged record, or one that another model wrote, is refused, and isn't shown to me as a bill.
6. A model and records that were saved years ago still open. The model writes the same record for the same bill, and saves again as the same bytes.
7. In any model, learned or loaded, every possible value of a field falls in exactly one of its ranges, and each line is predicted just as the description says. For a flat fee, that's whatever the line's other fields hold.
8. Renaming changes names and nothing else. Even after it's saved and loaded, the model has exactly the names that I last gave it, and the same formulas apply to the same positions, in the same order. For rules 5 and 6 it's still the same model, so it opens the records that it wrote under any other names, and writes the same ones.

## Other rules

### Formulas and their descriptions
- A formula reads the amounts as they were issued, so a wrong charge that was carried into the total is one exception.
- A running balance may read its own column on the line above. Any other loop between columns is refused, even one that steps back a line.
- `round_down` is toward 0. `round_up`, and a tie in `round_nearest`, are away from it.
- A flat fee's `or 0 if` is left out where it would make no difference: if the fee is 0, or its labels rule out a 0 in that field.
- A field has one set of boundaries in a formula. A rate's own quantity may be such a field.
- In a rate that was learned, the fields that choose by value are named before those that choose by range.

### Learning
- An empty sample gives a model with no formulas, which still encodes any bill of the layout.
- `learn` only tries subtotals by a column with at most 32 values, and a tariff for each value of a field with at most 512. A field that chooses by range may have any number of values.
- Of the fields beside an amount, it only tries the 16 likeliest as its quantity.
- It only finds a price that explains most of its lines, and that the sample shows for at least three different counts of steps.
- A rate whose tariffs are all flat fees has no quantity, unless waiving them where one is 0 gets more of the sample's amounts right.
- A field with up to 16 values chooses by value, unless some neighboring values share their tariffs and ranges are smaller.
- A rate may choose by the bill's date where the call's own would do a little better.
- Wrong amounts beside a boundary may shift it.

### Names and saved models
- A layout's names are only labels. Any text will do, they needn't differ, and a description shows them as they were given.
- A model that's given back the names that it was learned with saves as it first did.
- Two models that were learned under different names stay two models, and refuse each other's records, even if one is given the other's names.
- A saved model is refused as damaged if its boundaries don't strictly rise, or if a rate has three fields with ranges or uses such a field as a key twice.
