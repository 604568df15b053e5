# Notes

## Open questions
None.

## Rules that must always hold
1. Every amount comes back to the cent as it was issued, even when the bill's arithmetic was wrong, and on either side of any boundary.
2. I can open any one bill without any other bill's record.
3. No field is derived from itself through other fields, even by choosing a range.
4. A formula is adopted only if it makes the sample smaller, after its exceptions are counted. The sample's size includes the model, so a formula also pays for its own description, boundaries and tariffs.
5. A damaged record, or one that another model wrote, is refused, and isn't shown to me as a bill.
6. A model and records that were saved years ago still open. The model writes the same record for the same bill, and saves again as the same bytes.
7. In any model that's learned or loaded, every possible value of a field falls in exactly one of its ranges, and is predicted by the tariff that the description shows for it.
8. Renaming changes names and nothing else. The same formulas apply to the same positions, in the same order. For rules 5 and 6 it's still the same model, so it opens the records that it wrote under any other names, and writes the same ones.
9. A renamed model that's saved and loaded has exactly the names that I last gave it.
10. In any model, old or new, a line with a flat fee is predicted just as the description says, whatever its other fields hold.

## Other rules
- A bill is whole numbers only: a summary, and any number of itemized sections. Names, addresses and other text stay with the caller.
- A running balance may read its own column on the line above. Any other loop between columns is refused, even one that steps back a line.
- A record needs the model that wrote it, and no other record. So last month's total is never used to work out this month's opening balance.
- Models and records come from the caller's own archive. `decode` has no limit unless it's given one, and nothing limits the work that a model asks for.
- The same layout, sample and steps give the same model, and the same model and bill give the same record.
- An empty sample gives a model with no formulas, which still encodes any bill of the layout.
- A formula reads the amounts as they were issued, so a wrong charge that was carried into the total is one exception.
- A rate predicts 0 for a quantity of 0, and for a category that it has no tariff for.
- A learned rate whose tariffs are all flat fees has no quantity, unless waiving them where one is 0 gets more of the sample's amounts right.
- A flat fee in a rate with a quantity reads `25, or 0 if calls.seconds is 0`. That ending is left out where it would make no difference: if the fee is 0, or its labels rule out a 0 in that field.
- A field with few values may choose by value, even if it's a year or a date. One with up to 16 values does, unless some neighboring values share their tariffs and ranges are smaller.
- In a formula's description, `round_down` is toward 0. `round_up`, and a tie in `round_nearest`, are away from it.
- `learn` only tries subtotals by a column with at most 32 values, and a tariff for each value of a field with at most 512. A field that chooses by range may have any number of values. It only finds a price that explains most of its lines, and that the sample shows for at least three different counts of steps.
- Of the fields beside an amount, `learn` only tries the 16 likeliest as its quantity.
- The search may miss day and night prices that exactly swap, or a flat fee in a section with no column that's reliably above 0. It may choose by the bill's date where the call's own would do a little better.
- A layout's names are only labels. Any text will do, they needn't differ, and a description shows them as they were given.
- A model's saved bytes depend only on what was learned and on the names that it has now. So under the names that it was learned with, it saves as it first did.
- Two models that were learned under different names stay two models, and refuse each other's records, even if one is given the other's names.
- Up to three fields choose a tariff, and up to two of them by range. A field has one set of boundaries in a formula. A rate's own quantity may be such a field.
- A range includes its lower boundary, and stops just before the next. The first has no lower end, and the last has no upper end.
- A boundary is the lowest value in the whole sample that's charged by the new tariff and not by the old one, unless wrong amounts beside it shift it.
- Neighboring ranges whose tariffs are all alike are one range. Scattered wrong amounts make no range.
- A description names the fields that choose by value before those that choose by range, in a rate that was learned.
- A saved model is refused as damaged if its boundaries don't strictly rise, if it has a tariff for a range that doesn't exist, or if a rate has three fields with ranges or uses such a field as a key twice.
