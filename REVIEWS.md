# Reviews

## 2027-01-08, at e098d9a
One bug, which costs bytes and makes a description wrong. No amount came back changed.

### Bug: a flat fee isn't always predicted as its description says
Rule 7 in NOTES.md says that every value of a field "is predicted by the tariff that the description shows for it". A record's size shows what was predicted, since a predicted amount takes the fewest bytes.

**Input.** No summary, and a section `calls` with `hour` and `charge`. Learn from 1,000 bills of 40 lines, with the hour drawn evenly from 0 to 23. The charge is 15 from hour 7 to hour 18, and otherwise 5. `formulas` gives:

    calls.charge = by calls.hour
      before 7: 5
      7 to 18: 15
      from 19: 5

**Right answer.** Hour 0 is before 7, so its charge is predicted as 5, as hour 1's is.

**What it did.** It predicts 0 at hour 0, so every correct charge in that hour is stored as an exception. For a bill of 100 equal lines:

| Hour | Charged 5, as described | Charged 0 |
|-|-|-|
| 1 | 56 bytes | 281 bytes |
| 0 | **144 bytes** | **56 bytes** |

**A field that the description doesn't name can do the same.** The columns are `kilobytes`, `zone` and `charge`. Learn from 100 bills of 40 lines, where line n of the 4,000 is `[1 + n * 37 % 100, 1 + n % 3, [9, 25, 60][n % 3]]`. The charge is described as `by calls.zone`, with `2: 25`, so zone 2 should be predicted as 25 whatever the kilobytes. With 1 kilobyte, 100 lines in zone 2 take 441 bytes at 25, and 703 at 0. With 0 kilobytes, they take 705 at 25, and 443 at 0.

NOTES.md does say that a rate predicts 0 for a quantity of 0. But neither description shows a quantity, so a reader can't tell which lines that applies to, and midnight isn't an unanswered call.

### For the owner to decide
README.md or NOTES.md allows each of these, but a user could be hurt.

1. **Is it all right for learning to take minutes on a wide summary?** For each of several services, I gave the summary its units (1 to 3,000), a charge for each started 60, a 20% tax and their sum, and then one grand total. With 2,000 bills and no lines at all, 25 fields took 10 s, 49 took 48 s and 97 took 229 s. The benchmark's 28 fields took 1.6 s on the same machine. Even an empty sample took 17 s for 400 fields, with the machine busy.
2. **Should a flat fee be found when no other column is reliably above 0?** With the columns `abroad` (1 on a fifth of the lines, and otherwise 0) and `charge`, a domestic price that rises three times by date was missed in all three trials of 40,000 lines. Records took 13 bytes and not 10. With the codes 1 and 2, it was found in two of three. A section with only a `charge` gets no fee by date either, until a column of ones is added.
3. **Should the search look for day and night prices that swap on a date?** It misses them, as README.md says. Records took 131 bytes, against 113 without the charge.

The owner has already settled two more, which behave as documented. Bills from a year that the sample lacks took 180 bytes and not 59. With no `max_numbers`, a forged record of 12 bytes asked for 10 GB.

### Also tried, with no bug found
- Over 11,000 generated samples, with sums, balances, rates, ties, empty sections, both ends of the integers and up to 40% wrong amounts. `learn` never panicked. Each model was renamed to empty and odd names, saved and loaded. It opened its old records and wrote the same ones, and renaming it back gave its first bytes.
- Each of those models, and its first record, cut short at every length. All were refused.
- Known tariffs: minimums, allowances, fractions, refunds, discounts, 512 zones and 16 ranges. Each left the charge costing at most about a byte a bill. Some were only approximated, as a tax of 21/121 was by three nearby fractions in three ranges.
- Ranges as small as README.md says will do, with up to eight zones and day and night prices, and a change of tax on 30 bills. All had their first boundary at the right date.
- 48 copies of one field, of which just one stayed free.

### What README.md calls proved
Two sentences said more than their claims. `charges_as_described` is about `Tariff.charge`, which gives 0 for a quantity of 0, so it permits the bug above. And "the fields that its formula names" include a flat fee's quantity, which its description leaves out. README.md now says both. The other sentences match their claims.

## 2027-01-08, a second review, at 32f98b9
Two more bugs, both in `learn`. One costs minutes, and the other bytes. No amount came back changed. The code is as it was at the review above, so its bug is still open.

### Bug: learning takes minutes on a small, ordinary sample with yearly rises
**Input.** The summary is `date`, `due`, `net`, `tax` and `total`. The section `calls` has `seconds`, `charge`, `vat` and `gross`. There are 500 bills of 40 calls over six years, with no wrong amounts. With one `rng = random.new(1)`, bill `i` has `day = i * 2190 / 500`, and:

    seconds = 1 + rng.below(600)
    charge  = (seconds * (20 + 3 * (day / 365))).ceil_div(60)
    vat     = (charge + 2) / 5,  gross = charge + vat
    date    = 19000 + day,  due = date + 21
    net     = the sum of the charges,  tax = (net + 2) / 5,  total = net + tax

**Right answer.** A model in a few seconds. README.md gives 3.5 s for 2,000 bills of 28 fields with yearly rises, and warns only of wide layouts and columns of codes. This sample has 9 fields, no codes and an eighth of the calls. The benchmark learned in 2.6 s on the same machine.

**What it did.** It found the right formulas, but took **110 s**. These times are from `stet build`, and the machine was otherwise idle except in the last row.

| Sample | Time to learn |
|-|-|
| As above | 110 s |
| With the price always 20 | 6 s |
| Without `vat` and `gross` | 31 s |
| With each call's start, end and running total too | 145 s |
| 2,000 bills over the same six years | 70 s |
| 20,000 bills | 322 s |

### Bug: a new price list is missed if one price falls as another rises
**Input.** The summary is `date`, and `calls` has `zone`, `seconds` and `charge`. There are 1,000 bills of 40 calls, dated 19000 to 19999, with no wrong amounts. With one `rng = random.new(1)`, each call draws `zone = 1 + rng.below(2)` and then `seconds = 1 + rng.below(1800)`. A started minute costs 10 in zone 1, and 20 in zone 2. From day 19500, it costs 9 and 40.

**Right answer.** Four tariffs `by calls.zone, date`, with a boundary at 19500. Each has about 10,000 lines, where README.md asks for 100. README.md does say that the search can miss a formula, and is likely to if a change "only shows in a combination of fields". But this one shows by date alone, since the average price goes from 15 to 24.5, and it's missed every time.

**What it did.** It found no boundary, so about half of the correct charges are exceptions, and the records are 29% larger:

    calls.charge = by calls.zone
      1: max(10, ceil(calls.seconds / 60) * 9)
      2: ceil(calls.seconds / 60) * 20

| Zone 1's new price | Right formula, with seeds 1 to 8 | Bytes a bill |
|-|-|-|
| 11 | 8 of 8 | 68 |
| 10 | 8 of 8 | 68 |
| 9 | **0 of 8** | **87 to 90** |

Times of day do the same. When the night price goes from 5 to 3 and the day price from 10 to 12, the right formula was found in none of 24 samples. With the day and night prices of README.md's example, it was found in all 24.

### For the owner to decide
**Should a price follow the call's date when the bill has a date too?** I took case 5 of the ticket on ranges (35e25b1), and added the day that the bill was issued to its summary. In 2 of 20 samples, that field chose the tariff in place of the call's date, so the rise of 20240401 was described as one of 20240416 or 20240419. About 800 correct charges of 80,000 became exceptions, which cost under a byte a bill. Without the added field, all 20 were right.

### Also tried, with no bug found
- 600 generated carriers, mixing zones, times of day, dates, fees, minimums and wrong amounts. These led to the two bugs. None panicked, and every bill came back exactly from a model that was saved and loaded. A few tariffs were only close, such as 37 described as 1849 / 50.
- Balances listed newest first or before their charge, line numbers, a section that 2% of bills have, two equal taxes, caps, tiers, a free first hour, refunds, times in nanoseconds, and 1,000 copies of one bill.
- `steps` that are empty, repeated or the largest Int.
- A sample of one bill with a million calls took 0.8 s to learn, and 2,000 bills with 24 sections took 13 s.
- 600,000 altered models with their checksums mended. 114,093 loaded, and `formulas` described each without a panic.
- Nearly 14,000 records that were joined, doubled, spliced, padded with zeros or blanked. All were refused.
