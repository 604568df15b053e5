// Finds the fields that a rate may lack as keys. Without such a field, it charges too little among
// some of the field's values and too much among others, while wrong amounts fall anywhere.

import ./bills { Field }
import ./pairings { Pairing, scaled_amount }
import ./rates { Rate }
import ./spreads { CenteredSigns, Signed }
import ./surveys { Survey }

const max_suspect_count = 4

// A field that only goes along with the real key, as a total does with a date, shows the same thing
// more faintly. So a suspect needs this share of the best one's evidence.
const min_share_of_best = 0.6

// Returns those of the fields that best tell the rate's dear lines from its cheap ones. The
// likeliest is first.
pub fn among(fields: [Field], survey: Survey, pairing: Pairing, rate: Rate) -> List<Field> {
  if fields.is_empty() { return [] }

  var categories = signs(pairing, rate).filter_map(category => CenteredSigns.of(category))
  categories.sort_by(category => -category.squares)
  var ranked = fields.filter_map(field => {
    survey.spreads[field].bunching(categories).map(bunching => (bunching, field))
  })

  (best, _) = ranked.max_by(((bunching, _)) => bunching.fine) else return []
  ranked.sort_by(((bunching, _)) => -bunching.broad)
  var kept = List<Field>()
  for (bunching, field) in ranked {
    if kept.size == max_suspect_count { break }
    if bunching.fine < min_share_of_best * best.fine { continue }
    spread = survey.spreads[field]
    if not kept.any(better => survey.spreads[better].is_like(spread)) { kept.push(field) }
  }

  kept
}

// The share of the rows that are neither dear nor cheap.
pub fn share_as_expected(pairing: Pairing, rate: Rate) -> F64 {
  count = signs(pairing, rate).sum(category => category.count(signed => signed.sign == 0))
  F64(count) / F64(pairing.rows.size)
}

// Compares each amount with its tariff's charge. With no tariff, it's compared with the amount for
// the next smaller quantity, as it stands or scaled up. There's a list for each category.
fn signs(pairing: Pairing, rate: Rate) -> List<List<Signed>> {
  pairing.probe.by_category(pairing.rows, rate.keys).map((category, rows) => {
    tariff = rate.tariffs.get(category)
    var below = pairing.point(rows[0])
    rows.map(row => {
      point = pairing.point(row)
      expected = if tariff is some(known) {
        known.charge(point.quantity)
      } else if point.amount == below.amount {
        below.amount
      } else {
        scaled_amount(below, point.quantity)
      }

      below = point
      Signed { row, sign: Int(point.amount > expected) - Int(point.amount < expected) }
    })
  })
}
