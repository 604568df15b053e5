// The searches try many formulas, so they look at only some of the sample's lines.

import random
import ./bills { Bill }
import ./sums { Source }

// Returns each source's values on the same lines of a section, which are drawn at random and come
// in no order. The draw is seeded, so a sample always gives the same model.
pub fn draw(
  sample: [Bill],
  section: Size?,
  sources: [Source],
  max_size: Size,
  first_line: Size = 0,
) -> List<List<Int>> {
  var lines = List<(Int, Int)>(), rng = random.new(0)
  for index, bill in sample {
    for line in first_line..bill.line_count(section) { lines.push((index, line)) }
  }

  rng.shuffle(edit lines)
  lines.truncate(max_size)

  var columns = List.filled(sources.size, List.filled(lines.size, 0))
  for index, rows in List.filled_by(lines.size, row => row).group_by(row => lines[row].0) {
    bill = sample[index]
    for i, source in sources {
      var values = List.filled(bill.line_count(section), 0)
      source.add_to(bill, 1, edit values)
      for row in rows { columns[i][row] = values[lines[row].1] }
    }
  }

  columns
}

// Estimates the bits that a discrepancy takes. One that isn't 0 also has to say where it is.
pub inline fn rough_bits(discrepancy: Int) -> Int {
  u64.wrap(discrepancy ^ (discrepancy >> 63)).bit_width() + 4 * Int(discrepancy != 0)
}

// Returns a column's distinct values, if they look like codes for a few kinds of line.
pub fn categories(column: [Int], max_count: Size) -> List<Int>? {
  values = Set.of(column).keys()
  if 2 <= values.size <= min(max_count, column.size / 4) { values.sorted() } else { none }
}
