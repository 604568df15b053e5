// The searches try many formulas, so they look at only some of the sample's lines.

import random
import ./bills { Bill, Field }
import ./rate_keys { Key }
import ./rates { Category, max_key_count }
import ./sums { Source }

// Returns each source's values on the same lines of a section, which are drawn at random and come
// in no order. The draw is seeded, so a sample always gives the same model.
pub fn draw(
  sample: [Bill],
  section: Size?,
  sources: [Source],
  max_size: Size,
  first_line: Size = 0,
) -> List<List<Int>> {
  var lines = List<(Int, Int)>(), rng = random.new(0)
  for index, bill in sample {
    for line in first_line..bill.line_count(section) { lines.push((index, line)) }
  }

  rng.shuffle(edit lines)
  lines.truncate(max_size)

  var columns = List.filled(sources.size, List.filled(lines.size, 0))
  for index, rows in List.filled_by(lines.size, row => row).group_by(row => lines[row].0) {
    bill = sample[index]
    for i, source in sources {
      var values = List.filled(bill.line_count(section), 0)
      source.add_to(bill, 1, edit values)
      for row in rows { columns[i][row] = values[lines[row].1] }
    }
  }

  columns
}

// Some fields' values on the same lines of a section. Each line that was drawn is a row.
pub type Probe {
  columns: Map<Field, List<Int>>,
  pub readonly all_rows: List<Int>,

  // How many lines of the sample the rows were drawn from.
  pub readonly line_count: Int,
}

// With no `max_size`, it has every line of the sample.
pub fn Probe.of(
  sample: [Bill],
  section: Size?,
  fields: [Field],
  max_size: Size = Size.largest(),
) -> Probe {
  drawn = draw(sample, section, fields.map(field => Source.value(field)), max_size)
  all_rows = List.filled_by(drawn[0].size, row => row)
  var columns = Map<Field, List<Int>>()
  for i, column in take drawn { columns[fields[i]] = column }
  Probe { columns, all_rows, line_count: sample.sum(bill => bill.line_count(section)) }
}

pub fn Probe.column(self, field: Field) -> [Int] { @columns[field] }

// The rows of each category stay in the order that they're given in.
pub fn Probe.by_category(self, rows: [Int], keys: [Key]) -> Map<Category, List<Int>> {
  if keys.is_empty() and not rows.is_empty() {
    return Map.of_pairs([([0; max_key_count], copy rows)])
  }

  columns = keys.map(key => @column(key.field))
  rows.group_by(row => {
    var category: Category = [0; max_key_count]
    for i, key in keys { category[i] = key.choice(columns[i][row]) }
    category
  })
}

// Estimates the bits that a discrepancy takes. One that isn't 0 also has to say where it is.
pub inline fn rough_bits(discrepancy: Int) -> Int {
  u64.wrap(discrepancy ^ (discrepancy >> 63)).bit_width() + 4 * Int(discrepancy != 0)
}

// Returns a column's distinct values, if they look like codes for a few kinds of line.
pub fn categories(column: [Int], max_count: Size) -> List<Int>? {
  values = Set.of(column).keys()
  if 2 <= values.size <= min(max_count, column.size / 4) { values.sorted() } else { none }
}
