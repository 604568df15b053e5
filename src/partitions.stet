// Which category some keys put each of a probe's rows in.

import ./bills { Field }
import ./probes { Probe }
import ./rate_keys { Key }

pub const max_values_per_key = 512

// The categories that have any rows are numbered from 0.
pub data Partition { keys: List<Key>, category_of: List<Int>, category_count: Size }

pub fn Partition.of(probe: Probe, keys: [Key]) -> Partition {
  categories = probe.by_category(probe.all_rows, keys).values()
  var category_of = List.filled(probe.all_rows.size, 0)
  for category, rows in categories {
    for row in rows { category_of[row] = category }
  }

  Partition { keys, category_of, category_count: categories.size }
}

// Returns none unless the field's values look like codes.
pub fn Partition.by_value(probe: Probe, field: Field) -> Partition? {
  column = probe.column(field)
  values = try probes.categories(column, max_values_per_key)
  category_of = column.map(value => values.partition_point(other => other < value))
  Partition { keys: [Key { field }], category_of, category_count: values.size }
}

// Returns none if that makes too many categories.
pub fn Partition.split_by(self, other: Partition, max_count: Int) -> Partition? {
  var numbers: List<Int?> = List.filled(@category_count * other.category_count, none), count = 0
  var category_of = List<Int>()
  for row, category in @category_of {
    edit number = numbers[category * other.category_count + other.category_of[row]]
    category_of.push(number else count)
    if number is not none { continue }
    if count == max_count { return none }
    number = count
    count += 1
  }

  Partition { keys: rate_keys.in_order(@keys + other.keys), category_of, category_count: count }
}
