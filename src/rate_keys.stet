// The fields that choose a rate's tariff, either by their values or by the ranges that those fall
// in.

import ./bills { Field }

// Each boundary is the lowest value of a range, and there's one more range below them all. A key
// with no boundaries chooses by value.
pub data Key { field: Field, boundaries: List<Int> = [] } where are_rising(boundaries)

pub fn are_rising(boundaries: [Int]) -> Bool {
  every i in 1..boundaries.size { boundaries[i - 1] < boundaries[i] }
}

pub fn Key.has_ranges(self) -> Bool { not @boundaries.is_empty() }

// Puts keys in the order that a learned rate has them: those by value before those by range, and a
// line's fields before the summary's.
pub fn in_order(keys: [Key]) -> List<Key> {
  keys.sorted_by(key => (key.has_ranges(), key.field.section is none, key.field.column))
}

pub fn fields_by_range(keys: [Key]) -> List<Field> {
  keys.filter(key => key.has_ranges()).map(key => key.field)
}

// What a value chooses: itself, or else the number of its range, counting from 0.
pub inline fn Key.choice(self, value: Int) -> Int {
  if @has_ranges() { @boundaries.partition_point(boundary => boundary <= value) } else { value }
}

pub fn Key.offers(self, choice: Int) -> Bool {
  not @has_ranges() or 0 <= choice <= @boundaries.size
}

// How a description shows a choice.
pub type Label = exactly(Int) | before(Int) | between(Int, Int) | from(Int)

pub Label is Shown {
  fn text(self) -> Text {
    match self {
      :exactly(value) => "{value}"
      :before(end) => "before {end}"
      :between(first, last) => "{first} to {last}"
      :from(first) => "from {first}"
    }
  }
}

pub fn Key.label(self, choice: Int) -> Label {
  require @offers(choice)

  if not @has_ranges() { return :exactly(choice) }
  if choice == 0 { return :before(@boundaries[0]) }
  first = @boundaries[choice - 1]
  if @boundaries.get(choice) is some(next) { :between(first, next - 1) } else { :from(first) }
}

// What a label says to someone who reads it.
pub spec fn Label.covers(self, value: Int) -> Bool {
  match self {
    :exactly(only) => value == only
    :before(end) => value < end
    :between(first, last) => first <= value <= last
    :from(first) => first <= value
  }
}

// Of all a key's labels, just one covers any value, and that's the one that the value chooses.
pub proof fn one_label_covers(key: Key, value: Int, choice: Int) {
  require value == Int.wrap(value), choice == Int.wrap(choice)

  claim key.offers(key.choice(value))
  claim if key.offers(choice) {
    key.label(choice).covers(value) == (choice == key.choice(value))
  }
}
