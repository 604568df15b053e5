fn label_of(take boundaries: List<Int>, value: Int) -> Text {
  key = Key { field: Field { section: none, column: 0 }, boundaries }
  "{key.label(key.choice(value))}"
}

test label_of {
  [], -7                        => "-7"
  [420, 1_140], Int.min_value() => "before 420"
  [420, 1_140], 419             => "before 420"
  [420, 1_140], 420             => "420 to 1139"
  [420, 1_140], 1_139           => "420 to 1139"
  [420, 1_140], 1_140           => "from 1140"
  [420, 1_140], Int.max_value() => "from 1140"
  [-1, 0], -1                   => "-1 to -1"
}

test "the smallest and largest integers can be boundaries" {
  (low, high) = (Int.min_value(), Int.max_value())
  expect label_of([low, high], low) == "{low} to {high - 1}"
  expect label_of([low, high], high) == "from {high}"
}
