test "a long relation is found in spite of slips, and one with a factor of 2 isn't" {
  var rng = random.new(1)
  var columns = List.filled_by(8, _ => List.filled_by(200, _ => rng.between(-999, 999)))
  columns.push(List.filled_by(200, row => {
    columns[..6].sum(column => column[row]) - columns[6][row] + Int(row % 25 == 0)
  }))

  columns.push(columns[7].map(value => 2 * value))
  expected: Relation = [1, 1, 1, 1, 1, 1, -1, 0, -1, 0]
  found = find(columns, columns.size)
  expect not found.is_empty()
  for relation in found { expect relation.map(sign => sign * relation[0]) == expected }
  expect find(columns, 8) == []
}

expect [1, 2, 12_345, prime - 1].all(number => number * inverse(number) % prime == 1)
