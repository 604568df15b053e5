test "a long relation is found in spite of slips, and one with a factor of 2 isn't" {
  var rng = random.new(1)
  var columns = List.filled_by(8, _ => List.filled_by(200, _ => rng.between(-999, 999)))
  columns.push(List.filled_by(200, row => {
    columns[..6].sum(column => column[row]) - columns[6][row] + Int(row % 25 == 0)
  }))

  columns.push(columns[7].map(value => 2 * value))
  found = find(columns, columns.size)
  expect not found.is_empty()
  for relation in found {
    expect relation.map(member => member.column) == [0, 1, 2, 3, 4, 5, 6, 8]
    expect relation.map(member => member.sign * relation[0].sign) == [1, 1, 1, 1, 1, 1, -1, -1]
  }

  expect find(columns, 8) == []
}

expect [1, 2, 12_345, prime - 1].all(number => number * inverse(number) % prime == 1)
