import ../tests/helpers { bill_of }

test "each source is read on the same lines, with none drawn twice" {
  sample = List.filled_by(3, index => {
    bill_of([index], List.filled_by(4, line => [10 * index + line].list()))
  })

  sources: List<Source> = [
    :value(Field { section: 0, column: 0 }),
    :value(Field { section: none, column: 0 }),
  ]
  columns = draw(sample, 0, sources, 99, first_line: 2)
  expect columns[0].sorted() == [2, 3, 12, 13, 22, 23]
  expect columns[1] == columns[0].map(value => value / 10)
  expect Set.of(draw(sample, 0, sources, 5)[0]).size == 5
}
