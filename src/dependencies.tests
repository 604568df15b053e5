type Few = Int where 0 <= it < 5

// With five fields, no chain that matters is longer than five.
fn leads_to(inputs: [List<Int>], start: [Int], field: Int) -> Bool {
  var reached = Set.of(start)
  for _ in 0..5 {
    reached.extend(reached.keys().flat_map(known => inputs[known]))
  }

  reached.has(field)
}

test "inputs are refused just when they would close a loop" (offers: List<(Few, Few, Few)>) {
  var needs = Dependencies(5)
  for (field, a, b) in offers {
    inputs: List<Int> = [a, b]
    is_loop = leads_to(needs.inputs, inputs, field)
    expect needs.add(field, inputs) != is_loop
  }
}

test "a chain of ten thousand fields is put in order" {
  var needs = Dependencies(10_000)
  for field in 0..9_999 { expect needs.add(field, [field + 1]) }
  expect not needs.add(9_999, [0])
  expect needs.evaluation_order() == List.filled_by(10_000, i => 9_999 - i)
}
