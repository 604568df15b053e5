test "of two fields that copy each other, only the one that saves more is derived" {
  candidates = [
    Candidate { field: 0, inputs: [1], saving: 5 },
    Candidate { field: 1, inputs: [0], saving: 6 },
  ]

  expect select(2, candidates).picks == [none, 1]
}

test "the largest saving gives way to two that save more together" {
  (subtotal, tax, total) = (0, 1, 2)
  candidates = [
    Candidate { field: subtotal, inputs: [total, tax], saving: 12 },
    Candidate { field: total, inputs: [subtotal, tax], saving: 11 },
    Candidate { field: tax, inputs: [subtotal], saving: 8 },
  ]

  expect select(3, candidates).picks == [none, 2, 1]
}

type Few = Int where 0 <= it < 5

test "whatever is offered, the picks save something and can be evaluated in order" (
  offers: List<(Few, Few, Few, i8)>,
) {
  candidates = offers.map(((field, a, b, saving)) => Candidate { field, inputs: [a, b], saving })
  Selection { picks, dependencies: needs } = select(5, candidates)
  var known = Set<Int>()
  for field in needs.evaluation_order() {
    if picks[field] is some(index) {
      pick = candidates[index]
      expect pick.field == field and pick.saving > 0 and pick.inputs.all(input => known.has(input))
    }

    known.add(field)
  }

  expect known.size == 5
}
