import ./demo/carrier
import ./tests/helpers { bill_of, reloaded }

const small_layout = Layout {
  summary: ["a", "b", "c"],
  sections: [Section { name: "lines", columns: ["x", "y", "z"] }],
}

data Numbers { summary: [Int; 3], lines: List<[Int; 3]> }

fn Numbers.bill(self) -> Bill {
  bill_of(@summary.list(), @lines.map(line => line.list()), width: 3)
}

test "whatever a model learned from, any bill comes back" (sample: [Numbers; 4], other: Numbers) {
  sample_bills = sample.map(numbers => numbers.bill())
  model = learn(small_layout, sample_bills)
  loaded = reloaded(model)
  for bill in sample_bills + [other.bill()] { expect loaded.decode(model.encode(bill)) == bill }
}

test "an empty sample, an empty layout and lines with no columns all work" {
  bill = carrier.bills(1, 1)[0]
  untaught = learn(carrier.layout, [])
  expect untaught.decode(untaught.encode(bill)) == bill
  expect untaught.formulas() == []

  blank = Bill { summary: [] }
  empty = learn(Layout { summary: [] }, [blank])
  expect empty.decode(empty.encode(blank)) == blank

  ticked = bill_of([], [[]])
  narrow = learn(Layout { summary: [], sections: [Section { name: "", columns: [] }] }, [ticked])
  expect narrow.decode(narrow.encode(ticked)) == ticked
}

test "a bill of another shape is refused" {
  odd = Bill { summary: [1, 2, 3], sections: [Lines(2)] }
  expect learn(small_layout, [odd]) fails WrongShape {}
  expect learn(small_layout, []).encode(odd) fails WrongShape {}
}

test "a record opens alone, with a saved copy of its own model and no other" {
  model = learn(carrier.layout, carrier.bills(1, 3))
  later = carrier.bills(2, 5)
  written = later.map(bill => model.encode(bill))
  loaded = reloaded(model)
  expect loaded.layout() == carrier.layout
  for i in [3, 0, 3, 4] { expect loaded.decode(written[i]) == later[i] }
  expect loaded.decode(written[0], max_numbers: 10) fails :too_large(10)
  expect learn(carrier.layout, []).decode(written[0]) fails :damaged
}

test "failures say what's wrong" {
  expect "{WrongShape {}}"
    == "the number of summary fields, sections or columns doesn't match the model's layout"
  expect "{BadModel.unknown_version(2)}" == "the model has version 2, and only 1 can be read"
  expect "{BadRecord.too_large(10)}"
    == "the bill has more numbers or lines than max_numbers, which is 10"
}

// A learner that adopted nothing would meet the claims in proved.stet too.
test "a copied field is adopted, and its saving is the whole saving" {
  layout = Layout { summary: ["due", "slip"] }
  sample = List.filled_by(100, i => Bill { summary: [i * i * 97, i * i * 97] })
  saved = bytes_saved_by_all(layout, sample, [1])
  expect saved > 200
  expect [0, 1].map(index => bytes_saved_by_one(layout, sample, [1], index)) == [none, saved]
}
