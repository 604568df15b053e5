// Giving a model other names, without its sample.

import billpack { Bill, Layout, Model, Section, WrongShape }
import ./helpers { bill_of, layout_of, model_of, record_of_100, reloaded }
import ./samples { day_and_night, price_and_fee, timed, zoned }

const learned_names = layout_of(["total"], ["seconds", "charge"])
const swapped_names = layout_of(["total"], ["charge", "seconds"])

const new_names = Layout {
  summary: ["amount_due"],
  sections: [Section { name: "voice", columns: ["duration", "cost"] }],
}

const odd_names = Layout {
  summary: ["Gebühr"],
  sections: [Section { name: "通話", columns: ["x", "x"] }],
}

const new_formulas: List<Text> = [
  "voice.cost = ceil(voice.duration / 60) * 12",
  "amount_due = sum(voice.cost) + 999",
]

fn bill_for(durations: [Int], overcharge: Int = 0) -> Bill {
  calls = durations.map(seconds => [seconds, seconds.ceil_div(60) * 12].list())
  bill_of([999 + overcharge + calls.sum(call => call[1])], calls)
}

// This is the model that the README's example learns.
fn example_model(layout: Layout = learned_names) -> Model {
  sample = List.filled_by(100, i => bill_for([i * 37 % 900, i * i % 700, i * 91 % 500]))
  billpack.learn(layout, sample)
}

test "every name can change at once" {
  renamed = example_model().renamed(new_names)
  for model in [renamed, reloaded(renamed)] {
    expect model.layout() == new_names
    expect model.formulas() == new_formulas
  }
}

test "swapping two names moves no number" {
  model = example_model().renamed(swapped_names)
  expect model.formulas()
    == ["calls.seconds = ceil(calls.charge / 60) * 12", "total = sum(calls.seconds) + 999"]

  opened = model.decode(model.encode(bill_for([61, 300], overcharge: 1)))
  calls = opened.sections[0]
  expect opened.summary == [1084]
  expect calls.size == 2 and calls.line(0) == [61, 24] and calls.line(1) == [300, 60]
}

test "a field that chooses by range can be renamed" {
  set_time_limit(120s)
  original = billpack.learn(timed, day_and_night(300))
  renamed = original.renamed(layout_of([], ["start", "seconds", "charge"]))
  for model in [renamed, reloaded(renamed)] {
    expect model.formulas().join("\n") == """
      calls.charge = by calls.start
        before 420: ceil(calls.seconds / 60) * 2
        420 to 1139: ceil(calls.seconds / 60) * 8
        from 1140: ceil(calls.seconds / 60) * 2
      """
  }
}

test "the field that waives a fee can be renamed" {
  original = model_of(zoned, price_and_fee())
  voice = Section { name: "voice", columns: ["area", "duration", "cost"] }
  model = reloaded(original.renamed(Layout { summary: [], sections: [voice] }))
  expect model.formulas().join("\n") == """
    voice.cost = by voice.area
      1: ceil(voice.duration / 60) * 12
      2: 25, or 0 if voice.duration is 0
    """

  for charge in [0, 25] {
    expect record_of_100(model, [2, 0, charge]) == record_of_100(original, [2, 0, charge])
  }
}

test "a layout of another shape is refused" {
  model = example_model()
  sections = learned_names.sections + [Section { name: "notices", columns: [] }]
  expect model.renamed(Layout { summary: ["total"] }) fails WrongShape {}
  expect model.renamed(Layout { summary: ["total"], sections }) fails WrongShape {}
  expect model.renamed(layout_of(["total"], ["seconds", "charge", "zone"])) fails WrongShape {}
  expect model.renamed(layout_of(["total", "seconds"], ["charge"])) fails WrongShape {}
  expect model.renamed(layout_of([], ["seconds", "charge"])) fails WrongShape {}
}

test "names needn't be ASCII, or differ" {
  model = reloaded(example_model().renamed(odd_names))
  expect model.layout() == odd_names
  expect model.formulas() == ["通話.x = ceil(通話.x / 60) * 12", "Gebühr = sum(通話.x) + 999"]
}

test "a formula shows a name's spaces, even at either end of a sum" {
  sample = List.filled_by(100, i => Bill { summary: [i * i * 97, i * i * 97] })
  model = billpack.learn(Layout { summary: ["due", "slip"] }, sample)
  name = each(" due", "due ", "\tdue\n", " ", " + ", "")
  expect model.renamed(Layout { summary: [name, name] }).formulas() == ["{name} = {name}"]
}

test "the names that a model already has change nothing" {
  model = example_model()
  expect model.renamed(learned_names).to_bytes() == model.to_bytes()

  renamed = model.renamed(new_names)
  expect renamed.renamed(new_names).to_bytes() == renamed.to_bytes()
  expect reloaded(renamed).renamed(new_names).to_bytes() == renamed.to_bytes()
}

test "many renamings take no more room than one" {
  var model = example_model()
  after_one = model.renamed(new_names).to_bytes()
  for turn in 0..101 {
    model = reloaded(model.renamed(if turn % 2 == 0 { new_names } else { odd_names }))
  }

  expect model.layout() == new_names and model.formulas() == new_formulas
  expect model.to_bytes() == after_one
}

test "a record outlasts each renaming" {
  var model = example_model()
  bill = bill_for([61, 300], overcharge: 1)
  record = model.encode(bill)
  blank_names = Layout { summary: [""], sections: [Section { name: "", columns: ["", ""] }] }
  for names in [new_names, swapped_names, odd_names, blank_names, learned_names] {
    model = reloaded(model.renamed(names))
    expect model.layout() == names
    expect model.decode(record) == bill and model.encode(bill) == record
  }
}

test "taking another model's names doesn't open its records" {
  (renamed, other) = (reloaded(example_model().renamed(new_names)), example_model(new_names))
  bill = bill_for([61, 300])
  expect renamed.decode(other.encode(bill)) fails :damaged
  expect other.decode(renamed.encode(bill)) fails :damaged
}
