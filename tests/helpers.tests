import billpack { Bill, Layout, Model, Section }
import random { Rng }

// Returns the formulas that are learned from some made-up bills, in alphabetical order.
pub fn learned(layout: Layout, count: Size, make_bill: fn(edit Rng) -> Bill) -> List<Text> {
  var rng = random.new(1)
  sample = List.filled_by(count, _ => make_bill(edit rng))
  model = billpack.learn(layout, sample)
  for bill in sample {
    if model.decode(model.encode(bill)) != bill { panic("a bill came back changed") }
  }

  model.formulas().sorted()
}

// Learns a model, and checks that each bill comes back from a saved copy of it.
pub fn model_of(layout: Layout, sample: [Bill]) -> Model {
  model = billpack.learn(layout, sample)
  loaded = Model.from_bytes(model.to_bytes())
  for bill in sample {
    if loaded.decode(model.encode(bill)) != bill { panic("a bill came back changed") }
  }

  loaded
}

pub fn slip(edit rng: Rng, chance: F64) -> Int {
  if rng.chance(chance) { 1 + rng.below(9) } else { 0 }
}

pub fn layout_of(take summary: List<Text>, take columns: List<Text>) -> Layout {
  Layout { summary, sections: [Section { name: "calls", columns }] }
}
