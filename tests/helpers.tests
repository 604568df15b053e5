// Builds bills and models for any of the package's tests.

import billpack { Bill, Layout, Lines, Model, Positive, Section }
import random { Rng }

// Learns a model, and returns a saved copy of it. It checks that the two have the same formulas,
// and that each gives every bill back.
pub fn model_of(layout: Layout, sample: [Bill], steps: [Positive] = billpack.usual_steps) -> Model {
  model = billpack.learn(layout, sample, steps)
  loaded = reloaded(model)
  if loaded.formulas() != model.formulas() { panic("a saved model's formulas changed") }
  for bill in sample {
    if loaded.decode(record_of(model, bill)) != bill { panic("a bill came back changed") }
  }

  loaded
}

pub fn reloaded(model: Model) -> Model { Model.from_bytes(model.to_bytes()) }

pub fn layout_of(take summary: List<Text>, take columns: List<Text>) -> Layout {
  Layout { summary, sections: [Section { name: "calls", columns }] }
}

pub fn lines_of(width: Size, rows: [List<Int>]) -> Lines {
  var lines = Lines(width)
  for row in rows { lines.add(row) }
  lines
}

// Returns a bill with one section. The width is only needed if there may be no calls.
pub fn bill_of(take summary: List<Int>, calls: [List<Int>], width: Size? = none) -> Bill {
  Bill { summary, sections: [lines_of(width else calls[0].size, calls)] }
}

// Returns the 40 calls on one of a sample's bills. `call` is given each one's position in the whole
// sample.
pub fn calls_on(bill: Int, call: fn(Int) -> List<Int>) -> List<List<Int>> {
  List.filled_by(40, line => call(40 * bill + line))
}

// Returns bills that have such calls, and no summary.
pub fn sample_of(bill_count: Size, call: fn(Int) -> List<Int>) -> List<Bill> {
  List.filled_by(bill_count, bill => bill_of([], calls_on(bill, call)))
}

// Returns bills that are drawn at random, and are the same on every run.
pub fn drawn(bill_count: Size, bill: fn(edit Rng) -> Bill) -> List<Bill> {
  var rng = random.new(1)
  List.filled_by(bill_count, _ => bill(edit rng))
}

// Returns a bill's record, once it's seen to give the bill back.
pub fn record_of(model: Model, bill: Bill) -> List<u8> {
  record = model.encode(bill)
  if model.decode(record) != bill { panic("a bill came back changed") }
  record
}

pub fn record_of_100(model: Model, take call: List<Int>) -> List<u8> {
  record_of(model, bill_of([], List.filled(100, call)))
}

// A record's size shows what was predicted, since a predicted amount takes the fewest bytes.
pub fn prefers(model: Model, take call: List<Int>, take other: List<Int>) -> Bool {
  record_of_100(model, call).size < record_of_100(model, other).size
}

// Whether the records average at most 3 bytes more than they do with no charge, usage or tax.
pub fn is_close_to_free(model: Model, sample: [Bill]) -> Bool {
  columns = model.layout().sections[0].columns
  width = columns.size - 1
  bare_sample = sample.map(bill => {
    calls = bill.sections[0]
    bill_of(
      bill.summary.first_items(1),
      List.filled_by(calls.size, i => copy calls.line(i)[..width]),
    )
  })

  bare =
    billpack.learn(layout_of(model.layout().summary.first_items(1), columns[..width]), bare_sample)
  sample.sum(bill => model.encode(bill).size) <= bare_sample.sum(bill => bare.encode(bill).size + 3)
}
