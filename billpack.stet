// Compresses itemized phone bills by leaving out the amounts that follow from others.
//
//     model = billpack.learn(layout, sample)
//     record = model.encode(bill)
//     same_bill = model.decode(record)

pub module

part proved

import system
import ./src/bills
import ./src/bit_stream { Reader }
import ./src/model_format
import ./src/planning
import ./src/plans { Plan }
import ./src/rate_search
import ./src/rates
import ./src/records
import ./src/sum_search
import ./src/wire

pub type Layout = bills.Layout
pub type Section = bills.Section
pub type Bill = bills.Bill
pub type Lines = bills.Lines
pub type Positive = rates.Positive
pub type BadModel = model_format.BadModel
pub type BadRecord = records.BadRecord

// A bill, or a layout of new names, has more or fewer fields, sections or columns than it should.
pub data WrongShape {}

WrongShape is Shown {
  fn text(self) -> Text {
    "the number of summary fields, sections or columns doesn't match the model's layout"
  }
}

// What was learned from a sample. A record can be decoded only by the model that wrote it.
pub type Model {
  plan: Plan,

  // This ties records to the model. It's fixed when the model is learned, and outlasts its names.
  fingerprint: u32,
}

fn Model.of(take plan: Plan) -> Model {
  Model { fingerprint: model_format.own_fingerprint(plan), plan }
}

// The sizes that quantities are usually rounded up to, in seconds, kilobytes or bytes.
pub const usual_steps: List<Positive> = [
  1, 60, 30, 6, 10, 15, 20, 5, 120, 180, 100, 1_000, 1_024, 1_000_000, 1_048_576,
]

// Finds formulas that make these bills smaller. The model can encode any bill of the layout. If a
// carrier rounds quantities up to some other size, pass it among the `steps`.
pub fn learn(layout: Layout, sample: [Bill], steps: [Positive] = usual_steps) -> Model
    fails WrongShape {
  claim succeeds == sample.all(bill => layout.fits(bill))
  claim if succeeds { result.layout() == layout }
  claim if succeeds {
    result.fingerprint == model_format.own_fingerprint(result.plan)
  }

  if not sample.all(bill => layout.fits(bill)) { fail WrongShape {} }
  proposals = sum_search.propose(layout, sample) + rate_search.propose(layout, sample, steps)
  Model.of(planning.plan_from(layout, sample, proposals))
}

pub fn Model.encode(self, bill: Bill) -> List<u8> fails WrongShape {
  claim succeeds == @layout().fits(bill)
  claim never panics
  claim terminates

  if not @plan.layout.fits(bill) { fail WrongShape {} }
  records.encode(@plan, @fingerprint, bill)
}

// A few forged bytes can stand for any number of lines, so set `max_numbers` if a record could come
// from someone that you don't trust. It limits the bill's numbers, and also its lines.
pub fn Model.decode(self, record: [u8], max_numbers: Size = system.default_decode_limit) -> Bill
    fails BadRecord {
  // This holds for any bytes, and not only for those that `encode` wrote.
  claim if succeeds { @layout().fits(result) and result.is_within(max_numbers) }

  // The exception is a count of the bits that were read, which would have to pass 2^56.
  claim never panics except [Reader.skip]
  claim terminates

  records.decode(@plan, @fingerprint, record, max_numbers)
}

pub fn Model.to_bytes(self) -> List<u8> { model_format.save(@plan, @fingerprint) }

pub fn Model.from_bytes(saved: [u8]) -> Model fails BadModel {
  claim never panics
  claim terminates

  (plan, fingerprint) = model_format.load(saved)
  Model { plan, fingerprint }
}

pub fn Model.layout(self) -> read Layout { @plan.layout }

// Returns the same model under the layout's names, which are matched by position. It opens this
// model's records and writes the same ones, so it can be saved in this one's place.
pub fn Model.renamed(self, take layout: Layout) -> Model fails WrongShape {
  claim succeeds == layout.is_shaped_like(@layout())
  claim if succeeds {
    result.layout() == layout and identical(result.plan.steps, @plan.steps)
  }

  claim never panics
  claim terminates

  if not layout.is_shaped_like(@plan.layout) { fail WrongShape {} }
  Model { plan: Plan(layout, @plan.line_count_codes, @plan.steps), fingerprint: @fingerprint }
}

// Describes the adopted formulas, in the order that they're evaluated.
pub fn Model.formulas(self) -> List<Text> {
  @plan.steps.filter_map(step => {
    if step.formula is :free { none } else { step.formula.describe(@plan.layout, step.field) }
  })
}
