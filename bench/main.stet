// Times the package on ten years of bills for a thousand customers, and on one enormous bill.

import billpack { Bill, Model }
import ../demo/carrier { Carrier }

const sample_size = 2_000
const customer_count = 1_000
const months = 120

type Tally {
  bills: Int = 0,
  numbers: Int = 0,
  bytes: Int = 0,
  encoding: Duration = 0s,
  decoding: Duration = 0s,
}

fn Tally.add(edit self, model: Model, bill: Bill) {
  start = Clock.monotonic()
  record = model.encode(bill)
  middle = Clock.monotonic()
  decoded = model.decode(record)
  @decoding += Clock.monotonic() - middle
  @encoding += middle - start
  if decoded != bill { panic("a bill came back changed") }

  @bills += 1
  @numbers += bill.summary.size + bill.sections.sum(lines => lines.size * lines.width)
  @bytes += record.size
}

fn Tally.print(self) {
  Console.print(
    "{@bills.with_noun("bill")}: {@numbers.with_commas()} numbers in {@bytes.with_commas()} bytes"
  )
  Console.print("  encoded in {@encoding}, decoded in {@decoding}")
}

fn main() {
  sample = carrier.bills(0, sample_size)
  start = Clock.monotonic()
  saved = billpack.learn(carrier.layout, sample).to_bytes()
  middle = Clock.monotonic()
  model = Model.from_bytes(saved)
  Console.print("Loaded a model of {saved.size} bytes in {Clock.monotonic() - middle}")
  Console.print("  learned from {sample_size} bills in {middle - start}")

  var archive = Tally {}
  for customer in 1..=customer_count {
    for bill in carrier.bills(customer, months) { archive.add(model, bill) }
  }

  archive.print()

  var switchboard = Carrier(0, 0.005), largest = Tally {}
  largest.add(model, switchboard.issue(2_000_000))
  largest.print()
}
