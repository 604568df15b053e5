// Times bills whose price goes by ranges against like bills that have one price list.

import billpack { Bill, Layout, Lines, Section }
import random

const layout = Layout {
  summary: [],
  sections: [Section { name: "calls", columns: ["day", "minute", "seconds", "charge"] }],
}

fn time_with(name: Str, price: fn(Int, Int) -> Int) {
  var rng = random.new(0)
  bills = List.filled_by(2_000, _ => {
    var calls = Lines(4)
    for _ in 0..40 {
      (day, minute, seconds) = (rng.below(1_600), rng.below(1_440), rng.between(1, 1_800))
      calls.add([day, minute, seconds, seconds.ceil_div(60) * price(day, minute)])
    }

    Bill { summary: [], sections: [calls] }
  })

  start = Clock.monotonic()
  model = billpack.learn(layout, bills)
  learning = Clock.monotonic() - start
  records = bills.map(bill => model.encode(bill))
  var fastest = 1h
  for _ in 0..50 {
    before = Clock.monotonic()
    decoded = records.map(record => model.decode(record))
    fastest = min(fastest, Clock.monotonic() - before)
    if decoded != bills { panic("a bill came back changed") }
  }

  Console.print("{name}: {records.sum(record => record.size) / bills.size} bytes a bill")
  Console.print("  learned from {bills.size} bills in {learning}, decoded them in {fastest}")
}

fn main() {
  time_with("One price", (_, _) => 12)
  time_with("Day and night", (_, minute) => if 420 <= minute < 1_140 { 8 } else { 2 })
  time_with("16 ranges of two fields", (day, minute) => 5 + day / 100 + 2 * (minute / 90))
}
