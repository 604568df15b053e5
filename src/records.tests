import crc
import ../tests/helpers { bill_of }
import ./bills { Section }
import ./code_fitting
import ./column_code { ColumnCode }
import ./formula_helpers { copy_of }
import ./formulas { Running }
import ./rates { Category, Rate, Tariff }
import ./sums { Sum, Term }

const fingerprint: u32 = 77
const by_the_minute = Tariff { step: 60, price: 10 }

fn prepaid_plan(tariff: Tariff) -> Plan {
  layout = Layout {
    summary: ["opening", "total"],
    sections: [Section { name: "calls", columns: ["seconds", "charge", "balance"] }],
  }

  [opening, total, seconds, charge, balance] = layout.fields() else panic("there are five fields")
  var tariffs = Map<Category, Tariff>()
  tariffs[[0, 0, 0]] = tariff
  change = Sum { terms: [Term { source: :value(charge), is_subtracted: true }] }
  code = ColumnCode.fit([[0, 0, 0, 70, 900]])
  steps: List<Step> = [
    Step { field: seconds, formula: :free, code },
    Step { field: charge, formula: :rate(Rate { quantity: seconds, keys: [], tariffs }), code },
    Step { field: opening, formula: :free, code },
    Step { field: balance, formula: :running(Running { opening, change }), code },
    Step { field: total, formula: copy_of(:total(charge)), code },
  ]

  Plan.of(layout, [code_fitting.fit([5])], steps) else panic("the steps are in order")
}

fn with_checksum(take body: List<u8>) -> List<u8> {
  body.put_le32(crc.crc32c(fingerprint, body))
  body
}

test "a bill comes back as issued, however wrong its arithmetic" (
  tariff: Tariff,
  opening: Int,
  total: Int,
  calls: List<[Int; 3]>,
) {
  plan = prepaid_plan(tariff)
  bill = bill_of([opening, total], calls.map(call => call.list()), width: 3)
  record = encode(plan, fingerprint, bill)
  count = 2 + 3 * calls.size
  expect decode(plan, fingerprint, record, count) == bill
  expect decode(plan, fingerprint, record, count - 1) fails :too_large(_)
}

test "a flipped bit, a cut and another model's fingerprint are each refused" {
  plan = prepaid_plan(by_the_minute)
  record = encode(plan, fingerprint, bill_of([100, 30], [[61, 20, 80], [5, 10, 70]]))
  expect decode(plan, fingerprint + 1, record, 99) fails :damaged
  for size in 0..record.size {
    expect decode(plan, fingerprint, record[..size], 99) fails :damaged
  }

  for bit in 0..8 * record.size {
    var changed = copy record
    changed[bit / 8] ^= u8(1) << (bit % 8)
    expect decode(plan, fingerprint, changed, 99) fails :damaged
  }
}

test "too few or too many bits are refused, even under a matching checksum" {
  plan = prepaid_plan(by_the_minute)
  record = encode(plan, fingerprint, bill_of([100, 30], [[61, 20, 80], [5, 10, 70]]))
  body = record[..record.size - 4]
  expect decode(plan, fingerprint, with_checksum(body + [0]), 99) fails :damaged
  expect decode(plan, fingerprint, with_checksum(body[..body.size - 1]), 99) fails :damaged
}

test "a forged count of lines is refused before any memory is reserved" {
  plan = prepaid_plan(by_the_minute)
  (count, expected) = each((-1, BadRecord.damaged), (1 << 55, BadRecord.too_large(99)))
  var writer = Writer.new()
  plan.line_count_codes[0].write(edit writer, count)
  record = with_checksum(writer.finish())
  _ = decode(plan, fingerprint, record, 99) catch failure {
    expect failure == expected
    return
  }

  panic("the record was accepted")
}

test "a forged count of lines is refused, even in a section with no columns" {
  layout = Layout { summary: [], sections: [Section { name: "notices", columns: [] }] }
  plan = try Plan.of(layout, [code_fitting.fit([5])], [])
  var writer = Writer.new()
  plan.line_count_codes[0].write(edit writer, each(100, 1 << 56))
  expect decode(plan, fingerprint, with_checksum(writer.finish()), 99) fails :too_large(99)
}

test "the limit is on the lines of all sections together, and a bill at the limit opens" {
  layout = Layout {
    summary: [],
    sections: List.filled(2, Section { name: "notices", columns: [] }),
  }

  plan = try Plan.of(layout, List.filled(2, code_fitting.fit([5])), [])
  bill = layout.blank_bill([60, 40])
  record = encode(plan, fingerprint, bill)
  expect decode(plan, fingerprint, record, 100) == bill
  expect decode(plan, fingerprint, record, 99) fails :too_large(99)
}

test "any bits under a matching checksum are refused, or give a bill of the layout" (
  body: List<u8>,
) {
  plan = prepaid_plan(by_the_minute)
  record = with_checksum(body)
  expect plan.layout.fits(decode(plan, fingerprint, record, 999)) catch _ { true }
}
