// The models and the records here were written by the first version of the format. If this fails, a
// change would lock customers out of their old bills, so don't write them again to make it pass.

import billpack { Bill, Layout, Model }
import codec
import crc
import ./helpers { bill_of, lines_of, record_of_100 }

const saved_model: [u8] = embed "version_1.model"
const saved_record = "BgSiW2DqHMZqJgQBdoa2jXbbBvejUQyk1YsiwfqHfl4H2QT36cRkLKYrQdkD5o4FTnYG/W+Vcw=="

fn issued_bill() -> Bill {
  calls = lines_of(6, [
    [1725075759, 8828127093, 0, 1609, 81, 81],
    [1725104298, 8864514452, 0, 335, 18, 99],
    [1725126711, 8828127093, 0, 14, 3, 102],
    [1725156349, 3025493501, 2, 1694, 2006, 2108],
  ])

  sessions = lines_of(3, [[1016, 2, 7998984], [1307, 4, 7997191]])
  payments = lines_of(1, [[664]])
  summary: List<Int> = [
    40440878, 1, 1725062400, 19996, 20017, 14820, 664, 2999, 4,
    2108, 2006, 8000000, 6, 5113, 423, 5536, 19692, 19692,
  ]

  Bill { summary, sections: [calls, sessions, payments] }
}

test "a bill that version 1 stored still opens" {
  model = Model.from_bytes(saved_model)
  expect model.decode(try codec.from_base64(saved_record)) == issued_bill()
  expect model.encode(issued_bill()) == try codec.from_base64(saved_record)
  expect model.to_bytes() == saved_model
}

// This model was put together by hand, to have every kind of term, rounding and style of column.
const every_formula: [u8] = embed "every_formula.model"

// Each paragraph is a record in base64, and then the bill as it was issued. They have empty and
// long sections, negative quantities, categories with no tariff, wrong sums, and amounts that
// overflow.
const archived_bills: [u8] = embed "every_formula.bills"

fn printed(layout: Layout, bill: Bill) -> Text {
  var text = "summary {bill.summary}"
  for i, lines in bill.sections {
    for line in 0..lines.size { text.add("\n{layout.sections[i].name} {lines.line(line)}") }
  }

  text
}

test "bills that version 1 stored with every kind of formula still open" {
  model = Model.from_bytes(every_formula)
  expect model.to_bytes() == every_formula

  paragraphs = (try archived_bills.utf8()).trim().split_text("\n\n").list()
  expect paragraphs.size == 10
  for paragraph in paragraphs {
    (record, issued) = paragraph.cut('\n')
    bill = model.decode(try codec.from_base64(record))
    expect printed(model.layout(), bill) == try issued
    expect model.encode(bill) == try codec.from_base64(record)
  }
}

test "an archived model that's renamed still opens its records, and writes the same ones" {
  original = Model.from_bytes(saved_model)
  var layout = copy original.layout()
  layout.summary[0] = "customer_number"

  model = Model.from_bytes(original.renamed(layout).to_bytes())
  expect model.decode(try codec.from_base64(saved_record)) == issued_bill()
  expect model.encode(issued_bill()) == try codec.from_base64(saved_record)
  expect model.renamed(original.layout()).to_bytes() == saved_model
}

test "the archived model has the formulas that it was meant to" {
  expect Model.from_bytes(every_formula).formulas().join("\n") == """
    calls.start = previous(calls.end) + 1
    first_start = first(calls.start)
    calls.charge = by calls.zone, calls.peak, plan
      0, 0, 1: round_down(ceil(calls.seconds / 6) * 7 / 10)
      0, 1, 1: round_nearest(ceil(calls.seconds / 30) * 49 / 10) + 25
      1, 0, 1: max(14, round_up(calls.seconds * 7 / 30))
      1, 1, 1: max(0, ceil(calls.seconds / 60) * 25 - 75)
      -1, 0, 1: 15, or 0 if calls.seconds is 0
      0, 0, 2: max(-200, round_nearest(calls.seconds * -2 / 3))
      1, 0, 2: round_up(ceil(calls.seconds / 10) * -3 / 4)
    calls.balance = previous(calls.balance) - calls.charge - 2, starting from opening
    closing = last(calls.balance) - first(payments.amount)
    count = count(calls) - count(notices)
    abroad = sum(calls.charge where calls.zone is -1) - sum(payments.amount where plan is 2)
    net = sum(calls.charge) - sum(payments.amount) + 999
    tax = round_down(net * 19 / 100)
    rebate = round_down(ceil(net / 10) * -3 / 20)
    payments.so_far = previous(payments.so_far) + previous(payments.amount)
    payments.left = net - previous(payments.so_far) - last(calls.charge)
    """
}

// A model of fees by the hour and two of its records, in base64, from when every rate had a
// quantity.
const midnight_archive: [u8] = embed "midnight.archive"

test "an old model still waives its fee at midnight, and says so" {
  parts = (try midnight_archive.utf8()).lines().filter_map(line => codec.from_base64(line))
  model = Model.from_bytes(parts[0])
  expect model.to_bytes() == parts[0]
  for i, charge in [5, 0] {
    expect record_of_100(model, [0, charge]) == parts[i + 1]
    expect model.decode(parts[i + 1]) == bill_of([], List.filled(100, [0, charge].list()))
  }

  expect model.formulas().join("\n") == """
    calls.charge = by calls.hour
      before 7: 5, or 0 if calls.hour is 0
      7 to 18: 15
      from 19: 5
    """
}

test "a forged model is refused, or else still returns every amount" {
  set_time_limit(120s)
  mask: u8 = each(1, 2, 0x40)
  var accepted_count = 0
  for at in 4..saved_model.size - 4 {
    var forged = copy saved_model[..saved_model.size - 4]
    forged[at] ^= mask
    forged.put_le32(crc.crc32c(0, forged))
    model = Model.from_bytes(forged) catch :damaged { continue }
    expect model.decode(model.encode(issued_bill())) == issued_bill()
    accepted_count += 1
  }

  expect accepted_count > 0
}
