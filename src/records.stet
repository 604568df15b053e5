// Turns one bill into one record, and back. A record is a stream of bits, lowest first:
//
//   each section's count of lines
//   each field's discrepancies, in the order of the plan's steps
//   zeros, up to a whole byte
//   4 bytes: the CRC-32C of all that, continued from the plan's fingerprint, lowest byte first
//
// Nearly any bits would decode to a plausible bill. The checksum is what stops a damaged record, or
// one from another plan, from showing a customer amounts that were never issued.

import crc
import ./bills { Bill, Layout }
import ./bit_stream { Reader, Writer }
import ./plans { Plan }
import ./wire

pub type BadRecord =
  // Its bytes have changed, or another model wrote it.
  | damaged
  // The bill has more numbers than this limit, which the caller set.
  | too_large(Size)

pub BadRecord is Shown {
  fn text(self) -> Text {
    match self {
      :damaged => "the record is damaged, or another model wrote it"
      :too_large(limit) => "the bill has more numbers than max_numbers, which is {limit}"
    }
  }
}

pub fn encode(plan: Plan, fingerprint: u32, bill: Bill) -> List<u8> {
  require plan.layout.fits(bill)

  var writer = Writer.new()
  for section, code in plan.line_count_codes { code.write(edit writer, bill.line_count(section)) }
  for step in plan.steps {
    step.code.write(edit writer, step.formula.discrepancies(bill, step.field))
  }

  var record = bit_stream.finish(writer)
  record.put_le32(crc.crc32c(fingerprint, record))
  record
}

pub fn decode(plan: Plan, fingerprint: u32, record: [u8], max_numbers: Size) -> Bill
    fails BadRecord {
  var reader = Reader(wire.without_checksum(record, fingerprint) else fail :damaged)
  line_counts = plan.line_count_codes.map(code => {
    Size.of(code.read(edit reader)) else fail BadRecord.damaged
  })

  if has_more_than(max_numbers, plan.layout, line_counts) { fail :too_large(max_numbers) }

  var bill = plan.layout.blank_bill(line_counts), scratch = List<Int>()
  for step in plan.steps {
    count = bill.line_count(step.field.section)
    scratch.grow_to(count, 0)
    step.code.read(edit reader, edit scratch[..count]) catch _ { fail :damaged }
    step.formula.restore(bill, edit scratch[..count])
    bill.set_column(step.field, scratch[..count])
  }

  if not reader.is_at_end() { fail :damaged }
  bill
}

// A line whose every number is predicted takes no bits, so a record's size doesn't limit its
// bill's.
fn has_more_than(max_numbers: Size, layout: Layout, line_counts: [Size]) -> Bool {
  var count = i128(layout.summary.size)
  for i, section in layout.sections {
    if count > max_numbers { break }
    count += i128(line_counts[i]) * section.columns.size
  }

  count > max_numbers
}
