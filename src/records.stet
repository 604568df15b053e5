// Turns one bill into one record, and back. A record is a stream of bits, lowest first:
//
//   each section's count of lines
//   each field's discrepancies, in the order of the plan's steps
//   zeros, up to a whole byte
//   4 bytes: the CRC-32C of all that, continued from the model's fingerprint, lowest byte first
//
// Nearly any bits would decode to a plausible bill. The checksum is what stops a damaged record, or
// one from another model, from showing a customer amounts that were never issued.

part record_bits

import ./bills { Bill, Field, Layout }
import ./bit_stream { Reader, Writer, begins_with }
import ./formulas
import ./number_code { NumberCode }
import ./plans { Plan, Step }
import ./wire

pub type BadRecord =
  // Its bytes have changed, or another model wrote it.
  | damaged
  // The bill has more numbers, or more lines, than this limit, which the caller set.
  | too_large(Size)

pub BadRecord is Shown {
  fn text(self) -> Text {
    match self {
      :damaged => "the record is damaged, or another model wrote it"
      :too_large(limit) => "the bill has more numbers or lines than max_numbers, which is {limit}"
    }
  }
}

pub fn encode(plan: Plan, fingerprint: u32, bill: Bill) -> List<u8> {
  require plan.layout.fits(bill)

  claim is_record_of(plan, fingerprint, result, bill)
  claim result.size == record_size(plan.line_count_codes, plan.steps, bill)

  wire.with_checksum(write_body(plan, bill), fingerprint)
}

fn write_body(plan: Plan, bill: Bill) -> List<u8> {
  proved require plan.layout.fits(bill)

  claim is_body_of(plan, result, bill)

  spec codes = plan.line_count_codes
  var writer = Writer.new()
  for section, code in plan.line_count_codes {
    invariant writer.position() == count_bits(codes, bill, section)
    invariant every body: List<u8> {
      if begins_with(body, writer) { has_counts(codes, body, bill, section) }
    }

    code.write(edit writer, bill.line_count(section))
  }

  for at, step in plan.steps {
    invariant writer.position() == step_start(plan, bill, at)
    invariant every body: List<u8> {
      if begins_with(body, writer) {
        has_counts(codes, body, bill, codes.size) and has_columns(plan, body, bill, at)
      }
    }

    prove plan.layout.has(step.field)
    prove every input: Field {
      if step.formula.reads(input) { bill.has(input) }
    }

    step.code.write(edit writer, stored_for(step, bill))
  }

  bit_stream.finish(writer)
}

// This has a function of its own so that it can be proved not to panic apart from the writing.
fn stored_for(step: Step, bill: Bill) -> List<Int> {
  proved require bill.has(step.field)
  proved require step.formula.can_run_on(bill, bill.lines_in(step.field.section))

  claim never panics
  claim result == step.formula.stored(bill, step.field)

  step.formula.discrepancies(bill, step.field)
}

pub fn decode(plan: Plan, fingerprint: u32, record: [u8], max_numbers: Size) -> Bill
    fails BadRecord {
  claim every issued: Bill {
    if is_record_of(plan, fingerprint, record, issued) {
      if issued.is_within(max_numbers) {
        succeeds and result == issued
      } else {
        fails :too_large(_)
      }
    }
  }

  claim if wire.without_checksum(record, fingerprint) is none { fails :damaged }
  claim if succeeds { plan.layout.fits(result) and result.is_within(max_numbers) }

  body = wire.without_checksum(record, fingerprint) else fail :damaged
  var reader = Reader(body)
  line_counts = read_line_counts(plan, edit reader)
  if has_more_than(max_numbers, plan.layout, line_counts) { fail :too_large(max_numbers) }

  var bill = plan.layout.blank_bill(line_counts), scratch = List<Int>()
  for at in 0..plan.steps.size {
    invariant every issued: Bill {
      if is_body_of(plan, body, issued) { has_reached(plan, at, reader, bill, issued) }
    }

    count = bill.line_count(plan.steps[at].field.section)
    scratch.grow_to(count, 0)
    read_step(plan, at, edit reader, edit bill, edit scratch[..count])
  }

  if not reader.is_at_end() { fail :damaged }
  prove every issued: Bill {
    if is_body_of(plan, body, issued) { bill == issued }
  } by {
    bills.equal_if_all_agree(bill, issued)
  }

  bill
}

spec fn has_line_counts(bill: Bill, counts: [Size]) -> Bool {
  counts.size <= bill.sections.size and every i, count in counts { bill.sections[i].size == count }
}

fn read_line_counts(plan: Plan, edit reader: Reader) -> List<Size> fails BadRecord {
  proved require reader.position == 0

  claim reader.bytes == old reader.bytes
  claim if succeeds { result.size == plan.layout.sections.size }
  claim every issued: Bill {
    if is_body_of(plan, reader.bytes, issued) {
      succeeds
        and has_line_counts(issued, result)
        and reader.position == step_start(plan, issued, 0)
    }
  }

  var counts = List<Size>()
  for section, code in plan.line_count_codes {
    invariant reader.bytes == old reader.bytes and counts.size == section
    invariant every issued: Bill {
      if is_body_of(plan, reader.bytes, issued) {
        has_line_counts(issued, counts)
          and reader.position == count_bits(plan.line_count_codes, issued, section)
      }
    }

    counts.push(Size.of(code.read(edit reader)) else fail :damaged)
  }

  counts
}

// Whether the first `count` steps have been read, and gave the amounts that were issued.
spec fn has_reached(plan: Plan, count: Int, reader: Reader, bill: Bill, issued: Bill) -> Bool {
  require 0 <= count <= plan.steps.size

  reader.position == step_start(plan, issued, count)
    and bill.is_shaped_like(issued)
    and every i in 0..count { bill.agrees_on(plan.steps[i].field, issued) }
}

fn read_step(plan: Plan, at: Size, edit reader: Reader, edit bill: Bill, edit scratch: [Int])
    fails BadRecord {
  proved require at < plan.steps.size, plan.layout.fits(bill)
  proved require scratch.size == bill.lines_in(plan.steps[at].field.section)

  claim never panics except [Reader.skip]
  claim reader.bytes == old reader.bytes and bill.is_shaped_like(old bill)
  claim every issued: Bill {
    if is_body_of(plan, reader.bytes, issued)
        and has_reached(plan, at, old reader, old bill, issued) {
      succeeds and has_reached(plan, at + 1, reader, bill, issued)
    }
  }

  step = plan.steps[at]
  prove plan.layout.has(step.field)
  prove every input: Field {
    if step.formula.reads(input) { bill.has(input) }
  }

  prove every issued: Bill {
    if is_body_of(plan, reader.bytes, issued) and has_reached(plan, at, reader, bill, issued) {
      step.code.comes_next(reader, step.formula.stored(issued, step.field), scratch.size)
        and step.formula.has_inputs(bill, issued)
    }
  }

  step.code.read(edit reader, edit scratch) catch _ { fail :damaged }
  spec discrepancies = scratch
  prove every issued: Bill {
    if is_body_of(plan, reader.bytes, issued) and has_reached(plan, at, old reader, bill, issued) {
      discrepancies == step.formula.stored(issued, step.field)
        and reader.position == step_start(plan, issued, at + 1)
    }
  }

  step.formula.restore(bill, edit scratch)
  prove every issued: Bill {
    if is_body_of(plan, reader.bytes, issued) and has_reached(plan, at, old reader, bill, issued) {
      every line, amount in scratch { amount == issued.amount(step.field, line) }
    }
  } by {
    prove every line, amount in scratch { amount == issued.amount(step.field, line) } by {
      formulas.restores_every_amount(step.formula, step.field, issued, bill, discrepancies, line)
    }
  }

  bill.set_column(step.field, scratch)
}

// A line whose every number is predicted takes no bits, so a record's size doesn't limit its
// bill's.
fn has_more_than(max_numbers: Size, layout: Layout, line_counts: [Size]) -> Bool {
  proved require line_counts.size == layout.sections.size

  claim result
    or every i, section in layout.sections { line_counts[i] * section.columns.size <= max_numbers }
  claim every bill: Bill {
    if layout.fits(bill) and has_line_counts(bill, line_counts) {
      result == not bill.is_within(max_numbers)
    }
  }

  var numbers = i128(layout.summary.size), lines = i128(0)
  for i, section in layout.sections {
    invariant numbers >= 0
      and every j in 0..i { line_counts[j] * layout.sections[j].columns.size <= numbers }
    invariant every bill: Bill {
      if layout.fits(bill) and has_line_counts(bill, line_counts) {
        numbers == bill.summary.size + bill.sections[..i].sum(each => each.size * each.width)
          and lines == bill.sections[..i].sum(each => each.size)
      }
    }

    if max(numbers, lines) > max_numbers { break }
    numbers += i128(line_counts[i]) * section.columns.size
    lines += line_counts[i]
  }

  max(numbers, lines) > max_numbers
}
