// Where each part of a bill is in its record. `encode` claims to write this, and `decode` claims to
// return any bill that it's true of.

part of records

// Whether these bytes are a bill's record, in the format at the top of records.stet.
pub spec fn is_record_of(plan: Plan, fingerprint: u32, record: [u8], bill: Bill) -> Bool {
  wire.without_checksum(record, fingerprint) is some(body) and is_body_of(plan, body, bill)
}

spec fn is_body_of(plan: Plan, body: [u8], bill: Bill) -> Bool {
  plan.layout.fits(bill)
    and has_counts(plan.line_count_codes, body, bill, plan.line_count_codes.size)
    and has_columns(plan, body, bill, plan.steps.size)
    and bit_stream.ends_at(body, step_start(plan, bill, plan.steps.size))
}

spec fn has_counts(codes: [NumberCode], body: [u8], bill: Bill, count: Int) -> Bool {
  require 0 <= count <= codes.size <= 1 << 56

  every i in 0..count {
    codes[i].is_at(body, count_bits(codes, bill, i), bill.lines_in(i))
  }
}

spec fn has_columns(plan: Plan, body: [u8], bill: Bill, count: Int) -> Bool {
  require 0 <= count <= plan.steps.size

  every i in 0..count {
    step = plan.steps[i]
    step.code.is_at(body, step_start(plan, bill, i), step.formula.stored(bill, step.field))
  }
}

// The bits that the counts of lines take, for the first `count` sections.
pub spec fn count_bits(codes: [NumberCode], bill: Bill, count: Int) -> Int {
  require 0 <= count <= codes.size <= 1 << 56

  if count == 0 { return 0 }
  count_bits(codes, bill, count - 1) + codes[count - 1].bit_count(bill.lines_in(count - 1))
}

spec fn step_start(plan: Plan, bill: Bill, index: Int) -> Int {
  require 0 <= index <= plan.steps.size

  claim result
    == count_bits(plan.line_count_codes, bill, plan.line_count_codes.size)
      + plan.steps[..index].sum(step => step.bits_for(bill))

  if index == 0 {
    return count_bits(plan.line_count_codes, bill, plan.line_count_codes.size)
  }

  step_start(plan, bill, index - 1) + plan.steps[index - 1].bits_for(bill)
}

pub spec fn record_size(codes: [NumberCode], steps: [Step], bill: Bill) -> Int {
  require codes.size <= 1 << 56

  (count_bits(codes, bill, codes.size) + steps.sum(step => step.bits_for(bill))).ceil_div(8) + 4
}
