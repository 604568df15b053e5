// Saves and loads a model's plan and fingerprint. The bytes are made of the pieces in wire.stet:
//
//   "BPM" and the version, which is 1
//   the layout: the summary's names, and then each section's name and its columns' names
//   a NumberCode for each section's count of lines
//   the steps in order, each a field, a formula and a ColumnCode
//   4 bytes, unless it's the plan's own: the fingerprint, lowest byte first
//   4 bytes: the CRC-32C of all that, lowest byte first
//
// A fingerprint ties records to the model that wrote them. A plan's own covers its names, so a
// model that has been renamed has to save the one that it was learned with.
//
// A formula starts with a byte that says what it is, and so what follows:
//
//   0  no formula
//   1  a sum: its terms and its constant
//   2  a running balance from 0: the sum that it changes by
//   3  a running balance from a field: that field, and then the sum
//   4  a rate: its quantity, its keys' fields and its tariffs
//   5  a rate with ranges: as 4, with a list of boundaries after each key's field
//   6  flat fees: as 4, with no quantity
//   7  flat fees with ranges: as 5, with no quantity
//
// In 5 and 7, a key that chooses by value has an empty list, and at least one list isn't empty.

part formula_format, model_bytes

import crc
import cursor { Cursor }
import leb128
import ./bills { Field, Layout, Section }
import ./column_code { ColumnCode }
import ./formulas { Formula, Running }
import ./number_code { NumberCode }
import ./plans { Plan, Step }
import ./rate_keys { Key }
import ./rates { Category, Positive, Rate, Rounding, Tariff, max_key_count }
import ./sums { Filter, Source, Sum, Term }
import ./wire { Malformed, int_bytes, optional_bytes, size_bytes }

const magic = "BPM"
const version: u8 = 1

type KeyCount = Int where 0 <= it <= max_key_count

pub type BadModel = not_a_model | unknown_version(u8) | damaged

pub BadModel is Shown {
  fn text(self) -> Text {
    match self {
      :not_a_model => "these bytes aren't a saved model"
      :unknown_version(found) => "the model has version {found}, and only {version} can be read"
      :damaged => "the saved model is damaged"
    }
  }
}

pub spec fn is_saved_form_of(saved: [u8], plan: Plan, fingerprint: u32) -> Bool {
  wire.without_checksum(saved, 0) is some(checked) and checked == model_bytes(plan, fingerprint)
}

pub fn save(plan: Plan, fingerprint: u32) -> List<u8> {
  claim is_saved_form_of(result, plan, fingerprint)
  claim result.size
    == overhead(plan.layout, plan.line_count_codes, plan.steps.size)
      + plan.steps.sum(step => step_bytes(step).size)
      + if fingerprint == own_fingerprint(plan) { 0 } else { 4 }

  proof steps_add_up(plan.steps)
  var out = contents(plan)
  if fingerprint != crc.crc32c(0, out) { out.put_le32(fingerprint) }
  wire.with_checksum(out, 0)
}

// The bytes that a saved plan has besides its steps.
pub spec fn overhead(layout: Layout, codes: [NumberCode], step_count: Int) -> Int {
  opaque

  require step_count >= 0

  heading_bytes(layout, codes).size + size_bytes(step_count).size + 4
}

// Tells plans apart, so that a record can be tied to the one that wrote it.
pub fn own_fingerprint(plan: Plan) -> u32 {
  claim never panics
  claim terminates
  claim result == crc.crc32c_of(0, plan_bytes(plan))

  crc.crc32c(0, contents(plan))
}

// Returns how many bytes a step adds to a saved plan.
pub fn saved_size(step: Step) -> Size {
  claim result == step_bytes(step).size

  var out = List<u8>()
  put_step(edit out, step)
  out.size
}

// Returns a model's plan and fingerprint.
pub fn load(saved: [u8]) -> (Plan, u32) fails BadModel {
  claim every plan: Plan, fingerprint: u32 {
    if is_saved_form_of(saved, plan, fingerprint) {
      succeeds and is_same_plan(result.0, plan) and result.1 == fingerprint
    }
  }

  claim if wire.without_checksum(saved, 0) is none { fails }

  [found, ..] = saved.strip_prefix(magic) else fail :not_a_model
  if found != version { fail :unknown_version(found) }
  checked = wire.without_checksum(saved, 0) else fail :damaged
  read_model(checked) catch _ { fail :damaged }
}

fn contents(plan: Plan) -> List<u8> {
  claim result == plan_bytes(plan)

  var out = copy magic.bytes
  out.push(version)
  put_names(edit out, plan.layout.summary)
  put_sections(edit out, plan.layout.sections)
  put_codes(edit out, plan.line_count_codes)
  put_steps(edit out, plan.steps)
  out
}

fn read_model(bytes: [u8]) -> (Plan, u32) {
  claim every plan: Plan, fingerprint: u32 {
    if bytes == model_bytes(plan, fingerprint) {
      succeeds and is_same_plan(result.0, plan) and result.1 == fingerprint
    }
  }

  var input = cursor.new(bytes)
  plan = read_plan(edit input)
  prove every saved: Plan {
    if is_same_plan(plan, saved) { identical(plan, saved) }
  } by {
    same_plans_are_identical(plan, saved)
  }

  own = own_fingerprint(plan)
  if input.is_at_end() { return (plan, own) }

  kept = input.le32()
  if kept == own or not input.is_at_end() { fail Malformed {} }
  (plan, kept)
}

fn read_plan(edit input: Cursor) -> Plan {
  claim every plan: Plan {
    if (old input.rest).starts_with(plan_bytes(plan)) {
      succeeds and is_same_plan(result, plan) and old input.rest == plan_bytes(plan) + input.rest
    }
  }

  _ = input.bytes(magic.size + 1)
  layout = read_layout(edit input)
  line_count_codes = read_codes(edit input, layout.sections.size)
  steps = read_steps(edit input)
  Plan.of(layout, line_count_codes, steps) else fail Malformed {}
}

fn read_layout(edit input: Cursor) -> Layout {
  claim every layout: Layout {
    if (old input.rest).starts_with(layout_bytes(layout)) {
      succeeds and result == layout and old input.rest == layout_bytes(layout) + input.rest
    }
  }

  Layout { summary: read_names(edit input), sections: read_sections(edit input) }
}

fn put_sections(edit out: List<u8>, sections: [Section]) {
  claim out == old out + sections_bytes(sections)

  wire.put_size(edit out, sections.size)
  for at, section in sections {
    invariant out == old out + size_bytes(sections.size) + sections[..at].flat_map(section_bytes)

    cursor.put_length_prefixed(edit out, section.name)
    put_names(edit out, section.columns)
  }
}

fn put_names(edit out: List<u8>, names: [Text]) {
  claim out == old out + names_bytes(names)

  wire.put_size(edit out, names.size)
  for at, name in names {
    invariant out == old out + size_bytes(names.size) + names[..at].flat_map(name_bytes)

    cursor.put_length_prefixed(edit out, name)
  }
}

fn read_sections(edit input: Cursor) -> List<Section> {
  claim every sections: List<Section> {
    if (old input.rest).starts_with(sections_bytes(sections)) {
      succeeds and result == sections and old input.rest == sections_bytes(sections) + input.rest
    }
  }

  count = wire.read_list_size(edit input)
  var found = List<Section>()
  for at in 0..count {
    invariant every sections: List<Section> {
      if (old input.rest).starts_with(sections_bytes(sections)) {
        count == sections.size
          and found == sections[..at]
          and old input.rest
            == size_bytes(count) + sections[..at].flat_map(section_bytes) + input.rest
      }
    }

    found.push(read_section(edit input))
  }

  found
}

fn read_section(edit input: Cursor) -> Section {
  claim every section: Section {
    if (old input.rest).starts_with(section_bytes(section)) {
      succeeds and result == section and old input.rest == section_bytes(section) + input.rest
    }
  }

  Section { name: read_name(edit input), columns: read_names(edit input) }
}

fn read_names(edit input: Cursor) -> List<Text> {
  claim every names: List<Text> {
    if (old input.rest).starts_with(names_bytes(names)) {
      succeeds and result == names and old input.rest == names_bytes(names) + input.rest
    }
  }

  count = wire.read_list_size(edit input)
  var found = List<Text>()
  for at in 0..count {
    invariant every names: List<Text> {
      if (old input.rest).starts_with(names_bytes(names)) {
        count == names.size
          and found == names[..at]
          and old input.rest == size_bytes(count) + names[..at].flat_map(name_bytes) + input.rest
      }
    }

    found.push(read_name(edit input))
  }

  found
}

fn read_name(edit input: Cursor) -> Text {
  claim every name: Text {
    if (old input.rest).starts_with(name_bytes(name)) {
      succeeds and result == name and old input.rest == name_bytes(name) + input.rest
    }
  }

  input.length_prefixed().utf8() else fail Malformed {}
}

fn put_codes(edit out: List<u8>, codes: [NumberCode]) {
  claim out == old out + codes.flat_map(code_bytes)

  for code in codes { code.save(edit out) }
}

fn read_codes(edit input: Cursor, count: Size) -> List<NumberCode> {
  claim if succeeds { result.size == count }
  claim every codes: List<NumberCode> {
    if codes.size == count and (old input.rest).starts_with(codes.flat_map(code_bytes)) {
      succeeds and result == codes and old input.rest == codes.flat_map(code_bytes) + input.rest
    }
  }

  var found = List<NumberCode>()
  for at in 0..count {
    invariant every codes: List<NumberCode> {
      if codes.size == count and (old input.rest).starts_with(codes.flat_map(code_bytes)) {
        found == codes[..at] and old input.rest == codes[..at].flat_map(code_bytes) + input.rest
      }
    }

    found.push(NumberCode.load(edit input))
  }

  found
}

fn put_steps(edit out: List<u8>, steps: [Step]) {
  claim out == old out + steps_bytes(steps)

  wire.put_size(edit out, steps.size)
  for at, step in steps {
    invariant out == old out + size_bytes(steps.size) + steps[..at].flat_map(step_bytes)

    put_step(edit out, step)
  }
}

fn put_step(edit out: List<u8>, step: Step) {
  claim out == old out + step_bytes(step)

  put_field(edit out, step.field)
  put_formula(edit out, step.formula)
  step.code.save(edit out)
}

fn read_steps(edit input: Cursor) -> List<Step> {
  claim every steps: List<Step> {
    if (old input.rest).starts_with(steps_bytes(steps)) {
      succeeds
        and are_same_steps(result, steps)
        and old input.rest == steps_bytes(steps) + input.rest
    }
  }

  count = wire.read_list_size(edit input)
  var found = List<Step>()
  for at in 0..count {
    invariant every steps: List<Step> {
      if (old input.rest).starts_with(steps_bytes(steps)) {
        count == steps.size
          and are_same_steps(found, steps[..at])
          and old input.rest == size_bytes(count) + steps[..at].flat_map(step_bytes) + input.rest
      }
    }

    found.push(read_step(edit input))
  }

  found
}

fn read_step(edit input: Cursor) -> Step {
  claim every step: Step {
    if (old input.rest).starts_with(step_bytes(step)) {
      succeeds and is_same_step(result, step) and old input.rest == step_bytes(step) + input.rest
    }
  }

  field = read_field(edit input)
  Step { field, formula: read_formula(edit input), code: ColumnCode.load(edit input) }
}
