// Saves and loads a plan. It's made of the pieces in wire.stet:
//
//   "BPM" and the version, which is 1
//   the layout: the summary's names, and then each section's name and its columns' names
//   a NumberCode for each section's count of lines
//   the steps in order, each a field, a formula and a ColumnCode
//   4 bytes: the CRC-32C of all that, lowest byte first

part model_bytes

import crc
import cursor { Cursor }
import leb128
import ./bills { Field, Layout, Section }
import ./column_code { ColumnCode }
import ./formulas { Formula, Running }
import ./number_code { NumberCode }
import ./plans { Plan, Step }
import ./rates { Category, Positive, Rate, Rounding, Tariff, max_key_count }
import ./sums { Filter, Source, Sum, Term }
import ./wire { Malformed, int_bytes, optional_bytes, size_bytes }

const magic = "BPM"
const version: u8 = 1

type KeyCount = Int where 0 <= it <= max_key_count

pub type BadModel = not_a_model | unknown_version(u8) | damaged

pub BadModel is Shown {
  fn text(self) -> Text {
    match self {
      :not_a_model => "these bytes aren't a saved model"
      :unknown_version(found) => "the model has version {found}, and only {version} can be read"
      :damaged => "the saved model is damaged"
    }
  }
}

pub fn save(plan: Plan) -> List<u8> {
  claim result.size
    == overhead(plan.layout, plan.line_count_codes, plan.steps.size)
      + plan.steps.sum(step => step_bytes(step).size)

  proof steps_add_up(plan.steps)
  wire.with_checksum(contents(plan), 0)
}

// The bytes that a saved plan has besides its steps.
pub spec fn overhead(layout: Layout, codes: [NumberCode], step_count: Int) -> Int {
  opaque

  require step_count >= 0

  heading_bytes(layout, codes).size + size_bytes(step_count).size + 4
}

// Tells plans apart, so that a record can be tied to the one that wrote it.
pub fn fingerprint(plan: Plan) -> u32 { crc.crc32c(0, contents(plan)) }

// Returns how many bytes a step adds to a saved plan.
pub fn saved_size(step: Step) -> Size {
  claim result == step_bytes(step).size

  var out = List<u8>()
  put_step(edit out, step)
  out.size
}

pub fn load(saved: [u8]) -> Plan fails BadModel {
  [found, ..] = saved.strip_prefix(magic) else fail :not_a_model
  if found != version { fail :unknown_version(found) }
  checked = wire.without_checksum(saved, 0) else fail :damaged
  read_plan(checked) catch _ { fail :damaged }
}

fn contents(plan: Plan) -> List<u8> {
  claim result == plan_bytes(plan)

  var out = copy magic.bytes
  out.push(version)
  put_names(edit out, plan.layout.summary)
  put_sections(edit out, plan.layout.sections)
  put_codes(edit out, plan.line_count_codes)
  put_steps(edit out, plan.steps)
  out
}

fn read_plan(bytes: [u8]) -> Plan {
  var input = cursor.new(bytes)
  _ = input.bytes(magic.size + 1)
  summary = read_names(edit input)
  sections = List.filled_by(wire.read_list_size(edit input), _ => {
    Section { name: read_name(edit input), columns: read_names(edit input) }
  })

  line_count_codes = sections.map(_ => NumberCode.load(edit input))
  steps = List.filled_by(wire.read_list_size(edit input), _ => read_step(edit input))
  if not input.is_at_end() { fail Malformed {} }
  Plan.of(Layout { summary, sections }, line_count_codes, steps) else fail Malformed {}
}

fn put_sections(edit out: List<u8>, sections: [Section]) {
  claim out == old out + sections_bytes(sections)

  wire.put_size(edit out, sections.size)
  for at, section in sections {
    invariant out == old out + size_bytes(sections.size) + sections[..at].flat_map(section_bytes)

    cursor.put_length_prefixed(edit out, section.name)
    put_names(edit out, section.columns)
  }
}

fn put_names(edit out: List<u8>, names: [Text]) {
  claim out == old out + names_bytes(names)

  wire.put_size(edit out, names.size)
  for at, name in names {
    invariant out == old out + size_bytes(names.size) + names[..at].flat_map(name_bytes)

    cursor.put_length_prefixed(edit out, name)
  }
}

fn read_names(edit input: Cursor) -> List<Text> {
  List.filled_by(wire.read_list_size(edit input), _ => read_name(edit input))
}

fn read_name(edit input: Cursor) -> Text { input.length_prefixed().utf8() else fail Malformed {} }

fn put_codes(edit out: List<u8>, codes: [NumberCode]) {
  claim out == old out + codes.flat_map(code_bytes)

  for at, code in codes {
    invariant out == old out + codes[..at].flat_map(code_bytes)

    code.save(edit out)
  }
}

fn put_steps(edit out: List<u8>, steps: [Step]) {
  claim out == old out + steps_bytes(steps)

  wire.put_size(edit out, steps.size)
  for at, step in steps {
    invariant out == old out + size_bytes(steps.size) + steps[..at].flat_map(step_bytes)

    put_step(edit out, step)
  }
}

fn put_step(edit out: List<u8>, step: Step) {
  claim out == old out + step_bytes(step)

  put_field(edit out, step.field)
  put_formula(edit out, step.formula)
  step.code.save(edit out)
}

fn read_step(edit input: Cursor) -> Step {
  field = read_field(edit input)
  Step { field, formula: read_formula(edit input), code: ColumnCode.load(edit input) }
}

fn put_field(edit out: List<u8>, field: Field) {
  claim out == old out + field_bytes(field)

  wire.put_optional(edit out, field.section)
  wire.put_size(edit out, field.column)
}

fn read_field(edit input: Cursor) -> Field {
  section = wire.read_optional(edit input).map(index => Size.of(index) else fail Malformed {})
  Field { section, column: input.varint_size() }
}

fn put_formula(edit out: List<u8>, formula: Formula) {
  claim out == old out + formula_bytes(formula)

  match formula {
    :free => out.push(0)
    :sum(sum) => {
      out.push(1)
      put_sum(edit out, sum)
    }
    :running(running) => {
      if running.opening is some(opening) { put_tagged(edit out, 3, opening) } else { out.push(2) }
      put_sum(edit out, running.change)
    }
    :rate(rate) => {
      out.push(4)
      put_rate(edit out, rate)
    }
  }
}

fn read_formula(edit input: Cursor) -> Formula {
  match input.u8() {
    0 => :free
    1 => :sum(read_sum(edit input))
    2 => :running(Running { opening: none, change: read_sum(edit input) })
    3 => :running(Running { opening: read_field(edit input), change: read_sum(edit input) })
    4 => :rate(read_rate(edit input))
    else => fail Malformed {}
  }
}

fn put_tagged(edit out: List<u8>, tag: u8, field: Field) {
  out.push(tag)
  put_field(edit out, field)
}

fn put_sum(edit out: List<u8>, sum: Sum) {
  claim out == old out + sum_bytes(sum)

  put_terms(edit out, sum.terms)
  wire.put_int(edit out, sum.constant)
}

fn put_terms(edit out: List<u8>, terms: [Term]) {
  claim out == old out + terms_bytes(terms)

  wire.put_size(edit out, terms.size)
  for at, term in terms {
    invariant out == old out + size_bytes(terms.size) + terms[..at].flat_map(term_bytes)

    put_source(edit out, term.source)
    wire.put_size(edit out, Int(term.is_subtracted))
  }
}

fn read_sum(edit input: Cursor) -> Sum {
  terms = List.filled_by(wire.read_list_size(edit input), _ => {
    source = read_source(edit input)
    Term { source, is_subtracted: wire.read_size_up_to(edit input, 1) == 1 }
  })

  Sum { terms, constant: input.zigzag_varint() }
}

fn put_source(edit out: List<u8>, source: Source) {
  claim out == old out + source_bytes(source)

  match source {
    :value(field) => put_tagged(edit out, 0, field)
    :previous(field) => put_tagged(edit out, 1, field)
    :first(field) => put_tagged(edit out, 2, field)
    :last(field) => put_tagged(edit out, 3, field)
    :total(field) => put_tagged(edit out, 4, field)
    :subtotal(field, filter) => {
      put_tagged(edit out, 5, field)
      put_field(edit out, filter.key)
      wire.put_int(edit out, filter.value)
    }
    :line_count(section) => {
      out.push(6)
      wire.put_size(edit out, section)
    }
  }
}

fn read_source(edit input: Cursor) -> Source {
  match input.u8() {
    0 => :value(read_field(edit input))
    1 => :previous(read_field(edit input))
    2 => :first(read_field(edit input))
    3 => :last(read_field(edit input))
    4 => :total(read_field(edit input))
    5 => {
      field = read_field(edit input)
      :subtotal(field, Filter { key: read_field(edit input), value: input.zigzag_varint() })
    }
    6 => :line_count(input.varint_size())
    else => fail Malformed {}
  }
}

fn put_rate(edit out: List<u8>, rate: Rate) {
  claim out == old out + rate_bytes(rate)

  put_field(edit out, rate.quantity)
  put_keys(edit out, rate.keys)
  put_tariffs(edit out, rate.tariffs, rate.keys.size)
}

fn put_keys(edit out: List<u8>, keys: [Field]) {
  claim out == old out + keys_bytes(keys)

  wire.put_size(edit out, keys.size)
  for at, key in keys {
    invariant out == old out + size_bytes(keys.size) + keys[..at].flat_map(field_bytes)

    put_field(edit out, key)
  }
}

fn put_tariffs(edit out: List<u8>, tariffs: Map<Category, Tariff>, key_count: KeyCount) {
  claim out == old out + tariffs_bytes(tariffs, key_count)

  wire.put_size(edit out, tariffs.size)
  for at, entry in tariffs.entry_list() {
    invariant out
      == old out + size_bytes(tariffs.size) + entries_bytes(tariffs.entry_list()[..at], key_count)

    put_category(edit out, entry.key, key_count)
    put_tariff(edit out, entry.value)
  }
}

fn put_category(edit out: List<u8>, category: Category, key_count: KeyCount) {
  claim out == old out + category_bytes(category, key_count)

  for i in 0..key_count {
    invariant out == old out + category_bytes(category, i)

    wire.put_int(edit out, category[i])
  }
}

fn read_rate(edit input: Cursor) -> Rate {
  quantity = read_field(edit input)
  key_count = wire.read_size_up_to(edit input, max_key_count)
  keys = List.filled_by(key_count, _ => read_field(edit input))
  var tariffs = Map<Category, Tariff>(), category: Category = [0; max_key_count]
  for _ in 0..wire.read_list_size(edit input) {
    for i in 0..key_count { category[i] = input.zigzag_varint() }
    tariffs[category] = read_tariff(edit input)
  }

  Rate { quantity, keys, tariffs }
}

fn put_tariff(edit out: List<u8>, tariff: Tariff) {
  claim out == old out + tariff_bytes(tariff)

  wire.put_int(edit out, tariff.step)
  wire.put_int(edit out, tariff.price)
  wire.put_int(edit out, tariff.per)
  wire.put_size(edit out, Int(tariff.rounding))
  wire.put_int(edit out, tariff.fee)
  wire.put_optional(edit out, tariff.minimum)
}

fn read_tariff(edit input: Cursor) -> Tariff {
  Tariff {
    step: Positive.of(input.zigzag_varint()) else fail Malformed {},
    price: input.zigzag_varint(),
    per: Positive.of(input.zigzag_varint()) else fail Malformed {},
    rounding: Rounding.all.get(input.varint_size()) else fail Malformed {},
    fee: input.zigzag_varint(),
    minimum: wire.read_optional(edit input),
  }
}
