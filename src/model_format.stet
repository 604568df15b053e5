// Saves and loads a plan. It's made of the pieces in wire.stet:
//
//   "BPM" and the version, which is 1
//   the layout: the summary's names, and then each section's name and its columns' names
//   a NumberCode for each section's count of lines
//   the steps in order, each a field, a formula and a ColumnCode
//   4 bytes: the CRC-32C of all that, lowest byte first

import crc
import cursor { Cursor }
import ./bills { Field, Layout, Section }
import ./column_code { ColumnCode }
import ./formulas { Formula, Running }
import ./number_code { NumberCode }
import ./plans { Plan, Step }
import ./rates { Category, Positive, Rate, Rounding, Tariff, max_key_count }
import ./sums { Filter, Source, Sum, Term }
import ./wire { Malformed }

const magic = "BPM"
const version: u8 = 1

pub type BadModel = not_a_model | unknown_version(u8) | damaged

pub BadModel is Shown {
  fn text(self) -> Text {
    match self {
      :not_a_model => "these bytes aren't a saved model"
      :unknown_version(found) => "the model has version {found}, and only {version} can be read"
      :damaged => "the saved model is damaged"
    }
  }
}

pub fn save(plan: Plan) -> List<u8> {
  var out = contents(plan)
  out.put_le32(crc.crc32c(0, out))
  out
}

// Tells plans apart, so that a record can be tied to the one that wrote it.
pub fn fingerprint(plan: Plan) -> u32 { crc.crc32c(0, contents(plan)) }

// Returns how many bytes a step adds to a saved plan.
pub fn saved_size(step: Step) -> Size {
  var out = List<u8>()
  put_step(edit out, step)
  out.size
}

pub fn load(saved: [u8]) -> Plan fails BadModel {
  [found, ..] = saved.strip_prefix(magic) else fail :not_a_model
  if found != version { fail :unknown_version(found) }
  checked = wire.without_checksum(saved, 0) else fail :damaged
  read_plan(checked) catch _ { fail :damaged }
}

fn contents(plan: Plan) -> List<u8> {
  var out = copy magic.bytes
  out.push(version)
  put_names(edit out, plan.layout.summary)
  wire.put_size(edit out, plan.layout.sections.size)
  for section in plan.layout.sections {
    cursor.put_length_prefixed(edit out, section.name)
    put_names(edit out, section.columns)
  }

  for code in plan.line_count_codes { code.save(edit out) }
  wire.put_size(edit out, plan.steps.size)
  for step in plan.steps { put_step(edit out, step) }
  out
}

fn read_plan(bytes: [u8]) -> Plan {
  var input = cursor.new(bytes)
  _ = input.bytes(magic.size + 1)
  summary = read_names(edit input)
  sections = List.filled_by(wire.read_list_size(edit input), _ => {
    Section { name: read_name(edit input), columns: read_names(edit input) }
  })

  line_count_codes = sections.map(_ => NumberCode.load(edit input))
  steps = List.filled_by(wire.read_list_size(edit input), _ => read_step(edit input))
  if not input.is_at_end() { fail Malformed {} }
  Plan.of(Layout { summary, sections }, line_count_codes, steps) else fail Malformed {}
}

fn put_names(edit out: List<u8>, names: [Text]) {
  wire.put_size(edit out, names.size)
  for name in names { cursor.put_length_prefixed(edit out, name) }
}

fn read_names(edit input: Cursor) -> List<Text> {
  List.filled_by(wire.read_list_size(edit input), _ => read_name(edit input))
}

fn read_name(edit input: Cursor) -> Text { input.length_prefixed().utf8() else fail Malformed {} }

fn put_step(edit out: List<u8>, step: Step) {
  put_field(edit out, step.field)
  put_formula(edit out, step.formula)
  step.code.save(edit out)
}

fn read_step(edit input: Cursor) -> Step {
  field = read_field(edit input)
  Step { field, formula: read_formula(edit input), code: ColumnCode.load(edit input) }
}

fn put_field(edit out: List<u8>, field: Field) {
  wire.put_optional(edit out, field.section)
  wire.put_size(edit out, field.column)
}

fn read_field(edit input: Cursor) -> Field {
  section = wire.read_optional(edit input).map(index => Size.of(index) else fail Malformed {})
  Field { section, column: input.varint_size() }
}

fn put_formula(edit out: List<u8>, formula: Formula) {
  match formula {
    :free => out.push(0)
    :sum(sum) => {
      out.push(1)
      put_sum(edit out, sum)
    }
    :running(running) => {
      if running.opening is some(opening) { put_tagged(edit out, 3, opening) } else { out.push(2) }
      put_sum(edit out, running.change)
    }
    :rate(rate) => {
      out.push(4)
      put_rate(edit out, rate)
    }
  }
}

fn read_formula(edit input: Cursor) -> Formula {
  match input.u8() {
    0 => :free
    1 => :sum(read_sum(edit input))
    2 => :running(Running { opening: none, change: read_sum(edit input) })
    3 => :running(Running { opening: read_field(edit input), change: read_sum(edit input) })
    4 => :rate(read_rate(edit input))
    else => fail Malformed {}
  }
}

fn put_tagged(edit out: List<u8>, tag: u8, field: Field) {
  out.push(tag)
  put_field(edit out, field)
}

fn put_sum(edit out: List<u8>, sum: Sum) {
  wire.put_size(edit out, sum.terms.size)
  for term in sum.terms {
    put_source(edit out, term.source)
    wire.put_size(edit out, Int(term.is_subtracted))
  }

  wire.put_int(edit out, sum.constant)
}

fn read_sum(edit input: Cursor) -> Sum {
  terms = List.filled_by(wire.read_list_size(edit input), _ => {
    source = read_source(edit input)
    Term { source, is_subtracted: wire.read_size_up_to(edit input, 1) == 1 }
  })

  Sum { terms, constant: input.zigzag_varint() }
}

fn put_source(edit out: List<u8>, source: Source) {
  match source {
    :value(field) => put_tagged(edit out, 0, field)
    :previous(field) => put_tagged(edit out, 1, field)
    :first(field) => put_tagged(edit out, 2, field)
    :last(field) => put_tagged(edit out, 3, field)
    :total(field) => put_tagged(edit out, 4, field)
    :subtotal(field, filter) => {
      put_tagged(edit out, 5, field)
      put_field(edit out, filter.key)
      wire.put_int(edit out, filter.value)
    }
    :line_count(section) => {
      out.push(6)
      wire.put_size(edit out, section)
    }
  }
}

fn read_source(edit input: Cursor) -> Source {
  match input.u8() {
    0 => :value(read_field(edit input))
    1 => :previous(read_field(edit input))
    2 => :first(read_field(edit input))
    3 => :last(read_field(edit input))
    4 => :total(read_field(edit input))
    5 => {
      field = read_field(edit input)
      :subtotal(field, Filter { key: read_field(edit input), value: input.zigzag_varint() })
    }
    6 => :line_count(input.varint_size())
    else => fail Malformed {}
  }
}

fn put_rate(edit out: List<u8>, rate: Rate) {
  put_field(edit out, rate.quantity)
  wire.put_size(edit out, rate.keys.size)
  for key in rate.keys { put_field(edit out, key) }
  wire.put_size(edit out, rate.tariffs.size)
  for category, tariff in rate.tariffs {
    for value in category[..rate.keys.size] { wire.put_int(edit out, value) }
    put_tariff(edit out, tariff)
  }
}

fn read_rate(edit input: Cursor) -> Rate {
  quantity = read_field(edit input)
  key_count = wire.read_size_up_to(edit input, max_key_count)
  keys = List.filled_by(key_count, _ => read_field(edit input))
  var tariffs = Map<Category, Tariff>(), category: Category = [0; max_key_count]
  for _ in 0..wire.read_list_size(edit input) {
    for i in 0..key_count { category[i] = input.zigzag_varint() }
    tariffs[category] = read_tariff(edit input)
  }

  Rate { quantity, keys, tariffs }
}

fn put_tariff(edit out: List<u8>, tariff: Tariff) {
  for number in [tariff.step, tariff.price, tariff.per] { wire.put_int(edit out, number) }
  wire.put_size(edit out, Int(tariff.rounding))
  wire.put_int(edit out, tariff.fee)
  wire.put_optional(edit out, tariff.minimum)
}

fn read_tariff(edit input: Cursor) -> Tariff {
  Tariff {
    step: Positive.of(input.zigzag_varint()) else fail Malformed {},
    price: input.zigzag_varint(),
    per: Positive.of(input.zigzag_varint()) else fail Malformed {},
    rounding: Rounding.all.get(input.varint_size()) else fail Malformed {},
    fee: input.zigzag_varint(),
    minimum: wire.read_optional(edit input),
  }
}
