// The bytes of each part of a saved plan. The writers in model_format.stet claim to append these.
// Each reader claims that if they come next, it returns the same value and moves past them.

part of model_format

spec fn model_bytes(plan: Plan, fingerprint: u32) -> [u8] {
  bytes = plan_bytes(plan)
  if fingerprint == crc.crc32c_of(0, bytes) { bytes } else { bytes + fingerprint.le_bytes() }
}

spec fn plan_bytes(plan: Plan) -> [u8] {
  heading_bytes(plan.layout, plan.line_count_codes) + steps_bytes(plan.steps)
}

spec fn heading_bytes(layout: Layout, codes: [NumberCode]) -> [u8] {
  magic.bytes + [version] + layout_bytes(layout) + codes.flat_map(code_bytes)
}

spec fn layout_bytes(layout: Layout) -> [u8] {
  names_bytes(layout.summary) + sections_bytes(layout.sections)
}

spec fn code_bytes(code: NumberCode) -> [u8] { code.saved() }

spec fn sections_bytes(sections: [Section]) -> [u8] {
  claim sections.flat_map(section_bytes).size >= sections.size by {
    no_item_is_empty(sections, section_bytes)
  }

  size_bytes(sections.size) + sections.flat_map(section_bytes)
}

spec fn section_bytes(section: Section) -> [u8] {
  name_bytes(section.name) + names_bytes(section.columns)
}

spec fn names_bytes(names: [Text]) -> [u8] {
  claim names.flat_map(name_bytes).size >= names.size by { no_item_is_empty(names, name_bytes) }

  size_bytes(names.size) + names.flat_map(name_bytes)
}

spec fn name_bytes(name: Text) -> [u8] { leb128.encoding(name.size) + name.bytes }

spec fn steps_bytes(steps: [Step]) -> [u8] {
  claim steps.flat_map(step_bytes).size >= steps.size by { no_item_is_empty(steps, step_bytes) }

  size_bytes(steps.size) + steps.flat_map(step_bytes)
}

pub spec fn step_bytes(step: Step) -> [u8] {
  opaque

  field_bytes(step.field) + formula_bytes(step.formula) + step.code.saved()
}

spec fn field_bytes(field: Field) -> [u8] {
  optional_bytes(field.section) + size_bytes(field.column)
}

spec fn formula_bytes(formula: Formula) -> [u8] {
  match formula {
    :free => [0]
    :sum(sum) => tagged(1, sum_bytes(sum))
    :running(running) => match running.opening {
      none => tagged(2, sum_bytes(running.change))
      some(opening) => tagged(3, field_bytes(opening) + sum_bytes(running.change))
    }
    :rate(rate) => match rate.quantity {
      some(_) => tagged(if rate.has_ranges() { 5 } else { 4 }, rate_bytes(rate))
      none => tagged(if rate.has_ranges() { 7 } else { 6 }, rate_bytes(rate))
    }
  }
}

spec fn tagged(tag: u8, bytes: [u8]) -> [u8] { [tag] + bytes }

spec fn sum_bytes(sum: Sum) -> [u8] { terms_bytes(sum.terms) + int_bytes(sum.constant) }

spec fn terms_bytes(terms: [Term]) -> [u8] {
  claim terms.flat_map(term_bytes).size >= terms.size by { no_item_is_empty(terms, term_bytes) }

  size_bytes(terms.size) + terms.flat_map(term_bytes)
}

spec fn term_bytes(term: Term) -> [u8] {
  source_bytes(term.source) + size_bytes(Int(term.is_subtracted))
}

spec fn source_bytes(source: Source) -> [u8] {
  match source {
    :value(field) => tagged(0, field_bytes(field))
    :previous(field) => tagged(1, field_bytes(field))
    :first(field) => tagged(2, field_bytes(field))
    :last(field) => tagged(3, field_bytes(field))
    :total(field) => tagged(4, field_bytes(field))
    :subtotal(field, filter) =>
      tagged(5, field_bytes(field) + field_bytes(filter.key) + int_bytes(filter.value))
    :line_count(section) => tagged(6, size_bytes(section))
  }
}

spec fn rate_bytes(rate: Rate) -> [u8] {
  quantity_bytes(rate.quantity)
    + keys_bytes(rate.keys, rate.has_ranges())
    + tariffs_bytes(rate.tariffs, rate.keys.size)
}

spec fn quantity_bytes(quantity: Field?) -> [u8] {
  if quantity is some(field) { field_bytes(field) } else { [] }
}

spec fn keys_bytes(keys: [Key], with_ranges: Bool) -> [u8] {
  size_bytes(keys.size) + keys.flat_map(key => key_bytes(key, with_ranges))
}

spec fn key_bytes(key: Key, with_ranges: Bool) -> [u8] {
  field_bytes(key.field) + if with_ranges { boundaries_bytes(key.boundaries) } else { [] }
}

spec fn boundaries_bytes(boundaries: [Int]) -> [u8] {
  claim boundaries.flat_map(int_bytes).size >= boundaries.size by {
    no_item_is_empty(boundaries, int_bytes)
  }

  size_bytes(boundaries.size) + boundaries.flat_map(int_bytes)
}

// Whether these keys can be saved in this form.
spec fn can_save(keys: [Key], with_ranges: Bool) -> Bool {
  keys.size <= max_key_count and every key in keys { with_ranges or not key.has_ranges() }
}

spec fn tariffs_bytes(tariffs: Map<Category, Tariff>, key_count: KeyCount) -> [u8] {
  size_bytes(tariffs.size) + entries_bytes(tariffs.entry_list(), key_count)
}

spec fn entries_bytes(entries: [MapEntry<Category, Tariff>], key_count: KeyCount) -> [u8] {
  claim result.size >= entries.size by {
    no_item_is_empty(entries, entry => entry_bytes(entry, key_count))
  }

  entries.flat_map(entry => entry_bytes(entry, key_count))
}

spec fn entry_bytes(entry: MapEntry<Category, Tariff>, key_count: KeyCount) -> [u8] {
  category_bytes(entry.key, key_count) + tariff_bytes(entry.value)
}

spec fn is_padded(category: Category, key_count: KeyCount) -> Bool {
  every i in key_count..max_key_count { category[i] == 0 }
}

spec fn category_bytes(category: Category, key_count: KeyCount) -> [u8] {
  category[..key_count].flat_map(int_bytes)
}

spec fn tariff_bytes(tariff: Tariff) -> [u8] {
  int_bytes(tariff.step)
    + int_bytes(tariff.price)
    + int_bytes(tariff.per)
    + size_bytes(Int(tariff.rounding))
    + int_bytes(tariff.fee)
    + optional_bytes(tariff.minimum)
}

proof fn steps_add_up(steps: [Step]) {
  claim steps.flat_map(step_bytes).size == steps.sum(step => step_bytes(step).size)
}

// This is why `read_list_size` never refuses a list that was really saved.
proof fn no_item_is_empty<T: Exact>(items: [T], bytes_of: fn(T) -> [u8]) {
  require every item in items { bytes_of(item).size > 0 }

  claim items.flat_map(bytes_of).size >= items.size
}

// ## What it means to read back the same
// `==` would ignore the order of a rate's tariffs, which the fingerprint depends on, and
// `identical` would compare their hash tables.

pub spec fn is_same_plan(a: Plan, b: Plan) -> Bool {
  a.layout == b.layout
    and a.line_count_codes == b.line_count_codes
    and are_same_steps(a.steps, b.steps)
}

spec fn are_same_steps(a: [Step], b: [Step]) -> Bool {
  a.size == b.size and every i in 0..a.size { is_same_step(a[i], b[i]) }
}

spec fn is_same_step(a: Step, b: Step) -> Bool {
  a.field == b.field and is_same_formula(a.formula, b.formula) and a.code == b.code
}

spec fn is_same_formula(a: Formula, b: Formula) -> Bool {
  if a is :rate(first) and b is :rate(second) {
    is_same_rate(first, second)
  } else {
    identical(a, b)
  }
}

spec fn is_same_rate(a: Rate, b: Rate) -> Bool {
  a.quantity == b.quantity and a.keys == b.keys and a.tariffs.entry_list() == b.tariffs.entry_list()
}

pub proof fn same_plans_are_identical(a: Plan, b: Plan) {
  require is_same_plan(a, b)

  claim identical(a, b)

  maps_go_by_entries()
  prove every i in 0..a.steps.size { identical(a.steps[i], b.steps[i]) }
}
