// Writes and reads the fields and formulas in a saved plan.

part of model_format

// A rate's tag says which of its optional parts are saved.
table RateForm  | tag: u8 | has_quantity: Bool | has_ranges: Bool {
  by_value      | 4       | true               | false
  by_range      | 5       | true               | true
  flat_by_value | 6       | false              | false
  flat_by_range | 7       | false              | true
}

fn RateForm.of(rate: Rate) -> RateForm {
  claim result.has_quantity == (rate.quantity is not none)
    and result.has_ranges == rate.has_ranges()

  match rate.quantity {
    some(_) => if rate.has_ranges() { :by_range } else { :by_value }
    none => if rate.has_ranges() { :flat_by_range } else { :flat_by_value }
  }
}

fn put_field(edit out: List<u8>, field: Field) {
  claim out == old out + field_bytes(field)

  wire.put_optional(edit out, field.section)
  wire.put_size(edit out, field.column)
}

fn read_field(edit input: Cursor) -> Field {
  claim every field: Field {
    if (old input.rest).starts_with(field_bytes(field)) {
      succeeds and result == field and old input.rest == field_bytes(field) + input.rest
    }
  }

  section = wire.read_optional(edit input).map(index => Size.of(index) else fail Malformed {})
  Field { section, column: wire.read_size(edit input) }
}

fn put_formula(edit out: List<u8>, formula: Formula) {
  claim out == old out + formula_bytes(formula)

  match formula {
    :free => out.push(0)
    :sum(sum) => {
      out.push(1)
      put_sum(edit out, sum)
    }
    :running(running) => {
      if running.opening is some(opening) { put_tagged(edit out, 3, opening) } else { out.push(2) }
      put_sum(edit out, running.change)
    }
    :rate(rate) => {
      out.push(RateForm.of(rate).tag)
      put_rate(edit out, rate)
    }
  }
}

fn read_formula(edit input: Cursor) -> Formula {
  claim every formula: Formula {
    if (old input.rest).starts_with(formula_bytes(formula)) {
      succeeds
        and is_same_formula(result, formula)
        and old input.rest == formula_bytes(formula) + input.rest
    }
  }

  match input.u8() {
    0 => :free
    1 => :sum(read_sum(edit input))
    2 => :running(Running { opening: none, change: read_sum(edit input) })
    3 => :running(Running { opening: read_field(edit input), change: read_sum(edit input) })
    tag => {
      form = RateForm.all.first_where(each => each.tag == tag) else fail Malformed {}
      :rate(read_rate(edit input, form))
    }
  }
}

fn put_tagged(edit out: List<u8>, tag: u8, field: Field) {
  out.push(tag)
  put_field(edit out, field)
}

fn put_sum(edit out: List<u8>, sum: Sum) {
  claim out == old out + sum_bytes(sum)

  put_terms(edit out, sum.terms)
  wire.put_int(edit out, sum.constant)
}

fn put_terms(edit out: List<u8>, terms: [Term]) {
  claim out == old out + terms_bytes(terms)

  wire.put_size(edit out, terms.size)
  for at, term in terms {
    invariant out == old out + size_bytes(terms.size) + terms[..at].flat_map(term_bytes)

    put_source(edit out, term.source)
    wire.put_size(edit out, Int(term.is_subtracted))
  }
}

fn read_sum(edit input: Cursor) -> Sum {
  claim every sum: Sum {
    if (old input.rest).starts_with(sum_bytes(sum)) {
      succeeds and result == sum and old input.rest == sum_bytes(sum) + input.rest
    }
  }

  Sum { terms: read_terms(edit input), constant: wire.read_int(edit input) }
}

fn read_terms(edit input: Cursor) -> List<Term> {
  claim every terms: List<Term> {
    if (old input.rest).starts_with(terms_bytes(terms)) {
      succeeds and result == terms and old input.rest == terms_bytes(terms) + input.rest
    }
  }

  count = wire.read_list_size(edit input)
  var found = List<Term>()
  for at in 0..count {
    invariant every terms: List<Term> {
      if (old input.rest).starts_with(terms_bytes(terms)) {
        count == terms.size
          and found == terms[..at]
          and old input.rest == size_bytes(count) + terms[..at].flat_map(term_bytes) + input.rest
      }
    }

    found.push(read_term(edit input))
  }

  found
}

fn read_term(edit input: Cursor) -> Term {
  claim every term: Term {
    if (old input.rest).starts_with(term_bytes(term)) {
      succeeds and result == term and old input.rest == term_bytes(term) + input.rest
    }
  }

  source = read_source(edit input)
  Term { source, is_subtracted: wire.read_size_up_to(edit input, 1) == 1 }
}

fn put_source(edit out: List<u8>, source: Source) {
  claim out == old out + source_bytes(source)

  match source {
    :value(field) => put_tagged(edit out, 0, field)
    :previous(field) => put_tagged(edit out, 1, field)
    :first(field) => put_tagged(edit out, 2, field)
    :last(field) => put_tagged(edit out, 3, field)
    :total(field) => put_tagged(edit out, 4, field)
    :subtotal(field, filter) => {
      put_tagged(edit out, 5, field)
      put_field(edit out, filter.key)
      wire.put_int(edit out, filter.value)
    }
    :line_count(section) => {
      out.push(6)
      wire.put_size(edit out, section)
    }
  }
}

fn read_source(edit input: Cursor) -> Source {
  claim every source: Source {
    if (old input.rest).starts_with(source_bytes(source)) {
      succeeds and result == source and old input.rest == source_bytes(source) + input.rest
    }
  }

  match input.u8() {
    0 => :value(read_field(edit input))
    1 => :previous(read_field(edit input))
    2 => :first(read_field(edit input))
    3 => :last(read_field(edit input))
    4 => :total(read_field(edit input))
    5 => {
      field = read_field(edit input)
      :subtotal(field, Filter { key: read_field(edit input), value: wire.read_int(edit input) })
    }
    6 => :line_count(wire.read_size(edit input))
    else => fail Malformed {}
  }
}

fn put_rate(edit out: List<u8>, rate: Rate) {
  claim out == old out + rate_bytes(rate)

  if rate.quantity is some(field) { put_field(edit out, field) }
  put_keys(edit out, rate.keys, rate.has_ranges())
  put_tariffs(edit out, rate.tariffs, rate.keys.size)
}

fn put_keys(edit out: List<u8>, keys: [Key], with_ranges: Bool) {
  claim out == old out + keys_bytes(keys, with_ranges)

  wire.put_size(edit out, keys.size)
  for at, key in keys {
    invariant out
      == old out + size_bytes(keys.size) + keys[..at].flat_map(each => key_bytes(each, with_ranges))

    put_field(edit out, key.field)
    if with_ranges { put_boundaries(edit out, key.boundaries) }
  }
}

fn put_boundaries(edit out: List<u8>, boundaries: [Int]) {
  claim out == old out + boundaries_bytes(boundaries)

  wire.put_size(edit out, boundaries.size)
  for at, boundary in boundaries {
    invariant out == old out + size_bytes(boundaries.size) + boundaries[..at].flat_map(int_bytes)

    wire.put_int(edit out, boundary)
  }
}

fn put_tariffs(edit out: List<u8>, tariffs: Map<Category, Tariff>, key_count: KeyCount) {
  claim out == old out + tariffs_bytes(tariffs, key_count)

  wire.put_size(edit out, tariffs.size)
  for at, entry in tariffs.entry_list() {
    invariant out
      == old out + size_bytes(tariffs.size) + entries_bytes(tariffs.entry_list()[..at], key_count)

    put_category(edit out, entry.key, key_count)
    put_tariff(edit out, entry.value)
  }
}

fn put_category(edit out: List<u8>, category: Category, key_count: KeyCount) {
  claim out == old out + category_bytes(category, key_count)

  for i in 0..key_count { wire.put_int(edit out, category[i]) }
}

fn read_rate(edit input: Cursor, form: RateForm) -> Rate {
  claim every rate: Rate {
    if (rate.quantity is not none) == form.has_quantity
        and rate.has_ranges() == form.has_ranges
        and (old input.rest).starts_with(rate_bytes(rate)) {
      succeeds and is_same_rate(result, rate) and old input.rest == rate_bytes(rate) + input.rest
    }
  }

  quantity: Field? = if form.has_quantity { read_field(edit input) } else { none }
  keys = read_keys(edit input, form.has_ranges)
  tariffs = read_tariffs(edit input, keys.size)
  if keys.any(key => key.has_ranges()) != form.has_ranges { fail Malformed {} }
  if not rates.has_sound_ranges(keys, tariffs) { fail Malformed {} }
  if not form.has_quantity and not rates.are_flat(tariffs) { fail Malformed {} }

  // allow(slow-guard): checking the categories costs less than reading the tariffs did.
  Rate { quantity, keys, tariffs }
}

fn read_keys(edit input: Cursor, with_ranges: Bool) -> List<Key> {
  claim if succeeds { result.size <= max_key_count }
  claim every keys: List<Key> {
    if can_save(keys, with_ranges) and (old input.rest).starts_with(keys_bytes(keys, with_ranges)) {
      succeeds and result == keys and old input.rest == keys_bytes(keys, with_ranges) + input.rest
    }
  }

  count = wire.read_size_up_to(edit input, max_key_count)
  var found = List<Key>()
  for at in 0..count {
    invariant every keys: List<Key> {
      if can_save(keys, with_ranges)
          and (old input.rest).starts_with(keys_bytes(keys, with_ranges)) {
        count == keys.size
          and found == keys[..at]
          and old input.rest
            == size_bytes(count)
              + keys[..at].flat_map(key => key_bytes(key, with_ranges))
              + input.rest
      }
    }

    found.push(read_key(edit input, with_ranges))
  }

  found
}

fn read_key(edit input: Cursor, with_ranges: Bool) -> Key {
  claim every key: Key {
    if (with_ranges or not key.has_ranges())
        and (old input.rest).starts_with(key_bytes(key, with_ranges)) {
      succeeds and result == key and old input.rest == key_bytes(key, with_ranges) + input.rest
    }
  }

  field = read_field(edit input)
  boundaries = if with_ranges { read_boundaries(edit input) } else { List<Int>() }
  if not rate_keys.are_rising(boundaries) { fail Malformed {} }
  Key { field, boundaries }
}

fn read_boundaries(edit input: Cursor) -> List<Int> {
  claim every boundaries: List<Int> {
    if (old input.rest).starts_with(boundaries_bytes(boundaries)) {
      succeeds
        and result == boundaries
        and old input.rest == boundaries_bytes(boundaries) + input.rest
    }
  }

  count = wire.read_list_size(edit input)
  var found = List<Int>()
  for at in 0..count {
    invariant every boundaries: List<Int> {
      if (old input.rest).starts_with(boundaries_bytes(boundaries)) {
        count == boundaries.size
          and found == boundaries[..at]
          and old input.rest
            == size_bytes(count) + boundaries[..at].flat_map(int_bytes) + input.rest
      }
    }

    found.push(wire.read_int(edit input))
  }

  found
}

fn read_tariffs(edit input: Cursor, key_count: KeyCount) -> Map<Category, Tariff> {
  claim if succeeds {
    every category, _ in result { is_padded(category, key_count) }
  }

  claim every rate: Rate {
    if rate.keys.size == key_count
        and (old input.rest).starts_with(tariffs_bytes(rate.tariffs, key_count)) {
      succeeds
        and result.entry_list() == rate.tariffs.entry_list()
        and old input.rest == tariffs_bytes(rate.tariffs, key_count) + input.rest
    }
  }

  count = wire.read_list_size(edit input)
  var found = Map<Category, Tariff>()
  for at in 0..count {
    invariant every category, _ in found { is_padded(category, key_count) }
    invariant every rate: Rate {
      entries = rate.tariffs.entry_list()
      if rate.keys.size == key_count
          and (old input.rest).starts_with(tariffs_bytes(rate.tariffs, key_count)) {
        count == entries.size
          and found.entry_list() == entries[..at]
          and old input.rest
            == size_bytes(count) + entries_bytes(entries[..at], key_count) + input.rest
      }
    }

    entry = read_entry(edit input, key_count)
    found[entry.key] = entry.value
  }

  found
}

fn read_entry(edit input: Cursor, key_count: KeyCount) -> MapEntry<Category, Tariff> {
  claim if succeeds { is_padded(result.key, key_count) }

  claim every entry: MapEntry<Category, Tariff> {
    if is_padded(entry.key, key_count)
        and (old input.rest).starts_with(entry_bytes(entry, key_count)) {
      succeeds and result == entry and old input.rest == entry_bytes(entry, key_count) + input.rest
    }
  }

  MapEntry { key: read_category(edit input, key_count), value: read_tariff(edit input) }
}

fn read_category(edit input: Cursor, key_count: KeyCount) -> Category {
  claim if succeeds { is_padded(result, key_count) }

  claim every category: Category {
    if is_padded(category, key_count)
        and (old input.rest).starts_with(category_bytes(category, key_count)) {
      succeeds
        and result == category
        and old input.rest == category_bytes(category, key_count) + input.rest
    }
  }

  var found: Category = [0; max_key_count]
  for i in 0..key_count {
    invariant is_padded(found, i)
    invariant every category: Category {
      if (old input.rest).starts_with(category_bytes(category, key_count)) {
        found[..i] == category[..i] and old input.rest == category_bytes(category, i) + input.rest
      }
    }

    found[i] = wire.read_int(edit input)
  }

  found
}

fn put_tariff(edit out: List<u8>, tariff: Tariff) {
  claim out == old out + tariff_bytes(tariff)

  wire.put_int(edit out, tariff.step)
  wire.put_int(edit out, tariff.price)
  wire.put_int(edit out, tariff.per)
  wire.put_size(edit out, Int(tariff.rounding))
  wire.put_int(edit out, tariff.fee)
  wire.put_optional(edit out, tariff.minimum)
}

fn read_tariff(edit input: Cursor) -> Tariff {
  claim every tariff: Tariff {
    if (old input.rest).starts_with(tariff_bytes(tariff)) {
      succeeds and result == tariff and old input.rest == tariff_bytes(tariff) + input.rest
    }
  }

  Tariff {
    step: Positive.of(wire.read_int(edit input)) else fail Malformed {},
    price: wire.read_int(edit input),
    per: Positive.of(wire.read_int(edit input)) else fail Malformed {},
    rounding: Rounding.all.get(wire.read_size(edit input)) else fail Malformed {},
    fee: wire.read_int(edit input),
    minimum: wire.read_optional(edit input),
  }
}
