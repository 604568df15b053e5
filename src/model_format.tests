import ./code_fitting
import ./formula_helpers { copy_of }

test "any formula reads back" (formula: Formula) {
  var saved = List<u8>()
  put_formula(edit saved, formula)
  var input = cursor.new(saved)
  expect read_formula(edit input) == formula
  expect input.is_at_end()
}

test "a formula's bytes, worked by hand" {
  field = Field { section: 1, column: 9 }
  sources: List<Source> = [:previous(field), :first(field), :last(field)]
  change = Sum { terms: sources.map(source => Term { source, is_subtracted: true }), constant: -3 }
  var saved = List<u8>()
  put_formula(edit saved, :running(Running { opening: none, change }))
  expect saved == [2, 3, 1, 1, 2, 9, 1, 2, 1, 2, 9, 1, 3, 1, 2, 9, 1, 5]
}

fn small_plan() -> Plan {
  layout = Layout {
    summary: ["total"],
    sections: [Section { name: "calls", columns: ["seconds", "charge"] }],
  }

  [total, seconds, charge] = layout.fields() else panic("the layout has three fields")
  var tariffs = Map<Category, Tariff>()
  tariffs[[0, 0, 0]] = Tariff { step: 60, price: 10, minimum: 15 }
  code = ColumnCode.fit([[0, 0, 0, 70, 900]])
  steps: List<Step> = [
    Step { field: seconds, formula: :free, code },
    Step { field: charge, formula: :rate(Rate { quantity: seconds, keys: [], tariffs }), code },
    Step { field: total, formula: copy_of(:total(charge)), code },
  ]

  Plan.of(layout, [code_fitting.fit([5])], steps) else panic("the steps are in order")
}

test "a plan reads back" {
  plan = small_plan()
  own = own_fingerprint(plan)
  fingerprint = each(own, own ^ 1, 0, u32.max_value())
  loaded = load(save(plan, fingerprint))
  expect loaded == (plan, fingerprint) and own_fingerprint(loaded.0) == own
}

test "a fingerprint is saved after the steps, unless it's the plan's own" {
  plan = small_plan()
  expect save(plan, own_fingerprint(plan)) == wire.with_checksum(contents(plan), 0)
  expect save(plan, 0x0403_0201) == wire.with_checksum(contents(plan) + [1, 2, 3, 4], 0)
}

test "nothing else may follow the steps" {
  plan = small_plan()
  for size in [1, 2, 3, 5, 8] {
    expect load(wire.with_checksum(contents(plan) + List.filled(size, u8(7)), 0)) fails :damaged
  }

  needless = own_fingerprint(plan).le_bytes()
  expect load(wire.with_checksum(contents(plan) + needless, 0)) fails :damaged
}

test "other bytes, a later version, a changed byte and a cut are each refused" {
  plan = small_plan()
  saved = save(plan, each(own_fingerprint(plan), 0x0403_0201))
  expect load("") fails :not_a_model
  expect load("%PDF-1.7") fails :not_a_model
  expect load(['B', 'P', 'M', 2]) fails :unknown_version(2)
  for at in 4..saved.size {
    var changed = copy saved
    changed[at] ^= 1
    expect load(changed) fails :damaged
    expect load(saved[..at]) fails :damaged
  }
}

test "a changed byte under a matching checksum is refused, or else gives another plan" {
  plan = small_plan()
  original = contents(plan)
  mask: u8 = each(1, 2, 4, 0x40, 0x80, 0xff)
  for at in 4..original.size {
    var forged = copy original
    forged[at] ^= mask
    forged.put_le32(crc.crc32c(0, forged))
    (loaded, _) = load(forged) catch :damaged { continue }
    expect loaded != plan
  }
}

// Writes a model by hand, with a checksum that's right. Its last field is a rate with ranges and
// one tariff. Each key is a column and its boundaries.
fn loads_with(keys: [(Size, List<Int>)], category: [Int]) -> Bool {
  code = ColumnCode.fit([[0]])
  var saved = concat([magic, [version]])
  put_names(edit saved, ["a", "b", "c", "charge"])
  put_sections(edit saved, [])
  saved.push(4)
  for column in 0..3 {
    put_step(edit saved, Step { field: Field { section: none, column }, formula: :free, code })
  }

  put_field(edit saved, Field { section: none, column: 3 })
  put_tagged(edit saved, 5, Field { section: none, column: 0 })
  wire.put_size(edit saved, keys.size)
  for (column, boundaries) in keys {
    put_field(edit saved, Field { section: none, column })
    put_boundaries(edit saved, boundaries)
  }

  saved.push(1)
  for choice in category { wire.put_int(edit saved, choice) }
  put_tariff(edit saved, Tariff { price: 12 })
  code.save(edit saved)
  _ = load(wire.with_checksum(saved, 0)) catch :damaged { return false }
  true
}

test loads_with {
  [(1, [5, 6])], [2]                             => true
  [(0, [5]), (1, []), (2, [5])], [0, 99, 1]      => true

  // The boundaries don't strictly rise, or there are none.
  [(1, [5, 5])], [0]                             => false
  [(1, [4, 6, 5])], [0]                          => false
  [(1, [Int.max_value(), Int.min_value()])], [0] => false
  [(1, [])], [0]                                 => false

  // The tariff's range doesn't exist.
  [(1, [5, 6])], [3]                             => false
  [(1, [5, 6])], [-1]                            => false

  // A field has two sets of boundaries, three fields have ranges, or a charge chooses its own.
  [(1, [5]), (1, [6])], [0, 0]                   => false
  [(0, [5]), (1, [5]), (2, [5])], [0, 0, 0]      => false
  [(3, [5])], [0]                                => false
}

test "the bytes of a rate with ranges, worked by hand" {
  [quantity, zone, minute] =
    [0, 1, 2].map(column => Field { section: none, column }) else panic("there are three")
  var tariffs = Map<Category, Tariff>(), saved = List<u8>()
  tariffs[[7, 2, 0]] = Tariff { step: 60, price: 12 }
  keys: List<Key> = [Key { field: zone }, Key { field: minute, boundaries: [-1, 420] }]
  put_formula(edit saved, :rate(Rate { quantity, keys, tariffs }))
  expect saved == [5, 0, 0, 2, 0, 1, 0, 0, 2, 2, 1, 200, 6, 1, 14, 4, 120, 24, 2, 0, 0, 0]
}

test "the bytes of flat fees with no quantity, worked by hand" {
  (boundaries, expected): (List<Int>, List<u8>) = each(
    ([], [6, 1, 0, 2, 1, 2, 2, 0, 2, 0, 50, 0]),
    ([7], [7, 1, 0, 2, 1, 14, 1, 2, 2, 0, 2, 0, 50, 0]),
  )

  var tariffs = Map<Category, Tariff>(), saved = List<u8>()
  tariffs[[1, 0, 0]] = Tariff { price: 0, fee: 25 }
  keys: List<Key> = [Key { field: Field { section: none, column: 2 }, boundaries }]
  put_formula(edit saved, :rate(Rate { quantity: none, keys, tariffs }))
  expect saved == expected

  // A price would have nothing to multiply.
  saved[saved.size - 5] = 2
  var input = cursor.new(saved)
  expect read_formula(edit input) fails Malformed {}
}
