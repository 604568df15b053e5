import ./code_fitting

test "any formula reads back" (formula: Formula) {
  var saved = List<u8>()
  put_formula(edit saved, formula)
  var input = cursor.new(saved)
  expect read_formula(edit input) == formula
  expect input.is_at_end()
}

test "a formula's bytes, worked by hand" {
  field = Field { section: 1, column: 9 }
  sources: List<Source> = [:previous(field), :first(field), :last(field)]
  change = Sum { terms: sources.map(source => Term { source, is_subtracted: true }), constant: -3 }
  var saved = List<u8>()
  put_formula(edit saved, :running(Running { opening: none, change }))
  expect saved == [2, 3, 1, 1, 2, 9, 1, 2, 1, 2, 9, 1, 3, 1, 2, 9, 1, 5]
}

fn small_plan() -> Plan {
  layout = Layout {
    summary: ["total"],
    sections: [Section { name: "calls", columns: ["seconds", "charge"] }],
  }

  [total, seconds, charge] = layout.fields() else panic("the layout has three fields")
  var tariffs = Map<Category, Tariff>()
  tariffs[[0, 0, 0]] = Tariff { step: 60, price: 10, minimum: 15 }
  code = ColumnCode.fit([[0, 0, 0, 70, 900]])
  steps: List<Step> = [
    Step { field: seconds, formula: :free, code },
    Step { field: charge, formula: :rate(Rate { quantity: seconds, keys: [], tariffs }), code },
    Step { field: total, formula: :sum(Sum { terms: [Term { source: :total(charge) }] }), code },
  ]

  Plan.of(layout, [code_fitting.fit([5])], steps) else panic("the steps are in order")
}

test "a plan reads back" {
  plan = small_plan()
  loaded = load(save(plan))
  expect loaded == plan and fingerprint(loaded) == fingerprint(plan)
}

test "other bytes, a later version, a changed byte and a cut are each refused" {
  saved = save(small_plan())
  expect load("") fails :not_a_model
  expect load("%PDF-1.7") fails :not_a_model
  expect load(['B', 'P', 'M', 2]) fails :unknown_version(2)
  for at in 4..saved.size {
    var changed = copy saved
    changed[at] ^= 1
    expect load(changed) fails :damaged
    expect load(saved[..at]) fails :damaged
  }
}

test "a changed byte under a matching checksum is refused, or else gives another plan" {
  plan = small_plan()
  original = contents(plan)
  mask: u8 = each(1, 2, 4, 0x40, 0x80, 0xff)
  for at in 4..original.size {
    var forged = copy original
    forged[at] ^= mask
    forged.put_le32(crc.crc32c(0, forged))
    loaded = load(forged) catch :damaged { continue }
    expect loaded != plan
  }
}
