import ./bills { Lines, Section }

fn charges(tariff: Tariff, quantities: [Int]) -> List<Int> {
  quantities.map(quantity => tariff.charge(quantity))
}

test charges {
  Tariff { step: 60, price: 10, fee: 5 }, [0, 1, 60, 61]            => [0, 15, 15, 25]
  Tariff { price: 1, per: 4, rounding: :down }, [1, 2, 3, 4, -3]    => [0, 0, 0, 1, 0]
  Tariff { price: 1, per: 4, rounding: :nearest }, [1, 2, 3, 4, -2] => [0, 1, 1, 1, -1]
  Tariff { price: 1, per: 4, rounding: :up }, [1, 4, 5, -1]         => [1, 1, 2, -1]
  Tariff { step: 6, price: 2, minimum: 10 }, [0, 1, 30, 31]         => [0, 10, 10, 12]
  Tariff { price: 3, fee: -300, minimum: 0 }, [99, 100, 101]        => [0, 0, 3]
}

test "each line gets its category's tariff, or 0 if there's none" {
  layout = Layout {
    summary: ["plan"],
    sections: [Section { name: "calls", columns: ["kind", "seconds"] }],
  }

  [plan, kind, seconds] = layout.fields() else panic("the layout has three fields")
  var tariffs = Map<Category, Tariff>()
  tariffs[[7, 1, 0]] = Tariff { step: 60, price: 10, fee: 5 }
  tariffs[[7, 2, 0]] = Tariff { price: 25, per: 60, rounding: :up, minimum: 25 }
  tariffs[[8, 3, 0]] = Tariff { price: 0, fee: 99 }
  rate = Rate { quantity: seconds, keys: [Key { field: plan }, Key { field: kind }], tariffs }

  var calls = Lines(2), amounts = [0; 3]
  for kind_of_call in 1..=3 { calls.add([kind_of_call, 61]) }
  rate.add_to(Bill { summary: [7], sections: [calls] }, 1, edit amounts)
  expect amounts == [25, 26, 0]
  expect rate.describe(layout) == """
    by plan, calls.kind
      7, 1: ceil(calls.seconds / 60) * 10 + 5
      7, 2: max(25, round_up(calls.seconds * 25 / 60))
      8, 3: 99
    """
}

test "each line gets the tariff that's described for its ranges, which come in rising order" {
  layout = Layout {
    summary: ["date"],
    sections: [Section { name: "calls", columns: ["minute", "units"] }],
  }

  [date, minute, units] = layout.fields() else panic("the layout has three fields")
  var tariffs = Map<Category, Tariff>()
  tariffs[[1, 1, 0]] = Tariff { price: 9 }
  tariffs[[2, 0, 0]] = Tariff { price: 3 }
  tariffs[[0, 0, 0]] = Tariff { price: 2 }
  tariffs[[1, 0, 0]] = Tariff { price: 8, fee: 1 }
  keys: List<Key> = [
    Key { field: minute, boundaries: [420, 1_140] },
    Key { field: date, boundaries: [100] },
  ]
  rate = Rate { quantity: units, keys, tariffs }

  var calls = Lines(2), amounts = [0; 5]
  for start in [419, 420, 1_139, 1_140] { calls.add([start, 10]) }
  calls.add([420, 0])
  (day, expected) = each((99, [20, 81, 81, 30, 0]), (100, [0, 90, 90, 0, 0]))
  rate.add_to(Bill { summary: [day], sections: [calls] }, 1, edit amounts)
  expect amounts == expected
  expect rate.describe(layout) == """
    by calls.minute, date
      before 420, before 100: calls.units * 2
      420 to 1139, before 100: calls.units * 8 + 1
      420 to 1139, from 100: calls.units * 9
      from 1140, before 100: calls.units * 3
    """
}
