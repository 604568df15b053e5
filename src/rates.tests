import ../tests/helpers { bill_of }
import ./bills { Section }

fn charges(tariff: Tariff, quantities: [Int]) -> List<Int> {
  quantities.map(quantity => tariff.charge(quantity))
}

test charges {
  Tariff { step: 60, price: 10, fee: 5 }, [0, 1, 60, 61]            => [0, 15, 15, 25]
  Tariff { price: 1, per: 4, rounding: :down }, [1, 2, 3, 4, -3]    => [0, 0, 0, 1, 0]
  Tariff { price: 1, per: 4, rounding: :nearest }, [1, 2, 3, 4, -2] => [0, 1, 1, 1, -1]
  Tariff { price: 1, per: 4, rounding: :up }, [1, 4, 5, -1]         => [1, 1, 2, -1]
  Tariff { step: 6, price: 2, minimum: 10 }, [0, 1, 30, 31]         => [0, 10, 10, 12]
  Tariff { price: 3, fee: -300, minimum: 0 }, [99, 100, 101]        => [0, 0, 3]
}

test "each line gets its category's tariff, or 0 if there's none" {
  layout = Layout {
    summary: ["plan"],
    sections: [Section { name: "calls", columns: ["kind", "seconds"] }],
  }

  [plan, kind, seconds] = layout.fields() else panic("the layout has three fields")
  var tariffs = Map<Category, Tariff>()
  tariffs[[7, 1, 0]] = Tariff { step: 60, price: 10, fee: 5 }
  tariffs[[7, 2, 0]] = Tariff { price: 25, per: 60, rounding: :up, minimum: 25 }
  tariffs[[8, 3, 0]] = Tariff { price: 0, fee: 99 }
  rate = Rate { quantity: seconds, keys: [Key { field: plan }, Key { field: kind }], tariffs }

  var amounts = [0; 3]
  rate.add_to(bill_of([7], [[1, 61], [2, 61], [3, 61]]), 1, edit amounts)
  expect amounts == [25, 26, 0]
  expect rate.describe(layout) == """
    by plan, calls.kind
      7, 1: ceil(calls.seconds / 60) * 10 + 5
      7, 2: max(25, round_up(calls.seconds * 25 / 60))
      8, 3: 99, or 0 if calls.seconds is 0
    """
}

test "each line gets the tariff that's described for its ranges, which come in rising order" {
  layout = Layout {
    summary: ["date"],
    sections: [Section { name: "calls", columns: ["minute", "units"] }],
  }

  [date, minute, units] = layout.fields() else panic("the layout has three fields")
  var tariffs = Map<Category, Tariff>()
  tariffs[[1, 1, 0]] = Tariff { price: 9 }
  tariffs[[2, 0, 0]] = Tariff { price: 3 }
  tariffs[[0, 0, 0]] = Tariff { price: 2 }
  tariffs[[1, 0, 0]] = Tariff { price: 8, fee: 1 }
  keys: List<Key> = [
    Key { field: minute, boundaries: [420, 1_140] },
    Key { field: date, boundaries: [100] },
  ]
  rate = Rate { quantity: units, keys, tariffs }

  (day, expected) = each((99, [20, 81, 81, 30, 0]), (100, [0, 90, 90, 0, 0]))
  bill = bill_of([day], [[419, 10], [420, 10], [1_139, 10], [1_140, 10], [420, 0]])
  var amounts = [0; 5]
  rate.add_to(bill, 1, edit amounts)
  expect amounts == expected
  expect rate.describe(layout) == """
    by calls.minute, date
      before 420, before 100: calls.units * 2
      420 to 1139, before 100: calls.units * 8 + 1
      420 to 1139, from 100: calls.units * 9
      from 1140, before 100: calls.units * 3
    """
}

fn number(text: Str) -> Int { text.to_int() else panic("{text} isn't a number") }

fn is_covered(value: Int, label: Str) -> Bool {
  match label.words().list() {
    ["before", end] => value < number(end)
    ["from", first] => number(first) <= value
    [first, "to", last] => number(first) <= value <= number(last)
    else => value == number(label)
  }
}

// What a reader would expect from a description's text alone, or none if the line has a price.
fn fee_as_read(description: Str, value_of: fn(Str) -> Int) -> Int? {
  lines = description.lines()
  keys = lines[0].trim_prefix("by ").split_text(", ").list()
  for line in lines[1..] {
    (heading, rest) = line.trim().cut_text(": ")
    labels = heading.split_text(", ").list()
    if not keys.size.all_below(i => is_covered(value_of(keys[i]), labels[i])) { continue }

    (fee, waiver) = (rest else panic("a line has no tariff")).cut_text(", or 0 if ")
    if fee.contains("*") { return none }
    if waiver is some(words) and value_of(words.trim_suffix(" is 0")) == 0 { return 0 }
    return fee.trim_prefix("max(").trim_suffix(")").split_text(", ").map(number).max()
  }

  0
}

type Small = Int where -1 <= it <= 2
type Third = Int where 0 <= it < 3

data Drawn { category: [Third; 2], has_price: Bool, fee: Small, minimum: Small? }

test "any flat fee is predicted as its description reads, whatever the line holds" (
  quantity: Third?,
  by_range: [Bool; 2],
  drawn: [Drawn; 9],
) {
  layout = Layout { summary: ["0", "1", "2"] }
  fields = layout.fields()
  keys = List.filled_by(2, i => Key {
    field: fields[i],
    boundaries: if by_range[i] { [0, 2] } else { [] },
  })

  tariffs = Map.of(drawn, one => {
    category: Category = [one.category[0], one.category[1], 0]
    (
      category,
      Tariff {
        price: 2 * Int(one.has_price and quantity is not none),
        fee: one.fee,
        minimum: one.minimum.map(least => Int(least)),
      },
    )
  })

  rate = Rate { quantity: quantity.map(i => fields[i]), keys, tariffs }
  description = rate.describe(layout)
  expect not description.contains(": 0, or")
  for n in 0..64 {
    values: List<Int> = [n % 4 - 1, n / 4 % 4 - 1, n / 16 - 1]
    var predicted = [0]
    rate.add_to(Bill { summary: values }, 1, edit predicted)
    fee = fee_as_read(description, name => values[number(name)]) else continue
    expect predicted == [fee]
  }
}
