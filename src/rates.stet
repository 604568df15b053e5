// Rates that apply to a quantity once it's been rounded up, such as a price for each started
// minute. A tax is a rate too, with a step of 1.

import ./bills { Bill, Field, Layout }
import ./sums

// That's enough to price a call by its plan, its destination and the time of day.
pub const max_key_count = 3

// The values of a rate's keys on one line, padded with zeros.
pub type Category = [Int; max_key_count]

// The keys choose each line's tariff. A line with no tariff is predicted to be 0.
pub data Rate { quantity: Field, keys: List<Field>, tariffs: Map<Category, Tariff> }
  where keys.size <= max_key_count
    and tariffs.all((category, _) => category[keys.size..].all(padding => padding == 0))

pub type Positive = Int where it > 0

// Down is toward 0. Up, and a tie for the nearest, are away from it. A saved model holds a case's
// position in this list.
pub type Rounding = down | nearest | up

// It charges `price` for every `per` started steps, plus the fee, and at least the minimum. An
// allowance of free minutes is a negative fee with a minimum of 0.
pub data Tariff {
  step: Positive = 1,
  price: Int,
  per: Positive = 1,
  rounding: Rounding = :down,
  fee: Int = 0,
  minimum: Int? = none,
}

// A quantity of 0, such as an unanswered call, costs nothing. Like a sum, this is only a
// prediction, and wraps on purpose.
pub inline fn Tariff.charge(self, quantity: Int) -> Int {
  exact = quantity.ceil_div(@step) *% @price
  bias = [0, @per / 2, @per - 1][Int(@rounding)]
  charge = (exact +% exact.sign() * bias) / @per +% @fee
  if quantity == 0 { 0 } else { max(charge, @minimum else charge) }
}

// Adds the charge, times the sign, to the amount for each line of a section.
pub fn Rate.add_to(self, bill: Bill, sign: Int, edit amounts: [Int]) {
  quantities = bill.column(@quantity)
  keys = @keys.map(key => bill.column(key))
  var category: Category = [0; max_key_count]
  for line in 0..amounts.size {
    for i, key in keys { category[i] = key.at(line) }
    tariff = @tariffs.get(category) else continue
    amounts[line] +%= sign *% tariff.charge(quantities.at(line))
  }
}

pub fn Rate.inputs(self) -> List<Field> { @keys + [@quantity] }

// A rate with keys takes a line for each tariff.
pub fn Rate.describe(self, layout: Layout) -> Text {
  quantity = layout.name(@quantity)
  if @keys.is_empty() and @tariffs.size == 1 { return @tariffs.value_at(0).describe(quantity) }

  var text = "by {@keys.map(key => layout.name(key)).join(", ")}"
  for category, tariff in @tariffs {
    values = category[..@keys.size].map(value => "{value}").join(", ")
    text.add("\n  {values}: {tariff.describe(quantity)}")
  }

  text
}

fn Tariff.describe(self, quantity: Str) -> Text {
  var text = if @step == 1 { "{quantity}" } else { "ceil({quantity} / {@step})" }
  if @price != 1 { text.add(" * {@price}") }
  if @per != 1 { text = "round_{@rounding}({text} / {@per})" }
  text = if @price == 0 { "{@fee}" } else { text + sums.describe_addend(@fee) }
  if @minimum is some(minimum) { "max({minimum}, {text})" } else { text }
}
