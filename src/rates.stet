// Rates that apply to a quantity once it's been rounded up, such as a price for each started
// minute. A tax is a rate too, with a step of 1.

import ./bills { Bill, Field, Layout }
import ./sums { Sign, shifted }

// That's enough to price a call by its plan, its destination and the time of day.
pub const max_key_count = 3

// The values of a rate's keys on one line, padded with zeros.
pub type Category = [Int; max_key_count]

// The keys choose each line's tariff. A line with no tariff is predicted to be 0.
pub data Rate { quantity: Field, keys: List<Field>, tariffs: Map<Category, Tariff> }
  where keys.size <= max_key_count
    and tariffs.all((category, _) => category[keys.size..].all(padding => padding == 0))

pub type Positive = Int where it > 0

// Down is toward 0. Up, and a tie for the nearest, are away from it. A saved model holds a case's
// position in this list.
pub type Rounding = down | nearest | up

// It charges `price` for every `per` started steps, plus the fee, and at least the minimum. An
// allowance of free minutes is a negative fee with a minimum of 0.
pub data Tariff {
  step: Positive = 1,
  price: Int,
  per: Positive = 1,
  rounding: Rounding = :down,
  fee: Int = 0,
  minimum: Int? = none,
}

// A quantity of 0, such as an unanswered call, costs nothing. Like a sum, this is only a
// prediction, and wraps on purpose.
pub inline fn Tariff.charge(self, quantity: Int) -> Int {
  exact = quantity.ceil_div(@step) *% @price
  bias = [0, @per / 2, @per - 1][Int(@rounding)]
  charge = (exact +% exact.sign() * bias) / @per +% @fee
  if quantity == 0 { 0 } else { max(charge, @minimum else charge) }
}

// What a rate charges on one line.
pub spec fn Rate.on(self, bill: Bill, line: Int) -> Int {
  tariff = @tariffs.get(@category_on(bill, line)) else return 0
  tariff.charge(bill.amount(@quantity, line))
}

spec fn Rate.category_on(self, bill: Bill, line: Int) -> Category {
  [@key_on(bill, line, 0), @key_on(bill, line, 1), @key_on(bill, line, 2)]
}

spec fn Rate.key_on(self, bill: Bill, line: Int, index: Int) -> Int {
  if @keys.get(index) is some(key) { bill.amount(key, line) } else { 0 }
}

// Adds the charge, times the sign, to the amount for each line of a section.
pub fn Rate.add_to(self, bill: Bill, sign: Sign, edit amounts: [Int]) {
  claim every line in 0..amounts.size {
    amounts[line] == shifted((old amounts)[line], sign, @on(bill, line))
  }

  quantities = bill.column(@quantity)
  keys = @keys.map(key => bill.column(key))
  var category: Category = [0; max_key_count]
  for line in 0..amounts.size {
    invariant every i in keys.size..max_key_count { category[i] == 0 }
    invariant every i in 0..line { amounts[i] == shifted((old amounts)[i], sign, @on(bill, i)) }
    invariant every i in line..amounts.size { amounts[i] == (old amounts)[i] }

    for i, key in keys {
      invariant every j in keys.size..max_key_count { category[j] == 0 }
      invariant every j in 0..i { category[j] == @key_on(bill, line, j) }

      category[i] = key.at(line)
    }

    prove category == @category_on(bill, line)
    tariff = @tariffs.get(category) else continue
    amounts[line] +%= sign *% tariff.charge(quantities.at(line))
  }
}

pub proof fn depends_only_on_inputs(rate: Rate, a: Bill, b: Bill, line: Int) {
  require a.is_shaped_like(b), 0 <= line
  require a.agrees_on(rate.quantity, b), every key in rate.keys { a.agrees_on(key, b) }

  claim rate.on(a, line) == rate.on(b, line)

  bills.agree_on_any_line(a, b, rate.quantity, line)
}

pub fn Rate.inputs(self) -> List<Field> { @keys + [@quantity] }

// A rate with keys takes a line for each tariff.
pub fn Rate.describe(self, layout: Layout) -> Text {
  quantity = layout.name(@quantity)
  if @keys.is_empty() and @tariffs.size == 1 { return @tariffs.value_at(0).describe(quantity) }

  var text = "by {@keys.map(key => layout.name(key)).join(", ")}"
  for category, tariff in @tariffs {
    values = category[..@keys.size].map(value => "{value}").join(", ")
    text.add("\n  {values}: {tariff.describe(quantity)}")
  }

  text
}

fn Tariff.describe(self, quantity: Str) -> Text {
  var text = if @step == 1 { "{quantity}" } else { "ceil({quantity} / {@step})" }
  if @price != 1 { text.add(" * {@price}") }
  if @per != 1 { text = "round_{@rounding}({text} / {@per})" }
  text = if @price == 0 { "{@fee}" } else { text + sums.describe_addend(@fee) }
  if @minimum is some(minimum) { "max({minimum}, {text})" } else { text }
}
