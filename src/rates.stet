// Rates that apply to a quantity once it's been rounded up, such as a price for each started
// minute. A tax is a rate too, with a step of 1.

import ./bills { Bill, Column, Field, Layout }
import ./rate_keys { Key }
import ./sums { Sign, shifted }

// That's enough to price a call by its plan, its destination and the time of day.
pub const max_key_count = 3
pub const max_keys_with_ranges = 2

// What a rate's keys choose on one line, padded with zeros.
pub type Category = [Int; max_key_count]

// The keys choose each line's tariff. A line with no tariff is predicted to be 0. Only flat fees
// can do without a quantity, and then they're never waived.
pub data Rate { quantity: Field?, keys: List<Key>, tariffs: Map<Category, Tariff> }
  where keys.size <= max_key_count
    and tariffs.all((category, _) => category[keys.size..].all(padding => padding == 0))
    and has_sound_ranges(keys, tariffs)
    and (quantity is not none or are_flat(tariffs))

pub fn are_flat(tariffs: Map<Category, Tariff>) -> Bool {
  tariffs.all((_, tariff) => tariff.price == 0)
}

// Whether few enough keys have ranges, no other key has the field of one that does, and each tariff
// is for ranges that exist.
pub fn has_sound_ranges(keys: [Key], tariffs: Map<Category, Tariff>) -> Bool {
  keys.count(key => key.has_ranges()) <= max_keys_with_ranges
    and keys.all(key => not key.has_ranges() or keys.count(other => other.field == key.field) == 1)
    and tariffs.all((category, _) => {
      max_key_count.all_below(i => i >= keys.size or keys[i].offers(category[i]))
    })
}

pub type Positive = Int where it > 0

// Down is toward 0. Up, and a tie for the nearest, are away from it. A saved model holds a case's
// position in this list.
pub type Rounding = down | nearest | up

// It charges `price` for every `per` started steps, plus the fee, and at least the minimum. An
// allowance of free minutes is a negative fee with a minimum of 0.
pub data Tariff {
  step: Positive = 1,
  price: Int,
  per: Positive = 1,
  rounding: Rounding = :down,
  fee: Int = 0,
  minimum: Int? = none,
}

// A quantity of 0, such as an unanswered call, costs nothing. Like a sum, this is only a
// prediction, and wraps on purpose.
pub inline fn Tariff.charge(self, quantity: Int) -> Int {
  exact = quantity.ceil_div(@step) *% @price
  bias = [0, @per / 2, @per - 1][Int(@rounding)]
  charge = (exact +% exact.sign() * bias) / @per +% @fee
  if quantity == 0 { 0 } else { max(charge, @minimum else charge) }
}

// What a rate charges on one line.
pub spec fn Rate.on(self, bill: Bill, line: Int) -> Int {
  tariff = @tariffs.get(@category_on(bill, line)) else return 0
  tariff.charge(@quantity_on(bill, line))
}

// With no quantity, each line counts as one.
spec fn Rate.quantity_on(self, bill: Bill, line: Int) -> Int {
  if @quantity is some(field) { bill.amount(field, line) } else { 1 }
}

spec fn Rate.category_on(self, bill: Bill, line: Int) -> Category {
  [@key_on(bill, line, 0), @key_on(bill, line, 1), @key_on(bill, line, 2)]
}

spec fn Rate.key_on(self, bill: Bill, line: Int, index: Int) -> Int {
  if @keys.get(index) is some(key) { key.choice(bill.amount(key.field, line)) } else { 0 }
}

// Adds the charge, times the sign, to the amount for each line of a section.
pub fn Rate.add_to(self, bill: Bill, sign: Sign, edit amounts: [Int]) {
  claim every line in 0..amounts.size {
    amounts[line] == shifted((old amounts)[line], sign, @on(bill, line))
  }

  quantities = if @quantity is some(field) { bill.column(field) } else { Column.of_ones() }
  var block: [Category; block_size] = [[0; max_key_count]; block_size], start = 0
  while start < amounts.size {
    invariant 0 <= start <= amounts.size
    invariant every category in block { @is_padded(category) }
    invariant every i in 0..start { amounts[i] == shifted((old amounts)[i], sign, @on(bill, i)) }
    invariant every i in start..amounts.size { amounts[i] == (old amounts)[i] }

    end = min(start + block_size, amounts.size)
    @categorize(bill, start, end, edit block)
    for line in start..end {
      invariant every i in 0..line { amounts[i] == shifted((old amounts)[i], sign, @on(bill, i)) }
      invariant every i in line..amounts.size { amounts[i] == (old amounts)[i] }

      prove block[line - start] == @category_on(bill, line)
      tariff = @tariffs.get(block[line - start]) else continue
      amounts[line] +%= sign *% tariff.charge(quantities.at(line))
    }

    start = end
  }
}

// Finding a block of lines' categories before their tariffs lets the searches for ranges overlap.
const block_size = 32

fn Rate.categorize(self, bill: Bill, start: Size, end: Size, edit block: [Category; block_size]) {
  proved require start <= end <= start + block_size
  proved require every category in block { @is_padded(category) }

  claim every category in block { @is_padded(category) }
  claim every at in 0..end - start {
    every i in 0..@keys.size { block[at][i] == @key_on(bill, start + at, i) }
  }

  for index, key in @keys {
    invariant every category in block { @is_padded(category) }
    invariant every at in 0..end - start {
      every i in 0..index { block[at][i] == @key_on(bill, start + at, i) }
    }

    column = bill.column(key.field)
    for at in 0..end - start { block[at][index] = key.choice(column.at(start + at)) }
  }
}

spec fn Rate.is_padded(self, category: Category) -> Bool {
  every i in @keys.size..max_key_count { category[i] == 0 }
}

pub proof fn depends_only_on_inputs(rate: Rate, a: Bill, b: Bill, line: Int) {
  require a.is_shaped_like(b), 0 <= line
  require if rate.quantity is some(field) { a.agrees_on(field, b) }
  require every key in rate.keys { a.agrees_on(key.field, b) }

  claim rate.on(a, line) == rate.on(b, line)

  if rate.quantity is some(field) { bills.agree_on_any_line(a, b, field, line) }
}

pub fn Rate.inputs(self) -> List<Field> {
  var inputs = @keys.map(key => key.field)
  if @quantity is some(field) { inputs.push(field) }
  inputs
}

pub fn Rate.has_price(self) -> Bool { not are_flat(@tariffs) }

pub fn Rate.has_ranges(self) -> Bool { @keys.any(key => key.has_ranges()) }

// A rate with keys takes a line for each tariff.
pub fn Rate.describe(self, layout: Layout) -> Text {
  if @keys.is_empty() and @tariffs.size == 1 {
    return @describe_tariff(layout, @tariffs.key_at(0), @tariffs.value_at(0))
  }

  var tariffs = @tariffs.entry_list()
  if @has_ranges() { tariffs.sort_by(entry => entry.key) }

  var text = "by {@keys.map(key => layout.name(key.field)).join(", ")}"
  for entry in tariffs {
    labels = List.filled_by(@keys.size, i => "{@keys[i].label(entry.key[i])}")
    text.add("\n  {labels.join(", ")}: {@describe_tariff(layout, entry.key, entry.value)}")
  }

  text
}

fn Rate.describe_tariff(self, layout: Layout, category: Category, tariff: Tariff) -> Text {
  text = tariff.describe(@quantity.map(field => layout.name(field)) else "1")
  field = @waiver(category, tariff) else return text
  "{text}, or 0 if {layout.name(field)} is 0"
}

// The field that a flat fee's description names, as in "25, or 0 if calls.seconds is 0". There's
// none if the fee is 0 anyway, or if its labels rule out a quantity of 0.
fn Rate.waiver(self, category: Category, tariff: Tariff) -> Field? {
  quantity = try @quantity
  can_be_zero =
    @keys.size.all_below(i => @keys[i].field != quantity or @keys[i].choice(0) == category[i])
  if tariff.price == 0 and tariff.charge(1) != 0 and can_be_zero { quantity } else { none }
}

// Whether the labels that `describe` shows for a category cover a line's values.
spec fn Rate.is_described_for(self, category: Category, bill: Bill, line: Int) -> Bool {
  @tariffs.has(category)
    and every i, key in @keys { key.label(category[i]).covers(bill.amount(key.field, line)) }
}

// A line is charged by whichever tariff is described for it, and is predicted to be 0 if none is.
pub proof fn charges_as_described(rate: Rate, bill: Bill, line: Size) {
  claim every category, tariff in rate.tariffs {
    if rate.is_described_for(category, bill, line) {
      rate.on(bill, line) == tariff.charge(rate.quantity_on(bill, line))
    }
  }

  claim rate.on(bill, line) == 0
    or any category, _ in rate.tariffs { rate.is_described_for(category, bill, line) }
}

// A flat fee is charged on every line that its labels cover, whatever else the line holds, unless
// its description names a field and that's 0.
pub proof fn charges_flat_fees_as_described(
  rate: Rate,
  category: Category,
  tariff: Tariff,
  bill: Bill,
  line: Size,
) {
  require rate.tariffs.get(category) == tariff, tariff.price == 0
  require rate.is_described_for(category, bill, line)

  spec is_waived = rate.waiver(category, tariff) is some(field) and bill.amount(field, line) == 0
  spec fee = max(tariff.fee, tariff.minimum else tariff.fee)
  claim rate.on(bill, line) == if is_waived { 0 } else { fee }
}

fn Tariff.describe(self, quantity: Str) -> Text {
  var text = if @step == 1 { "{quantity}" } else { "ceil({quantity} / {@step})" }
  if @price != 1 { text.add(" * {@price}") }
  if @per != 1 { text = "round_{@rounding}({text} / {@per})" }
  text = if @price == 0 { "{@fee}" } else { text + sums.describe_addend(@fee) }
  if @minimum is some(minimum) { "max({minimum}, {text})" } else { text }
}
