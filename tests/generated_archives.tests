// Makes up models that no search would find, and has the plain writer of version 1 archive bills
// with them.

import billpack { Bill, Model, Positive }
import random { Rng }
import ./helpers { lines_of }
import ./version_1_writer {
  Code, Formula, OldModel, Place, Rounding, Source, Step, Style, Sum, Tables, Tariff,
}

type Maker { rng: Rng }

fn Maker.one_of<T: Copy>(edit self, items: [T]) -> T { items[@rng.below(items.size)] }

// Most are tiny, so that keys match and numbers repeat.
fn Maker.number(edit self) -> Int {
  match @rng.below(10) {
    0 => @one_of([Int.min_value(), Int.max_value()])
    1 => Int.wrap(@rng.next()) >> @rng.below(64)
    2..=4 => @rng.between(-300, 300)
    else => @rng.between(-1, 1)
  }
}

fn Maker.positive(edit self) -> Int { @one_of([1, 2, 3, 4, 10, 60, 1 << 40, Int.max_value()]) }

fn Maker.code(edit self) -> Code {
  // Splitting a word in two keeps a code complete. Favoring the newest gives some long words.
  var word_sizes: List<Int> = [0]
  for _ in 0..@rng.below(16) {
    split = if @rng.chance(0.8) { word_sizes.size - 1 } else { @rng.below(word_sizes.size) }
    if word_sizes[split] == 10 { continue }
    word_sizes[split] += 1
    word_sizes.push(word_sizes[split])
  }

  @rng.shuffle(edit word_sizes)
  ranges = List.filled_by(word_sizes.size - 1, _ => (@number(), @rng.below(@one_of([4, 65]))))
  Code { center: @number(), ranges: ranges.sorted(), word_sizes }
}

fn beside(table: Size, places: [Place]) -> List<Place> {
  places.filter(place => place.table == 0 or place.table == table)
}

fn Maker.source(edit self, table: Size, known: [Place]) -> Source {
  place = @one_of(known)
  match @rng.below(7) {
    0 => :value(@one_of(beside(table, known)))
    1 => :previous(@one_of(beside(table, known)))
    2 => :first(place)
    3 => :last(place)
    4 => :total(place)
    5 => :subtotal(place, @one_of(beside(place.table, known)), @number())
    else => :line_count(@rng.below(section_count))
  }
}

fn Maker.sum(edit self, table: Size, known: [Place]) -> Sum {
  terms = List.filled_by(@rng.below(4), _ => (@source(table, known), @rng.chance(0.5)))
  Sum { terms, constant: @number() }
}

fn Maker.rate(edit self, inputs: [Place]) -> Formula {
  keys = List.filled_by(@rng.below(4), _ => @one_of(inputs))
  categories = List.filled_by(@rng.below(20), _ => keys.map(_ => @number()))
  tariffs = Set.of(categories).keys().map(category => Tariff {
    category,
    step: @positive(),
    price: @number(),
    per: @positive(),
    rounding: @one_of(Rounding.all),
    fee: @number(),
    minimum: if @rng.chance(0.3) { @number() } else { none },
  })

  :rate(@one_of(inputs), keys, tariffs)
}

fn Maker.formula(edit self, table: Size, known: [Place]) -> Formula {
  if beside(table, known).is_empty() { return :free }
  match @rng.below(5) {
    0 => :free
    1 => :sum(@sum(table, known))
    2 => :running(none, @sum(table, known))
    3 => :running(@rng.choice(beside(0, known)), @sum(table, known))
    else => @rate(beside(table, known))
  }
}

fn Maker.style(edit self) -> Style {
  match @rng.below(3) {
    0 => :plain
    1 => :exceptions(@one_of([0, @number()]), @code())
    else => :repeats(@code())
  }
}

const section_count = 2

fn Maker.model(edit self) -> OldModel {
  widths: List<Size> = List.filled_by(1 + section_count, _ => @rng.below(6))
  var places = List<Place>()
  for table, width in widths {
    places += List.filled_by(width, column => Place { table, column })
  }

  @rng.shuffle(edit places)
  steps = List.filled_by(places.size, i => {
    formula = @formula(places[i].table, places[..i])
    Step { place: places[i], formula, style: @style(), numbers: @code() }
  })

  OldModel { widths, count_codes: List.filled_by(section_count, _ => @code()), steps }
}

fn Maker.bill(edit self, model: OldModel, slip_chance: F64) -> Tables {
  var bill = List.filled_by(model.widths.size, table => {
    line_count = if table == 0 { 1 } else { @one_of([0, 1, 2, 7, 40]) }
    List.filled(line_count, List.filled(model.widths[table], 0))
  })

  for step in model.steps {
    for line in 0..bill[step.place.table].size {
      slip = if step.formula is :free or @rng.chance(slip_chance) { @number() } else { 0 }
      bill[step.place.table][line][step.place.column] = step.prediction(bill, line) +% slip
    }
  }

  bill
}

fn as_issued(widths: [Size], tables: Tables) -> Bill {
  sections =
    List.filled_by(section_count, section => lines_of(widths[section + 1], tables[section + 1]))
  Bill { summary: tables[0][0], sections }
}

test "whatever version 1 could have stored still opens, and is still written that way" (seed: Int) {
  var maker = Maker { rng: random.new(seed) }
  old_model = maker.model()
  model = Model.from_bytes(old_model.saved())
  expect model.to_bytes() == old_model.saved()

  for slip_chance in [0.0, 0.2, 1.0] {
    tables = maker.bill(old_model, slip_chance)
    (record, bill) = (old_model.record(tables), as_issued(old_model.widths, tables))
    expect model.decode(record) == bill
    expect model.encode(bill) == record
  }
}

// Nothing is proved of the searches, and these samples lead them to huge prices and wrapping sums.
test "learning from odd arithmetic gives the same model each time, and it works" (seed: Int) {
  set_time_limit(120s)
  var maker = Maker { rng: random.new(seed) }
  old_model = maker.model()
  layout = Model.from_bytes(old_model.saved()).layout()
  slip_chance = maker.one_of([0.0, 0.1])
  sample = List.filled_by(
    maker.rng.below(6),
    _ => as_issued(old_model.widths, maker.bill(old_model, slip_chance)),
  )

  steps: List<Positive> = [1, maker.positive()]
  model = billpack.learn(layout, sample, steps)
  expect billpack.learn(layout, sample, steps).to_bytes() == model.to_bytes()
  for bill in sample { expect model.decode(model.encode(bill)) == bill }
}
