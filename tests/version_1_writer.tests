// A slow, plain writer of version 1 of both formats. It stands in for the program that wrote the
// old archives, so it shares no code with the package, and mustn't be changed to follow it.

// Table 0 is the summary, which has one line. The sections follow it.
pub type Tables = List<List<List<Int>>>

pub data Place { table: Size, column: Size }

pub type Source =
  | value(Place)
  | previous(Place)
  | first(Place)
  | last(Place)
  | total(Place)
  | subtotal(Place, Place, Int)
  | line_count(Size)

pub data Sum { terms: List<(Source, Bool)>, constant: Int }

pub type Rounding = down | nearest | up

pub data Tariff {
  category: List<Int>,
  step: Int,
  price: Int,
  per: Int,
  rounding: Rounding,
  fee: Int,
  minimum: Int?,
}

pub type Formula = free | sum(Sum) | running(Place?, Sum) | rate(Place, List<Place>, List<Tariff>)

// Each range is its lowest number and its width. The last word is the escape.
pub data Code { center: Int, ranges: List<(Int, Int)>, word_sizes: List<Int> }

pub type Style = plain | exceptions(Int, Code) | repeats(Code)

pub data Step { place: Place, formula: Formula, style: Style, numbers: Code }

pub data OldModel { widths: List<Size>, count_codes: List<Code>, steps: List<Step> }

pub fn OldModel.saved(self) -> List<u8> { with_checksum(0, @contents()) }

pub fn OldModel.record(self, bill: Tables) -> List<u8> {
  var bits = List<Int>()
  for i, code in @count_codes { bits += code.bits(bill[i + 1].size) }
  for step in @steps {
    bits += step.bits(List.filled_by(bill[step.place.table].size, line => {
      step.place.on(bill, line) -% step.prediction(bill, line)
    }))
  }

  var body = List.filled(bits.size.ceil_div(8), u8(0))
  for i, bit in bits { body[i / 8] += u8(bit << (i % 8)) }
  with_checksum(crc32c(0, @contents()), body)
}

fn with_checksum(seed: u32, body: [u8]) -> List<u8> { body + crc32c(seed, body).le_bytes() }

fn crc32c(seed: u32, bytes: [u8]) -> u32 {
  var register = ~seed
  for byte in bytes {
    register ^= u32(byte)
    for _ in 0..8 { register = (register >> 1) ^ ((register & 1) * 0x82f6_3b78) }
  }

  ~register
}

// ## Predictions

fn Place.on(self, bill: Tables, line: Int) -> Int {
  bill[@table][if @table == 0 { 0 } else { line }][@column]
}

fn Place.values(self, bill: Tables) -> List<Int> { bill[@table].map(line => line[@column]) }

fn wrapped_sum(numbers: [Int]) -> Int { Int.wrap(numbers.sum(number => i128(number))) }

fn Source.on(self, bill: Tables, line: Int) -> Int {
  match self {
    :value(place) => place.on(bill, line)
    :previous(place) => if line == 0 { 0 } else { place.on(bill, line - 1) }
    :first(place) => place.values(bill).first() else 0
    :last(place) => place.values(bill).last() else 0
    :total(place) => wrapped_sum(place.values(bill))
    :subtotal(place, key, value) => wrapped_sum(List.filled_by(bill[place.table].size, i => {
      if key.on(bill, i) == value { place.on(bill, i) } else { 0 }
    }))
    :line_count(section) => bill[section + 1].size
  }
}

fn Sum.on(self, bill: Tables, line: Int) -> Int {
  @constant +% wrapped_sum(@terms.map(((source, is_subtracted)) => {
    if is_subtracted { 0 -% source.on(bill, line) } else { source.on(bill, line) }
  }))
}

fn Tariff.charge(self, quantity: Int) -> Int {
  if quantity == 0 { return 0 }
  exact = (quantity / @step + Int(quantity % @step > 0)) *% @price
  nudge = match @rounding {
    :down => 0
    :nearest => @per / 2
    :up => @per - 1
  }

  charge = (if exact < 0 { exact -% nudge } else { exact +% nudge }) / @per +% @fee
  if @minimum is some(minimum) and minimum > charge { minimum } else { charge }
}

pub fn Step.prediction(self, bill: Tables, line: Int) -> Int {
  match @formula {
    :free => 0
    :sum(sum) => sum.on(bill, line)
    :running(opening, change) => {
      start = opening.map(place => place.on(bill, 0)) else 0
      (if line == 0 { start } else { @place.on(bill, line - 1) }) +% change.on(bill, line)
    }
    :rate(quantity, keys, tariffs) => {
      category = keys.map(key => key.on(bill, line))
      tariff = tariffs.first_where(each => each.category == category) else return 0
      tariff.charge(quantity.on(bill, line))
    }
  }
}

// ## A record's bits

fn zigzag(number: Int) -> u64 {
  u64(if number < 0 { -2 * i128(number) - 1 } else { 2 * i128(number) })
}

fn lowest_first(number: i128, width: Int) -> List<Int> {
  List.filled_by(width, i => Int((number >> i) & 1))
}

// Words are numbered from the shortest, and are written from their highest bit.
fn Code.word(self, symbol: Int) -> List<Int> {
  size = @word_sizes[symbol]
  var number = 0
  for other, other_size in @word_sizes {
    if (other_size, other) < (size, symbol) { number += 1 << (size - other_size) }
  }

  lowest_first(number, size).reversed()
}

fn Code.bits(self, number: Int) -> List<Int> {
  if @ranges.find_last_where(((low, _)) => low <= number) is some(symbol) {
    (low, width) = @ranges[symbol]
    offset = i128(number) - low
    if offset >> width == 0 { return @word(symbol) + lowest_first(offset, width) }
  }

  distance = zigzag(number -% @center)
  width = max(distance.bit_width(), 1)
  @word(@ranges.size) + lowest_first(width - 1, 6) + lowest_first(distance, width)
}

fn Step.bits(self, column: [Int]) -> List<Int> {
  var bits = List<Int>(), gap = 0, seen = List<Int>()
  for line, number in column {
    match @style {
      :plain => bits += @numbers.bits(number)
      :exceptions(usual, marks) => {
        gap += 1
        if number != usual {
          bits += marks.bits(replace(edit gap, 0)) + @numbers.bits(number)
        } else if line == column.size - 1 {
          bits += marks.bits(0)
        }
      }
      :repeats(marks) => {
        mark = seen.find(number).map(index => index + 1) else 0
        bits += marks.bits(mark)
        if mark == 0 {
          bits += @numbers.bits(number)
          seen.push(number)
        }
      }
    }
  }

  bits
}

// ## A model's bytes

fn unsigned(number: i128) -> List<u8> {
  if number < 128 {
    [u8(number)]
  } else {
    concat([[u8(128 + number % 128)], unsigned(number / 128)])
  }
}

fn signed(number: Int) -> List<u8> { unsigned(zigzag(number)) }

fn optional(number: Int?) -> List<u8> {
  if number is some(present) { unsigned(1) + signed(present) } else { [0] }
}

fn counted<T>(items: [T], bytes_of: fn(T) -> List<u8>) -> List<u8> {
  unsigned(items.size) + items.flat_map(bytes_of)
}

// Every field and section is called "x".
const name: List<u8> = [1, 'x']

fn names(count: Size) -> List<u8> { counted(List.filled(count, 0), _ => name) }

fn Place.bytes(self) -> List<u8> {
  optional(if @table == 0 { none } else { @table - 1 }) + unsigned(@column)
}

fn Source.bytes(self) -> List<u8> {
  match self {
    :value(place) => unsigned(0) + place.bytes()
    :previous(place) => unsigned(1) + place.bytes()
    :first(place) => unsigned(2) + place.bytes()
    :last(place) => unsigned(3) + place.bytes()
    :total(place) => unsigned(4) + place.bytes()
    :subtotal(place, key, value) => unsigned(5) + place.bytes() + key.bytes() + signed(value)
    :line_count(section) => unsigned(6) + unsigned(section)
  }
}

fn Sum.bytes(self) -> List<u8> {
  counted(@terms, ((source, is_subtracted)) => source.bytes() + unsigned(Int(is_subtracted)))
    + signed(@constant)
}

fn Tariff.bytes(self) -> List<u8> {
  (@category + [@step, @price, @per]).flat_map(signed)
    + unsigned(Int(@rounding))
    + signed(@fee)
    + optional(@minimum)
}

fn Formula.bytes(self) -> List<u8> {
  match self {
    :free => unsigned(0)
    :sum(sum) => unsigned(1) + sum.bytes()
    :running(none, change) => unsigned(2) + change.bytes()
    :running(some(opening), change) => unsigned(3) + opening.bytes() + change.bytes()
    :rate(quantity, keys, tariffs) => unsigned(4)
      + quantity.bytes()
      + counted(keys, key => key.bytes())
      + counted(tariffs, tariff => tariff.bytes())
  }
}

fn Code.bytes(self) -> List<u8> {
  var bytes = signed(@center) + unsigned(@word_sizes[@ranges.size]) + unsigned(@ranges.size)
  for i, (low, width) in @ranges {
    previous = if i == 0 { @center } else { @ranges[i - 1].0 }
    bytes += signed(low -% previous) + unsigned(width) + unsigned(@word_sizes[i])
  }

  bytes
}

fn Step.bytes(self) -> List<u8> {
  style = match @style {
    :plain => unsigned(0)
    :exceptions(usual, marks) => unsigned(1) + signed(usual) + marks.bytes()
    :repeats(marks) => unsigned(2) + marks.bytes()
  }

  @place.bytes() + @formula.bytes() + style + @numbers.bytes()
}

fn OldModel.contents(self) -> List<u8> {
  concat([
    "BPM",
    unsigned(1),
    names(@widths[0]),
    counted(@widths[1..], width => name + names(width)),
    @count_codes.flat_map(code => code.bytes()),
    counted(@steps, step => step.bytes()),
  ])
}
