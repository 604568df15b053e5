// A prefix code for numbers. Each code word names a range, and is followed by the number's offset
// in that range. A number in none of the ranges is written as the escape word, six bits for a width
// less one, and then its zigzagged distance from the center, in that width.

part proofs/number_code

import cursor { Cursor }
import leb128
import cursor/low_bits { number_at }
import ./bit_stream { Reader, Width, Writer, begins_with }
import ./proofs/orders
import ./wire { int_bytes, size_bytes }

// This keeps a decoding table within 4 KB, so that a whole bill's tables stay in the cache.
pub const max_word_size = 10

pub type WordSize = Int where 0 <= it <= max_word_size

// The 2^width numbers that start at low, and the size of their code word.
pub data Range { low: Int, width: Width, word_size: WordSize }

// A symbol is a range's index. The escape is the symbol after the last range.
pub type NumberCode {
  pub readonly ranges: List<Range>,
  pub readonly escape_size: WordSize,
  pub readonly center: Int,
  words: List<u16>,
  slots: List<Slot>,
} where words.size == ranges.size + 1 and slots.size.is_power_of_two()
  // The tables follow from the fields that are saved.
  claim make_a_code(@ranges, @escape_size)
  claim @words == canonical_words(word_sizes(@ranges, @escape_size))
  claim are_words_for(@words, @ranges, @escape_size)
  claim @slots == decoding_table(@ranges, @escape_size, @words)
  claim every slot in @slots { slot.bit_count == slot_for(@ranges, slot.symbol).1 }
  // Whatever bits follow a word, the table gives that word's symbol.
  claim every symbol in 0..@words.size {
    size = word_size(@ranges, @escape_size, symbol)
    leads_to(@slots, @words[symbol], size, slot_for(@ranges, symbol))
  }

// An entry in the decoding table. bit_count covers a word and its offset, so finding the next
// number waits for only this lookup.
data Slot { symbol: u16, bit_count: u8 }

// The escape's own bit_count isn't known from its word, so its slot has more than any peek.
spec fn slot_for(ranges: [Range], symbol: Int) -> (Int, Int) {
  (symbol, if ranges.get(symbol) is some(range) { range.word_size + range.width } else { 255 })
}

spec fn word_size(ranges: [Range], escape_size: WordSize, symbol: Int) -> WordSize {
  ranges.get(symbol)?.word_size else escape_size
}

// Whether every index that starts with a word has this symbol and bit_count.
spec fn leads_to(slots: [Slot], word: u16, size: WordSize, slot: (Int, Int)) -> Bool {
  word < 1 << size <= slots.size <= 1 << max_word_size and every bits in 0..slots.size {
    if starts_with_word(bits, word, size) {
      slots[bits].symbol == slot.0 and slots[bits].bit_count == slot.1
    }
  }
}

spec fn starts_with_word(bits: Int, word: u16, size: WordSize) -> Bool {
  opaque

  bits % (1 << size) == word
}

pub fn NumberCode.of(take ranges: List<Range>, escape_size: WordSize, center: Int) -> NumberCode? {
  claim (result is not none) == make_a_code(ranges, escape_size)
  claim if result is some(code) {
    code.ranges == ranges and code.escape_size == escape_size and code.center == center
  }

  if not make_a_code(ranges, escape_size) { return none }
  words = canonical_words(word_sizes(ranges, escape_size))
  slots = decoding_table(ranges, escape_size, words)
  NumberCode { ranges, escape_size, center, words, slots }
}

// The code for a column that has no marks.
pub fn NumberCode.only_escape() -> NumberCode {
  claim result.is_only_escape()

  NumberCode.of([], 0, 0) else panic("one word of no bits is a complete code")
}

pub spec fn NumberCode.is_only_escape(self) -> Bool {
  @ranges.is_empty() and @escape_size == 0 and @center == 0
}

// Whether the ranges are in order, and every string of bits starts with just one word.
fn make_a_code(ranges: [Range], escape_size: WordSize) -> Bool {
  share_of(escape_size) + ranges.sum(range => share_of(range.word_size)) == share_of(0)
    and ranges.is_sorted_by(range => range.low)
}

// How many strings of the longest size start with a word of this one.
fn share_of(size: WordSize) -> Int { 1 << (max_word_size - size) }

fn word_sizes(ranges: [Range], escape_size: WordSize) -> List<WordSize> {
  claim never panics
  claim result.size == ranges.size + 1
  claim result.sum(size => share_of(size))
    == share_of(escape_size) + ranges.sum(range => share_of(range.word_size))
  claim every symbol, size in result { size == word_size(ranges, escape_size, symbol) }

  var sizes: List<WordSize> = ranges.map(range => range.word_size)
  sizes.push(escape_size)
  sizes
}

fn decoding_table(ranges: [Range], escape_size: WordSize, words: [u16]) -> List<Slot> {
  proved require make_a_code(ranges, escape_size), are_words_for(words, ranges, escape_size)

  claim never panics
  claim result.size.is_power_of_two() and result.size <= 1 << max_word_size
  claim every slot in result { slot.bit_count == slot_for(ranges, slot.symbol).1 }
  claim every symbol, word in words {
    leads_to(result, word, word_size(ranges, escape_size, symbol), slot_for(ranges, symbol))
  }

  longest = max(ranges.map(range => range.word_size).max() else 0, escape_size)
  var slots = List.filled(1 << longest, Slot { symbol: u16(ranges.size), bit_count: 255 })
  for symbol, range in ranges {
    invariant every each in slots { each.bit_count == slot_for(ranges, each.symbol).1 }
    invariant every done, word in words {
      if done < symbol or done == ranges.size {
        leads_to(slots, word, word_size(ranges, escape_size, done), slot_for(ranges, done))
      }
    }

    slot = Slot { symbol: u16(symbol), bit_count: u8(range.word_size + range.width) }
    fill_slots(edit slots, words[symbol], range.word_size, slot)
  }

  slots
}

fn fill_slots(edit slots: [Slot], word: u16, size: WordSize, slot: Slot) {
  proved require word < 1 << size

  claim every bits in 0..slots.size {
    slots[bits] == if starts_with_word(bits, word, size) { slot } else { (old slots)[bits] }
  }

  var next = Int(word)
  while next < slots.size {
    invariant next >= 0 and starts_with_word(next, word, size)
    invariant every bits in 0..slots.size {
      slots[bits]
        == if bits < next and starts_with_word(bits, word, size) { slot } else { (old slots)[bits] }
    }

    slots[next] = slot
    next += 1 << size
  }
}

// Numbers the words from shortest to longest, as DEFLATE does, with the first bit lowest.
fn canonical_words(sizes: [WordSize]) -> List<u16> {
  proved require sizes.sum(size => share_of(size)) == share_of(0)

  claim never panics
  claim is_prefix_free(result, sizes)
  claim every symbol in 0..sizes.size { result[symbol] < 1 << sizes[symbol] }

  var words = List.filled(sizes.size, u16(0)), next = 0
  order = sizes.sorted_indexes((a, b) => a < b)
  proof shares_in_any_order(sizes, order)
  for at, symbol in order {
    invariant next == 64 * order[..at].sum(i => share_at(sizes, i)) and next >= 0

    // Shorter words came first, so `next` is a multiple of each span that's still to come.
    invariant every i in at..order.size { is_aligned(next, sizes[order[i]]) }
    invariant every i in 0..at { ends_by(words[order[i]], sizes[order[i]], next) }
    invariant every i in 0..at {
      every j in 0..at {
        i == j or are_apart(words[order[i]], sizes[order[i]], words[order[j]], sizes[order[j]])
      }
    }

    prove 1 << (16 - sizes[symbol]) == 64 * share_at(sizes, symbol)
    start = u16(next)
    prove every i in 0..at {
      are_apart(words[order[i]], sizes[order[i]], start.reverse_bits(), sizes[symbol])
        and are_apart(start.reverse_bits(), sizes[symbol], words[order[i]], sizes[order[i]])
    } by {
      later_word_is_apart(words[order[i]], sizes[order[i]], start, sizes[symbol])
    }

    proof next_word_fits(start, sizes[symbol])
    prove every i in at..order.size {
      is_aligned(next + (1 << (16 - sizes[symbol])), sizes[order[i]])
    } by {
      stays_aligned(next, sizes[symbol], sizes[order[i]])
    }

    words[symbol] = start.reverse_bits()
    next += 1 << (16 - sizes[symbol])
  }

  words
}

// Whether the bits at this position are the ones for a number.
pub spec fn NumberCode.is_at(self, bytes: [u8], position: Int, number: Int) -> Bool {
  opaque

  if @symbol_for(number) is some(symbol) {
    range = @ranges[symbol]
    number_at(bytes, position, range.word_size) == @words[symbol]
      and number_at(bytes, position + range.word_size, range.width) == u64.wrap(number -% range.low)
  } else {
    (distance, width) = @escaped(number)
    number_at(bytes, position, @escape_size) == @words[@ranges.size]
      and number_at(bytes, position + @escape_size, 6) == width - 1
      and number_at(bytes, position + @escape_size + 6, width) == distance
  }
}

pub inline fn NumberCode.write(self, edit writer: Writer, number: Int) {
  claim writer.position() == (old writer).position() + @bit_count(number)
  claim every bytes: List<u8> {
    if begins_with(bytes, writer) {
      begins_with(bytes, old writer) and @is_at(bytes, (old writer).position(), number)
    }
  }

  prove every symbol in 0..@words.size {
    u64(@words[symbol]).bit_width() <= word_size(@ranges, @escape_size, symbol)
  }

  if @symbol_for(number) is some(symbol) {
    range = @ranges[symbol]
    bit_stream.put(edit writer, @words[symbol], range.word_size)
    bit_stream.put(edit writer, u64.wrap(number -% range.low), range.width)
  } else {
    (distance, width) = @escaped(number)
    bit_stream.put(edit writer, @words[@ranges.size], @escape_size)
    bit_stream.put(edit writer, u64(width - 1), 6)
    bit_stream.put(edit writer, distance, width)
  }
}

// Returns how many bits `write` would write.
pub fn NumberCode.bit_count(self, number: Int) -> Size {
  symbol = @symbol_for(number) else return @escape_size + 6 + @escaped(number).1
  @ranges[symbol].word_size + @ranges[symbol].width
}

pub inline fn NumberCode.read(self, edit reader: Reader) -> Int {
  claim reader.bytes == old reader.bytes
  claim every number: Int {
    if @is_at(reader.bytes, old reader.position, number) {
      result == number and reader.position == old reader.position + @bit_count(number)
    }
  }

  bits = reader.peek()
  slot = @slots[Int(u16.wrap(bits)) & (@slots.size - 1)]
  prove every symbol in 0..@words.size {
    if number_at(reader.bytes, reader.position, word_size(@ranges, @escape_size, symbol))
        == @words[symbol] {
      slot.symbol == symbol and slot.bit_count == slot_for(@ranges, symbol).1
    }
  } by {
    finds_slot(self, bits, reader.bytes, reader.position, symbol)
  }

  if slot.bit_count <= bit_stream.peek_size {
    range = @ranges[slot.symbol]
    proof if range.word_size + range.width <= bit_stream.peek_size {
      bit_stream.field_of_peek(bits, reader.bytes, reader.position, range.word_size, range.width)
    }

    reader.skip(slot.bit_count)
    return range.low +% Int.wrap(bit_stream.lowest(bits >> range.word_size, range.width))
  }

  if @ranges.get(slot.symbol) is some(wide_range) {
    reader.skip(u8(wide_range.word_size))
    return wide_range.low +% Int.wrap(reader.next(wide_range.width))
  }

  reader.skip(u8(@escape_size))
  width = Int(reader.next(6)) + 1
  @center +% leb128.from_zigzag(reader.next(width))
}

// Returns the last range that starts at or below the number, if it reaches that far.
inline fn NumberCode.symbol_for(self, number: Int) -> Int? {
  symbol = @ranges.partition_point(range => range.low <= number) - 1
  range = try @ranges.get(symbol)
  if u64.wrap(number -% range.low).bit_width() <= range.width { symbol } else { none }
}

fn NumberCode.escaped(self, number: Int) -> (u64, Width) {
  distance = leb128.zigzag(number -% @center)
  (distance, max(distance.bit_width(), 1))
}

pub spec fn NumberCode.saved(self) -> [u8] {
  opaque

  @saved_header() + @saved_ranges(0)
}

spec fn NumberCode.saved_header(self) -> [u8] {
  int_bytes(@center) + size_bytes(@escape_size) + size_bytes(@ranges.size)
}

// The bytes for the ranges from this one on.
spec fn NumberCode.saved_ranges(self, index: Size) -> [u8] {
  decreases @ranges.size - index

  claim result.size >= @ranges.size - index

  range = @ranges.get(index) else return []
  range_bytes(range, @low_before(index)) + @saved_ranges(index + 1)
}

spec fn range_bytes(range: Range, previous: Int) -> [u8] {
  int_bytes(range.low -% previous) + size_bytes(range.width) + size_bytes(range.word_size)
}

spec fn NumberCode.low_before(self, index: Int) -> Int { @ranges.get(index - 1)?.low else @center }

pub fn NumberCode.save(self, edit out: List<u8>) {
  claim out == old out + @saved()

  wire.put_int(edit out, @center)
  wire.put_size(edit out, @escape_size)
  wire.put_size(edit out, @ranges.size)
  var previous = @center
  for at, range in @ranges {
    invariant previous == @low_before(at) and out + @saved_ranges(at) == old out + @saved()

    wire.put_int(edit out, range.low -% previous)
    wire.put_size(edit out, range.width)
    wire.put_size(edit out, range.word_size)
    previous = range.low
  }
}

pub fn NumberCode.load(edit input: Cursor) -> NumberCode {
  claim every code: NumberCode {
    if (old input.rest).starts_with(code.saved()) {
      succeeds and result == code and old input.rest == code.saved() + input.rest
    }
  }

  center = wire.read_int(edit input)
  escape_size = wire.read_size_up_to(edit input, max_word_size)
  count = wire.read_list_size(edit input)
  var low = center, ranges = List<Range>()
  for at in 0..count {
    invariant every code: NumberCode {
      if (old input.rest).starts_with(code.saved()) {
        (center, escape_size, count) == (code.center, code.escape_size, code.ranges.size)
          and ranges == code.ranges[..at]
          and low == code.low_before(at)
          and input.rest == code.saved_ranges(at) + (old input.rest)[code.saved().size..]
      }
    }

    range = read_range(edit input, low)
    ranges.push(range)
    low = range.low
  }

  NumberCode.of(ranges, escape_size, center) else fail wire.Malformed {}
}

fn read_range(edit input: Cursor, previous: Int) -> Range {
  claim every range: Range {
    if (old input.rest).starts_with(range_bytes(range, previous)) {
      succeeds and result == range and old input.rest == range_bytes(range, previous) + input.rest
    }
  }

  low = previous +% wire.read_int(edit input)
  width = wire.read_size_up_to(edit input, 64)
  Range { low, width, word_size: wire.read_size_up_to(edit input, max_word_size) }
}
