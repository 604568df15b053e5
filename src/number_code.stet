// A prefix code for numbers. Each code word names a range, and is followed by the number's offset
// in that range. A number in none of the ranges is written as the escape word, six bits for a width
// less one, and then its zigzagged distance from the center, in that width.

import cursor { Cursor }
import leb128
import ./bit_stream { Reader, Width, Writer }
import ./wire

// This keeps a decoding table within 4 KB, so that a whole bill's tables stay in the cache.
pub const max_word_size = 10

pub type WordSize = Int where 0 <= it <= max_word_size

// The 2^width numbers that start at low, and the size of their code word.
pub data Range { low: Int, width: Width, word_size: WordSize }

// A symbol is a range's index. The escape is the symbol after the last range.
pub type NumberCode {
  pub readonly ranges: List<Range>,
  pub readonly escape_size: WordSize,
  pub readonly center: Int,
  words: List<u16>,
  slots: List<Slot>,
} where words.size == ranges.size + 1 and slots.size.is_power_of_two()

// An entry in the decoding table. bit_count covers a word and its offset, so finding the next
// number waits for only this lookup.
data Slot { symbol: u16, bit_count: u8 }

// Returns none unless the ranges are in order, and every string of bits starts with just one word.
pub fn NumberCode.of(take ranges: List<Range>, escape_size: WordSize, center: Int) -> NumberCode? {
  var sizes = ranges.map(range => range.word_size)
  sizes.push(escape_size)
  if sizes.sum(size => 1 << (max_word_size - size)) != 1 << max_word_size { return none }
  if not ranges.is_sorted_by(range => range.low) { return none }

  words = canonical_words(sizes)
  longest = sizes.max() else panic("there's always an escape")
  var slots = List.filled(1 << longest, Slot { symbol: u16(ranges.size), bit_count: 255 })
  for symbol, range in ranges {
    slot = Slot { symbol: u16(symbol), bit_count: u8(range.word_size + range.width) }
    for rest in 0..1 << (longest - range.word_size) {
      slots[(rest << range.word_size) + words[symbol]] = slot
    }
  }

  NumberCode { ranges, escape_size, center, words, slots }
}

// Numbers the words from shortest to longest, as DEFLATE does, with the first bit lowest.
fn canonical_words(sizes: [Int]) -> List<u16> {
  var words = List.filled(sizes.size, u16(0)), next = 0
  for symbol in sizes.sorted_indexes((a, b) => a < b) {
    words[symbol] = u16(next).reverse_bits()
    next += 1 << (16 - sizes[symbol])
  }

  words
}

pub inline fn NumberCode.write(self, edit writer: Writer, number: Int) {
  if @symbol_for(number) is some(symbol) {
    range = @ranges[symbol]
    writer.put(@words[symbol], range.word_size)
    bit_stream.put(edit writer, u64.wrap(number -% range.low), range.width)
  } else {
    (distance, width) = @escaped(number)
    writer.put(@words[@ranges.size], @escape_size)
    writer.put(width - 1, 6)
    bit_stream.put(edit writer, distance, width)
  }
}

// Returns how many bits `write` would write.
pub fn NumberCode.bit_count(self, number: Int) -> Size {
  symbol = @symbol_for(number) else return @escape_size + 6 + @escaped(number).1
  @ranges[symbol].word_size + @ranges[symbol].width
}

pub inline fn NumberCode.read(self, edit reader: Reader) -> Int {
  bits = reader.peek()
  slot = @slots[Int(u16.wrap(bits)) & (@slots.size - 1)]
  if slot.bit_count <= bit_stream.peek_size {
    reader.skip(slot.bit_count)
    range = @ranges[slot.symbol]
    return range.low +% Int.wrap(bit_stream.lowest(bits >> range.word_size, range.width))
  }

  if @ranges.get(slot.symbol) is some(wide_range) {
    reader.skip(u8(wide_range.word_size))
    return wide_range.low +% Int.wrap(reader.next(wide_range.width))
  }

  reader.skip(u8(@escape_size))
  width = Int(reader.next(6)) + 1
  @center +% leb128.from_zigzag(reader.next(width))
}

// Returns the last range that starts at or below the number, if it reaches that far.
inline fn NumberCode.symbol_for(self, number: Int) -> Int? {
  symbol = @ranges.partition_point(range => range.low <= number) - 1
  range = try @ranges.get(symbol)
  if u64.wrap(number -% range.low).bit_width() <= range.width { symbol } else { none }
}

fn NumberCode.escaped(self, number: Int) -> (u64, Width) {
  distance = leb128.zigzag(number -% @center)
  (distance, max(distance.bit_width(), 1))
}

pub fn NumberCode.save(self, edit out: List<u8>) {
  wire.put_int(edit out, @center)
  wire.put_size(edit out, @escape_size)
  wire.put_size(edit out, @ranges.size)
  var previous = @center
  for range in @ranges {
    wire.put_int(edit out, range.low -% previous)
    wire.put_size(edit out, range.width)
    wire.put_size(edit out, range.word_size)
    previous = range.low
  }
}

pub fn NumberCode.load(edit input: Cursor) -> NumberCode {
  center = input.zigzag_varint()
  escape_size = wire.read_size_up_to(edit input, max_word_size)
  var low = center
  ranges = List.filled_by(wire.read_list_size(edit input), _ => {
    low +%= input.zigzag_varint()
    width = wire.read_size_up_to(edit input, 64)
    Range { low, width, word_size: wire.read_size_up_to(edit input, max_word_size) }
  })

  NumberCode.of(ranges, escape_size, center) else fail wire.Malformed {}
}
