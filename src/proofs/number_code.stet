// Why no two words clash, and why the table finds the one that was written.

part of number_code

// No string of bits starts with two of these words.
spec fn is_prefix_free(words: [u16], sizes: [WordSize]) -> Bool {
  words.size == sizes.size and every a in 0..words.size {
    every b in 0..words.size { a == b or are_apart(words[a], sizes[a], words[b], sizes[b]) }
  }
}

spec fn are_words_for(words: [u16], ranges: [Range], escape_size: WordSize) -> Bool {
  words.size == ranges.size + 1 and every a, word in words {
    size = word_size(ranges, escape_size, a)
    word < 1 << size and every b, other in words {
      a == b or are_apart(word, size, other, word_size(ranges, escape_size, b))
    }
  }
}

spec fn are_apart(a: u16, a_size: WordSize, b: u16, b_size: WordSize) -> Bool {
  opaque

  every bits in 0..1 << max_word_size {
    not (starts_with_word(bits, a, a_size) and starts_with_word(bits, b, b_size))
  }
}

// Read from its first bit down, a word stands for a span of 16-bit numbers. The spans don't
// overlap.
spec fn is_aligned(start: Int, size: WordSize) -> Bool {
  opaque

  start % (1 << (16 - size)) == 0
}

spec fn ends_by(word: u16, size: WordSize, end: Int) -> Bool {
  word < 1 << size and span_end(word, size) <= end
}

spec fn span_end(word: u16, size: WordSize) -> Int {
  opaque

  Int(word.reverse_bits()) + (1 << (16 - size))
}

proof fn next_word_fits(start: u16, size: WordSize) {
  require is_aligned(start, size)

  claim ends_by(start.reverse_bits(), size, Int(start) + (1 << (16 - size)))
}

proof fn stays_aligned(start: Int, size: WordSize, longer: WordSize) {
  require 0 <= start, is_aligned(start, size), size <= longer

  claim is_aligned(start + (1 << (16 - size)), longer)
}

proof fn later_word_is_apart(word: u16, size: WordSize, start: u16, longer: WordSize) {
  require ends_by(word, size, start), size <= longer

  claim are_apart(word, size, start.reverse_bits(), longer)
  claim are_apart(start.reverse_bits(), longer, word, size)

  prove Int(start.reverse_bits()) % (1 << size) != word
  prove every bits in 0..1 << max_word_size {
    bits % (1 << longer) % (1 << size) == bits % (1 << size)
  }
}

proof fn finds_slot(code: NumberCode, bits: u64, bytes: [u8], position: Int, symbol: Int) {
  size = word_size(code.ranges, code.escape_size, symbol)

  require low_bits.is_buffer_at(bits, bytes, position, bit_stream.peek_size)
  require 0 <= symbol < code.words.size, number_at(bytes, position, size) == code.words[symbol]

  index = Int(u16.wrap(bits)) & (code.slots.size - 1)
  claim code.slots[index].symbol == symbol
  claim code.slots[index].bit_count == slot_for(code.ranges, symbol).1

  bit_stream.field_of_peek(bits, bytes, position, 0, size)
  index_keeps_word(bits, code.slots.size, size)
}

proof fn index_keeps_word(bits: u64, slot_count: Size, size: WordSize) {
  require slot_count.is_power_of_two(), 1 << size <= slot_count <= 1 << max_word_size

  claim (Int(u16.wrap(bits)) & (slot_count - 1)) % (1 << size)
    == bit_stream.lowest(bits, size) by bits
}

spec fn share_at(sizes: [WordSize], symbol: Int) -> Int {
  claim result >= 0

  if sizes.get(symbol) is some(size) { share_of(size) } else { 0 }
}

proof fn shares_in_any_order(sizes: [WordSize], order: [Int]) {
  require sizes.size <= Size.largest(), order.all_distinct(symbol => symbol)
  require every symbol in order { 0 <= symbol < sizes.size },
    every symbol in 0..sizes.size { order.has(symbol) }

  claim order.sum(i => share_at(sizes, i)) == sizes.sum(size => share_of(size))

  orders.has_each_once(order, sizes.size)
}
