// Reads and writes fields of up to 64 bits, lowest bit first.

import cursor/low_bits { bit_at, low_mask, number_at }

pub type Writer = low_bits.Writer
pub type Width = Int where 0 <= it <= 64

// One peek holds at least this many of the next bits.
pub const peek_size = 56

// Whether some bytes begin with all that has been written. A writer's claims are about any such
// bytes, so they stay true whatever is written later.
pub spec fn begins_with(bytes: [u8], writer: Writer) -> Bool {
  opaque

  every i in 0..writer.position() {
    bit_at(bytes, i) == low_bits.written_bit(writer.out, writer.out.size, writer.buffer, i)
  }
}

// Whether there's nothing from this bit on, but the zeros that fill the last byte.
pub spec fn ends_at(bytes: [u8], position: Int) -> Bool {
  bytes.size == position.ceil_div(8)
    and every i in position..8 * bytes.size { bit_at(bytes, i) == 0 }
}

pub inline fn put(edit writer: Writer, bits: u64, width: Width) {
  claim writer.position() == (old writer).position() + width
  claim every bytes: List<u8> {
    if begins_with(bytes, writer) {
      begins_with(bytes, old writer)
        and (bits.bit_width() > width or number_at(bytes, (old writer).position(), width) == bits)
    }
  } by {
    if width > 32 {
      low_bits.number_splits(bytes, (old writer).position(), 32, width - 32)
    }
  }

  proof halves_add_up(bits, width)
  put_half(edit writer, u32.wrap(bits), min(width, 32))
  if width > 32 { put_half(edit writer, u32(bits >> 32), width - 32) }
}

proof fn halves_add_up(bits: u64, width: Width) {
  low = u64(u32.wrap(bits)) & low_mask(min(width, 32))
  high = (bits >> 32) & low_mask(width - 32)
  claim if bits.bit_width() <= width { bits == low + (1 << 32) * high } by bits
}

inline fn put_half(edit writer: Writer, bits: u32, width: Int) {
  require 0 <= width <= 32

  claim writer.position() == (old writer).position() + width
  claim every bytes: List<u8> {
    if begins_with(bytes, writer) {
      begins_with(bytes, old writer)
        and number_at(bytes, (old writer).position(), width) == u64(bits) & low_mask(width)
    }
  } by {
    start = (old writer).position()
    low_bits.written_number_reads_back(
      bytes, writer.out, writer.out.size, writer.buffer, start, width,
    )
  }

  prove u64(bits) % pow2(width) == u64(bits) & low_mask(width)
  writer.put(bits, width)
}

pub fn finish(take writer: Writer) -> List<u8> {
  claim begins_with(result, writer) and ends_at(result, writer.position())

  writer.finish()
}

// It reads zeros past the end, so that a hot loop needs no way to fail. Ask `is_at_end` afterward.
pub type Reader { pub readonly bytes: [u8], pub readonly position: Size }

pub fn Reader.new(bytes: [u8]) -> Reader { Reader { bytes, position: 0 } }

pub inline fn Reader.peek(self) -> u64 {
  claim low_bits.is_buffer_at(result, @bytes, @position, peek_size)

  low_bits.peek_at(@bytes, @position)
}

// A shift and a mask take a field out of what was peeked at.
pub proof fn field_of_peek(bits: u64, bytes: [u8], position: Int, start: Int, width: Int) {
  require low_bits.is_buffer_at(bits, bytes, position, peek_size)
  require 0 <= start, 0 <= width, start + width <= peek_size

  claim lowest(bits >> start, width) == number_at(bytes, position + start, width)

  low_bits.buffer_has_number(bits >> start, bytes, position + start, peek_size - start, width)
}

pub inline fn Reader.skip(edit self, count: u8) { @position += count }

pub inline fn Reader.next(edit self, width: Width) -> u64 {
  claim @bytes == old @bytes and @position == old @position + width
  claim result == number_at(@bytes, old @position, width)

  low_width = min(width, 32)
  proof low_bits.number_splits(@bytes, @position, low_width, width - low_width)
  low = @next_half(low_width)
  low | (@next_half(width - low_width) <<% 32)
}

inline fn Reader.next_half(edit self, width: Int) -> u64 {
  require 0 <= width <= 32

  claim @bytes == old @bytes and @position == old @position + width
  claim result == number_at(@bytes, old @position, width) and result < 1 << 32

  bits = @peek()
  proof field_of_peek(bits, @bytes, @position, 0, width)
  @skip(u8(width))
  lowest(bits, width)
}

// Whether it stopped inside the last byte, with nothing left but that byte's padding of zeros.
pub fn Reader.is_at_end(self) -> Bool {
  claim result == ends_at(@bytes, @position)

  @position.ceil_div(8) == @bytes.size and @peek() == 0
}

pub inline fn lowest(bits: u64, count: Int) -> u64 {
  require 0 <= count < 64

  bits & ((u64(1) << count) - 1)
}
