// Reads and writes fields of up to 64 bits, lowest bit first.

import cursor/low_bits

pub type Writer = low_bits.Writer
pub type Width = Int where 0 <= it <= 64

// One peek holds at least this many of the next bits.
pub const peek_size = 56

pub inline fn put(edit writer: Writer, bits: u64, width: Width) {
  writer.put(u32.wrap(bits), min(width, 32))
  if width > 32 { writer.put(u32(bits >> 32), width - 32) }
}

// It reads zeros past the end, so that a hot loop needs no way to fail. Ask `is_at_end` afterward.
pub type Reader { bytes: [u8], position: Size }

pub fn Reader.new(bytes: [u8]) -> Reader { Reader { bytes, position: 0 } }

pub inline fn Reader.peek(self) -> u64 { low_bits.peek_at(@bytes, @position) }

pub inline fn Reader.skip(edit self, count: u8) { @position += count }

pub inline fn Reader.next(edit self, width: Width) -> u64 {
  low_width = min(width, 32)
  low = lowest(@peek(), low_width)
  @skip(u8(low_width))
  high = lowest(@peek(), width - low_width)
  @skip(u8(width - low_width))
  low | (high <<% 32)
}

// Whether it stopped inside the last byte, with nothing left but that byte's padding of zeros.
pub fn Reader.is_at_end(self) -> Bool { @position.ceil_div(8) == @bytes.size and @peek() == 0 }

pub inline fn lowest(bits: u64, count: Int) -> u64 {
  require 0 <= count < 64

  bits & ((u64(1) << count) - 1)
}
