// The pieces that a saved model is made of. Every number is a LEB128 varint, zigzagged if it's
// signed. A list starts with its size, and an optional with 0 or 1.

part proofs/wire

import crc { Crc }
import cursor { Cursor }
import leb128

// The bytes could be read, but say something that this package never writes.
pub data Malformed {}

pub spec fn size_bytes(size: Int) -> [u8] {
  opaque

  require size >= 0

  claim result.size > 0

  leb128.encoding(size)
}

pub spec fn int_bytes(number: Int) -> [u8] {
  opaque

  claim result.size > 0

  leb128.encoding(Int(leb128.zigzag(Int.wrap(number))))
}

pub spec fn optional_bytes(number: Int?) -> [u8] {
  if number is some(present) { size_bytes(1) + int_bytes(present) } else { size_bytes(0) }
}

pub fn put_size(edit out: List<u8>, size: Size) {
  claim out == old out + size_bytes(size)

  leb128.put(edit out, u64(size))
}

pub fn put_int(edit out: List<u8>, number: Int) {
  claim out == old out + int_bytes(number)

  leb128.put_zigzag(edit out, number)
}

pub fn put_optional(edit out: List<u8>, number: Int?) {
  claim out == old out + optional_bytes(number)

  put_size(edit out, Int(number is not none))
  if number is some(present) { put_int(edit out, present) }
}

pub fn read_size(edit input: Cursor) -> Size {
  claim every size: Size {
    if (old input.rest).starts_with(size_bytes(size)) {
      succeeds and result == size and old input.rest == size_bytes(size) + input.rest
    }
  }

  input.varint_size()
}

pub fn read_int(edit input: Cursor) -> Int {
  claim every number: Int {
    if (old input.rest).starts_with(int_bytes(number)) {
      succeeds and result == number and old input.rest == int_bytes(number) + input.rest
    }
  }

  input.zigzag_varint()
}

pub fn read_size_up_to(edit input: Cursor, largest: Int) -> Size {
  claim if succeeds { result <= largest }
  claim every size: Size {
    if size <= largest and (old input.rest).starts_with(size_bytes(size)) {
      succeeds and result == size and old input.rest == size_bytes(size) + input.rest
    }
  }

  size = read_size(edit input)
  if size > largest { fail Malformed {} }
  size
}

pub fn read_optional(edit input: Cursor) -> Int? {
  claim every number: Int? {
    if (old input.rest).starts_with(optional_bytes(number)) {
      succeeds and result == number and old input.rest == optional_bytes(number) + input.rest
    }
  }

  if read_size_up_to(edit input, 1) == 1 { read_int(edit input) } else { none }
}

// Each item takes at least a byte, so a damaged size can't make a reader reserve much memory.
pub fn read_list_size(edit input: Cursor) -> Size { read_size_up_to(edit input, input.remaining()) }

pub fn with_checksum(take body: List<u8>, seed: u32) -> List<u8> {
  claim without_checksum(result, seed) == body and result.size == body.size + 4

  body.put_le32(crc.crc32c(seed, body))
  body
}

// Returns all but the last four bytes, if those are its CRC-32C, continued from the seed.
pub fn without_checksum(bytes: [u8], seed: u32) -> [u8]? {
  body = try bytes.slice(0, bytes.size - 4)
  if bytes.le32(body.size) == crc.crc32c(seed, body) { body } else { none }
}
