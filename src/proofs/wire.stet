// What a checksum is sure to catch.

part of wire

pub proof fn a_changed_byte_shows(bytes: [u8], seed: u32, at: Size, byte: u8) {
  require without_checksum(bytes, seed) is not none, at < bytes.size, bytes[at] != byte

  changed = bytes.with_item_at(at, byte)
  claim without_checksum(changed, seed) is none

  body = bytes[..bytes.size - 4]
  if at < body.size { crc.crc32c_shows_change(seed, body, at, byte) }
}

pub proof fn another_seed_shows(bytes: [u8], seed: u32, other: u32) {
  require without_checksum(bytes, seed) is not none, seed != other

  claim without_checksum(bytes, other) is none

  registers_stay_apart(~seed, ~other, bytes[..bytes.size - 4], bytes.size - 4)
}

const polynomial: u32 = 0x82f6_3b78

proof fn registers_stay_apart(a: u32, b: u32, bytes: [u8], count: Int) {
  require a != b, 0 <= count <= bytes.size

  claim Crc.register_after(a, polynomial, bytes, count)
    != Crc.register_after(b, polynomial, bytes, count)

  if count > 0 {
    registers_stay_apart(a, b, bytes, count - 1)
    shifts_stay_apart(
      Crc.register_after(a, polynomial, bytes, count - 1) ^ u32(bytes[count - 1]),
      Crc.register_after(b, polynomial, bytes, count - 1) ^ u32(bytes[count - 1]),
      8,
    )
  }
}

proof fn shifts_stay_apart(a: u32, b: u32, count: Int) {
  require a != b, count >= 0

  claim Crc.shift_bits(a, polynomial, count) != Crc.shift_bits(b, polynomial, count)

  if count > 0 {
    shifts_stay_apart(a, b, count - 1)
    one_shift_stays_apart(
      Crc.shift_bits(a, polynomial, count - 1),
      Crc.shift_bits(b, polynomial, count - 1),
    )
  }
}

proof fn one_shift_stays_apart(a: u32, b: u32) {
  require a != b

  claim Crc.shift_one_bit(a, polynomial) != Crc.shift_one_bit(b, polynomial) by bits
}
