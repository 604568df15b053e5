test "fields of any width read back" (fields: List<(u64, Width)>) {
  var writer = Writer.new()
  for (bits, width) in fields { put(edit writer, bits, width) }
  bytes = writer.finish()

  var reader = Reader(bytes)
  for (bits, width) in fields {
    expect reader.next(width) == if width == 64 { bits } else { bits % (u64(1) << width) }
  }

  expect reader.is_at_end()
}

fn is_at_end_after(bytes: [u8], count: u8) -> Bool {
  var reader = Reader(bytes)
  reader.skip(count)
  reader.is_at_end()
}

test is_at_end_after {
  [7], 3    => true
  [7], 8    => true
  [7], 2    => false
  [7], 9    => false
  [7, 0], 8 => false
}
