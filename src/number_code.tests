fn written(code: NumberCode, numbers: [Int]) -> List<u8> {
  var writer = Writer.new()
  for number in numbers { code.write(edit writer, number) }
  writer.finish()
}

const just_five = Range { low: 5, width: 0, word_size: 1 }
const from_100 = Range { low: 100, width: 3, word_size: 2 }

test "the format, worked by hand" {
  // In the order that their bits are written, the words are 0, 10 and, for the escape, 11.
  code = try NumberCode.of([just_five, from_100], 2, 100)
  expect written(code, [5, 106, 5]) == [0b0_110_01_0]

  // 108 is just past its range. It's 8 from the center, which zigzags to 16 and takes five bits.
  expect written(code, [108]) == [0b000100_11, 16]
}

test "any number reads back, in the bits that were counted" (
  numbers: List<Int>,
  low: Int,
  width: Width,
  center: Int,
) {
  code = try NumberCode.of([Range { low, width, word_size: 1 }], 1, center)
  all = numbers + [low, low -% 1, center, Int.min_value(), Int.max_value()]
  bytes = written(code, all)
  expect bytes.size == all.sum(number => code.bit_count(number)).ceil_div(8)

  var reader = Reader(bytes)
  for number in all { expect code.read(edit reader) == number }
  expect reader.is_at_end()
}

test "a code with too many words, too few, or ranges out of order is refused" {
  expect NumberCode.of([just_five, from_100], 1, 0) is none
  expect NumberCode.of([just_five, from_100], 3, 0) is none
  expect NumberCode.of([from_100, just_five], 2, 0) is none
  expect NumberCode.of([], 0, 0) is not none
}
