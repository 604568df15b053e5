import cursor

fn written(code: ColumnCode, column: [Int]) -> List<u8> {
  var writer = Writer.new()
  code.write(edit writer, column)
  writer.finish()
}

fn read_back(code: ColumnCode, bytes: [u8], size: Size) -> List<Int> {
  var reader = Reader(bytes), column = List.filled(size, -1)
  code.read(edit reader, edit column)
  column
}

fn reloaded(code: ColumnCode) -> ColumnCode {
  var saved = List<u8>()
  code.save(edit saved)
  var input = cursor.new(saved)
  ColumnCode.load(edit input)
}

test "any column reads back in any style, whatever the sample was" (
  sample: List<Int>,
  unseen: List<Int>,
  style: Style,
) {
  code = fit_in_style(style, [sample])
  column = sample + unseen + sample
  bytes = written(code, column)
  expect bytes.size == code.bit_count(column).ceil_div(8)
  expect read_back(reloaded(code), bytes, column.size) == column
}

test "each style is chosen where it suits" {
  counting = List.filled_by(50, _ => List.filled_by(64, line => line))
  mostly_nine = List.filled_by(50, bill => List.filled_by(64, line => 9 + Int(line == bill)))
  two_friends = List.filled_by(500, bill => List.filled_by(16, line => bill * 9_973 + line % 2))
  expect ColumnCode.fit(counting).style == :plain
  expect ColumnCode.fit(mostly_nine).style == :exceptions
  expect ColumnCode.fit(two_friends).style == :repeats
}

test "a mark that points outside the column is refused" {
  code = fit_in_style(each(:exceptions, :repeats), [])
  var writer = Writer.new()
  code.marks.write(edit writer, each(-1, 4, Int.min_value(), Int.max_value()))
  expect read_back(code, writer.finish(), 3) fails wire.Malformed {}
}
