// Ties the pieces that `split` visits to the lines that a reader fills in.

part of column_code

// The marks and numbers for the first `count` lines.
spec fn pieces(style: Style, usual: Int, column: [Int], count: Int) -> [Piece] {
  require 0 <= count <= column.size <= 1 << 56

  if count == 0 { return [] }
  line = count - 1
  var all = pieces(style, usual, column, line)
  if mark_on(style, usual, column, line) is some(mark) {
    all = all + [Piece { role: :mark, value: mark }]
  }

  if is_written(style, usual, column, line) {
    all = all + [Piece { role: :number, value: Int.wrap(column[line]) }]
  }

  all
}

spec fn ColumnCode.code_for(self, piece: Piece) -> NumberCode {
  if piece.role is :mark { @marks } else { @numbers }
}

spec fn ColumnCode.size_of(self, some_pieces: [Piece]) -> Int {
  last = some_pieces.last() else return 0
  @size_of(some_pieces[..some_pieces.size - 1]) + @code_for(last).bit_count(last.value)
}

spec fn ColumnCode.are_at(self, bytes: [u8], start: Int, some_pieces: [Piece]) -> Bool {
  last = some_pieces.last() else return true
  earlier = some_pieces[..some_pieces.size - 1]
  @are_at(bytes, start, earlier)
    and @code_for(last).is_at(bytes, start + @size_of(earlier), last.value)
}

proof fn pieces_add_up(code: ColumnCode, column: [Int], count: Int) {
  require 0 <= count <= column.size <= 1 << 56

  claim code.size_of(pieces(code.style, code.usual, column, count))
    == code.bits_above(column, count)

  if count > 0 { pieces_add_up(code, column, count - 1) }
}

proof fn pieces_make_lines(code: ColumnCode, bytes: [u8], start: Int, column: [Int], count: Int) {
  require 0 <= count <= column.size <= 1 << 56
  require code.are_at(bytes, start, pieces(code.style, code.usual, column, count))

  claim every line in 0..count { code.line_is_at(bytes, start, column, line) }

  if count > 0 {
    pieces_make_lines(code, bytes, start, column, count - 1)
    pieces_add_up(code, column, count - 1)
    prove code.line_is_at(bytes, start, column, count - 1)
  }
}

// The first line from this one on that's an exception, or else the last line.
spec fn next_marked(usual: Int, column: [Int], line: Int) -> Int {
  require 0 <= line < column.size
  decreases column.size - line

  claim line <= result < column.size and (column[result] != usual or result == column.size - 1)
  claim every i in line..result { column[i] == usual }

  if column[line] != usual or line == column.size - 1 {
    line
  } else {
    next_marked(usual, column, line + 1)
  }
}

proof fn unmarked_lines_take_no_bits(code: ColumnCode, column: [Int], line: Int) {
  require code.style is :exceptions, 0 <= line < column.size <= 1 << 56
  decreases column.size - line

  marked = next_marked(code.usual, column, line)
  claim code.bits_above(column, marked) == code.bits_above(column, line)
  claim usual_lines_above(code.usual, column, marked)
    == usual_lines_above(code.usual, column, line) + marked - line

  if marked > line { unmarked_lines_take_no_bits(code, column, line + 1) }
}
