// Codes the numbers that one field has on one bill. The reader knows how many there are.

part proofs/column_code

import cursor { Cursor }
import ./bit_stream { Reader, Writer, begins_with }
import ./code_fitting
import ./number_code { NumberCode }
import ./voting { majority }
import ./wire

// A column is written as numbers, and as marks that say where those go. A saved model holds a
// style's position in this list.
pub type Style =
  // Every number is written, with no marks.
  | plain
  // Only the numbers that aren't the usual one are written. Each follows a mark that says how many
  // lines on it is. A mark of 0 says that the rest of the lines are usual.
  | exceptions
  // A mark of 0 comes before a number that's new to this bill. A mark of n repeats the nth of
  // those.
  | repeats

pub type ColumnCode {
  pub readonly style: Style,
  usual: Int,
  marks: NumberCode,
  numbers: NumberCode,
}
  // What a style doesn't use isn't saved.
  claim @style is :exceptions or @usual == 0
  claim @style is not :plain or @marks.is_only_escape()

// Returns the code that makes these columns smallest, counting its own saved size.
pub fn ColumnCode.fit(columns: [List<Int>]) -> ColumnCode {
  codes = Style.all.map(style => fit_in_style(style, columns))
  codes.min_by(code => 8 * code.saved_size() + columns.sum(column => code.bit_count(column)))
    else panic("there's a code for each style")
}

fn fit_in_style(style: Style, columns: [List<Int>]) -> ColumnCode {
  usual = if style is :exceptions { majority(columns.flatten()) } else { 0 }
  var marks = List<Int>(), numbers = List<Int>()
  for column in columns {
    var visited: Visited = proof_only([])
    split(style, usual, column, edit visited, (role, value) => {
      if role is :mark { marks.push(value) } else { numbers.push(value) }
    })
  }

  mark_code = if style is :plain { NumberCode.only_escape() } else { code_fitting.fit(marks) }
  ColumnCode { style, usual, marks: mark_code, numbers: code_fitting.fit(numbers) }
}

type Role = mark | number

data Piece { role: Role, value: Int }

// The mark that's written for a line, if it has one.
spec fn mark_on(style: Style, usual: Int, column: [Int], line: Int) -> Size? {
  require 0 <= line < column.size <= 1 << 56

  match style {
    :plain => none
    :exceptions => if column[line] != usual {
      usual_lines_above(usual, column, line) + 1
    } else if line == column.size - 1 {
      0
    } else {
      none
    }
    :repeats => if distinct(column, line).find(column[line]) is some(index) { index + 1 } else { 0 }
  }
}

// Whether a line's number is written, after any mark.
spec fn is_written(style: Style, usual: Int, column: [Int], line: Int) -> Bool {
  require 0 <= line < column.size

  match style {
    :plain => true
    :exceptions => column[line] != usual
    :repeats => not distinct(column, line).has(column[line])
  }
}

spec fn usual_lines_above(usual: Int, column: [Int], line: Int) -> Int {
  require 0 <= line <= column.size

  claim 0 <= result <= line

  if line > 0 and column[line - 1] == usual {
    usual_lines_above(usual, column, line - 1) + 1
  } else {
    0
  }
}

// The different numbers on the first `count` lines, in the order that they appear.
spec fn distinct(column: [Int], count: Int) -> [Int] {
  require 0 <= count <= column.size

  claim result.size <= count

  if count == 0 { return [] }
  earlier = distinct(column, count - 1)
  if earlier.has(column[count - 1]) { earlier } else { earlier + [column[count - 1]] }
}

// Visits a column's marks and numbers, in the order that they're written.
inline fn split(
  style: Style,
  usual: Int,
  column: [Int],
  edit visited: Visited,
  visit: fn(Role, Int),
) {
  proved require visited.is_empty()
  claim visited == pieces(style, usual, column, column.size)

  match style {
    :plain => for line, number in column {
      invariant visited == pieces(style, usual, column, line)

      emit(:number, number, edit visited, visit)
    }
    :exceptions => {
      var last_line = -1
      for line, number in column {
        invariant last_line == line - 1 - usual_lines_above(usual, column, line)
        invariant visited == pieces(
          style,
          usual,
          column,
          if line == column.size and last_line < line - 1 { line - 1 } else { line },
        )

        if number == usual { continue }
        emit(:mark, line - last_line, edit visited, visit)
        emit(:number, number, edit visited, visit)
        last_line = line
      }

      if last_line < column.size - 1 { emit(:mark, 0, edit visited, visit) }
    }
    :repeats => {
      var marks = Map<Int, Int>()
      for line, number in column {
        invariant visited == pieces(style, usual, column, line)
        invariant marks.size == distinct(column, line).size
        invariant every n: Int {
          marks.get(n) == distinct(column, line).find(n).map(index => index + 1)
        }

        known = marks.size
        mark = marks.get_or_insert(number, known + 1)
        emit(:mark, if mark <= known { mark } else { 0 }, edit visited, visit)
        if mark > known { emit(:number, number, edit visited, visit) }
      }
    }
  }
}

// What `split` has visited so far, so that a visitor's invariants can name it.
type Visited = ProofOnly<List<Piece>>

inline fn emit(role: Role, value: Int, edit visited: Visited, visit: fn(Role, Int)) {
  visit(role, value)
  visited = proof_only(visited + [Piece { role, value }])
}

// The bits that the lines above this one take.
pub spec fn ColumnCode.bits_above(self, column: [Int], line: Int) -> Int {
  require 0 <= line <= column.size <= 1 << 56

  claim result >= 0

  if line == 0 { return 0 }
  is_there = is_written(@style, @usual, column, line - 1)
  number_bits = if is_there { @numbers.bit_count(Int.wrap(column[line - 1])) } else { 0 }
  @bits_above(column, line - 1) + @mark_bits(column, line - 1) + number_bits
}

spec fn ColumnCode.mark_bits(self, column: [Int], line: Int) -> Int {
  require 0 <= line < column.size <= 1 << 56

  if mark_on(@style, @usual, column, line) is some(mark) { @marks.bit_count(mark) } else { 0 }
}

// Whether the bits from `start` on are the ones for a column.
pub spec fn ColumnCode.is_at(self, bytes: [u8], start: Int, column: [Int]) -> Bool {
  opaque

  column.size <= 1 << 56
    and every line in 0..column.size { @line_is_at(bytes, start, column, line) }
}

spec fn ColumnCode.line_is_at(self, bytes: [u8], start: Int, column: [Int], line: Int) -> Bool {
  require 0 <= line < column.size <= 1 << 56

  at = start + @bits_above(column, line)
  if mark_on(@style, @usual, column, line) is some(mark) and not @marks.is_at(bytes, at, mark) {
    return false
  }

  not is_written(@style, @usual, column, line)
    or @numbers.is_at(bytes, at + @mark_bits(column, line), Int.wrap(column[line]))
}

// Returns how many bits `write` would write.
pub fn ColumnCode.bit_count(self, column: [Int]) -> Size {
  claim result == @bits_above(column, column.size) by { pieces_add_up(self, column, column.size) }

  var bits = 0, visited: Visited = proof_only([])
  split(@style, @usual, column, edit visited, (role, value) => {
    invariant bits == @size_of(visited)

    bits += if role is :mark { @marks.bit_count(value) } else { @numbers.bit_count(value) }
  })

  bits
}

pub fn ColumnCode.write(self, edit writer: Writer, column: [Int]) {
  spec start = (old writer).position()
  claim writer.position() == start + @bits_above(column, column.size) by {
    pieces_add_up(self, column, column.size)
  }

  claim every bytes: List<u8> {
    if begins_with(bytes, writer) {
      begins_with(bytes, old writer) and @is_at(bytes, start, column)
    }
  } by {
    pieces_make_lines(self, bytes, start, column, column.size)
  }

  var visited: Visited = proof_only([])
  split(@style, @usual, column, edit visited, (role, value) => {
    invariant writer.position() == start + @size_of(visited)
    invariant every bytes: List<u8> {
      if begins_with(bytes, writer) {
        begins_with(bytes, old writer) and @are_at(bytes, start, visited)
      }
    }

    if role is :mark {
      @marks.write(edit writer, value)
    } else {
      @numbers.write(edit writer, value)
    }
  })
}

pub spec fn ColumnCode.comes_next(self, reader: Reader, column: [Int], size: Int) -> Bool {
  column.size == size and @is_at(reader.bytes, reader.position, column)
}

pub fn ColumnCode.read(self, edit reader: Reader, edit column: [Int]) fails wire.Malformed {
  claim reader.bytes == old reader.bytes
  claim every written: List<Int> {
    if @comes_next(old reader, written, column.size) {
      succeeds
        and column == written
        and reader.position == old reader.position + @bits_above(written, written.size)
    }
  }

  match @style {
    :plain => for line, edit number in column {
      invariant every written: List<Int> {
        if @comes_next(old reader, written, column.size) {
          reader.position == old reader.position + @bits_above(written, line)
            and every i in 0..line { column[i] == written[i] }
        }
      }

      number = @numbers.read(edit reader)
    }
    :exceptions => @read_exceptions(edit reader, edit column)
    :repeats => @read_repeats(edit reader, edit column)
  }
}

fn ColumnCode.read_exceptions(self, edit reader: Reader, edit column: [Int]) {
  proved require @style is :exceptions

  claim reader.bytes == old reader.bytes
  claim every written: List<Int> {
    if @comes_next(old reader, written, column.size) {
      succeeds
        and column == written
        and reader.position == old reader.position + @bits_above(written, written.size)
    }
  }

  column.fill(@usual)
  var done = 0
  while done < column.size {
    invariant every i in done..column.size { column[i] == @usual }
    invariant every written: List<Int> {
      if @comes_next(old reader, written, column.size) {
        reader.position == old reader.position + @bits_above(written, done)
          and usual_lines_above(@usual, written, done) == 0
          and every i in 0..done { column[i] == written[i] }
      }
    }

    prove every written: List<Int> {
      if @comes_next(old reader, written, column.size) {
        line = next_marked(@usual, written, done)
        @line_is_at(reader.bytes, old reader.position, written, line)
          and @bits_above(written, line) == @bits_above(written, done)
          and usual_lines_above(@usual, written, line) == line - done
      }
    } by {
      unmarked_lines_take_no_bits(self, written, done)
    }

    mark = @marks.read(edit reader)
    if mark == 0 { return }
    if mark < 0 or mark > column.size - done { fail wire.Malformed {} }
    done += mark
    column[done - 1] = @numbers.read(edit reader)
  }
}

fn ColumnCode.read_repeats(self, edit reader: Reader, edit column: [Int]) {
  proved require @style is :repeats

  claim reader.bytes == old reader.bytes
  claim every written: List<Int> {
    if @comes_next(old reader, written, column.size) {
      succeeds
        and column == written
        and reader.position == old reader.position + @bits_above(written, written.size)
    }
  }

  var known = List<Int>()
  known.reserve(column.size)
  for line, edit number in column {
    invariant reader.bytes == old reader.bytes
    invariant every written: List<Int> {
      if @comes_next(old reader, written, column.size) {
        reader.position == old reader.position + @bits_above(written, line)
          and known == distinct(written, line)
          and every i in 0..line { column[i] == written[i] }
      }
    }

    mark = @marks.read(edit reader)
    if mark < 0 or mark > known.size { fail wire.Malformed {} }
    if mark == 0 {
      number = @numbers.read(edit reader)
      known.push(number)
    } else {
      number = known[mark - 1]
    }
  }
}

pub spec fn ColumnCode.saved(self) -> [u8] {
  opaque

  style_bytes(@style, @usual) + marks_bytes(@style, @marks) + @numbers.saved()
}

spec fn style_bytes(style: Style, usual: Int) -> [u8] {
  opaque

  match style {
    :plain => wire.size_bytes(0)
    :exceptions => wire.size_bytes(1) + wire.int_bytes(usual)
    :repeats => wire.size_bytes(2)
  }
}

spec fn marks_bytes(style: Style, marks: NumberCode) -> [u8] {
  opaque

  if style is :plain { [] } else { marks.saved() }
}

pub fn ColumnCode.save(self, edit out: List<u8>) {
  claim out == old out + @saved()

  wire.put_size(edit out, Int(@style))
  if @style is :exceptions { wire.put_int(edit out, @usual) }
  if @style is not :plain { @marks.save(edit out) }
  @numbers.save(edit out)
}

pub fn ColumnCode.load(edit input: Cursor) -> ColumnCode {
  claim every code: ColumnCode {
    if (old input.rest).starts_with(code.saved()) {
      succeeds and result == code and old input.rest == code.saved() + input.rest
    }
  }

  (style, usual) = load_style(edit input)
  marks = load_marks(edit input, style)
  ColumnCode { style, usual, marks, numbers: NumberCode.load(edit input) }
}

fn load_style(edit input: Cursor) -> (Style, Int) {
  claim if succeeds { result.0 is :exceptions or result.1 == 0 }
  claim every code: ColumnCode {
    if (old input.rest).starts_with(style_bytes(code.style, code.usual)) {
      succeeds
        and result == (code.style, code.usual)
        and old input.rest == style_bytes(code.style, code.usual) + input.rest
    }
  }

  style = Style.all.get(wire.read_size(edit input)) else fail wire.Malformed {}
  (style, if style is :exceptions { wire.read_int(edit input) } else { 0 })
}

fn load_marks(edit input: Cursor, style: Style) -> NumberCode {
  claim if succeeds and style is :plain { result.is_only_escape() }
  claim every code: ColumnCode {
    if code.style == style and (old input.rest).starts_with(marks_bytes(style, code.marks)) {
      succeeds
        and result == code.marks
        and old input.rest == marks_bytes(style, code.marks) + input.rest
    }
  }

  if style is :plain { NumberCode.only_escape() } else { NumberCode.load(edit input) }
}

fn ColumnCode.saved_size(self) -> Size {
  var saved = List<u8>()
  @save(edit saved)
  saved.size
}
