// Codes the numbers that one field has on one bill. The reader knows how many there are.

import cursor { Cursor }
import ./bit_stream { Reader, Writer }
import ./code_fitting
import ./number_code { NumberCode }
import ./wire

// A column is written as numbers, and as marks that say where those go. A saved model holds a
// style's position in this list.
pub type Style =
  // Every number is written, with no marks.
  | plain
  // Only the numbers that aren't the usual one are written. Each follows a mark that says how many
  // lines on it is. A mark of 0 says that the rest of the lines are usual.
  | exceptions
  // A mark of 0 comes before a number that's new to this bill. A mark of n repeats the nth of
  // those.
  | repeats

pub type ColumnCode {
  pub readonly style: Style,
  usual: Int,
  marks: NumberCode,
  numbers: NumberCode,
}

// Returns the code that makes these columns smallest, counting its own saved size.
pub fn ColumnCode.fit(columns: [List<Int>]) -> ColumnCode {
  codes = Style.all.map(style => fit_in_style(style, columns))
  codes.min_by(code => 8 * code.saved_size() + columns.sum(column => code.bit_count(column)))
    else panic("there's a code for each style")
}

fn fit_in_style(style: Style, columns: [List<Int>]) -> ColumnCode {
  usual = if style is :exceptions { majority(columns.flatten()) } else { 0 }
  var marks = List<Int>(), numbers = List<Int>()
  for column in columns {
    split(style, usual, column, (role, value) => {
      if role is :mark { marks.push(value) } else { numbers.push(value) }
    })
  }

  ColumnCode { style, usual, marks: code_fitting.fit(marks), numbers: code_fitting.fit(numbers) }
}

// Returns the number that more than half of these are. If there's none, it may return any number.
// This is Boyer and Moore's vote.
pub fn majority(numbers: [Int]) -> Int {
  var leader = 0, lead = 0
  for number in numbers {
    if lead == 0 { leader = number }
    lead += if number == leader { 1 } else { -1 }
  }

  leader
}

type Role = mark | number

// Visits a column's marks and numbers, in the order that they're written.
inline fn split(style: Style, usual: Int, column: [Int], visit: fn(Role, Int)) {
  match style {
    :plain => for number in column { visit(:number, number) }
    :exceptions => {
      var last_line = -1
      for line, number in column {
        if number == usual { continue }
        visit(:mark, line - last_line)
        visit(:number, number)
        last_line = line
      }

      if last_line < column.size - 1 { visit(:mark, 0) }
    }
    :repeats => {
      var marks = Map<Int, Int>()
      for number in column {
        known = marks.size
        mark = marks.get_or_insert(number, known + 1)
        visit(:mark, if mark <= known { mark } else { 0 })
        if mark > known { visit(:number, number) }
      }
    }
  }
}

// Returns how many bits `write` would write.
pub fn ColumnCode.bit_count(self, column: [Int]) -> Size {
  var bits = 0
  split(@style, @usual, column, (role, value) => {
    bits += if role is :mark { @marks.bit_count(value) } else { @numbers.bit_count(value) }
  })

  bits
}

pub fn ColumnCode.write(self, edit writer: Writer, column: [Int]) {
  split(@style, @usual, column, (role, value) => {
    if role is :mark {
      @marks.write(edit writer, value)
    } else {
      @numbers.write(edit writer, value)
    }
  })
}

pub fn ColumnCode.read(self, edit reader: Reader, edit column: [Int]) fails wire.Malformed {
  match @style {
    :plain => for edit number in column { number = @numbers.read(edit reader) }
    :exceptions => @read_exceptions(edit reader, edit column)
    :repeats => @read_repeats(edit reader, edit column)
  }
}

fn ColumnCode.read_exceptions(self, edit reader: Reader, edit column: [Int]) {
  column.fill(@usual)
  var done = 0
  while done < column.size {
    mark = @marks.read(edit reader)
    if mark == 0 { return }
    if mark < 0 or mark > column.size - done { fail wire.Malformed {} }
    done += mark
    column[done - 1] = @numbers.read(edit reader)
  }
}

fn ColumnCode.read_repeats(self, edit reader: Reader, edit column: [Int]) {
  var known = List<Int>()
  known.reserve(column.size)
  for edit number in column {
    mark = @marks.read(edit reader)
    if mark < 0 or mark > known.size { fail wire.Malformed {} }
    if mark == 0 {
      number = @numbers.read(edit reader)
      known.push(number)
    } else {
      number = known[mark - 1]
    }
  }
}

pub fn ColumnCode.save(self, edit out: List<u8>) {
  wire.put_size(edit out, Int(@style))
  if @style is :exceptions { wire.put_int(edit out, @usual) }
  if @style is not :plain { @marks.save(edit out) }
  @numbers.save(edit out)
}

pub fn ColumnCode.load(edit input: Cursor) -> ColumnCode {
  style = Style.all.get(input.varint_size()) else fail wire.Malformed {}
  usual = if style is :exceptions { input.zigzag_varint() } else { 0 }
  marks = if style is :plain { code_fitting.fit([]) } else { NumberCode.load(edit input) }
  ColumnCode { style, usual, marks, numbers: NumberCode.load(edit input) }
}

fn ColumnCode.saved_size(self) -> Size {
  var saved = List<u8>()
  @save(edit saved)
  saved.size
}
