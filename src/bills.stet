// A bill's numbers, and the layout that names them.

part proofs/bills

// What a carrier's bills have in common. The summary's fields appear once on each bill.
pub data Layout { summary: List<Text>, sections: List<Section> = [] }

// An itemized part of the bill, such as its calls.
pub data Section { name: Text, columns: List<Text> }

// The numbers on one bill, in the layout's order. Money is in its smallest unit, such as cents.
pub data Bill { summary: List<Int>, sections: List<Lines> = [] }

// The lines of one section. They're kept end to end, so a section takes one allocation.
pub type Lines { pub readonly width: Size, pub readonly size: Size, numbers: List<Int> }
  claim @numbers.size == @size * @width

pub Lines is Equal

pub fn Lines.new(width: Size) -> Lines { Lines { width, size: 0, numbers: [] } }

pub fn Lines.add(edit self, line: [Int]) {
  require line.size == @width

  claim @size == old @size + 1 and @line(old @size) == line
  claim every index in 0..old @size { @line(index) == (old self).line(index) }

  @numbers.extend(line)
  @size += 1
}

pub fn Lines.line(self, index: Size) -> [Int] {
  require index < @size

  @numbers[index * @width..(index + 1) * @width]
}

// Whether the bill has a number for each of the layout's names, and no others.
pub fn Layout.fits(self, bill: Bill) -> Bool {
  bill.summary.size == @summary.size
    and bill.sections.size == @sections.size
    and @sections.size.all_below(i => bill.sections[i].width == @sections[i].columns.size)
}

// Whether two layouts differ only in their names.
pub fn Layout.is_shaped_like(self, other: Layout) -> Bool {
  @summary.size == other.summary.size
    and @sections.size == other.sections.size
    and @sections.size.all_below(i => @sections[i].columns.size == other.sections[i].columns.size)
}

pub spec fn Bill.number_count(self) -> Int {
  @summary.size + @sections.sum(lines => lines.size * lines.width)
}

// Whether going through all of its numbers, or all of its lines, takes no more than this many
// turns. The lines can outnumber the numbers, since a section needn't have columns.
pub spec fn Bill.is_within(self, limit: Int) -> Bool {
  @number_count() <= limit and @sections.sum(lines => lines.size) <= limit
}

// A column of a section or, with no section, of the summary, which counts as having one line.
internal data Field { section: Size?, column: Size }

// Whether this field has a value on each line that the other has.
internal fn Field.lines_up_with(self, other: Field) -> Bool {
  @section is none or @section == other.section
}

internal fn Layout.has(self, field: Field) -> Bool {
  section = field.section else return field.column < @summary.size
  section < @sections.size and field.column < @sections[section].columns.size
}

internal fn Layout.fields_in(self, section: Size?) -> List<Field> {
  claim result.all_distinct(field => field)
  claim every field: Field {
    result.has(field) == (field.section == section and @has(field))
  } by {
    prove if field.section == section and @has(field) { result[field.column] == field }
  }

  width = if section is some(index) { @sections[index].columns.size } else { @summary.size }
  List.filled_by(width, column => Field { section, column })
}

internal fn Layout.fields(self) -> List<Field> {
  claim result.all_distinct(field => field)
  claim every field: Field { result.has(field) == @has(field) }

  var fields = @fields_in(none)
  for section in 0..@sections.size {
    invariant every field: Field {
      fields.has(field) == (@has(field) and not (field.section is some(index) and index >= section))
    }

    fields.append(@fields_in(section))
  }

  fields
}

internal fn Layout.name(self, field: Field) -> Text {
  section = field.section else return @summary[field.column]
  "{@sections[section].name}.{@sections[section].columns[field.column]}"
}

// Returns a bill of zeros, with the given number of lines in each section.
internal fn Layout.blank_bill(self, line_counts: [Size]) -> Bill {
  proved require line_counts.size == @sections.size
  proved require every i, section in @sections {
    line_counts[i] * section.columns.size <= Size.largest()
  }

  claim never panics
  claim @fits(result)
  claim every i in 0..@sections.size { line_counts.get(i) == result.sections[i].size }

  sections = List.filled_by(@sections.size, i => {
    (width, size) = (@sections[i].columns.size, line_counts[i])
    Lines { width, size, numbers: List.filled(width * size, 0) }
  })

  Bill { summary: List.filled(@summary.size, 0), sections }
}

// What the bill says for a field on some line. A summary field is the same on every line.
internal spec fn Bill.amount(self, field: Field, line: Int) -> Int {
  claim result == Int.wrap(result)

  section = field.section else return @summary.get(field.column) else 0
  lines = @sections.get(section) else return 0
  lines.at(field.column, line)
}

internal spec fn Bill.lines_in(self, section: Size?) -> Size {
  if section is some(index) { @sections.get(index)?.size else 0 } else { 1 }
}

internal spec fn Bill.has(self, field: Field) -> Bool {
  section = field.section else return field.column < @summary.size
  section < @sections.size and field.column < @sections[section].width
}

// Whether a field can be read on this many lines.
internal spec fn Bill.can_supply(self, field: Field, count: Int) -> Bool {
  @has(field) and (field.section is none or count <= @lines_in(field.section))
}

// Whether two bills have the same fields, and as many lines in each section.
internal spec fn Bill.is_shaped_like(self, other: Bill) -> Bool {
  @summary.size == other.summary.size
    and @sections.size == other.sections.size
    and every i in 0..@sections.size {
      @sections[i].width == other.sections[i].width and @sections[i].size == other.sections[i].size
    }
}

internal spec fn Bill.agrees_on(self, field: Field, other: Bill) -> Bool {
  @has(field) and every line in 0..@lines_in(field.section) {
    @amount(field, line) == other.amount(field, line)
  }
}

// A view of one field's values. A summary field has a stride of 0, so it's the same on every line.
internal type Column { numbers: [Int], start: Size, stride: Size }

internal inline fn Column.at(self, line: Int) -> Int { @numbers[@start + line * @stride] }

const just_one: [Int] = [1]

internal fn Column.of_ones() -> Column { Column { numbers: just_one, start: 0, stride: 0 } }

internal fn Bill.column(self, field: Field) -> Column {
  section = field.section else return Column { numbers: @summary, start: field.column, stride: 0 }
  lines = @sections[section]
  Column { numbers: lines.numbers, start: field.column, stride: lines.width }
}

internal fn Bill.line_count(self, section: Size?) -> Size {
  claim result == @lines_in(section)

  if section is some(index) { @sections[index].size } else { 1 }
}

internal fn Bill.set_column(edit self, field: Field, values: [Int]) {
  require values.size == @line_count(field.section)
  proved require @has(field)

  claim @is_shaped_like(old self)
  claim every line in 0..values.size { @amount(field, line) == values[line] }
  claim every other: Field {
    if other != field and @has(other) { @agrees_on(other, old self) }
  }

  if field.section is some(section) {
    @sections[section].set_column(field.column, values)
  } else {
    @summary[field.column] = values[0]
  }
}

fn Lines.set_column(edit self, column: Size, values: [Int]) {
  proved require column < @width, values.size == @size

  claim @width == old @width and @size == old @size
  claim every line in 0..@size { @at(column, line) == values[line] }
  claim every other in 0..@width {
    other == column or every line in 0..@size { @at(other, line) == (old self).at(other, line) }
  }

  for line, value in values { @numbers[column + line * @width] = value }
}

spec fn Lines.at(self, column: Int, line: Int) -> Int {
  @numbers.get(column + line * @width) else 0
}
