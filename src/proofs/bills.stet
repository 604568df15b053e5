// What follows when two bills agree on some fields.

part of bills

// They also agree on a line that the field's own section doesn't have.
internal proof fn agree_on_any_line(a: Bill, b: Bill, field: Field, line: Int) {
  require a.is_shaped_like(b), a.agrees_on(field, b), 0 <= line

  claim a.amount(field, line) == b.amount(field, line)
}

internal proof fn equal_if_all_agree(a: Bill, b: Bill) {
  require a.is_shaped_like(b),
    every field: Field {
      if a.has(field) { a.agrees_on(field, b) }
    }

  claim a == b

  prove every column in 0..a.summary.size { a.summary[column] == b.summary[column] } by {
    agree_on_any_line(a, b, Field { section: none, column }, 0)
  }

  prove every section in 0..a.sections.size { a.sections[section] == b.sections[section] } by {
    lines = a.sections[section]
    prove every i, number in lines.numbers { number == b.sections[section].numbers[i] } by {
      agree_on_any_line(a, b, Field { section, column: i % lines.width }, i / lines.width)
    }
  }
}
