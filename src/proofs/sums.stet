// Why a sum depends only on the fields that it names.

part of sums

pub proof fn depends_only_on_inputs(sum: Sum, a: Bill, b: Bill, line: Int) {
  require a.is_shaped_like(b), 0 <= line
  require every input: Field {
    if sum.reads(input) { a.agrees_on(input, b) }
  }

  claim sum.on(a, line) == sum.on(b, line)

  prove every term in sum.terms { term.on(a, line) == term.on(b, line) } by {
    same_source(term.source, a, b, line)
  }
}

proof fn same_source(source: Source, a: Bill, b: Bill, line: Int) {
  require a.is_shaped_like(b), 0 <= line
  require every input: Field {
    if source.reads(input) { a.agrees_on(input, b) }
  }

  claim source.on(a, line) == source.on(b, line)

  prove every input: Field {
    if source.reads(input) {
      every i in 0..=line + a.lines_in(input.section) { a.amount(input, i) == b.amount(input, i) }
    }
  } by {
    prove every i in 0..=line + a.lines_in(input.section) {
      a.amount(input, i) == b.amount(input, i)
    } by {
      bills.agree_on_any_line(a, b, input, i)
    }
  }
}
