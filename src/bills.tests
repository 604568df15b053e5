const layout = Layout {
  summary: ["total"],
  sections: [Section { name: "calls", columns: ["seconds", "charge"] }],
}

test "a bill fits only if it has the layout's fields" {
  expect layout.fits(Bill { summary: [5], sections: [Lines(2)] })
  expect not layout.fits(Bill { summary: [], sections: [Lines(2)] })
  expect not layout.fits(Bill { summary: [5], sections: [Lines(3)] })
  expect not layout.fits(Bill { summary: [5] })
  expect not layout.fits(Bill { summary: [5], sections: [Lines(2), Lines(2)] })
}

test "a column is named with its section" {
  names = layout.fields().map(field => layout.name(field))
  expect names == ["total", "calls.seconds", "calls.charge"]
}

test "a bill that's filled by columns equals one that's filled by lines" {
  var calls = Lines(2)
  calls.add([61, 20])
  calls.add([5, 10])

  var bill = layout.blank_bill([2])
  fields = layout.fields()
  bill.set_column(fields[0], [30])
  bill.set_column(fields[1], [61, 5])
  bill.set_column(fields[2], [20, 10])
  expect bill == Bill { summary: [30], sections: [calls] }
  expect bill.sections[0].line(1) == [5, 10]
  expect fields.map(field => bill.column(field).at(1)) == [30, 5, 10]
}
