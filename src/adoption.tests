// It takes each of two records from 20 bits to this many.
fn offer(bits: Size, model_bytes: Size) -> Offer {
  Offer {
    free: Cost { model_bytes: 0, record_bits: [20, 20] },
    derived: Cost { model_bytes, record_bits: [bits, bits] },
  }
}

test "a formula has to save more than its own description takes" {
  expect adopt([0, 0], [offer(4, 3)]) == [true]
  expect adopt([0, 0], [offer(4, 4)]) == [false]
}

test "bits that would only become padding aren't a saving" {
  expect adopt([0, 0], [offer(17, 0)]) == [false]
  expect adopt([7, 0], [offer(17, 0)]) == [true]
}

test "a formula is given up when a later one makes it useless" {
  expect adopt([1, 1], [offer(19, 0), offer(20, 0)]) == [true, false]
  expect adopt([1, 1], [offer(19, 0), offer(2, 0)]) == [false, true]
}
