// Has the last word on which formulas are adopted, by the sample's size in whole bytes. Saving bits
// isn't enough, since they may only turn into a record's padding.

// What coding a field in some way adds to the saved model, and to each of the sample's records.
pub data Cost { model_bytes: Size, record_bits: List<Size> }

// A field's cost with no formula, and with the one that was selected for it.
pub data Offer { free: Cost, derived: Cost }

// Returns whether to adopt each offer. `other_bits` is what each record holds besides these fields.
pub fn adopt(other_bits: [Size], offers: [Offer]) -> List<Bool> {
  claim result.size == offers.size

  // Giving up any one formula would make the sample larger.
  claim every i in 0..offers.size {
    if result[i] { pays(other_bits, offers, result, i) }
  }

  // Taking one more wouldn't make it smaller.
  claim every i in 0..offers.size {
    if not result[i] { not pays(other_bits, offers, result, i) }
  }

  // The formulas together never make it larger than it would be with none.
  spec nothing = List.filled(offers.size, false)
  claim size_with(other_bits, offers, result) <= size_with(other_bits, offers, nothing)

  // Each change shrinks the sample, or drops a formula at no cost, so this ends.
  var adopted = List.filled(offers.size, false)
  loop {
    invariant size_with(other_bits, offers, adopted) <= size_with(other_bits, offers, nothing)

    index = first_misjudged(other_bits, offers, adopted) else return adopted
    adopted[index] = not adopted[index]
  }
}

// Finds a formula that's adopted and doesn't pay, or pays and isn't adopted.
fn first_misjudged(other_bits: [Size], offers: [Offer], adopted: [Bool]) -> Size? {
  require adopted.size == offers.size

  claim if result is some(i) {
    i < offers.size and adopted[i] != pays(other_bits, offers, adopted, i)
  } else {
    every i in 0..offers.size { adopted[i] == pays(other_bits, offers, adopted, i) }
  }

  for index in 0..offers.size {
    with_it = measure(other_bits, offers, changed(adopted, index, true))
    without_it = measure(other_bits, offers, changed(adopted, index, false))
    if adopted[index] != (with_it < without_it) { return index }
  }

  none
}

fn changed(adopted: [Bool], index: Size, is_adopted: Bool) -> List<Bool> {
  require index < adopted.size

  claim result == replaced(adopted, index, is_adopted)

  var trial = copy adopted
  trial[index] = is_adopted
  trial
}

fn measure(other_bits: [Size], offers: [Offer], adopted: [Bool]) -> Int {
  require adopted.size == offers.size

  claim result == size_with(other_bits, offers, adopted)

  var bytes = 0
  for i, offer in offers {
    invariant bytes == model_bytes(offers, adopted, i)

    bytes += if adopted[i] { offer.derived.model_bytes } else { offer.free.model_bytes }
  }

  for bill in 0..other_bits.size {
    invariant bytes
      == model_bytes(offers, adopted, offers.size) + record_bytes(other_bits, offers, adopted, bill)

    var bits = other_bits[bill]
    for i, offer in offers {
      invariant bits == other_bits[bill] + field_bits(offers, adopted, bill, i)

      bits += if adopted[i] {
        offer.derived.record_bits[bill]
      } else {
        offer.free.record_bits[bill]
      }
    }

    bytes += bits.ceil_div(8)
  }

  bytes
}

// Whether the sample is smaller with one formula than without it, the others staying as they are.
pub spec fn pays(other_bits: [Size], offers: [Offer], adopted: [Bool], index: Int) -> Bool {
  size_with(other_bits, offers, replaced(adopted, index, true))
    < size_with(other_bits, offers, replaced(adopted, index, false))
}

pub spec fn replaced(adopted: [Bool], index: Int, is_adopted: Bool) -> [Bool] {
  if 0 <= index < adopted.size {
    adopted[..index] + [is_adopted] + adopted[index + 1..]
  } else {
    adopted
  }
}

pub spec fn size_with(other_bits: [Size], offers: [Offer], adopted: [Bool]) -> Int {
  model_bytes(offers, adopted, offers.size)
    + record_bytes(other_bits, offers, adopted, other_bits.size)
}

// These three each add up the first `count` offers or records.
pub spec fn model_bytes(offers: [Offer], adopted: [Bool], count: Int) -> Int {
  range_list(0, count).sum(i => cost(offers, adopted, i)?.model_bytes else 0)
}

pub spec fn record_bytes(other_bits: [Size], offers: [Offer], adopted: [Bool], count: Int) -> Int {
  range_list(0, count).sum(bill => {
    ((other_bits.get(bill) else 0) + field_bits(offers, adopted, bill, offers.size)).ceil_div(8)
  })
}

pub spec fn field_bits(offers: [Offer], adopted: [Bool], bill: Int, count: Int) -> Int {
  range_list(0, count).sum(i => cost(offers, adopted, i)?.record_bits.get(bill) else 0)
}

pub spec fn cost(offers: [Offer], adopted: [Bool], index: Int) -> Cost? {
  offer = try offers.get(index)
  if try adopted.get(index) { offer.derived } else { offer.free }
}
