// Which fields each field is derived from, kept free of loops. Fields are numbered from 0.

import ./proofs/orders

pub type Dependencies { pub readonly inputs: List<List<Int>>, ranks: ProofOnly<Ranks> }
  // A field ranks above each of its inputs, so no chain of them leads back to it.
  claim @ranks.of.size == @inputs.size and every rank in @ranks.of { 0 <= rank < @ranks.limit }
  claim every field, its_inputs in @inputs {
    every input in its_inputs {
      0 <= input < @inputs.size and @ranks.of[input] < @ranks.of[field]
    }
  }

spec data Ranks { of: List<Int>, limit: Int }

pub fn Dependencies.new(field_count: Size) -> Dependencies {
  claim result.inputs.size == field_count

  Dependencies {
    inputs: List.filled(field_count, List<Int>()),
    ranks: proof_only(Ranks { of: range_list(0, field_count).map(_ => 0), limit: 1 }),
  }
}

// Gives a field its inputs. Returns false, and changes nothing, if that would close a loop.
pub fn Dependencies.add(edit self, field: Size, inputs: [Int]) -> Bool {
  proved require field < @inputs.size, every input in inputs { 0 <= input < @inputs.size }

  claim @inputs == if result { (old @inputs).with_item_at(field, inputs) } else { old @inputs }

  is_needed_first = @walk(inputs).is_placed
  if is_needed_first[field] { return false }

  // All that the inputs don't need moves above all that they do.
  spec raised = range_list(0, @inputs.size)
    .map(i => @ranks.of[i] + if is_needed_first[i] { 0 } else { @ranks.limit })
  @ranks = proof_only(Ranks { of: raised, limit: 2 * @ranks.limit })
  @inputs[field] = inputs
  true
}

// Returns all the fields, each after its inputs.
pub fn Dependencies.evaluation_order(self) -> List<Int> {
  claim is_permutation(result, range_list(0, @inputs.size)) and @is_in_order(result)

  fields = List.filled_by(@inputs.size, field => field)
  order = @walk(fields).order
  proof orders.has_each_once(order, fields.size)
  order
}

pub spec fn Dependencies.is_in_order(self, order: [Int]) -> Bool {
  order.all_distinct(field => field) and every at, field in order {
    0 <= field < @inputs.size and every input in @inputs[field] { order[..at].has(input) }
  }
}

data Walk { order: List<Int>, is_placed: List<Bool> }

spec fn Dependencies.allows(self, walk: Walk) -> Bool {
  @is_in_order(walk.order)
    and walk.is_placed.size == @inputs.size
    and every field, is_placed in walk.is_placed { is_placed == walk.order.has(field) }
}

// Places some fields, and all that they're derived from.
fn Dependencies.walk(self, fields: [Int]) -> Walk {
  proved require every field in fields { 0 <= field < @inputs.size }

  claim @allows(result) and every field in fields { result.is_placed[field] }

  var walk = Walk { order: [], is_placed: List.filled(@inputs.size, false) }
  for field in fields { @place(field, edit walk) }

  walk
}

fn Dependencies.place(self, field: Size, edit walk: Walk) {
  proved require field < @inputs.size, @allows(walk)
  spec rank = @ranks.of[field]
  decreases rank

  claim terminates
  claim @allows(walk) and walk.is_placed[field]
  claim every other, was_placed in (old walk).is_placed {
    if was_placed or @ranks.of[other] > rank { walk.is_placed[other] == was_placed }
  }

  if walk.is_placed[field] { return }
  for at, input in @inputs[field] {
    invariant @allows(walk) and every i in 0..at { walk.is_placed[@inputs[field][i]] }
    invariant every other, was_placed in (old walk).is_placed {
      if was_placed or @ranks.of[other] >= rank { walk.is_placed[other] == was_placed }
    }

    // allow(deep-input): it goes only as deep as a chain of the layout's fields.
    @place(input, edit walk)
  }

  walk.order.push(field)
  walk.is_placed[field] = true
}
