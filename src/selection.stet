// Picks formulas that can be evaluated in order. Each of a = b + c, b = a - c and c = a - b saves
// something, but at most one can be used. Finding the best such set is NP-hard, so this is a greedy
// choice and then a local search.

import graph { Graph }

// A formula for one field, and the bits that it would save. Fields are numbered from 0.
pub data Candidate { field: Size, inputs: List<Int>, saving: Int }

// Returns the index of each field's candidate, or none where the field is to stay free.
pub fn select(field_count: Size, candidates: [Candidate]) -> List<Int?> {
  var priorities = candidates.sorted_indexes((a, b) => a.saving > b.saving)
  priorities.retain(index => candidates[index].saving > 0)
  var best = pick_in_turn(field_count, candidates, priorities), has_improved = true

  // One large saving can block several smaller ones, so try letting each loser go first.
  while has_improved {
    has_improved = false
    for index, candidate in candidates {
      if candidate.saving <= 0 or best[candidate.field] == index { continue }
      var promoted = priorities.filter(other => other != index)
      promoted.insert(0, index)
      picks = pick_in_turn(field_count, candidates, promoted)
      if saving(candidates, picks) > saving(candidates, best) {
        (priorities, best, has_improved) = (promoted, picks, true)
      }
    }
  }

  best
}

// Returns all the fields, each after the inputs of its pick.
pub fn evaluation_order(candidates: [Candidate], picks: [Int?]) -> List<u32> {
  // allow(slow-guard): checking the starts costs less than the walk from them.
  dependencies(candidates, picks).postorder(List.filled_by(picks.size, field => field))
}

// Takes each candidate unless its field has a formula already, or it would close a loop.
fn pick_in_turn(field_count: Size, candidates: [Candidate], priorities: [Int]) -> List<Int?> {
  var picks: List<Int?> = List.filled(field_count, none)
  for index in priorities {
    candidate = candidates[index]
    if picks[candidate.field] is not none { continue }

    // allow(slow-guard): a formula has few inputs.
    is_needed_first = dependencies(candidates, picks).reached(candidate.inputs)
    if not is_needed_first[candidate.field] { picks[candidate.field] = index }
  }

  picks
}

fn dependencies(candidates: [Candidate], picks: [Int?]) -> Graph {
  Graph.of(picks, (edit edges, pick) => {
    if pick is some(index) { edges.add_all(candidates[index].inputs) }
  })
}

fn saving(candidates: [Candidate], picks: [Int?]) -> Int {
  picks.sum(pick => if pick is some(index) { candidates[index].saving } else { 0 })
}
