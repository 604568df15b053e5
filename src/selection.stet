// Picks formulas that can be evaluated in order. Each of a = b + c, b = a - c and c = a - b saves
// something, but at most one can be used. Finding the best such set is NP-hard, so this is a greedy
// choice and then a local search.

import ./dependencies { Dependencies }

// A formula for one field, and the bits that it would save. Fields are numbered from 0.
pub data Candidate { field: Size, inputs: List<Int>, saving: Int }

// A pick is the index of a field's candidate, or none where the field is to stay free.
pub data Selection { picks: List<Int?>, dependencies: Dependencies }

pub spec fn are_among(field_count: Int, candidates: [Candidate]) -> Bool {
  every candidate in candidates {
    candidate.field < field_count and every input in candidate.inputs { 0 <= input < field_count }
  }
}

// Whether each pick is for its own field, and has its inputs in the dependencies.
pub spec fn Selection.is_from(self, field_count: Int, candidates: [Candidate]) -> Bool {
  @picks.size == field_count
    and @dependencies.inputs.size == field_count
    and every field, pick in @picks {
      if pick is some(index) {
        candidates.get(index) is some(candidate)
          and candidate.field == field
          and candidate.inputs == @dependencies.inputs[field]
      }
    }
}

pub fn select(field_count: Size, candidates: [Candidate]) -> Selection {
  proved require are_among(field_count, candidates)

  claim result.is_from(field_count, candidates)

  var priorities = candidates.sorted_indexes((a, b) => a.saving > b.saving)
  priorities.retain(index => candidates[index].saving > 0)
  var best = pick_in_turn(field_count, candidates, priorities), has_improved = true

  // One large saving can block several smaller ones, so try letting each loser go first.
  while has_improved {
    has_improved = false
    for index, candidate in candidates {
      if candidate.saving <= 0 or best.picks[candidate.field] == index { continue }
      var promoted = priorities.filter(other => other != index)
      promoted.insert(0, index)
      trial = pick_in_turn(field_count, candidates, promoted)
      if saving(candidates, trial.picks) > saving(candidates, best.picks) {
        (priorities, best, has_improved) = (promoted, trial, true)
      }
    }
  }

  best
}

// Takes each candidate unless its field has a formula already, or it would close a loop.
fn pick_in_turn(field_count: Size, candidates: [Candidate], priorities: [Int]) -> Selection {
  proved require are_among(field_count, candidates)

  claim result.is_from(field_count, candidates)

  var chosen = Selection {
    picks: List.filled(field_count, none),
    dependencies: Dependencies(field_count),
  }

  for index in priorities {
    Candidate { field, inputs, .. } = candidates[index]
    if chosen.picks[field] is none and chosen.dependencies.add(field, inputs) {
      chosen.picks[field] = index
    }
  }

  chosen
}

fn saving(candidates: [Candidate], picks: [Int?]) -> Int {
  picks.sum(pick => if pick is some(index) { candidates[index].saving } else { 0 })
}
