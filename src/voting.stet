// Finds the usual number in a list that has some others.

// Returns the number that more than half of these are. If there's none, it may return any number.
// This is Boyer and Moore's vote.
pub fn majority(numbers: [Int]) -> Int {
  var leader = 0, lead = 0
  for number in numbers {
    if lead == 0 { leader = number }
    lead += if number == leader { 1 } else { -1 }
  }

  leader
}
