// Finds the values of a field at which tariffs change, though some of the charges are wrong.
//
// The lines come in cohorts, one for each choice of a rate's other keys. Each cohort is searched
// alone for its tariffs, and for the gaps in which one gives way to another. The cohorts have to
// share their boundaries, so it takes the fewest that fall in all the gaps, and keeps those that
// pay.

import ./rates { Tariff }
import ./tariff_fitting { Point, Pricing, miss_count }

pub const max_range_count = 16

// A tariff takes about as many bits as this many exceptions.
const lines_per_tariff = 4

// These two bound the work on amounts that no ranges explain.
const max_tariffs_per_cohort = 64
const max_candidate_count = 128

// What a line was charged, and its value of the field.
pub data ChargedLine { value: Int, point: Point }

data Cohort { lines: [ChargedLine], tariffs: List<Tariff> }

// Returns boundaries that strictly rise. Each cohort's lines have to be in order of value.
pub fn fit(lines_by_cohort: [List<ChargedLine>], pricing: Pricing) -> List<Int> {
  var cohorts = List<Cohort>()
  for lines in lines_by_cohort {
    cohorts.push(Cohort { lines, tariffs: tariffs_among(lines, pricing) })
  }

  var boundaries = those_that_pay(cohorts, candidates(cohorts))
  for i in 0..boundaries.size { boundaries[i] = best_place(cohorts, boundaries, i) }
  boundaries
}

// Some lines in a row, and the share of the lines around them that their best tariff misses.
data Stretch { start: Int, end: Int, usual_share: F64 }

// Wrong amounts, and those that a tariff only comes close to, are missed evenly. Fitting each part
// of them again would find nothing new.
fn Stretch.may_have_own_tariff(self, misses: Int) -> Bool {
  usual = @usual_share * F64(@end - @start)
  4 * misses >= 3 * (@end - @start) or F64(misses) > usual + 2.0 * usual.sqrt()
}

// Fits a tariff to all the lines, and then to each half of any stretch that's still unexplained.
fn tariffs_among(lines: [ChargedLine], pricing: Pricing) -> List<Tariff> {
  var tariffs = List<Tariff>(), stretches = Deque<Stretch>()
  stretches.push_back(Stretch { start: 0, end: lines.size, usual_share: 0.0 })
  while tariffs.size < max_tariffs_per_cohort and stretches.pop_front() is some(stretch) {
    Stretch { start, end, .. } = stretch
    var points = lines[start..end].map(line => line.point), misses: Int = points.size
    for tariff in tariffs { misses = miss_count(tariff, points, misses) }
    if misses < lines_per_tariff { continue }

    var usual_share = min(stretch.usual_share, F64(misses) / F64(points.size))
    if stretch.may_have_own_tariff(misses) {
      points.sort_by_int(point => point.quantity)
      if tariff_fitting.fit(points, pricing) is some(tariff) {
        misses_left = miss_count(tariff, points, misses)
        if misses_left + lines_per_tariff <= misses { tariffs.push(tariff) }
        misses = misses_left
      }

      usual_share = F64(misses) / F64(points.size)
    }

    middle = (start + end) / 2
    stretches.push_back(Stretch { start, end: middle, usual_share })
    stretches.push_back(Stretch { start: middle, end, usual_share })
  }

  tariffs
}

fn hit_count(tariff: Tariff, lines: [ChargedLine]) -> Int {
  lines.count(line => line.point.is_charged_by(tariff))
}

// The last value that's charged only by one tariff, and the first that's charged only by the next.
data Gap { last_old: Int, first_new: Int }

// Returns the fewest boundaries that leave one in each gap. If that's too many, it asks for more
// evidence of each change.
fn candidates(cohorts: [Cohort]) -> List<Int> {
  var change_cost = lines_per_tariff
  loop {
    var boundaries = List<Int>()
    for gap in cohorts
        .flat_map(cohort => cohort.gaps(change_cost))
        .sorted_by(gap => gap.first_new) {
      if boundaries.last() is some(last) and last > gap.last_old { continue }
      boundaries.push(gap.first_new)
    }

    if boundaries.size <= max_candidate_count { return boundaries }
    change_cost *= 2
  }
}

// The cheapest way to explain the lines so far that ends in some tariff, from the run at `start`.
data Explanation { tariff: Tariff, start: Int = 0, cost: Int = 0 }

// Gives a tariff to each run of equal values, so that the misses and the changes together cost the
// least. This is Viterbi's algorithm.
fn Cohort.gaps(self, change_cost: Int) -> List<Gap> {
  if @tariffs.size < 2 { return [] }
  runs = @lines.chunks_by(line => line.value)
  var explanations = @tariffs.map(tariff => Explanation { tariff })
  var best_after = List<Explanation>()
  for at, run in runs {
    cost_if_changed = (best_after.last()?.cost else 0) + change_cost
    for edit explanation in explanations {
      if cost_if_changed <= explanation.cost {
        (explanation.start, explanation.cost) = (at, cost_if_changed)
      }

      explanation.cost += run.size - hit_count(explanation.tariff, run)
    }

    best_after.push(
      explanations.min_by(explanation => explanation.cost) else panic("there are tariffs")
    )
  }

  var gaps = List<Gap>(), later = best_after[runs.size - 1]
  while later.start > 0 {
    earlier = best_after[later.start - 1]
    last_old = runs[..later.start].last_where(
      run => hit_count(earlier.tariff, run) > hit_count(later.tariff, run)
    ) else panic("a change is only made from a tariff that did better")
    gaps.push(Gap { last_old: last_old[0].value, first_new: runs[later.start][0].value })
    later = earlier
  }

  gaps
}

// How many of a range's lines each tariff of each cohort explains.
data Tally { hits: List<List<Int>> }

fn Tally.of(cohorts: [Cohort], boundaries: [Int], range: Int) -> Tally {
  hits = cohorts.map(cohort => {
    lines = cohort.lines_in(boundaries, range)
    cohort.tariffs.map(tariff => hit_count(tariff, lines))
  })

  Tally { hits }
}

fn Tally.explained(self) -> Int { @hits.sum(hits => hits.max() else 0) }

fn Tally.tariff_count(self) -> Int { @hits.count(hits => hits.any(count => count > 0)) }

fn Tally.joined(self, other: Tally) -> Tally {
  var sum = copy self
  for cohort, hits in other.hits {
    for tariff, count in hits { sum.hits[cohort][tariff] += count }
  }

  sum
}

// How many exceptions a boundary saves, beyond those that its tariffs cost and chance might give.
fn worth(below: Tally, above: Tally, by_chance: Int) -> Int {
  joined = below.joined(above)
  added_tariffs = below.tariff_count() + above.tariff_count() - joined.tariff_count()
  saved = below.explained() + above.explained() - joined.explained()
  saved - max(lines_per_tariff * added_tariffs, by_chance)
}

// Drops the least useful boundary until each is worth having, and there aren't too many.
fn those_that_pay(cohorts: [Cohort], take boundaries: List<Int>) -> List<Int> {
  if boundaries.is_empty() { return [] }
  var tallies = List.filled_by(boundaries.size + 1, range => Tally.of(cohorts, boundaries, range))
  line_count = cohorts.sum(cohort => cohort.lines.size)
  by_chance = longest_chance_run(line_count - tallies.sum(tally => tally.explained()), line_count)

  var worths = List.filled_by(boundaries.size, i => worth(tallies[i], tallies[i + 1], by_chance))
  while worths.find_min_by(lines => lines) is some(least) {
    if worths[least] > 0 and tallies.size <= max_range_count { break }
    tallies[least] = tallies[least].joined(tallies[least + 1])
    tallies.remove(least + 1)
    boundaries.remove(least)
    worths.remove(least)
    for i in max(least - 1, 0)..min(least + 1, worths.size) {
      worths[i] = worth(tallies[i], tallies[i + 1], by_chance)
    }
  }

  boundaries
}

// Wrong amounts that are alike, such as a cent too much, look like a tariff where several come
// together. This many in a row have about one chance in four billion.
fn longest_chance_run(wrong_count: Int, line_count: Int) -> Int {
  bits_each = max((F64(line_count) / F64(wrong_count + 1)).log2(), 1.0)
  (32.0 / bits_each).to_int() else panic("it's at most 32")
}

// Moves a boundary to where the tariffs on its two sides explain the most lines. Of equal places it
// takes the highest, which is the first value that's charged by the new tariff and not by the old.
fn best_place(cohorts: [Cohort], boundaries: [Int], index: Int) -> Int {
  // A line votes 1 if only the old tariff explains it, and -1 if only the new one does.
  var votes = Map<Int, Int>()
  for cohort in cohorts {
    (below, above) = (cohort.lines_in(boundaries, index), cohort.lines_in(boundaries, index + 1))
    (earlier, later) = (cohort.best_tariff(below), cohort.best_tariff(above))
    for line in below + above {
      vote = Int(line.point.is_charged_by(earlier)) - Int(line.point.is_charged_by(later))
      votes.get_or_insert(line.value, 0) += vote
    }
  }

  values = votes.keys().sorted()
  var place = boundaries[index], lead = 0, best_lead = 0
  for i in 1..values.size {
    lead += votes[values[i - 1]]
    if lead >= best_lead { (place, best_lead) = (values[i], lead) }
  }

  place
}

fn Cohort.best_tariff(self, lines: [ChargedLine]) -> Tariff? {
  if lines.is_empty() { none } else { @tariffs.min_by(tariff => -hit_count(tariff, lines)) }
}

fn Cohort.lines_in(self, boundaries: [Int], range: Int) -> [ChargedLine] {
  start = boundaries.get(range - 1).map(boundary => @count_below(boundary)) else 0
  end = boundaries.get(range).map(boundary => @count_below(boundary)) else @lines.size
  @lines[start..end]
}

fn Cohort.count_below(self, value: Int) -> Int {
  @lines.partition_point(line => line.value < value)
}
