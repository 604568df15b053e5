// Recovers a tariff from what it charged, though some of the charges are wrong.
//
// For each billing step, it fits a straight trend that ignores outliers. Then it tries the round
// prices near that trend's slope, and keeps the tariff that gets the most charges exactly right.

import ./rates { Positive, Rounding, Tariff }
import ./voting { majority }

pub data Point { quantity: Int, amount: Int }

pub inline fn Point.is_charged_by(self, tariff: Tariff?) -> Bool {
  tariff is some(present) and present.charge(@quantity) == @amount
}

// Which tariffs to try: flat fees alone, which is far quicker, or also a price for each of some
// billing steps.
pub type Pricing = flat_only | by_steps([Positive])

// A price needs a step, so a caller who passes none leaves only flat fees.
pub fn Pricing.allowed_by(steps: [Positive]) -> Pricing {
  if steps.is_empty() { :flat_only } else { :by_steps(steps) }
}

// What prices are quoted per: decimal fractions of a unit, of a minute's seconds and of a
// megabyte's kilobytes or bytes. The simplest come first, and win ties.
const denominators = [
  1, 10, 60, 100, 600, 1_000, 1_024, 6_000, 10_000, 60_000, 100_000, 102_400, 1_000_000, 1_048_576,
]

const max_point_count = 512
const fee_voter_count = 31

// Rounding keeps an amount within a cent of the true trend. The rest allows for an imperfect fit.
const tolerance = 1.5

// A trend can't tell prices apart if they differ by less than this much of a cent from end to end.
const resolution = 0.02

// Amounts that are all within a few cents lie near a trend, whether or not they have a price.
pub fn differ_widely(amounts: [Int]) -> Bool {
  amounts.min() is some(least)
    and amounts.any(amount => F64(i128(amount) - least) > 2.0 * tolerance)
}

// Returns a tariff that explains most of the points. They have to be in order of quantity.
pub fn fit(all_points: [Point], pricing: Pricing) -> Tariff? {
  if all_points.size < 2 { return none }
  points = thinned(all_points, max_point_count)
  amounts = points.map(point => point.amount)
  var contest = Contest { points, misses_to_beat: points.size.ceil_div(2) }
  contest.enter(Tariff { price: 0, fee: majority(amounts) })
  :by_steps(steps) = pricing else return contest.best
  contest.enter_prices(points, steps, none)

  // If there's a minimum charge, the smallest quantities show it, and no price explains them.
  minimum = majority(amounts.first_items(5))
  at_minimum = points.filter(point => point.amount == minimum)
  is_explained =
    contest.best is some(best) and best.price != 0 and miss_count(best, at_minimum, 1) == 0
  if at_minimum.size > 1 and not is_explained { contest.enter_prices(points, steps, minimum) }
  contest.best
}

// Keeps the first of the tariffs that miss the fewest points.
data Contest { points: List<Point>, best: Tariff? = none, misses_to_beat: Int }

fn Contest.enter(edit self, tariff: Tariff) {
  misses = miss_count(tariff, @points, @misses_to_beat)
  if misses == @misses_to_beat { return }
  (@best, @misses_to_beat) = (tariff, misses)

  // Most rivals miss the same points, so they're ruled out soonest if those are counted first.
  @points.sort_by_int(point => Int(not point.is_charged_by(tariff)))
}

fn Contest.enter_prices(edit self, in_order: [Point], steps: [Positive], minimum: Int?) {
  sloped = in_order.filter(point => point.amount != minimum)
  for step in steps {
    if @misses_to_beat == 0 { return }
    if fewest_misses(in_order, step) >= @misses_to_beat { continue }
    for tariff in tariffs_near(sloped, step, minimum) { @enter(tariff) }
  }
}

// Any tariff with this step misses at least this many points, since it has just one charge for each
// count of steps.
fn fewest_misses(points: [Point], step: Positive) -> Int {
  points.chunks_by(point => point.quantity.ceil_div(step)).sum(run => {
    if run.size == 1 { return 0 }
    usual = majority(run.map(point => point.amount))
    min(run.count(point => point.amount != usual), run.size.ceil_div(2))
  })
}

// Returns at most `count` of the points, evenly spaced.
pub fn thinned(points: [Point], count: Positive) -> List<Point> {
  kept = min(count, points.size)
  List.filled_by(kept, i => points[(i + 1) * points.size / kept - 1])
}

// It stops counting at the limit, and starts with the largest quantities, where wrong prices miss.
pub fn miss_count(tariff: Tariff, points: [Point], limit: Int) -> Int {
  var misses = 0
  for point in reverse points {
    if misses == limit { break }
    misses += Int(not point.is_charged_by(tariff))
  }

  misses
}

fn tariffs_near(points: [Point], step: Positive, minimum: Int?) -> List<Tariff> {
  // A trend takes three levels, and most steps are too large to give that many.
  [first, .., last] = points else return []
  if i128(last.quantity.ceil_div(step)) - first.quantity.ceil_div(step) < 2 { return [] }

  // Each count of steps gets one vote, or the many short calls would swamp the few long ones.
  levels = points.chunks_by(point => point.quantity.ceil_div(step)).map(run => {
    amount = majority(run.map(point => point.amount))
    Level { steps: F64(run[0].quantity.ceil_div(step)), amount: F64(amount) }
  })

  trend = fit_trend(levels) else return []

  // The voters' quantities are turned into steps just once, for all the prices.
  voters = thinned(points, fee_voter_count)
    .map(point => { Point { ..point, quantity: point.quantity.ceil_div(step) } })

  var polled = List<(Tariff, Int)>(), most_votes = 0
  for (price, per) in prices_near(trend) {
    for rounding in Rounding.all {
      if per == 1 and rounding != :down { continue }
      bare = Tariff { price, per, rounding }
      fees = voters.map(point => point.amount -% bare.charge(point.quantity))
      fee = majority(fees)
      votes = fees.count(other => other == fee)
      polled.push((Tariff { ..bare, step, fee, minimum }, votes))
      most_votes = max(most_votes, votes)
    }
  }

  // Trying a tariff on all the points is slow, so that's only for those that do well here.
  votes_needed = max(most_votes - voters.size / 8, voters.size / 3)
  polled.filter_map(((tariff, votes)) => if votes >= votes_needed { tariff } else { none })
}

// Returns fractions, in their lowest terms, that stay close to the trend from end to end.
fn prices_near(trend: Trend) -> List<(Int, Int)> {
  var fractions = List<(Int, Int)>()
  for per in denominators {
    for nudge in [0.0, -1.0, 1.0] {
      nearby = (trend.slope * F64(per)).round() + nudge
      drift = (nearby / F64(per) - trend.slope).abs() * trend.span
      if drift > 2.0 * tolerance { continue }
      price = nearby.to_int(-Int.max_value(), Int.max_value()) else continue
      common = price.gcd(per)
      fractions.push_unique((price / common, per / common))
    }

    if trend.span / F64(per) < resolution { break }
  }

  fractions
}

// The amount that's charged for some count of steps.
data Level { steps: F64, amount: F64 }

// A straight line through levels. The span is how many steps lie between the first and last levels
// on it.
data Trend { slope: F64, span: F64 }

// Medians give a rough trend that outliers can't pull, and least squares then refines it on the
// levels nearby. Returns none unless most levels are on the trend.
fn fit_trend(levels: [Level]) -> Trend? {
  half = levels.size / 2
  rough_slope = try median(List.filled_by(half, i => {
    (levels[i + half].amount - levels[i].amount) / (levels[i + half].steps - levels[i].steps)
  }))

  height = try median(levels.map(level => level.amount - rough_slope * level.steps))
  near =
    levels.filter(level => (level.amount - rough_slope * level.steps - height).abs() <= tolerance)

  // Any two levels lie on some trend, so they're no evidence of a price.
  if near.size <= max(half, 2) { return none }

  middle = near.sum(level => level.steps) / F64(near.size)
  covariance = near.sum(level => (level.steps - middle) * (level.amount - near[0].amount))
  variance = near.sum(level => (level.steps - middle).powi(2))
  Trend { slope: covariance / variance, span: near[near.size - 1].steps - near[0].steps }
}

fn median(take values: List<F64>) -> F64? {
  values.sort_by(value => value)
  values.get(values.size / 2)
}
