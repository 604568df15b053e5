import random

test "no number in the sample needs the escape" (sample: List<Int>) {
  code = fit(sample)
  for number in sample {
    range = try code.ranges.last_where(range => range.low <= number)
    expect i128(number) - range.low < i128(1) << range.width
  }
}

test "a common number takes one bit, and two far clusters don't share a range" {
  clusters = List.filled_by(256, i => 1_000 + i % 16 + i / 128 * 1_000_000)
  code = fit(List.filled(1_000, 7) + clusters)
  expect code.ranges.map(range => (range.low, range.width))
    == [(7, 0), (1_000, 3), (1_008, 3), (1_001_000, 4)]
  expect code.bit_count(7) == 1
}

test "very uneven counts still give words that fit the table" {
  counts = List.filled_by(40, i => 1 << i)
  expect huffman_depths(counts).max() == 39
  expect word_sizes(counts).max() == max_word_size
}

expect huffman_depths([1, 5, 1, 2]) == [3, 1, 3, 2]
expect huffman_depths([1]) == [0]

test "evenly spread bytes take hardly more than eight bits each" {
  sample = List.filled_by(4_096, i => i % 256)
  code = fit(sample)
  expect sample.sum(number => code.bit_count(number)) == 8 * 4_096 + 64
}

// Generated lists are too short to fill the bins, or to make a bin worth halving.
test "a large sample of clusters, of any spread, gets a code that needs no escape" (seed: Int) {
  var rng = random.new(seed), sample = List<Int>()
  for _ in 0..=rng.below(1 << rng.below(9)) {
    (low, shift) = (Int.wrap(rng.next()) >> rng.below(64), rng.below(64))
    for _ in 0..=rng.below(1 << rng.below(10)) { sample.push(low +% Int.wrap(rng.next() >> shift)) }
  }

  code = fit(sample)
  for number in sample {
    range = try code.ranges.last_where(range => range.low <= number)
    expect i128(number) - range.low < i128(1) << range.width
  }
}
