// Makes a NumberCode that suits a sample of numbers.

import sorted/numbers { sort_ints }
import ./bit_stream { Width }
import ./number_code { NumberCode, Range, max_word_size }

// Ranges start and end at about this many quantiles. Choosing among them takes its square in time.
const quantile_count = 128

// Roughly what one more range adds to a saved model.
const bits_per_range = 32.0

// The sample has `count` numbers from low to high.
data Bin { low: Int, high: Int, count: Int }

pub fn fit(take sample: List<Int>) -> NumberCode {
  sort_ints(edit sample)
  var bins = cheapest_merging(quantile_bins(sample))
  make_room_for_escape(edit bins, sample)

  // The escape counts as seen once, since later bills may have numbers that the sample lacks.
  sizes = word_sizes(bins.map(bin => bin.count) + [1])
  ranges = List.filled_by(bins.size, i => {
    Range { low: bins[i].low, width: bins[i].width(), word_size: sizes[i] }
  })

  median = if sample.is_empty() { 0 } else { sample[sample.size / 2] }
  NumberCode.of(ranges, sizes[bins.size], median) else panic("a Huffman code is complete")
}

fn Bin.of(sorted: [Int]) -> Bin {
  Bin { low: sorted[0], high: sorted[sorted.size - 1], count: sorted.size }
}

fn Bin.width(self) -> Width { u64.wrap(@high -% @low).bit_width() }

// Cuts the numbers into small bins. One that's common enough to fill a bin gets its own.
fn quantile_bins(sorted: [Int]) -> List<Bin> {
  capacity = sorted.size.ceil_div(quantile_count)
  var bins = List<Bin>()
  for run in sorted.chunks_by(number => number) {
    if edit bins.last() is some(bin) and bin.count + run.size <= capacity {
      bin.high = run[0]
      bin.count += run.size
    } else {
      bins.push(Bin.of(run))
    }
  }

  bins
}

// The cheapest way to code the bins before some point ends with one bin, merged from `start` on.
data Ending { bits: F64, start: Size, merged: Bin }

// Merges neighbors wherever wider offsets cost less than more code words, by dynamic programming.
fn cheapest_merging(bins: [Bin]) -> List<Bin> {
  total = F64(bins.sum(bin => bin.count))
  var endings = List<Ending>()
  for end, last in bins {
    var merged = Bin { ..last, count: 0 }
    var best = Ending { bits: F64.infinity(), start: end, merged }
    for start in reverse 0..=end {
      merged.low = bins[start].low
      merged.count += bins[start].count
      count = F64(merged.count)
      earlier_bits = if start == 0 { 0.0 } else { endings[start - 1].bits }
      bits = earlier_bits + bits_per_range + count * ((total / count).log2() + F64(merged.width()))
      if bits < best.bits { best = Ending { bits, start, merged } }
    }

    endings.push(best)
  }

  var chosen = List<Bin>(), remaining = bins.size
  while remaining > 0 {
    chosen.push(endings[remaining - 1].merged)
    remaining = endings[remaining - 1].start
  }

  chosen.reversed()
}

// The escape costs each number in the rarest bin one more bit, so halve that bin while it pays. If
// that waste stayed, a formula could shrink an evenly spread field just by adding noise to it.
fn make_room_for_escape(edit bins: List<Bin>, sorted: [Int]) {
  while bins.find_min_by(bin => bin.count) is some(index) {
    rarest = bins[index]
    if rarest.width() == 0 or F64(rarest.count) <= 2.0 * bits_per_range { return }
    middle = rarest.low + i128(u64(1) << (rarest.width() - 1))
    members = sorted[sorted.partition_point(number => number < rarest.low)..][..rarest.count]
    cut = members.partition_point(number => number < middle)
    bins.replace_range(index, index + 1, [Bin.of(members[..cut]), Bin.of(members[cut..])])
  }
}

// Returns the word sizes of a Huffman code, flattening the counts until no word is too long.
fn word_sizes(take counts: List<Int>) -> List<Int> {
  loop {
    sizes = huffman_depths(counts)
    if sizes.all(size => size <= max_word_size) { return sizes }
    for edit count in counts { count = count.ceil_div(2) }
  }
}

data Subtree { count: Int, symbols: List<Int> }

fn is_rarer(a: Subtree, b: Subtree) -> Bool { a.count < b.count }

fn huffman_depths(counts: [Int]) -> List<Int> {
  var depths = List.filled(counts.size, 0), trees = Heap<Subtree>()
  for symbol, count in counts { trees.push(Subtree { count, symbols: [symbol] }, is_rarer) }
  while trees.pop(is_rarer) is some(left) and trees.pop(is_rarer) is some(right) {
    symbols = left.symbols + right.symbols
    for symbol in symbols { depths[symbol] += 1 }
    trees.push(Subtree { count: left.count + right.count, symbols }, is_rarer)
  }

  depths
}
