// Looks for the fields that choose a tariff by their values. Fitting tariffs is slow, so it goes by
// how rough the amounts are within each category.

import ./pairings { Pairing }
import ./partitions { Partition }
import ./rate_fitting { bits_per_tariff }
import ./rate_keys { Key }
import ./rates { max_key_count }
import ./surveys { Survey }

const first_keys_tried = 3

// Some keys by value, and roughly the bits that their tariffs and the exceptions would take.
pub data KeySet { partition: Partition, bits: Int }

pub fn KeySet.keys(self) -> [Key] { @partition.keys }

// Returns the sets that are worth fitting. Most pairs of fields are unrelated, and have none.
pub fn likely_keys(survey: Survey, pairing: Pairing) -> List<KeySet> {
  scatter = pairing.scatter()
  climb(survey, pairing)
    .filter(set => set.is_promising(scatter) and pairing.suits_quantity(set.partition))
}

// Roughness takes the better of two guesses, so even unrelated amounts come out a little below
// their scatter. A set has to save over an eighth of it.
fn KeySet.is_promising(self, scatter: Int) -> Bool { @bits < scatter * 7 / 8 }

// Starts from each of the best single keys, and adds more for as long as they help. It returns each
// set that it passed through, beginning with the empty one.
pub fn climb(survey: Survey, pairing: Pairing) -> List<KeySet> {
  var singles = List<read Partition>()
  for single in survey.single_keys {
    if single.keys[0].field != pairing.target { singles.push(single) }
  }

  ranked = List.filled_by(singles.size, i => (bits_with(pairing, singles[i]), i)).sorted()
  whole = Partition.of(pairing.probe, [])
  var tried = List<KeySet>()
  tried.push(KeySet { bits: bits_with(pairing, whole), partition: whole })
  for (first_bits, first) in ranked.first_items(first_keys_tried) {
    var partition: Partition = singles[first], bits = first_bits
    loop {
      if tried.any(set => set.keys() == partition.keys) { break }
      tried.push(KeySet { partition, bits })
      if partition.keys.size == max_key_count { break }

      // With any more categories, the tariffs alone would take more bits than there are to save.
      max_count = bits / bits_per_tariff
      options = singles.filter_map(single => partition.split_by(single, max_count))
      finer = options.min_by(option => bits_with(pairing, option)) else break
      finer_bits = bits_with(pairing, finer)
      if finer_bits >= bits { break }
      (partition, bits) = (finer, finer_bits)
    }
  }

  tried
}

pub fn bits_with(pairing: Pairing, partition: Partition) -> Int {
  bits_per_tariff * partition.category_count + pairing.roughness(partition)
}
