// The sorts of table that the drawn tests choose among. Each is a list of the pairs that conflict.

import random

// Four kinds, of which only 0 and 1 may share a page. Random pairs seldom make a table that never
// mixes, and its holes are handled by code of their own.
pub const never_mixing = [(0, 2), (1, 2), (0, 3), (1, 3), (2, 3)]

// Asks once about each pair of kinds, including a kind and itself.
pub fn pairs_where(kind_count: Int, is_conflict: fn(Int, Int) -> Bool) -> List<(Int, Int)> {
  var pairs = List<(Int, Int)>()
  for a in 0..kind_count {
    for b in 0..=a {
      if is_conflict(a, b) { pairs.push((a, b)) }
    }
  }

  pairs
}

// From `least` to `most` pairs, which may repeat or name one kind twice.
pub fn few_pairs(edit rng: random.Rng, kind_count: Int, least: Int, most: Int) -> List<(Int, Int)> {
  count = least + rng.below(most - least + 1)
  List.filled_by(count, _ => (rng.below(kind_count), rng.below(kind_count)))
}

// About a quarter of all the pairs.
pub fn scattered_pairs(edit rng: random.Rng, kind_count: Int) -> List<(Int, Int)> {
  pairs_where(kind_count, (_, _) => rng.below(4) == 0)
}

// Sorts the kinds into families that never share a page, as real devices do. The last family's
// kinds also conflict with each other and with themselves.
pub fn family_pairs(edit rng: random.Rng, kind_count: Int, family_count: Int) -> List<(Int, Int)> {
  families = List.filled_by(kind_count, _ => rng.below(family_count))
  pairs_where(kind_count, (a, b) => families[a] != families[b] or families[a] == family_count - 1)
}
