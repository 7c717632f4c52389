// Chooses which end of a hole a block goes at. Either is legal, so this only affects the padding.

import /conflicts { KindSet }
import ./hole { Hole, PowerOfTwo }

// The kinds of the blocks on each side of a hole. A set is empty at the edge of the region.
pub data Neighbors { low: KindSet, high: KindSet }

// The serial numbers of the two blocks on each side of a hole, the nearest first.
pub data Serials { low: [Int; 2], high: [Int; 2] }

// Takes the end where separation skips fewer bytes. On a tie it takes the better neighbor, so that
// each kind grows in a run of its own, and then the low end. But if both ends skip some, it first
// looks for its own kind, and then for a neighbor that's older than both blocks at the other end.
pub fn choose_offset(
  gap: Hole,
  neighbors: Neighbors,
  serials: Serials,
  kinds: KindSet,
  page_size: PowerOfTwo,
  size: Size,
  alignment: PowerOfTwo,
) -> Size {
  require 0 < size <= gap.usable_span(kinds, page_size, alignment).size()

  open = gap.usable_span(kinds, page_size)
  low_cost = (open.start - gap.start, strangeness(neighbors.low, kinds))
  high_cost = (gap.end - open.end, strangeness(neighbors.high, kinds))

  span = gap.usable_span(kinds, page_size, alignment)
  (lowest, highest) = (span.start, span.highest_offset(size, alignment))
  if low_cost.0 > 0 and high_cost.0 > 0 {
    if neighbors.low == kinds { return lowest }
    if neighbors.high == kinds { return highest }
    if serials.high.all(serial => serial > serials.low[0]) { return lowest }
    if serials.low.all(serial => serial > serials.high[0]) { return highest }
  }

  if low_cost <= high_cost { lowest } else { highest }
}

// A block of the same kind is the best neighbor, and the edge of the region is the next best.
fn strangeness(neighbor: KindSet, kinds: KindSet) -> Int {
  if neighbor == kinds { 0 } else if neighbor == 0 { 1 } else { 2 }
}
