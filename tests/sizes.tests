// Draws the sizes of blocks, and counts the pages that blocks take.

import pagefence { Block }
import random

// A size from 2^low up to 2^high, with each doubling as likely as the next.
pub fn spread_size(edit rng: random.Rng, low: Int, high: Int) -> Int {
  floor = 1 << (low + rng.below(high - low))
  floor + rng.below(floor)
}

pub fn pages_touched(blocks: [Block], page_size: Int) -> Int {
  var pages = Set<Int>()
  for block in blocks {
    for page in block.offset / page_size..(block.offset + block.size).ceil_div(page_size) {
      pages.add(page)
    }
  }

  pages.size
}

pub data Request { kind: Int, size: Int, alignment: Int = 1 }

// The pages that these requests need, if each kind has pages of its own.
pub fn pages_needed(requests: [Request], page_size: Int, pairs: [(Int, Int)]) -> Int {
  var total = 0
  for kind, own in requests.group_by(request => request.kind) {
    unit = if pairs.has((kind, kind)) { page_size } else { own[0].alignment }
    total += own.sum(request => request.size.round_up(unit)).ceil_div(page_size)
  }

  total
}
