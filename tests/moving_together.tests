// Blocks of one kind that a request moves share pages, whatever other kinds move with them.

import pagefence { Allocator, Block, Conflicts }
import random
import ./sizes { Request, pages_needed, pages_touched }
import ./tables { pairs_where }
import ./video { buffer, picture, three_kinds }

const page_size = 65_536
const mebibyte = 1 << 20

// Leaves blocks of these kinds and sizes in a few pages in the middle of 16 MiB.
fn small_blocks_in_the_middle(page_count: Int, requests: [(Int, Int)]) -> Allocator {
  var memory = Allocator.new(16 * mebibyte, page_size, three_kinds())
  low = memory.allocate(buffer, 8 * mebibyte)
  high = memory.allocate(picture, 8 * mebibyte - page_count * page_size)
  for (kind, size) in requests { _ = memory.allocate(kind, size) }
  memory.free(low)
  memory.free(high)
  memory
}

// Every block has to move, to at most two pages for each kind.
fn expect_them_to_stay_together(kind_count: Int, requests: [(Int, Int)]) {
  var memory = small_blocks_in_the_middle(kind_count, requests)
  (_, moves) = memory.make_room(picture, 10 * mebibyte, budget: 2 * mebibyte)
  expect moves.size == requests.size
  expect pages_touched(moves.map(move => move.to), page_size) <= 2 * kind_count
  _ = memory.allocate(picture, 5 * mebibyte)
}

test "two kinds whose sizes alternate move to a few pages" {
  expect_them_to_stay_together(2, List.filled_by(each(96, 98), at => (at % 2, 64 + at)))
}

test "two kinds of drawn sizes move to a few pages" (seed: u32) {
  var rng = random.new(seed)
  expect_them_to_stay_together(2, List.filled_by(96, at => (at % 2, 64 + rng.below(960))))
}

test "three kinds whose sizes alternate move to a few pages" {
  expect_them_to_stay_together(3, List.filled_by(96, at => ((64 + at) % 3, 64 + at)))
}

// The drawn runs have five kinds, of which they move two or more.
const most_kinds = 5

// Most kinds conflict, and a few do with themselves. Buffers don't, since they fill space.
fn dense_pairs(edit rng: random.Rng) -> List<(Int, Int)> {
  pairs_where(most_kinds, (a, b) => {
    if a == b { a != buffer and rng.below(6) < 1 } else { rng.below(6) < 5 }
  })
}

// The kinds' sizes are mixed up with each other, and may be tiny, about a page, or more.
fn any_requests(edit rng: random.Rng, kind_count: Int) -> List<Request> {
  alignments = List.filled_by(kind_count, _ => 1 << (rng.below(2) * rng.below(17)))
  least = [1, 33_000, 65_000][rng.below(3)]
  spread = 1 << rng.below(18)
  List.filled_by(20 + rng.below(100), _ => {
    kind = rng.below(kind_count)
    Request { kind, size: least + rng.below(spread), alignment: alignments[kind] }
  })
}

// The new block leaves just the pages that the small blocks are allowed. Some kinds also have a
// large block, for which the only holes are below those pages, where a small block could spoil one.
test "moved blocks take at most two pages more than each kind needs" (seed: u32) {
  var rng = random.new(seed)
  pairs = dense_pairs(edit rng)
  kind_count = 2 + rng.below(most_kinds - 1)
  small = any_requests(edit rng, kind_count)
  spare = (pages_needed(small, page_size, pairs) + 2 * kind_count) * page_size
  large_count = rng.below(2) * rng.below(kind_count + 1)
  large = List.filled_by(large_count, kind => Request { kind, size: spare + page_size })
  middle = (small + large).sum(request => request.size.round_up(page_size))

  region_size = large.sum(request => request.size + page_size) + spare + middle + spare
  var memory = Allocator.new(region_size, page_size, Conflicts.new(most_kinds, pairs))
  var fillers = List<Block>()
  for request in large {
    fillers.push(memory.allocate(buffer, request.size))
    memory.pin(memory.allocate(buffer, page_size))
  }

  zone = [spare, middle, spare].map(size => memory.allocate(buffer, size))
  memory.free(zone[1])
  for Request { kind, size, alignment } in large + small {
    _ = memory.allocate(kind, size, alignment)
  }

  for filler in fillers + [zone[0], zone[2]] { memory.free(filler) }
  (_, moves) = memory.make_room(picture, spare + middle, budget: Int.max_value())
  expect moves.size == small.size + large.size
  page_count = pages_touched(moves.map(move => move.to), page_size)
  expect page_count * page_size <= spare + large.sum(request => request.size)
}
