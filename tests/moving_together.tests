// Blocks of one kind that a request moves share pages, whatever other kinds move with them.

import pagefence { Allocator, Block, Conflicts, Move }
import random

const buffer = 0
const picture = 1
const target = 2

const page_size = 65_536
const mebibyte = 1 << 20

fn video_memory(size: Int) -> Allocator {
  pairs = [(buffer, picture), (buffer, target), (picture, target)]
  Allocator.new(size, page_size, Conflicts.new(3, pairs))
}

// Leaves blocks of these kinds and sizes in a few pages in the middle of 16 MiB.
fn small_blocks_in_the_middle(page_count: Int, requests: [(Int, Int)]) -> Allocator {
  var memory = video_memory(16 * mebibyte)
  low = memory.allocate(buffer, 8 * mebibyte)
  high = memory.allocate(picture, 8 * mebibyte - page_count * page_size)
  for (kind, size) in requests { _ = memory.allocate(kind, size) }
  memory.free(low)
  memory.free(high)
  memory
}

fn pages_touched(moves: [Move]) -> Int {
  var pages = Set<Int>()
  for Move { to, .. } in moves {
    for page in to.offset / page_size..(to.offset + to.size).ceil_div(page_size) { pages.add(page) }
  }

  pages.size
}

// Every block has to move, to at most two pages for each kind.
fn expect_them_to_stay_together(kind_count: Int, requests: [(Int, Int)]) {
  var memory = small_blocks_in_the_middle(kind_count, requests)
  (_, moves) = memory.make_room(picture, 10 * mebibyte, budget: 2 * mebibyte)
  expect moves.size == requests.size
  expect pages_touched(moves) <= 2 * kind_count
  _ = memory.allocate(picture, 5 * mebibyte)
}

test "two kinds whose sizes alternate move to a few pages" {
  expect_them_to_stay_together(2, List.filled_by(each(96, 98), at => (at % 2, 64 + at)))
}

test "two kinds of drawn sizes move to a few pages" (seed: u32) {
  var rng = random.new(seed)
  expect_them_to_stay_together(2, List.filled_by(96, at => (at % 2, 64 + rng.below(960))))
}

test "three kinds whose sizes alternate move to a few pages" {
  expect_them_to_stay_together(3, List.filled_by(96, at => ((64 + at) % 3, 64 + at)))
}
