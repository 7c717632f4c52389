// Two conflicting kinds that take turns filling a hole lose only a few pages to each other.

import pagefence { Allocator, Conflicts }
import random

const buffer = 0
const picture = 1
const target = 2

fn video_memory(size: Int = 1 << 30, page_size: Int = 65_536) -> Allocator {
  pairs = [(buffer, picture), (buffer, target), (picture, target)]
  Allocator.new(size, page_size, Conflicts.new(3, pairs))
}

// Asks for each kind and size in turn until one is refused, and returns how many blocks fit.
fn fill(edit memory: Allocator, requests: [(Int, Int)]) -> Int {
  var count = 0
  loop {
    (kind, size) = requests[count % requests.size]
    _ = memory.allocate(kind, size) catch :no_room { return count }
    count += 1
  }
}

test "two kinds get an end each, whatever the size of a third that came first" {
  var memory = video_memory()
  _ = memory.allocate(target, each(256, 40_000, 65_000, 65_536))
  expect fill(edit memory, [(buffer, 33_000), (picture, 33_000)]) >= 32_520
}

test "two kinds get an end each after a target of many pages" {
  var memory = video_memory()
  _ = memory.allocate(target, 8_294_400)
  expect fill(edit memory, [(buffer, 40_960), (picture, 40_960)]) >= 26_000
}

test "two kinds of many sizes get an end each after a small target" {
  var rng = random.new(each(1..=3)), memory = video_memory()
  _ = memory.allocate(target, 256)
  _ = fill(edit memory, List.filled_by(40_000, turn => (turn % 2, 33_000 + rng.below(32_001))))
  expect memory.padding() < 1 << 20
}

test "two kinds get an end each soon enough for a region of eight pages" {
  var memory = video_memory(8192, 1024)
  _ = memory.allocate(target, 16)
  expect fill(edit memory, [(buffer, 520), (picture, 520)]) >= 10
}

test "three kinds that take turns still fit five blocks in four pages" {
  var memory = video_memory()
  expect fill(edit memory, [(buffer, 33_000), (picture, 33_000), (target, 33_000)]) >= 20_400
}
