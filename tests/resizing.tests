// Resizes, in layouts that are small enough to work out by hand.

import pagefence { Allocator, Block, Conflicts, NotAllocated, Refusal }
import ./video { buffer, picture, staging, two_kinds, with_staging }

test "a trimmed block's last bytes can be used at once" {
  var memory = Allocator.new(4096, 1024, two_kinds())
  blocks = [1000, 100].map(size => memory.allocate(buffer, size))
  trimmed = memory.resize(blocks[0], 300)
  expect (trimmed.kind, trimmed.offset, trimmed.size) == (buffer, 0, 300)
  expect memory.free_bytes() == 3696
  expect memory.allocate(buffer, 700).offset == 300
}

// Leaves buffers of 100 bytes at 0 and at 500.
fn two_buffers() -> (Allocator, Block, Block) {
  var memory = Allocator.new(4096, 1024, two_kinds())
  blocks = [100, 400, 100].map(size => memory.allocate(buffer, size))
  memory.free(blocks[1])
  (memory, blocks[0], blocks[2])
}

test "a block grows as far as the next one" {
  var (memory, first, _) = two_buffers()
  expect memory.resize(first, 501) fails Refusal.no_room
  grown = memory.resize(first, 500)
  expect (grown.offset, grown.size) == (0, 500) and memory.free_bytes() == 3496
}

test "a block grows as far as the region's end, and takes no bytes before it" {
  var (memory, _, last) = two_buffers()
  expect memory.resize(last, each(3597, Int.max_value())) fails Refusal.no_room
  grown = memory.resize(last, 3596)
  expect (grown.offset, grown.size) == (500, 3596) and memory.free_bytes() == 400
}

test "a page that a trimmed block has left is open to a conflicting kind" {
  var memory = Allocator.new(4096, 1024, two_kinds())
  block = memory.allocate(buffer, 2000)
  expect memory.allocate(picture, 3072) fails :no_room
  _ = memory.resize(block, 1000)
  expect memory.allocate(picture, 3072).offset == 1024
  expect memory.free_bytes() == 24 and memory.padding() == 24
}

test "a resized block counts as freed, even if a later one has its size" {
  var memory = Allocator.new(4096, 1024, two_kinds())
  first = memory.allocate(buffer, 100)
  second = memory.resize(first, 200)
  third = memory.resize(second, 100)
  fourth = memory.resize(third, 100)
  for stale in [first, second, third] {
    expect memory.free(stale) fails NotAllocated {}
    expect memory.pin(stale) fails NotAllocated {}
    expect memory.unpin(stale) fails NotAllocated {}
    for size in [100, 0] { expect memory.resize(stale, size) fails NotAllocated {} }
  }

  expect memory.resize(fourth, 0) fails Refusal.bad_size(0)
  expect memory.resize(fourth, -1) fails Refusal.bad_size(-1)
  memory.free(fourth)
  expect memory.free_bytes() == 4096
}

test "a resized block keeps its pin and its first alignment" {
  var memory = Allocator.new(4096, 1024, two_kinds())
  blocks = [924, 100, 1024].map(size => memory.allocate(buffer, size))
  b = memory.allocate(buffer, 200, 16)
  expect b.offset == 2048
  for block in blocks[1..] { memory.free(block) }

  memory.pin(b)
  trimmed = memory.resize(b, 96)
  expect memory.make_room(picture, 3072, budget: 96) fails :no_room
  memory.unpin(trimmed)
  (block, moves) = memory.make_room(picture, 3072, budget: 96)
  expect moves.map(move => (move.from, move.to.offset)) == [(trimmed, 928)]
  expect block.offset == 1024
}

test "a block doesn't grow into a conflicting kind's page, though the bytes are free" {
  var memory = Allocator.new(4096, 1024, two_kinds())
  block = memory.allocate(buffer, 100)
  frame = memory.allocate(picture, 100)
  expect frame.offset == 3996
  expect memory.resize(block, 3073) fails Refusal.no_room
  grown = memory.resize(block, 3072)
  expect memory.padding() == 924

  memory.free(frame)
  expect memory.resize(grown, 4096).size == 4096
}

test "a refused resize doesn't say that no hole could hold the block" {
  var memory = Allocator.new(4096, 1024, two_kinds())
  _ = memory.allocate(buffer, 100)
  frame = memory.allocate(picture, 100)
  expect frame.offset == 3996
  expect memory.resize(frame, 101) fails Refusal.no_room
  _ = memory.allocate(picture, 101)

  text = "{Refusal.no_room}"
  expect not text.contains("no hole")
  expect text.contains("a resized one can't grow that far where it stands")
}

// Leaves a buffer in the first of two pages, and staging data with holes around it in the second.
fn mixed_pages() -> (Allocator, Block) {
  var memory = Allocator.new(2048, 1024, with_staging())
  block = memory.allocate(buffer, 1024)
  fillers = [100, 100, 824].map(size => memory.allocate(staging, size))
  expect fillers.map(filler => filler.offset) == [1948, 1848, 1024]
  memory.free(fillers[0])
  memory.free(fillers[2])
  (memory, block)
}

test "a block beyond the immediate neighbor still keeps a growing one out of its page" {
  var (memory, block) = mixed_pages()
  frame = memory.allocate(picture, 100)
  expect frame.offset == 1948
  expect memory.resize(block, 1025) fails Refusal.no_room
  memory.free(frame)
  expect memory.resize(block, 1848).size == 1848
}

test "a block bars the holes beyond its neighbor only while it reaches their page" {
  var (memory, block) = mixed_pages()
  grown = memory.resize(block, 1025)
  expect memory.allocate(picture, 1) fails :no_room
  _ = memory.resize(grown, 1024)
  expect memory.allocate(picture, 100).offset == 1948
}

test "a kind that conflicts with itself grows within its own pages, but not into another's" {
  var memory = Allocator.new(3072, 1024, Conflicts.new(1, [(0, 0)]))
  (low, high) = (memory.allocate(0, 10), memory.allocate(0, 10))
  expect (low.offset, high.offset) == (0, 3062)
  grown = memory.resize(memory.resize(low, 20), 2048)
  expect memory.resize(grown, 2049) fails Refusal.no_room
}

test "the largest and smallest sizes don't overflow" {
  var memory = Allocator.new(1 << 56, each(1, 1 << 56, 1 << 62), Conflicts.new(1, [(0, 0)]))
  whole = memory.resize(memory.allocate(0, 1, 1 << 62), 1 << 56)
  expect memory.resize(whole, each((1 << 56) + 1, Int.max_value())) fails Refusal.no_room
  expect memory.resize(whole, Int.min_value()) fails Refusal.bad_size(_)
  expect memory.resize(whole, 1).offset == 0 and memory.free_bytes() == (1 << 56) - 1
}
