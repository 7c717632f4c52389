// Requests that may move blocks, in layouts that are small enough to work out by hand.

import pagefence { Allocator, Block, Move, NotAllocated, Refusal }
import ./video { buffer, picture, staging, with_staging }

// Leaves buffers of 924 bytes at 0, and of 100 bytes at 2,048, in four pages.
fn two_buffers(second_alignment: Int = 1) -> (Allocator, Block, Block) {
  var memory = Allocator.new(4096, 1024, with_staging())
  a = memory.allocate(buffer, 924)
  between = [100, 1024].map(size => memory.allocate(buffer, size))
  b = memory.allocate(buffer, 100, second_alignment)
  for block in between { memory.free(block) }
  expect (a.offset, b.offset) == (0, 2048)
  (memory, a, b)
}

fn only_move(moves: [Move]) -> Move {
  expect moves.size == 1
  moves[0]
}

test "a budget that's a byte short is refused, and leaves the blocks alive" {
  var (memory, a, b) = two_buffers()
  expect memory.make_room(picture, 3072, budget: 99) fails :no_room
  memory.free(a)
  memory.free(b)
}

test "a moved block counts as freed, and its replacement is alive" {
  var (memory, _, b) = two_buffers()
  (block, moves) = memory.make_room(picture, 3072, budget: 100)
  Move { from, to } = only_move(moves)
  expect from == b and (to.kind, to.offset, to.size) == (buffer, 924, 100)
  expect (block.kind, block.offset, block.size) == (picture, 1024, 3072)
  expect memory.free_bytes() == 0 and memory.padding() == 0

  expect memory.free(b) fails NotAllocated {}
  expect memory.pin(b) fails NotAllocated {}
  memory.free(to)
  expect memory.free_bytes() == 100
}

test "the smaller block moves, unless it's pinned" {
  var (memory, _, b) = two_buffers()
  if each(false, true) {
    memory.pin(b)
    memory.pin(b)
    memory.unpin(b)
  }

  (_, moves) = memory.make_room(picture, 2048, budget: 4096)
  expect only_move(moves).from == b
}

test "the larger block moves if the smaller is pinned" {
  var (memory, a, b) = two_buffers()
  memory.pin(b)
  (block, moves) = memory.make_room(picture, 2048, budget: 4096)
  expect block.offset == 0 and only_move(moves).from == a
  expect 2148 <= moves[0].to.offset <= 3172
}

test "nothing moves if every block is pinned" {
  var (memory, a, b) = two_buffers()
  memory.pin(a)
  memory.pin(b)
  expect memory.make_room(picture, 2048, budget: 4096) fails :no_room
}

test "a moved block keeps the alignment that it was asked for with" {
  var (memory, _, _) = two_buffers(second_alignment: 16)
  expect memory.make_room(picture, 3072, budget: 100) fails :no_room

  var (looser, _, _) = two_buffers(second_alignment: 4)
  (_, moves) = looser.make_room(picture, 3072, budget: 100)
  expect only_move(moves).to.offset == 924
}

test "a block moves if it only shares a page, from beyond the nearest neighbor" {
  var memory = Allocator.new(3072, 1024, with_staging())
  blocks = [100, 100, 1848, 924, 100].map(size => memory.allocate(buffer, size))
  memory.free(blocks[1])
  between = memory.allocate(staging, 100)
  expect between.offset == 100
  memory.pin(between)
  memory.free(blocks[2])
  memory.free(blocks[4])

  (block, moves) = memory.make_room(picture, 1848, budget: 100)
  expect block.offset == 200
  expect only_move(moves).from == blocks[0] and moves[0].to.offset == 2972
}

// Leaves a buffer of two pages in the middle of four.
fn buffer_in_the_middle() -> Allocator {
  var memory = Allocator.new(4096, 1024, with_staging())
  first = memory.allocate(buffer, 1024)
  _ = memory.allocate(buffer, 2048)
  memory.free(first)
  memory
}

test "a block doesn't move onto its own bytes" {
  var memory = buffer_in_the_middle()
  expect memory.make_room(buffer, 2048, budget: each(0, 2048, Int.max_value())) fails :no_room
}

test "a request that fits gets the ordinary block, with no moves" {
  var memory = buffer_in_the_middle(), ordinary = buffer_in_the_middle()
  (block, moves) = memory.make_room(buffer, 1024, budget: each(0, 4096))
  expect block == ordinary.allocate(buffer, 1024) and moves.is_empty()
}

test "a negative budget is refused, after the other arguments are checked" {
  var memory = buffer_in_the_middle()
  expect memory.make_room(buffer, each(1024, 2048), budget: -1) fails Refusal.bad_budget(-1)
  expect memory.make_room(4, 0, 3, -1) fails Refusal.unknown_kind(4)
  expect memory.make_room(buffer, 0, 3, -1) fails Refusal.bad_size(0)
  expect memory.make_room(buffer, 1, 3, -1) fails Refusal.bad_alignment(3)
  expect memory.free_bytes() == 2048
  expect "{Refusal.bad_budget(-1)}" == "a budget is 0 bytes or more, and not -1"
}

test "seven buffers are gathered into the page of the eighth" {
  var memory = Allocator.new(8192, 1024, with_staging())
  blocks = List.filled_by(16, at => memory.allocate(buffer, if at % 2 == 0 { 100 } else { 924 }))
  for block in blocks {
    if block.size == 924 { memory.free(block) }
  }

  expect memory.make_room(picture, 7168, budget: 699) fails :no_room
  (block, moves) = memory.make_room(picture, 7168, budget: 700)

  // The first page would do as well, but of two equal places the lower is cleared.
  expect block.offset == 0 and moves.size == 7
  expect moves.all(move => move.from.offset < 7168 and move.to.offset >= 7268)
}

// The 300 could go to 401 and the two 200s to 0 and 200, but each takes the lowest hole with room.
test "a way that needs a large block to pass over the lowest hole is missed" {
  var memory = Allocator.new(1402, 1024, with_staging())
  blocks = [400, 1, 300, 1, 300, 200, 200].map(size => memory.allocate(buffer, size))
  for at in [0, 2] { memory.free(blocks[at]) }
  for at in [1, 3] { memory.pin(blocks[at]) }
  expect memory.make_room(buffer, 700, budget: 99_999) fails :no_room
  expect memory.free_bytes() == 700

  (block, moves) = memory.make_room(buffer, 500, budget: 99_999)
  expect block.offset == 702
  expect moves.map(move => (move.from.size, move.from.offset, move.to.offset))
    == [(200, 1002, 401), (300, 702, 0)]
}
