// What a caller can rely on over several calls, proved from the claims in pagefence.stet.

import ./pagefence { Allocator, Block, Move, NotAllocated, Place, blocks_are_kept_apart }
import ./rules { bytes_are_in_their_pages }

// The harm that must never happen, said of single bytes and without the words of rules.stet.
pub proof fn no_byte_is_corrupted(memory: Allocator, a: Block, b: Block, in_a: Size, in_b: Size) {
  spec region = memory.region()

  require memory.holds(a), memory.holds(b), a != b, region.page_size > 0
  require a.offset <= in_a < a.offset + a.size, b.offset <= in_b < b.offset + b.size

  claim in_a != in_b and in_a < region.size
  claim if region.table.separates(a.kind, b.kind) {
    in_a / region.page_size != in_b / region.page_size
  }

  blocks_are_kept_apart(memory, a, b)
  bytes_are_in_their_pages(a.place(), in_a, region.page_size)
  bytes_are_in_their_pages(b.place(), in_b, region.page_size)
}

// The same while a request's moves are copied, of any two blocks that are in use at one turn. Those
// include both ends of that turn's copy.
pub proof fn no_copy_corrupts_a_byte(
  memory: Allocator,
  moves: [Move],
  turn: Size,
  a: Block,
  b: Block,
  in_a: Size,
  in_b: Size,
) {
  spec region = memory.region()

  require memory.allows(moves), turn < moves.size, a != b, region.page_size > 0
  require a == moves[turn].to or memory.holds_after(moves[..turn], a)
  require b == moves[turn].to or memory.holds_after(moves[..turn], b)
  require a.offset <= in_a < a.offset + a.size, b.offset <= in_b < b.offset + b.size

  claim in_a != in_b and in_a < region.size
  claim if region.table.separates(a.kind, b.kind) {
    in_a / region.page_size != in_b / region.page_size
  }

  if memory.holds(a) and memory.holds(b) { blocks_are_kept_apart(memory, a, b) }
  prove not region.forbids(a.place(), b.place())
  bytes_are_in_their_pages(a.place(), in_a, region.page_size)
  bytes_are_in_their_pages(b.place(), in_b, region.page_size)
}

// A block that the device is using is never copied or written over, and can be freed afterward.
pub fn pinned_block_is_left_alone(
  edit memory: Allocator,
  pinned: Block,
  kind: Int,
  size: Int,
  alignment: Int,
  budget: Int,
) -> List<Move> {
  claim if (old memory).holds(pinned) { never fails NotAllocated {} }
  claim if succeeds {
    every move in result {
      move.from != pinned
        and (move.to.offset + move.to.size <= pinned.offset
          or pinned.offset + pinned.size <= move.to.offset)
    }
  }

  memory.pin(pinned)
  (_, moves) = memory.make_room(kind, size, alignment, budget)
  memory.free(pinned)
  moves
}

// If a block is all that stands in the way of a place, then a request for as much succeeds as soon
// as that block is freed.
pub fn freed_padding_is_usable_at_once(
  edit memory: Allocator,
  freed: Block,
  kind: Int,
  offset: Size,
  size: Size,
) {
  spec before = old memory
  spec place = Place { kind, offset, size }
  spec is_only_obstacle = before.holds(freed) and every block: Block {
    block == freed or not before.holds(block) or not before.region().forbids(block.place(), place)
  }

  claim if is_only_obstacle
      and before.region().contains(place)
      and before.region().table.has(kind) {
    succeeds
  }

  memory.free(freed)
  _ = memory.allocate(kind, size)
}

// Resizing never loses a byte that's kept, and never takes one of another block or its page.
pub fn resize_corrupts_no_byte(
  edit memory: Allocator,
  block: Block,
  size: Int,
  other: Block,
  in_block: Size,
  in_other: Size,
) -> Block {
  spec region = (old memory).region()

  proved require memory.holds(other) and other != block
  proved require block.offset <= in_block < block.offset + size
  proved require other.offset <= in_other < other.offset + other.size

  claim memory.holds(other)
  claim if succeeds { result.offset <= in_block < result.offset + result.size }
  claim if succeeds { in_block != in_other and in_block < region.size }
  claim if succeeds and region.table.separates(block.kind, other.kind) {
    in_block / region.page_size != in_other / region.page_size
  }

  resized = memory.resize(block, size)
  proof no_byte_is_corrupted(memory, resized, other, in_block, in_other)
  resized
}

// A live block can always be trimmed, and can then have its bytes back.
pub fn trimming_can_be_undone(edit memory: Allocator, block: Block, size: Int) {
  spec before = old memory

  claim if before.holds(block) and 1 <= size <= block.size { succeeds }

  prove every other: Block {
    if before.holds(block) and before.holds(other) and other != block {
      not before.region().forbids(other.place(), block.place())
    }
  } by {
    blocks_are_kept_apart(before, other, block)
  }

  trimmed = memory.resize(block, size)
  _ = memory.resize(trimmed, block.size)
}

// A block that was freed never comes back, even if an equal request takes its place.
pub fn second_free_is_refused(edit memory: Allocator, block: Block) -> Bool {
  claim if succeeds { result }

  memory.free(block)
  _ = memory.allocate(block.kind, block.size)
  memory.free(block) catch _ { return true }
  false
}

// The harm of a wasteful choice, without the words of rules.stet. If no byte is barred to a
// request, and a hole has an eighth or more to spare, then no hole with twice its room is cut.
pub fn large_hole_is_spared(
  edit memory: Allocator,
  kind: Int,
  size: Size,
  alignment: Int,
  in_small_hole: Size,
) -> Block {
  spec before = old memory

  require alignment > 0

  claim if succeeds
      and (every byte: Size { not before.is_barred(byte, kind) })
      and 8 * before.room_around(in_small_hole, kind, alignment) >= 9 * size {
    before.room_around(result.offset, kind, alignment)
      < 2 * before.room_around(in_small_hole, kind, alignment)
  }

  memory.allocate(kind, size, alignment)
}
