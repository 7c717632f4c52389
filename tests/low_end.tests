// Requests for the low end of a hole, so that a block can be trimmed or can grow.

import pagefence { Allocator, Block, Conflicts, Move, Refusal }
import random
import ./mirror { placed }
import ./range_model { RangeModel }
import ./tables { few_pairs, never_mixing }
import ./video { buffer, picture, two_kinds }

test "buffers that are trimmed in turn lie together, though a picture came first" {
  var memory = Allocator.new(1 << 30, 65_536, two_kinds()), count = 0
  _ = memory.allocate(picture, 256)
  loop {
    block = memory.allocate(buffer, 1_048_576, at_low_end: true) catch :no_room { break }
    expect memory.resize(block, 50_000).offset == 65_536 + 50_000 * count
    count += 1
  }

  expect count == 21_453
}

fn after_a_buffer() -> Allocator {
  var memory = Allocator.new(4096, 1024, two_kinds())
  _ = memory.allocate(buffer, 100)
  memory
}

test "a block at the low end can grow to fill its hole" {
  var memory = after_a_buffer()
  frame = memory.allocate(picture, 100, at_low_end: true)
  expect frame.offset == 1024
  expect memory.resize(frame, 3073) fails Refusal.no_room
  expect memory.resize(frame, 3072).size == 3072
}

test "a request with a budget can ask for the low end too" {
  (alignment, offset) = each((1, 1024), (2048, 2048))
  var memory = after_a_buffer()
  (frame, moves) = memory.make_room(picture, 100, alignment, budget: 4096, at_low_end: true)
  expect frame.offset == offset and moves.is_empty()
}

test "a request for the low end is refused if it has no legal position" {
  var memory = after_a_buffer()
  expect memory.allocate(picture, 3073, at_low_end: true) fails :no_room
}

// Buffers and pictures of 520 bytes take turns in eight pages, until one is refused.
fn filled_in_turn(at_low_end: Bool) -> (Allocator, List<Int>) {
  var memory = Allocator.new(8192, 1024, two_kinds()), offsets = List<Int>()
  loop {
    kind = [buffer, picture][offsets.size % 2]
    block = memory.allocate(kind, 520, at_low_end: at_low_end) catch :no_room { break }
    offsets.push(block.offset)
  }

  (memory, offsets)
}

test "two kinds that both ask for the low end in turn get a page for each block" {
  (memory, offsets) = filled_in_turn(at_low_end: true)
  expect offsets == List.filled_by(8, page => page * 1024)
  expect memory.free_bytes() == 4032 and memory.padding() == 3528

  (_, usual_offsets) = filled_in_turn(at_low_end: false)
  expect usual_offsets.size == 14
}

test "a block that was trimmed and then moved can grow as far as the new one" {
  var memory = Allocator.new(4096, 1024, two_kinds())
  blocks = [924, 100, 1024].map(size => memory.allocate(buffer, size))
  last = memory.allocate(buffer, 200, 16, at_low_end: true)
  for block in blocks[1..] { memory.free(block) }
  trimmed = memory.resize(last, 64)

  (frame, moves) = memory.make_room(picture, 3072, budget: 64, at_low_end: true)
  expect frame.offset == 1024 and trimmed.offset == 2048
  expect moves.map(move => (move.from, move.to.offset)) == [(trimmed, 928)]

  expect memory.resize(moves[0].to, 97) fails Refusal.no_room
  expect memory.resize(moves[0].to, 96).size == 96
  expect memory.free_bytes() == 4 and memory.padding() == 0 and memory.padding_for(picture) == 4
}

const kind_count = 4

// Leaves holes among blocks whose sizes are near 2^scale. Half of the tables never mix kinds.
fn any_history(seed: Int, scale: Int) -> (Allocator, RangeModel) {
  var rng = random.new(seed), live = List<Block>()
  pairs: List<(Int, Int)> = if rng.below(2) == 0 {
    never_mixing
  } else {
    few_pairs(edit rng, kind_count, least: 0, most: 7)
  }

  (region_size, page_size) = (300 << scale, 1 << (scale + rng.below(6)))
  var memory = Allocator.new(region_size, page_size, Conflicts.new(kind_count, pairs))
  for _ in 0..rng.below(80) {
    (kind, size) = (rng.below(kind_count), 1 + rng.below(12 << scale))
    live.push(memory.allocate(kind, size, at_low_end: rng.below(4) == 0) catch :no_room {
      continue
    })
  }

  var model = RangeModel.new(region_size, page_size, pairs)
  for block in live {
    if rng.below(3) == 0 { memory.free(block) } else { model.add(placed(block)) }
  }

  (memory, model)
}

// Two allocators go through one drawn history, and then get the same request. Only one is asked
// for the low end. It has a budget in half of the runs, and may then have to move blocks.
test "the low end is the lowest legal position of the hole that's taken anyway" (seed: u32) {
  set_time_limit(120s)
  var rng = random.new(seed)
  for _ in 0..10 {
    scale = rng.below(2) * rng.below(48)
    history_seed = rng.below(1 << 32)
    var (memory, model) = any_history(history_seed, scale)
    var (ordinary, _) = any_history(history_seed, scale)

    (kind, alignment) = (rng.below(kind_count), 1 << (rng.below(2) * rng.below(scale + 5)))
    size = 1 + rng.below(2 << (scale + rng.below(7)))
    budget = rng.below(2) * Int.max_value()
    (usual, usual_moves) = ordinary.make_room(kind, size, alignment, budget) catch :no_room {
      expect memory.make_room(kind, size, alignment, budget, at_low_end: true) fails :no_room
      expect memory.allocate(kind, size, alignment, at_low_end: true) fails :no_room
      continue
    }

    (block, moves) = if budget == 0 {
      (memory.allocate(kind, size, alignment, at_low_end: true), List<Move>())
    } else {
      memory.make_room(kind, size, alignment, budget, at_low_end: true)
    }

    expect moves == usual_moves
    if moves.is_empty() {
      expect block.offset == model.lowest_offset_around(placed(usual), alignment)
    }
  }
}
