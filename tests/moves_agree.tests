// Replays every request's moves on the model of ranges, and checks the rules at each turn.
// A search of every block and position says whether one move would have done. Some runs resize
// blocks too, whose pins and alignments then have to hold in the later moves.

import pagefence { Allocator, Block, Conflicts, Move, NotAllocated, Refusal }
import random
import ./mirror { Live, Mirror, placed }
import ./model { Placed }
import ./tables { few_pairs, never_mixing }
import ./video { video_pairs }

const kind_count = 4

data Request { kind: Int, size: Int, alignment: Int, budget: Int }

// The size of the smallest block whose move alone would make room. Any destination in a hole leaves
// no more room than one of the hole's two ends does, but a small region has them all tried.
fn Mirror.smallest_single_move(self, request: Request) -> Int? {
  allowed = @live.filter(each => not each.is_pinned and each.block.size <= request.budget)
  for Live { block, alignment, .. } in allowed.sorted_by(each => each.block.size) {
    var without = copy @model
    without.remove(block.offset)
    if without.largest_fit(request.kind, request.alignment) < request.size { continue }

    for offset in @model.offsets_to_try(block.kind, block.size, alignment) {
      without.add(Placed { ..placed(block), offset })
      if without.largest_fit(request.kind, request.alignment) >= request.size { return block.size }
      without.remove(offset)
    }
  }

  none
}

fn Mirror.make_room(edit self, request: Request) {
  Request { kind, size, alignment, budget } = request
  has_hole = size <= @model.largest_fit(kind, alignment)
  most_bytes = if has_hole { 0 } else { @smallest_single_move(request) }
  (block, moves) = @memory.make_room(kind, size, alignment, budget) catch :no_room {
    expect most_bytes is none
    return
  }

  expect block.kind == kind and block.size == size
  expect moves.sum(move => Int(move.from.size)) <= (most_bytes else budget)
  for at, move in moves {
    expect not moves[..at].any(earlier => earlier.to == move.from)
    expect @model.are_clashing(placed(move.from), placed(block))
      or moves[at + 1..].any(later => @model.are_clashing(placed(move.from), placed(later.to)))
    @replay(move)
  }

  @gain(block, alignment)
  if moves.size == 1 { @reached.one_move += 1 }
  if moves.size > 1 { @reached.several_moves += 1 }
}

// The destination is checked while the block is still in its old place.
fn Mirror.replay(edit self, move: Move) {
  at = @live.find_where(each => each.block == move.from) else panic("a dead block was moved")
  expect not @live[at].is_pinned
  expect move.to.kind == move.from.kind and move.to.size == move.from.size
  @gain(move.to, @live[at].alignment)
  @lose(at)
  expect @memory.pin(move.from) fails NotAllocated {}
}

// Asks for a small size, for the largest that fits, or for a byte more.
fn Mirror.resize_any(edit self, edit rng: random.Rng, scale: Int) {
  at = rng.below(@live.size)
  Live { block, alignment, is_pinned } = @live[at]
  largest = @model.largest_size_at(block.kind, block.offset)
  size = if rng.below(3) == 0 { largest + rng.below(2) } else { 1 + rng.below(6 << scale) }
  if size > largest {
    expect @memory.resize(block, size) fails Refusal.no_room
    return
  }

  resized = @memory.resize(block, size)
  expect placed(resized) == Placed { ..placed(block), size }
  expect @memory.resize(block, size) fails NotAllocated {}
  @lose(at)
  @gain(resized, alignment)
  @live[@live.size - 1].is_pinned = is_pinned
}

// Frees a block, pins or unpins one, or asks for one whose size is near 2^scale.
fn Mirror.step(edit self, edit rng: random.Rng, scale: Int) {
  choice = if @live.is_empty() { 9 } else { rng.below(10) }
  at = rng.below(max(@live.size, 1))
  (kind, alignment) = (rng.below(kind_count), 1 << (rng.below(2) * rng.below(scale + 4)))
  budget = if rng.below(2) == 0 { Int.max_value() } else { rng.below(12 << scale) }
  match choice {
    0..=2 => @free(at)
    3 => {
      edit each = @live[at]
      each.is_pinned = rng.below(2) == 0
      if each.is_pinned { @memory.pin(each.block) } else { @memory.unpin(each.block) }
    }
    4 | 5 => {
      // No hole has room for this. It's freed again, so that the blocks stay small and many.
      size = @model.largest_fit(kind, alignment) + 1 + rng.below(2) * rng.below(16 << scale)
      count = @live.size
      @make_room(Request { kind, size, alignment, budget })
      if @live.size > count { @free(count) }
    }
    else => @make_room(Request { kind, size: 1 + rng.below(6 << scale), alignment, budget })
  }

  @compare_counts(kind)
}

// Half of the tables are a real device's, with or without a kind that can sit beside any other.
fn device_or_few_pairs(edit rng: random.Rng) -> List<(Int, Int)> {
  match rng.below(4) {
    0 => video_pairs
    1 => never_mixing
    else => few_pairs(edit rng, kind_count, least: 0, most: 4)
  }
}

fn run(seed: Int, region_units: Int, scale: Int, step_count: Int) -> Mirror {
  var rng = random.new(seed)
  size = (region_units << scale) - rng.below((region_units / 2) << scale)
  page_size = 1 << rng.below(scale + 7)
  var mirror = Mirror.new(size, page_size, kind_count, device_or_few_pairs(edit rng))
  for _ in 0..step_count { mirror.step(edit rng, scale) }
  mirror
}

test "moves in a small region agree with the model" (seed: u32) {
  set_time_limit(120s)
  _ = run(seed, 128, 0, 200)
}

test "moves at any scale agree with the model" (seed: u32) {
  set_time_limit(120s)
  _ = run(seed, 128, seed % 50, 200)
}

test "moves among many holes agree with the model" {
  set_time_limit(120s)
  mirror = run(each(0..6), 1000, 2, 1500)
  expect mirror.reached.one_move >= 20 and mirror.reached.several_moves >= 20
}

test "resizes among moves and pins agree with the model, at any scale" (seed: u32) {
  set_time_limit(120s)
  var rng = random.new(seed)
  scale = rng.below(2) * rng.below(50)
  page_size = 1 << rng.below(scale + 7)
  var mirror = Mirror.new(128 << scale, page_size, kind_count, device_or_few_pairs(edit rng))
  for _ in 0..200 {
    mirror.step(edit rng, scale)
    if not mirror.live.is_empty() { mirror.resize_any(edit rng, scale) }
    mirror.compare_counts(rng.below(kind_count))
  }
}

// Only `memory` is given budgets, and its run ends when one is first used.
test "until a block moves, a budget changes no answer, even after a refusal" (seed: u32) {
  var rng = random.new(seed)
  table = Conflicts.new(kind_count, device_or_few_pairs(edit rng))
  var memory = Allocator.new(300, 16, table), ordinary = Allocator.new(300, 16, table)
  var live = List<Block>()
  for _ in 0..300 {
    if not live.is_empty() and rng.below(3) == 0 {
      freed = live.swap_remove(rng.below(live.size))
      memory.free(freed)
      ordinary.free(freed)
      continue
    }

    (kind, size, alignment) = (rng.below(kind_count), 1 + rng.below(12), 1 << rng.below(4))
    (block, moves) = memory.make_room(kind, size, alignment, 20) catch :no_room {
      expect ordinary.allocate(kind, size, alignment) fails :no_room
      continue
    }

    if not moves.is_empty() {
      expect ordinary.allocate(kind, size, alignment) fails :no_room
      return
    }

    expect block == ordinary.allocate(kind, size, alignment)
    if rng.below(8) != 0 { memory.pin(block) }
    live.push(block)
  }
}
