// Runs the allocator and its plain version through the same calls, and compares every answer.

import pagefence { Allocator, Block, Conflicts, NotAllocated }
import random
import ./plain/allocator { PlainAllocator, PlainBlock }
import ./sizes { spread_size }
import ./tables { family_pairs, scattered_pairs }
import ./video { three_kinds }

type Twins { block: Block, plain: PlainBlock }

type Trial { memory: Allocator, plain: PlainAllocator, kind_count: Int, live: List<Twins> = [] }

fn Trial.new(size: Int, page_size: Int, table: Conflicts) -> Trial {
  Trial {
    memory: Allocator.new(size, page_size, table),
    plain: PlainAllocator.new(size, page_size, table),
    kind_count: table.kind_count,
  }
}

fn Trial.compare_counts(self) {
  expect @memory.free_bytes() == @plain.free_bytes()
  expect @memory.padding() == @plain.padding()
}

fn Trial.allocate(edit self, kind: Int, size: Int, alignment: Int, at_low_end: Bool = false) {
  if @plain.allocate(kind, size, alignment, at_low_end) is some(plain) {
    block = @memory.allocate(kind, size, alignment, at_low_end)
    expect (block.offset, block.size, block.kind) == (plain.offset, plain.size, plain.kind)
    @live.push(Twins { block, plain })
  } else {
    expect @memory.allocate(kind, size, alignment, at_low_end) fails :no_room
  }

  @compare_counts()
}

fn Trial.free_any(edit self, edit rng: random.Rng) {
  if @live.is_empty() { return }
  twins = @live.swap_remove(rng.below(@live.size))
  @memory.free(twins.block)
  expect @plain.free(twins.plain)
  expect @memory.free(twins.block) fails NotAllocated {}
  @compare_counts()
}

fn Trial.finish(edit self, edit rng: random.Rng) {
  for kind in 0..@kind_count { expect @memory.padding_for(kind) == @plain.padding_for(kind) }
  while not @live.is_empty() { @free_any(edit rng) }
}

// It has up to five kinds, or else all 64.
fn families_or_scattered(edit rng: random.Rng) -> Conflicts {
  count = if rng.below(8) == 0 { 64 } else { 1 + rng.below(5) }
  pairs = if rng.below(2) == 0 {
    family_pairs(edit rng, count, family_count: 3)
  } else {
    scattered_pairs(edit rng, count)
  }

  Conflicts.new(count, pairs)
}

test "any table and any scale give the plain version's answers" (seed: u32) {
  set_time_limit(120s)
  var rng = random.new(seed)

  // The sizes are near 2^scale, and the region holds from a few of them to hundreds.
  scale = if rng.below(2) == 0 { rng.below(12) } else { rng.below(52) }
  region_size = min(spread_size(edit rng, scale + 4, scale + 11), 1 << 56)
  page_size = 1 << if rng.below(8) == 0 { rng.below(63) } else { scale + rng.below(7) }
  var trial = Trial.new(region_size, page_size, families_or_scattered(edit rng))
  kinds = List.filled_by(4, _ => rng.below(trial.kind_count))
  doublings = 1 + rng.below(5)

  for step in 0..1200 {
    // The region fills and drains in turn.
    if rng.below(10) < (if step / 200 % 3 == 2 { 7 } else { 3 }) {
      trial.free_any(edit rng)
      continue
    }

    alignment = 1 << if rng.below(50) == 0 { rng.below(63) } else { rng.below(scale + 4) }
    trial.allocate(kinds[rng.below(4)], spread_size(edit rng, scale, scale + doublings), alignment)
  }

  trial.finish(edit rng)
}

// The largest holes are all of about one size, so a request often depends on which is the largest.
test "a full region of similar holes gives the plain version's answers" (seed: u32) {
  set_time_limit(120s)
  var rng = random.new(seed)
  var trial = Trial.new(150_000, 256 << rng.below(8), families_or_scattered(edit rng))
  for _ in 0..1000 {
    if rng.below(20) == 0 {
      for _ in 0..15 { trial.free_any(edit rng) }
    }

    kind = if rng.below(5) == 0 { rng.below(min(trial.kind_count, 4)) } else { 0 }
    size = if rng.below(4) == 0 { 1 + rng.below(16) } else { 1024 + rng.below(64) }
    trial.allocate(kind, size, 1 << rng.below(3))
  }

  trial.finish(edit rng)
}

// Here a free often unbars other holes in its page, and the order of those changes breaks ties.
test "small pages of mixed kinds give the plain version's answers" (seed: u32) {
  set_time_limit(120s)
  var rng = random.new(seed), trial = Trial.new(400, 8, Conflicts.new(3, [(0, 1)]))
  for _ in 0..3000 {
    if trial.live.size >= 120 {
      for _ in 0..rng.below(100) { trial.free_any(edit rng) }
    }

    trial.allocate(min(rng.below(5), 2), 1 + rng.below(3), 1 << rng.below(3))
  }

  trial.finish(edit rng)
}

test "requests for the low end among others give the plain version's answers" (seed: u32) {
  set_time_limit(120s)
  var rng = random.new(seed)
  var trial = Trial.new(4000, 4 << rng.below(6), families_or_scattered(edit rng))
  for _ in 0..500 {
    if rng.below(3) == 0 { trial.free_any(edit rng) }
    (kind, size) = (rng.below(min(trial.kind_count, 4)), spread_size(edit rng, 0, 7))
    trial.allocate(kind, size, 1 << rng.below(4), at_low_end: rng.below(2) == 0)
  }

  trial.finish(edit rng)
}

test "a video app's requests give the plain version's answers" {
  set_time_limit(120s)
  var rng = random.new(each(1, 2))
  var trial = Trial.new(1 << 27, 1 << 16, three_kinds())
  for _ in 0..20_000 {
    if trial.live.size >= 1500 { trial.free_any(edit rng) }
    match rng.below(245) {
      0..=199 => trial.allocate(0, spread_size(edit rng, 6, 16), 16 << (2 * rng.below(3)))
      200..=239 => trial.allocate(1, spread_size(edit rng, 12, 19), 256 << (4 * rng.below(2)))
      240 => trial.allocate(1, 3 << 20, 4096)
      else => trial.allocate(2, spread_size(edit rng, 16, 23), 4096 << (4 * rng.below(2)))
    }
  }

  trial.finish(edit rng)
}
