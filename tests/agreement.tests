// Runs the allocator and the model through the same steps.

import pagefence { Allocator, Block, Conflicts, NotAllocated, Refusal }
import random
import ./model { Model, Placed }
import ./tables { few_pairs, never_mixing }

const kind_count = 4

type SomeKind = Int where 0 <= it < kind_count
type Exponent = Int where 0 <= it <= 7
type SmallSize = Int where 1 <= it <= 80

type Step =
  | allocate(SomeKind, SmallSize, Exponent)
  // Asks for one byte more than fits anywhere, and then for exactly what does.
  | allocate_largest(SomeKind, Exponent)
  | free(u8)
  | free_again(u8)
  | resize(u8, SmallSize)
  // Grows a block a byte at a time, until that's refused.
  | resize_to_largest(u8)

// `live` is in the same order as the model's blocks.
type Trial { memory: Allocator, model: Model, live: List<Block> = [], freed: List<Block> = [] }

fn Trial.new(size: Int, page_size: Int, pairs: [(Int, Int)]) -> Trial {
  memory = Allocator.new(size, page_size, Conflicts.new(kind_count, pairs))
  Trial { memory, model: Model { size, page_size, pairs } }
}

fn Trial.allocate(edit self, kind: Int, size: Int, alignment: Int) {
  if size > @model.largest_fit(kind, alignment) {
    expect @memory.allocate(kind, size, alignment) fails :no_room
    return
  }

  block = @memory.allocate(kind, size, alignment)
  expect block.kind == kind and block.size == size
  placed = Placed { kind, offset: block.offset, size }
  expect @model.is_legal(placed, alignment)
  @model.blocks.push(placed)
  @live.push(block)
}

fn Trial.free(edit self, at: Int) {
  block = @live.swap_remove(at)
  @memory.free(block)
  @model.blocks.swap_remove(at)
  @freed.push(block)
}

// Returns false if there's no room.
fn Trial.resize(edit self, at: Int, size: Int) -> Bool {
  block = @live[at]
  if not @model.can_resize(at, size) {
    expect @memory.resize(block, size) fails Refusal.no_room
    return false
  }

  resized = @memory.resize(block, size)
  expect (resized.kind, resized.offset, resized.size) == (block.kind, block.offset, size)
  @model.blocks[at].size = size
  @live[at] = resized
  @freed.push(block)
  true
}

fn Trial.step(edit self, step: Step) {
  match step {
    :allocate(kind, size, exponent) => @allocate(kind, size, 1 << exponent)
    :allocate_largest(kind, exponent) => {
      largest = @model.largest_fit(kind, 1 << exponent)
      @allocate(kind, largest + 1, 1 << exponent)
      if largest > 0 { @allocate(kind, largest, 1 << exponent) }
    }
    :free(pick) => if not @live.is_empty() { @free(Int(pick) % @live.size) }
    :free_again(pick) => if not @freed.is_empty() {
      expect @memory.free(@freed[Int(pick) % @freed.size]) fails NotAllocated {}
    }
    :resize(pick, size) => if not @live.is_empty() { _ = @resize(Int(pick) % @live.size, size) }
    :resize_to_largest(pick) => if not @live.is_empty() {
      at = Int(pick) % @live.size
      while @resize(at, @live[at].size + 1) {}
    }
  }

  expect @memory.free_bytes() == @model.free_bytes()
  expect @memory.padding() == @model.padding()
  for kind in 0..kind_count { expect @memory.padding_for(kind) == @model.padding_for(kind) }
}

// Once everything is freed, no trace of padding may be left.
fn Trial.finish(edit self) {
  while not @live.is_empty() { @step(:free(0)) }
  for kind in 0..kind_count {
    @step(:allocate_largest(kind, 0))
    @step(:free(0))
  }
}

test "any steps agree with the model" (
  size: u8,
  page_exponent: Exponent,
  pairs: List<(SomeKind, SomeKind)>,
  steps: List<Step>,
) {
  var trial = Trial.new(size, 1 << page_exponent, pairs.map(((a, b)) => (Int(a), Int(b))))
  for step in steps { trial.step(step) }
  trial.finish()
}

fn random_step(edit rng: random.Rng) -> Step {
  kind = rng.below(kind_count)
  exponent = if rng.below(3) == 0 { rng.below(8) } else { 0 }
  match rng.below(20) {
    0..=9 => :allocate(kind, 1 + rng.below(6), exponent)
    10 => :allocate(kind, 1 + rng.below(80), exponent)
    11 => :allocate_largest(kind, exponent)
    12 => :free_again(u8(rng.below(256)))
    else => :free(u8(rng.below(256)))
  }
}

// Generated lists are short, so this one crowds pages with small blocks of kinds that mostly mix.
test "a long run in a crowded region agrees with the model" (seed: u32) {
  set_time_limit(120s)
  var rng = random.new(seed)
  pairs = few_pairs(edit rng, kind_count, least: 1, most: 3)
  var trial = Trial.new(200 + rng.below(300), 4 << rng.below(5), pairs)
  for _ in 0..500 { trial.step(random_step(edit rng)) }
  trial.finish()
}

// In half of these, the last kind conflicts with itself.
fn never_mixing_pairs(edit rng: random.Rng) -> List<(Int, Int)> {
  var pairs: List<(Int, Int)> = never_mixing
  if rng.below(2) == 1 { pairs.push((3, 3)) }
  pairs
}

test "a long run with kinds that never mix agrees with the model" (seed: u32) {
  set_time_limit(120s)
  var rng = random.new(seed)
  pairs = never_mixing_pairs(edit rng)
  var trial = Trial.new(200 + rng.below(300), 4 << rng.below(5), pairs)
  for _ in 0..500 { trial.step(random_step(edit rng)) }
  trial.finish()
}

test "a long run with resizes agrees with the model" (seed: u32) {
  set_time_limit(120s)
  var rng = random.new(seed)
  pairs = if rng.below(2) == 0 {
    few_pairs(edit rng, kind_count, least: 1, most: 3)
  } else {
    never_mixing_pairs(edit rng)
  }

  var trial = Trial.new(200 + rng.below(300), 4 << rng.below(5), pairs)
  for _ in 0..500 {
    pick = u8(rng.below(256))
    trial.step(match rng.below(12) {
      0..=2 => :resize(pick, 1 + rng.below(6))
      3 => :resize(pick, 1 + rng.below(80))
      4 => :resize_to_largest(pick)
      else => random_step(edit rng)
    })
  }

  trial.finish()
}

// The first request at an alignment is a case of its own, since no index has allowed for it yet.
test "a new alignment finds the rare hole that fits among many that don't" (seed: u32) {
  var rng = random.new(seed), trial = Trial.new(300, 16, [(0, 1)])
  for _ in 0..150 { trial.allocate(rng.below(kind_count), 1 + rng.below(4), 1) }
  for _ in 0..30 { trial.free(rng.below(trial.live.size)) }
  for exponent in 1..=7 {
    for kind in 0..kind_count {
      trial.allocate(kind, max(trial.model.largest_fit(kind, 1 << exponent), 1), 1 << exponent)
    }
  }
}
