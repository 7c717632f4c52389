// Times the allocator at full size and measures its padding. It checks the blocks that it's left
// with, and panics if they break a rule.

import pagefence { Allocator, Block, Conflicts }
import random

const buffer = 0
const picture = 1
const target = 2
const staging = 3
const pairs = [(buffer, picture), (buffer, target), (picture, target)]

const page_size = 4096
const turns = 2_000_000

data Request { kind: Int, size: Int, alignment: Int }

fn video_memory(size: Int) -> Allocator { Allocator.new(size, page_size, Conflicts.new(4, pairs)) }

// The sizes average about 11 KB, so most blocks begin or end in a page that others could share.
fn random_request(edit rng: random.Rng) -> Request {
  match rng.below(10) {
    0..=4 => Request { kind: buffer, size: 16 + rng.below(4000), alignment: 16 << rng.below(5) }
    5..=7 => Request { kind: picture, size: 256 * (1 + rng.below(128)), alignment: 256 }
    8 => Request { kind: target, size: 1024 * (1 + rng.below(96)), alignment: 1024 }
    else => Request { kind: staging, size: 1 + rng.below(2000), alignment: 4 }
  }
}

fn check(blocks: [Block]) {
  // For each kind, the last page that it has touched so far.
  var last_pages = [-1; 4], end = 0
  for block in blocks.sorted_by(each => each.offset) {
    if block.offset < end { panic("two blocks overlap") }
    for kind, page in last_pages {
      is_conflict = pairs.has((kind, block.kind)) or pairs.has((block.kind, kind))
      if is_conflict and page == block.offset / page_size {
        panic("conflicting kinds share a page")
      }
    }

    end = block.offset + block.size
    last_pages[block.kind] = (end - 1) / page_size
  }
}

fn nanoseconds_each(start: MonotonicTime, calls: Int) -> Int {
  (Clock.monotonic() - start).micros() * 1000 / calls
}

fn percent(part: Int, whole: Int) -> Text { "{(100.0 * F64(part) / F64(whole)).to_fixed(2)}%" }

// Keeps `count` blocks alive, and frees a random one for each that it allocates. It frees more if a
// request is refused, so a small region is always as full as it can get.
fn churn(title: Str, count: Int, region_size: Int) {
  var rng = random.new(1), memory = video_memory(region_size), live = List<Block>()
  requests = List.filled_by(count + turns, _ => random_request(edit rng))

  var calls = 0, used = 0, padding = 0
  start = Clock.monotonic()
  for request in requests {
    loop {
      calls += 1
      if live.size < count {
        block = memory.allocate(request.kind, request.size, request.alignment) catch :no_room {
          calls += 1
          memory.free(live.swap_remove(rng.below(live.size)))
          continue
        }

        live.push(block)
        break
      }

      memory.free(live.swap_remove(rng.below(live.size)))
    }

    used += region_size - memory.free_bytes()
    padding += memory.padding()
  }

  time = nanoseconds_each(start, calls)
  Console.print(
    "{title}: {time} ns a call, {percent(used / requests.size, region_size)} full, "
      + "padding is {percent(padding, used)} of the bytes in use"
  )

  check(live)
  for block in live { memory.free(block) }
  if memory.padding() != 0 { panic("an empty region has padding") }
  _ = memory.allocate(picture, region_size)
}

// Half a million holes are large enough for a request, and none of them is aligned for it.
fn misaligned_holes() {
  count = 1_000_000
  var memory = video_memory(count * 64)
  blocks = List.filled_by(count, _ => memory.allocate(buffer, 64))
  for block in blocks {
    if block.offset % 128 != 0 { memory.free(block) }
  }

  start = Clock.monotonic()
  for _ in 0..turns {
    _ = memory.allocate(buffer, 64, 128) catch :no_room { continue }
    panic("a misaligned hole was used")
  }

  Console.print(
    "refusals among 500,000 misaligned holes: {nanoseconds_each(start, turns)} ns a call"
  )
}

// Half a million holes have a request's size, and the larger its alignment, the fewer of them fit.
// The time includes making an index for each alignment.
fn hidden_holes() {
  count = 1_000_000
  small_end = count / 2 * 257
  var memory = video_memory(2 * small_end)
  blocks = List.filled_by(count, at => memory.allocate(buffer, if at % 2 == 0 { 256 } else { 1 }))
  for block in blocks {
    if block.size == 256 { memory.free(block) }
  }

  start = Clock.monotonic()
  for turn in 0..turns {
    block = memory.allocate(buffer, 256, 1 << (turn % 12))
    if block.offset >= small_end { panic("the large hole was cut while a small one would do") }
    memory.free(block)
  }

  time = nanoseconds_each(start, 2 * turns)
  Console.print("exact fits among 500,000 holes, at 12 alignments: {time} ns a call")
}

// Each call changes what's barred from a page of 2,048 blocks and as many holes.
fn crowded_page() {
  var memory = video_memory(page_size)
  blocks = List.filled_by(page_size, _ => memory.allocate(staging, 1))
  for block in blocks {
    if block.offset % 2 == 0 { memory.free(block) }
  }

  start = Clock.monotonic()
  for turn in 0..1000 { memory.free(memory.allocate(turn % 3, 1)) }
  Console.print("barring a page of 2,048 holes: {nanoseconds_each(start, 2000)} ns a call")
}

// Each kind has different conflicts, so each needs its own index of the holes.
fn most_kinds() {
  table = Conflicts.new(64, List.filled_by(64, kind => (kind, (kind + 1) % 64)))
  var rng = random.new(1), memory = Allocator.new(1 << 26, page_size, table), live = List<Block>()
  calls = turns / 10
  start = Clock.monotonic()
  for _ in 0..calls {
    if live.size == 1000 {
      memory.free(live.swap_remove(rng.below(live.size)))
    } else {
      live.push(memory.allocate(rng.below(64), 1 + rng.below(20_000), 1 << rng.below(12)))
    }
  }

  Console.print("1,000 blocks of 64 kinds: {nanoseconds_each(start, calls)} ns a call")
}

// Makes an allocator, and uses it for three blocks.
fn tiny_uses() {
  var total = 0
  uses = 100_000
  start = Clock.monotonic()
  for size in 1..=uses {
    var memory = video_memory(1 << 20)
    for kind in 0..3 { total += memory.allocate(kind, size, 16).offset }
  }

  if total == 0 { panic("three blocks have one offset") }
  Console.print("a new allocator with three blocks: {nanoseconds_each(start, uses)} ns in all")
}

// Makes a request that has to be refused within five seconds.
fn time_refusal(title: Str, edit memory: Allocator, size: Int, budget: Int) {
  start = Clock.monotonic()
  _ = memory.make_room(picture, size, budget: budget) catch :no_room {
    time = Clock.monotonic() - start
    if time > 5s { panic("a refusal took over five seconds") }
    return Console.print("{title}: refused in {time.ms()} ms")
  }

  panic("room was made where there can't be any")
}

// A million buffers have a page each, and an alignment that keeps them from sharing one.
fn paged_buffers(page_count: Int) -> Allocator {
  var memory = Allocator.new(page_count * 1024, 1024, Conflicts.new(4, pairs))
  for _ in 0..1_000_000 { _ = memory.allocate(buffer, 600, 1024) }
  memory
}

fn nowhere_to_go() {
  var memory = paged_buffers(1_000_000)
  for budget in [600, 1 << 56] {
    time_refusal("1,000,000 blocks with nowhere to go", edit memory, 1024, budget)
  }
}

// Any one buffer can move to the spare page, but no place is cleared by that.
fn one_spare_page() {
  var memory = paged_buffers(1_000_001)
  for size in [2048, 300_000_000] {
    time_refusal("1,000,000 blocks with one hole to go to", edit memory, size, 1 << 56)
  }
}

// One buffer bars half a million holes, and could only move to another of them.
fn one_large_page() {
  count = 1_000_000
  var memory = Allocator.new(count + 1, 1 << 20, Conflicts.new(4, pairs))
  _ = memory.allocate(buffer, 1)
  blocks = List.filled_by(count, _ => memory.allocate(staging, 1))
  for block in blocks {
    if block.offset % 2 == 0 { memory.free(block) }
  }

  time_refusal("500,000 holes in one barred page", edit memory, 1, 1 << 56)
}

// A million buffers of many sizes have a page each, and half of them move in with the others.
fn half_a_million_moves() {
  count = 1_000_000
  var rng = random.new(1), memory = video_memory(count * page_size)
  var live = List<Block>(), fillers = List<Block>()
  for _ in 0..count {
    size = 1 + rng.below(page_size / 2)
    live.push(memory.allocate(buffer, size))
    fillers.push(memory.allocate(buffer, page_size - size))
  }

  for filler in fillers { memory.free(filler) }
  start = Clock.monotonic()
  (block, moves) = memory.make_room(picture, count / 2 * page_size, budget: 1 << 56)
  Console.print("{moves.size.with_commas()} moves: {(Clock.monotonic() - start).ms()} ms")

  for move in moves { live[move.from.offset / page_size] = move.to }
  check(live + [block])
}

// Each of a million buffers grows to fill its page, and then shrinks, within five seconds in all.
fn two_million_resizes() {
  count = 1_000_000
  start = Clock.monotonic()
  var memory = Allocator.new(count * 1024, 1024, Conflicts.new(2, [(buffer, picture)]))
  var live = List.filled_by(count, _ => memory.allocate(buffer, 600, 1024))
  resizing_start = Clock.monotonic()
  for (size, free_bytes) in [(1024, 0), (24, 1_000_000_000)] {
    for edit block in live { block = memory.resize(block, size) }
    if memory.free_bytes() != free_bytes { panic("the free bytes are wrong after resizing") }
  }

  time = nanoseconds_each(resizing_start, 2 * count)
  if Clock.monotonic() - start > 5s { panic("resizing took over five seconds") }
  Console.print("resizing each of 1,000,000 blocks twice: {time} ns a call")
  check(live)
}

fn main() {
  churn("1,000 blocks", 1000, 1 << 24)
  churn("100,000 blocks", 100_000, 1 << 31)
  churn("1,000,000 blocks", 1_000_000, 1 << 34)
  churn("a full region of 64 MiB", 100_000, 1 << 26)
  misaligned_holes()
  hidden_holes()
  crowded_page()
  most_kinds()
  tiny_uses()
  nowhere_to_go()
  one_spare_page()
  one_large_page()
  half_a_million_moves()
  two_million_resizes()
}
