import ./tests/video { buffer, picture, staging, target, three_kinds, with_staging }

test "kinds that don't conflict share a page" {
  var memory = Allocator.new(256, 256, with_staging())
  _ = memory.allocate(buffer, 100)
  _ = memory.allocate(staging, 156)
  expect memory.free_bytes() == 0
}

test "a block beyond the immediate neighbor still bars its page" {
  var memory = Allocator.new(256, 256, with_staging())
  far = memory.allocate(buffer, 10)
  between = List.filled_by(6, _ => memory.allocate(staging, 41))
  memory.free(between.first_where(block => block.offset == 215) else panic("the page is full"))
  expect far.offset == 0
  expect memory.allocate(picture, 1) fails :no_room

  memory.free(far)
  expect memory.allocate(picture, 41).offset == 215
  expect memory.allocate(picture, 10).offset == 0
}

test "a page stays barred until the last block that bars it is freed" {
  var memory = Allocator.new(256, 256, with_staging())
  first = memory.allocate(buffer, 10)
  second = memory.allocate(buffer, 10)
  memory.free(first)
  expect memory.allocate(picture, 1) fails :no_room
  memory.free(second)
  expect memory.allocate(picture, 256).offset == 0
}

test "padding is reported, and is usable as soon as the block that required it is freed" {
  var memory = Allocator.new(512, 256, with_staging())
  vertices = memory.allocate(buffer, 100)
  expect memory.padding() == 0
  expect memory.padding_for(picture) == 156 and memory.padding_for(buffer) == 0

  _ = memory.allocate(picture, 256)
  expect memory.padding() == 156 and memory.free_bytes() == 156
  expect memory.allocate(picture, 1) fails :no_room

  memory.free(vertices)
  expect memory.padding() == 0 and memory.padding_for(picture) == 0
  expect memory.allocate(picture, 256).offset == 0
}

test "padding can still be filled by the kinds that may share its page" {
  var memory = Allocator.new(512, 256, with_staging())
  _ = memory.allocate(buffer, 100)
  _ = memory.allocate(picture, 256)
  _ = memory.allocate(buffer, 56)
  expect memory.padding() == 100
}

test "a harmless neighbor hides padding from the total, but not from the kind that it bars" {
  var memory = Allocator.new(4096, 1024, with_staging())
  _ = memory.allocate(buffer, 100)
  _ = memory.allocate(picture, 3072)
  filler = memory.allocate(buffer, 922)
  harmless = memory.allocate(staging, 2)
  expect harmless.offset == 1022

  memory.free(filler)
  expect memory.padding() == 0 and memory.padding_for(picture) == 922
  memory.free(harmless)
  expect memory.padding() == 924
}

test "two conflicting kinds grow from opposite ends, and fill the region with no padding" {
  // With blocks of a whole page, neither end skips anything, and the neighbors decide.
  size = each(64, 256)
  var memory = Allocator.new(8192, 256, with_staging())
  for n in 0..4096 / size {
    expect memory.allocate(buffer, size).offset == n * size
    expect memory.allocate(picture, size).offset == 8192 - (n + 1) * size
  }

  expect memory.free_bytes() == 0
}

test "a third kind takes the end where it skips fewer bytes" {
  (buffer_size, picture_size, offset) = each((250, 10, 256), (10, 250, 3740))
  var memory = Allocator.new(4096, 256, with_staging())
  _ = memory.allocate(buffer, buffer_size)
  _ = memory.allocate(picture, picture_size)
  expect memory.allocate(target, 100).offset == offset
}

test "a hole that needs no padding is preferred to a slightly tighter one that does" {
  var memory = Allocator.new(4096, 256, with_staging())
  blocks = [100, 500, 424, 512, 2560].map(size => memory.allocate(buffer, size))
  memory.free(blocks[1])  // Pictures may use 256 to 512, but would skip bytes at either end.
  memory.free(blocks[3])  // They may use all of 1024 to 1536.
  expect memory.allocate(picture, 256).offset == 1024
  expect memory.allocate(picture, 256).offset == 1280
  expect memory.padding() == 0

  expect memory.allocate(picture, 256).offset == 256
  expect memory.padding() == 156 + 88
}

test "three kinds that take turns lose little, though no size is a multiple of the page" {
  var memory = Allocator.new(1 << 16, 256, with_staging()), turn = 0
  loop {
    _ = memory.allocate(turn % 3, 50) catch :no_room { break }
    turn += 1
  }

  // Five blocks fit in a page, and so a page for each block would hold a fifth of this.
  expect turn >= 5 * (256 - 2)
}

test "a kind that conflicts with itself gets a page for each block" {
  var memory = Allocator.new(512, 256, Conflicts.new(1, [(0, 0)]))
  expect memory.allocate(0, 1).offset / 256 != memory.allocate(0, 1).offset / 256
  expect memory.allocate(0, 1) fails :no_room
}

test "the last of 64 kinds is kept apart like any other" {
  var memory = Allocator.new(256, 256, Conflicts.new(64, [(0, 63)]))
  for kind in 1..63 { _ = memory.allocate(kind, 1) }
  last = memory.allocate(63, 1)
  expect memory.allocate(0, 1) fails :no_room
  memory.free(last)
  _ = memory.allocate(0, 1)
  expect memory.allocate(63, 1) fails :no_room
}

test "a second free is refused, even when an equal block has taken the place" {
  var memory = Allocator.new(256, 256, with_staging())
  stale = memory.allocate(buffer, 256)
  memory.free(stale)
  expect memory.free(stale) fails NotAllocated {}
  _ = memory.allocate(buffer, 256)
  expect memory.free(stale) fails NotAllocated {}
  expect memory.free_bytes() == 0
}

test "another allocator's block is refused" {
  var memory = Allocator.new(256, 256, with_staging())
  var other = Allocator.new(256, 256, with_staging())
  _ = memory.allocate(buffer, 10)
  expect memory.free(other.allocate(buffer, 20)) fails NotAllocated {}
  expect memory.free(other.allocate(buffer, 10)) fails NotAllocated {}
}

// A block doesn't say which allocator it's from, so keeping them apart is the caller's duty.
test "another allocator's block passes for its twin, even in a different region and history" {
  var memory = Allocator.new(4096, 256, with_staging())
  var other = Allocator.new(1024, 64, with_staging())
  memory.free(memory.allocate(picture, 3000))
  other.free(other.allocate(target, 7))
  twin = memory.allocate(buffer, 100)
  memory.free(other.allocate(buffer, 100))
  expect memory.free(twin) fails NotAllocated {}
}

test "pins aren't counted, and each is on one block" {
  var memory = Allocator.new(256, 256, with_staging())
  (block, other) = (memory.allocate(buffer, 10), memory.allocate(buffer, 10))
  memory.unpin(block)
  expect not memory.mobility.is_pinned(block)
  memory.pin(block)
  memory.pin(block)
  expect memory.mobility.is_pinned(block) and not memory.mobility.is_pinned(other)
  memory.unpin(block)
  expect not memory.mobility.is_pinned(block)
}

test "a pinned block can be freed, and its pin goes with it" {
  var memory = Allocator.new(256, 256, with_staging())
  stale = memory.allocate(buffer, 256)
  memory.pin(stale)
  memory.free(stale)
  successor = memory.allocate(buffer, 256)
  expect memory.pin(stale) fails NotAllocated {}
  expect not memory.mobility.is_pinned(successor)

  memory.pin(successor)
  expect memory.unpin(stale) fails NotAllocated {}
  expect memory.mobility.is_pinned(successor)
}

test "a block's alignment is remembered, whatever its offset is a multiple of" {
  alignment = 1 << each(0..=62)
  var memory = Allocator.new(256, 256, with_staging())
  block = memory.allocate(buffer, 10, alignment)
  memory.pin(block)
  expect block.offset == 0 and memory.mobility.alignment(block) == alignment
}

test "bad arguments are refused" {
  expect Allocator.new(-1, 256, with_staging()) fails RegionError.bad_region_size(-1)
  expect Allocator.new((1 << 56) + 1, 256, with_staging()) fails RegionError.bad_region_size(_)
  expect Allocator.new(256, each(0, -256, 100), with_staging()) fails RegionError.bad_page_size(_)

  var memory = Allocator.new(256, 256, with_staging())
  expect memory.allocate(each(-1, 4, 64), 1) fails Refusal.unknown_kind(_)
  expect memory.padding_for(4) fails Refusal.unknown_kind(4)
  expect memory.allocate(buffer, each(0, -1)) fails Refusal.bad_size(_)
  expect memory.allocate(buffer, 1, each(0, -4, 12)) fails Refusal.bad_alignment(_)
  expect memory.free_bytes() == 256
}

test "the largest and smallest numbers don't overflow" {
  var memory = Allocator.new(1 << 56, each(1, 1 << 56, 1 << 62), with_staging())
  expect memory.allocate(buffer, Int.max_value()) fails :no_room
  memory.free(memory.allocate(picture, 1 << 56))
  expect memory.allocate(buffer, 1, 1 << 62).offset == 0
  expect memory.allocate(buffer, 1, 1 << 62) fails :no_room
  expect memory.allocate(buffer, (1 << 56) - 1).offset == 1

  var empty = Allocator.new(0, 256, with_staging())
  expect empty.allocate(buffer, 1) fails :no_room
}

test "a steady turnover of blocks reuses their nodes" {
  var memory = Allocator.new(256, 256, with_staging())
  for _ in 0..100 { memory.free(memory.allocate(buffer, 10)) }
  _ = memory.allocate(buffer, 10)
  expect memory.layout.id_count() == 2 and memory.layout.has_hole(1)
}

test "a failure's message names the number that was wrong" {
  expect "{TableError.bad_kind_count(65)}" == "a table has from 1 to 64 kinds, and not 65"
  expect "{RegionError.bad_page_size(100)}" == "the page size 100 isn't a power of two"
  expect "{Refusal.bad_alignment(12)}" == "the alignment 12 isn't a power of two"
}

fn message_of<E: Shown>(call: fn() fails E) -> Text {
  call() catch failure { return "{failure}" }
  "it succeeded"
}

test "a refused call's message says what was wrong" {
  expect message_of(() => { _ = Allocator.new(-1, 1024, three_kinds()) })
    == "a region has from 0 to 2^56 bytes, and not -1"
  expect message_of(() => { _ = Conflicts.new(3, [(buffer, 3)]) })
    == "a conflict names kind 3, which isn't in the table"

  var memory = Allocator.new(4096, 1024, three_kinds())
  expect message_of(() => { _ = memory.allocate(3, 1) }) == "kind 3 isn't in the table of conflicts"
  expect message_of(() => { _ = memory.allocate(buffer, 0) })
    == "a block has at least one byte, and not 0"

  replaced = memory.allocate(buffer, 100)
  _ = memory.resize(replaced, 50)
  expect message_of(() => { _ = memory.resize(replaced, 10) })
    == "the block was already freed, or is from another allocator"
}
