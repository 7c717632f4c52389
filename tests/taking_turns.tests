// Two conflicting kinds that take turns filling a hole lose only a few pages to each other.

import pagefence { Allocator, Block, Conflicts }
import random
import ./sizes { Request, pages_needed, pages_touched }
import ./tables { pairs_where }
import ./video { buffer, picture, target, three_kinds }

// Asks for each kind and size in turn until one is refused, and returns how many blocks fit.
fn fill(edit memory: Allocator, requests: [(Int, Int)]) -> Int {
  var count = 0
  loop {
    (kind, size) = requests[count % requests.size]
    _ = memory.allocate(kind, size) catch :no_room { return count }
    count += 1
  }
}

test "two kinds get an end each, whatever the size of a third that came first" {
  var memory = Allocator.new(1 << 30, 65_536, three_kinds())
  _ = memory.allocate(target, each(256, 40_000, 65_000, 65_536))
  expect fill(edit memory, [(buffer, 33_000), (picture, 33_000)]) >= 32_520
}

test "two kinds get an end each after a target of many pages" {
  var memory = Allocator.new(1 << 30, 65_536, three_kinds())
  _ = memory.allocate(target, 8_294_400)
  expect fill(edit memory, [(buffer, 40_960), (picture, 40_960)]) >= 26_000
}

test "two kinds of many sizes get an end each after a small target" {
  var rng = random.new(each(1..=3)), memory = Allocator.new(1 << 30, 65_536, three_kinds())
  _ = memory.allocate(target, 256)
  _ = fill(edit memory, List.filled_by(40_000, turn => (turn % 2, 33_000 + rng.below(32_001))))
  expect memory.padding() < 1 << 20
}

test "two kinds get an end each soon enough for a region of eight pages" {
  var memory = Allocator.new(8192, 1024, three_kinds())
  _ = memory.allocate(target, 16)
  expect fill(edit memory, [(buffer, 520), (picture, 520)]) >= 10
}

test "a block takes the idle end, once two newer blocks have gone at the other" {
  var memory = Allocator.new(8192, 1024, three_kinds())
  _ = memory.allocate(target, 16)
  offsets = List.filled_by(5, turn => memory.allocate([buffer, picture][turn % 2], 520).offset)
  expect offsets == [7672, 6648, 1024, 6128, 1544]
}

test "three kinds that take turns still fit five blocks in four pages" {
  var memory = Allocator.new(1 << 30, 65_536, three_kinds())
  expect fill(edit memory, [(buffer, 33_000), (picture, 33_000), (target, 33_000)]) >= 20_400
}

test "four kinds in turn get a page for each block, and the order A B A C does little better" {
  (order, count) = each(([0, 1, 2, 3], 16_384), ([0, 1, 0, 2], 18_725))
  var memory = Allocator.new(1 << 30, 65_536, Conflicts.new(4, pairs_where(4, (a, b) => a != b)))
  expect fill(edit memory, order.map(kind => (kind, 33_000))) == count
}

// Targets conflict with buffers, and with other targets.
fn with_lone_targets(size: Int, page_size: Int) -> Allocator {
  Allocator.new(size, page_size, Conflicts.new(3, [(buffer, target), (target, target)]))
}

test "a small kind that conflicts with itself leaves the other kind its end" {
  var memory = with_lone_targets(1 << 30, 65_536)
  requests = each([(buffer, 33_000), (target, 256)], [(target, 256), (buffer, 33_000)])
  expect fill(edit memory, requests) >= 21_780
}

test "a kind that conflicts with itself leaves the other its end in a region of sixteen pages" {
  var memory = with_lone_targets(16_384, 1024)
  expect fill(edit memory, [(buffer, 520), (target, 16)]) >= 20
}

// The drawn runs have five kinds, and the two that take turns are any two.
const kind_count = 5

// How many pages of one hole the two may take, beyond those that each would need alone.
const few_pages = 3

// The two conflict, and any other pair may. So may a kind with itself.
fn pairs_including(edit rng: random.Rng, first: Int, second: Int) -> List<(Int, Int)> {
  is_dense = rng.below(2) == 0
  [(first, second)] + pairs_where(kind_count, (a, b) => {
    if a == b { rng.below(4) == 0 } else { is_dense or rng.below(2) == 0 }
  })
}

// A tiny size, one up to three pages, or one that's within a byte of whole pages.
fn any_size(edit rng: random.Rng, page_size: Int) -> Int {
  match rng.below(5) {
    0 => 1 + rng.below(page_size / 8)
    1 => page_size * (1 + rng.below(2)) + rng.below(3) - 1
    2 => 1 + rng.below(3 * page_size)
    else => page_size / 2 + rng.below(page_size / 2)
  }
}

// Allocates, trims and frees blocks of any kind, and returns those that are left.
fn any_beginning(edit rng: random.Rng, edit memory: Allocator, page_size: Int) -> List<Block> {
  var live = List<Block>()
  for _ in 0..rng.below(2 << rng.below(4)) {
    size = any_size(edit rng, page_size) + page_size * rng.below(2) * rng.below(40)
    block = memory.allocate(rng.below(kind_count), size) catch :no_room { continue }
    live.push(if rng.below(4) == 0 { memory.resize(block, 1 + rng.below(size)) } else { block })
    if rng.below(4) == 0 { memory.free(live.swap_remove(rng.below(live.size))) }
  }

  live
}

// How one kind asks for its blocks. It goes through its sizes in order, and then starts again.
type Client { kind: Int, sizes: List<Int>, alignment: Int, blocks_per_turn: Int }

fn Client.new(edit rng: random.Rng, kind: Int, page_size: Int) -> Client {
  sizes = List.filled_by([1, 1, 2, 100][rng.below(4)], _ => any_size(edit rng, page_size))
  alignment = 1 << (rng.below(2) * rng.below(page_size.bit_width()))
  Client { kind, sizes, alignment, blocks_per_turn: 1 + rng.below(2) * rng.below(3) }
}

// What it asked for, to get its blocks among these.
fn Client.requests_for(self, blocks: [Block]) -> List<Request> {
  own = blocks.filter(block => block.kind == @kind)
  own.map(block => Request { kind: @kind, size: block.size, alignment: @alignment })
}

// Returns the blocks that were placed before the first refusal.
fn take_turns(edit memory: Allocator, clients: [Client]) -> List<Block> {
  var blocks = List<Block>(), turn = 0
  loop {
    for client in clients {
      for at in turn * client.blocks_per_turn..(turn + 1) * client.blocks_per_turn {
        size = client.sizes[at % client.sizes.size]
        block = memory.allocate(client.kind, size, client.alignment) catch :no_room {
          return blocks
        }

        blocks.push(block)
      }
    }

    turn += 1
  }
}

test "two kinds that take turns lose a few pages of a hole, whatever came before" (seed: u32) {
  set_time_limit(120s)
  var rng = random.new(seed)
  page_size = 64 << rng.below(11)
  first = rng.below(kind_count)
  second = (first + 1 + rng.below(kind_count - 1)) % kind_count
  pairs = pairs_including(edit rng, first, second)
  region_size = 200 * page_size - rng.below(2) * rng.below(page_size)
  var memory = Allocator.new(region_size, page_size, Conflicts.new(kind_count, pairs))
  earlier = any_beginning(edit rng, edit memory, page_size)

  clients = [first, second].map(kind => Client.new(edit rng, kind, page_size))
  blocks = take_turns(edit memory, clients)
  for _, in_hole in blocks.group_by(block => earlier.count(other => other.offset < block.offset)) {
    requests = clients.flat_map(client => client.requests_for(in_hole))
    expect pages_touched(in_hole, page_size) <= pages_needed(requests, page_size, pairs) + few_pages
  }
}
