# pagefence
A graphics memory allocator for devices where some kinds of resource corrupt each other if they touch the same page. You give it a table of those conflicts. It hands out offsets that keep them apart, packs blocks so that little is lost between them, and tells you how much is. It never touches the memory itself.

Add it with `stet add DIR gpu/pagefence`, where DIR is this folder.

```stet
import gpu/pagefence { Allocator, Conflicts }

const buffer = 0
const picture = 1
const target = 2

fn main() {
  conflicts = Conflicts.new(3, [(buffer, picture), (buffer, target), (picture, target)])
  var memory = Allocator.new(size: 4096, page_size: 1024, conflicts)

  vertices = memory.allocate(buffer, 100, alignment: 16)
  frame = memory.allocate(picture, 3072, alignment: 256)
  Console.print("{vertices.offset} {frame.offset} {memory.padding()}")  // 0 1024 924

  // There are 924 free bytes, but they're all in the buffer's page.
  _ = memory.allocate(picture, 500) catch :no_room { Console.print("no room") }

  memory.free(vertices)
  Console.print("{memory.allocate(picture, 500).offset}")  // 524
}
```

| Call | What it does |
|-|-|
| `Conflicts.new(kind_count, pairs)` | Makes a table of up to 64 kinds, numbered from 0. A pair conflicts in both orders, and a kind can be paired with itself. |
| `Allocator.new(size, page_size, table)` | Manages a region of up to 2^56 bytes. The page size is a power of two. |
| `allocate(kind, size, alignment = 1, at_low_end = false)` | Returns a `Block`, with its `offset`, `size` and `kind`. It fails with `:no_room` only if no hole has a legal position. The alignment is a power of two. Pass `at_low_end: true` for a block that you'll resize. |
| `make_room(kind, size, alignment = 1, budget, at_low_end = false)` | As `allocate`, but if no hole has room it moves blocks of up to `budget` bytes in all. It returns the new block and a list of `Move { from, to }`. A negative budget fails with `:bad_budget`. |
| `resize(block, size)` | Trims or extends a block where it stands, and returns its replacement. It fails with `NotAllocated` as `free` does, then with `:bad_size` for a size below 1, and with `:no_room` if the block can't grow that far. |
| `pin(block)`, `unpin(block)` | A pinned block never moves. Blocks start unpinned, pins aren't counted, and a freed block's pin goes with it. Both refuse a block that isn't alive, as `free` does. |
| `free(block)` | Frees the block and the padding that only it required. A second free fails with `NotAllocated`. Only give it, `resize`, `pin` and `unpin` this allocator's blocks: another's can pass for one of the same offset, size and kind. |
| `padding()` | The bytes lost to separation: free bytes that a block on either side of their hole is barred from. Kinds that may share the page can still fill them. |
| `padding_for(kind)` | The free bytes that this kind is barred from. It looks at every hole. |
| `free_bytes()` | The bytes that are in no block, including padding. |

`stet build demo/main.stet -o tmp/demo && tmp/demo` draws a video app's memory as it fills.

## Making room
A large block can be refused while much of the region is free, because small ones stand wherever it could go. `make_room` moves a few of them. Copy each move in order, hold its `to` in place of its `from`, and then use the new block.

```stet
import gpu/pagefence { Allocator, Conflicts }

const buffer = 0
const picture = 1

fn main() {
  var memory = Allocator.new(size: 4096, page_size: 1024, Conflicts.new(2, [(buffer, picture)]))
  var buffers = [600, 100].map(size => memory.allocate(buffer, size, alignment: 4))
  scratch = memory.allocate(buffer, 1348)
  buffers.push(memory.allocate(buffer, 200, alignment: 4))
  memory.free(scratch)

  // The device is reading this one. The last is at 2048, in the way of any picture of three pages.
  memory.pin(buffers[0])
  (frame, moves) = memory.make_room(picture, 3072, alignment: 256, budget: 512)
  for move in moves {
    // Have the device make this copy here.
    Console.print("copy {move.from.size} bytes from {move.from.offset} to {move.to.offset}")
    at = buffers.find(move.from) else panic("only buffers are alive")
    buffers[at] = move.to
  }

  Console.print("{frame.offset}")  // 1024, after a copy of 200 bytes from 2048 to 700
  memory.unpin(buffers[0])
  for block in buffers { memory.free(block) }
}
```

- If `allocate` would succeed, you get the same block and no moves.
- A moved block counts as freed. Its replacement has the same kind and size, and the alignment of its first request. The two ends of a copy never overlap.
- Moved blocks of one kind go together, so they share pages where the table allows it. If that order leaves a block with no hole, it tries again with the larger blocks going first, whatever their kinds, and those may then lie apart.
- Only blocks that are in the new one's way move, each once. If it finds no way, it fails with `:no_room` and moves nothing.
- **If one allowed move would make room, it succeeds,** and copies no more than the smallest block that would do.

It tries places from the least copying up, and takes the first that it can clear. **Where several blocks are in the way, it can miss a way that exists:**
- It only tries places that are pushed against a block, a conflicting block's page or an end of the region.
- A block only goes to bytes that were open to it before the call. It never goes where another has just left, and no block is moved to make room for a move.
- It only tries a few orders of the blocks, from kind by kind to largest first. Each takes an end of the lowest hole that has room, and bytes that one skips aren't used by the others.
- It gives up on such places once its failed tries have looked at a million blocks and holes, plus 32 for each live block. It still tries every place that has just one block in the way.

## Resizing a block
`resize` changes where a block ends, so there's nothing to copy. Hold the block that it returns in place of the one that you gave it.

**Ask for the low end when you allocate a block that you'll resize.** Otherwise it may go at the top of its hole, where it can't grow, and where trimming it leaves a gap that's cut off from the rest. In 1 GiB that has one small picture, 21,453 buffers of 1 MiB can be trimmed to 50,000 at the low end, and only 1,023 without it.

```stet
import gpu/pagefence { Allocator, Conflicts }

const buffer = 0
const picture = 1

fn main() {
  var memory = Allocator.new(size: 4096, page_size: 1024, Conflicts.new(2, [(buffer, picture)]))
  var output = memory.allocate(buffer, 2000, at_low_end: true)

  // The encoder only wrote 1,000 bytes, so the second page is open to pictures again.
  output = memory.resize(output, 1000)
  Console.print("{memory.allocate(picture, 3072).offset}")  // 1024

  output = memory.resize(output, 1024)
  output = memory.resize(output, 1025) catch :no_room { output }
  Console.print("{output.offset} {output.size}")  // 0 1024
}
```

- A request for the low end takes the hole that it would otherwise take, goes at the lowest legal position there, and is refused in just the same cases. It doesn't reserve the bytes above the block, and it binds nothing if `make_room` moves blocks.
- The replacement has the same offset, kind, pin and first alignment. A pinned block can be resized too.
- The old block counts as freed, even if the size is the same. A refused call leaves it as it was.
- A block only grows into the free bytes that follow it, and never into a page that holds a kind that it conflicts with. Nothing moves to make way, so `:no_room` here doesn't mean that a new request would be refused.

## Which hole a request takes
A hole's *room* for a request is the largest block of that kind and alignment that could legally go in it. The hole *fits* if its room is at least the size that's asked for.
- **If no hole that fits has a byte barred to the request's kind,** it takes one whose room is at most a sixteenth more than the least room that fits. That holds whatever alignments were asked for earlier, and in whatever order blocks were freed.
- **There's one exception.** While some hole is short by less than a sixteenth of the size, holes with less than a sixteenth of the size to spare may be left out of that comparison. So a request for 258 bytes can miss a hole of 260 among holes of 256, and take the next larger one, even if that's the largest in the region.
- **If a hole that fits has barred bytes,** the request prefers one where it needs no padding, even a much larger one.

None of this applies when blocks move, to them or to the new block. The same calls always give the same offsets, but another version of the package may give others.

## Which end of the hole it takes
A block goes at an end where it needs no padding, if there is one, and beside its own kind if it can. If it needs padding at both, it takes the first of these:
1. The end beside its own kind, if that kind conflicts with itself.
2. An idle end, whose neighbor is older than both of the two blocks nearest the other end.
3. The end where it skips fewer bytes.

So **when just two conflicting kinds take turns filling a hole, and nothing is freed, they lose only a few pages to each other,** whatever was allocated earlier and whichever is larger. Asking for the low end outranks this, so two kinds that both ask for it in turn can lose part of a page for each block.

**The limit is that a hole has only two ends.** Three or more conflicting kinds that take turns with blocks of about a page lose far more. With blocks of 33,000 bytes in pages of 64 KiB, three kinds in turn lose 37% of the region, the order A, B, A, C loses 42%, and four kinds in turn lose half. To avoid that, ask for many blocks of one kind together.

## How it works
- Each hole knows its neighbors, and the kinds that they and the blocks behind them in the same page bar from it (layout.stet). That gives it a usable span for each kind (hole.stet).
- Holes are indexed by their room, for each kind and alignment that has been asked for. Rooms within a sixteenth of each other share a bin. A request tries two holes from each bin, from its own bin up, and prefers one that needs no padding (hole_index.stet, size_index.stet, size_heap.stet).
- The block goes at one end of the hole, so that each kind grows in a run of its own (placement.stet). That usually keeps padding to a few percent.
- If only kinds with the same conflicts may share a page, most holes are of use to those kinds alone. A call that changes such a hole skips the other kinds' indexes and the padding.
- A request with a budget that finds no hole lists the blocks and holes (survey.stet), and slides the new block along them to see what each place would cost (clearing.stet). It looks for destinations without changing anything (destinations.stet, room_tree.stet), and then checks the plan as it makes the moves (moving.stet). Pins and alignments are in mobility.stet.
- A resize checks the new size against the hole above the block. It then takes the block out and puts the replacement in, so it costs about as much as a free and a request.

## Speed
`stet build bench/session.stet -o tmp/session && tmp/session` runs a video app's session of 100,000 frames in a region of 1 GiB, with about 25,000 blocks alive. Its 49 million calls take about 3.6 seconds, or 0.07 µs each, and the whole program peaks at 4.9 MB. Seeds 1 to 12 have from 1 to 288 refusals each, and 567 in all. They end with padding of 1.4% to 1.7% of the bytes in use.

`tmp/session 100000 SEED 2097152` gives every request a budget of 2 MiB, and pins the blocks that live for 8 frames or fewer. Seeds 1 to 12 then have no refusals. 115 calls move blocks, and they copy 50 MB to place 886 MB, which is 5.7%. Each takes about 3 ms, and the program peaks at 11 MB.

`stet build bench/main.stet -o tmp/bench && tmp/bench` measures these other loads. The first three mix four kinds in pages of 4 KiB, and allocate and free at random.

| Load | A call takes | Padding, as a share of the bytes in use |
|-|-|-|
| 1,000 blocks | 0.1 µs | 2.7% |
| 1,000,000 blocks | 0.5 µs | 0.8% |
| A region that's kept as full as it gets, which is 90% | 0.09 µs | 2.1% |
| Refusals among 500,000 misaligned holes | 0.01 µs | |
| Exact fits among 500,000 holes, at 12 alignments | 0.07 µs | |
| 1,000 blocks of 64 kinds with different conflicts, at 12 alignments | 10 µs | |
| Every call changes what's barred from a page of 2,048 holes | 40 µs | |
| A new allocator and three blocks | 0.8 µs in all | |
| A request with a budget, among 1,000,000 blocks with nowhere to go | 0.2 s | |
| The same with one spare page, so that it tries places until it gives up | 0.7 s | |
| A request that moves 500,000 of 1,000,000 blocks | 0.9 s | |
| Resizing each of 1,000,000 blocks twice, in address order | 0.09 µs | |

There's an index for each kind and alignment that has ever been asked for, though kinds with the same conflicts share theirs. A call takes longer the more indexes there are. One that changes what's barred from a page visits that page's blocks. An index is built when it's first needed, so at most one ordinary request for each kind and alignment visits every block. A request with a budget also does whenever it finds no hole, and then looks at every hole once for each kind and alignment among the blocks that may move.

A block takes 34 bytes of bookkeeping, and 8 more for each index. It takes another 16 if kinds with different conflicts may share a page. An index also takes 7 KiB of its own. That memory is reused, and isn't given back when blocks are freed. The session has 7 indexes, but 64 kinds at 12 alignments have 768. With those, 1,000 blocks peak at 14 MB, and 100,000 blocks peak at 900 MB and take 35 µs a call, or about a second to make room.

## What's proved and what's tested
These are proved of the real calls, for every table, region, page size and order of calls:
- **Conflicting kinds never share a page,** however many blocks lie between them. Two kinds conflict exactly when you paired them, in either order.
- **A block is as you asked for it,** in kind, size and alignment. It's inside the region and overlaps no other.
- **A request's `:no_room` means that there's no legal position** anywhere in the region, as the blocks stand. Its only other refusals are of an unknown kind, a size below 1, an alignment that isn't a power of two, or a negative budget.
- **A request that has a hole moves nothing.**
- **A block that you ask for at the low end is at the lowest legal position of its hole,** unless blocks moved for it. That it's the same hole as without asking is only tested.
- **A request takes a small hole, if no hole that fits has a byte barred to its kind.** "Which hole a request takes" says how small, and gives one exception. Once conflicting kinds share the region, some hole that fits usually does have such a byte, and then the choice is only tested.
- **Freed bytes and padding can be used at once.** What's legal depends only on the blocks that are alive, and `free` takes away just the one that you give it.
- **`free` accepts a block exactly while it's alive.** No later block is equal to a freed one, so a second free is refused.
- **A resized block stays where it was,** with its kind, pin and first alignment, and has the size that you asked for. The old block counts as freed, and no other block changes.
- **`resize` succeeds exactly when the block is alive and the new size is legal at its offset,** so a trim to 1 byte or more always does. Otherwise it fails with `NotAllocated`, `:bad_size` or `:no_room`, checked in that order.
- **A refused call changes no block, pin or count.**
- **Only `pin`, `unpin` and `free` change a pin,** and only that of the block that you give them. The first two accept a block exactly while it's alive. `resize` passes a pin on to the replacement.
- **The counts are exact.** `free_bytes()`, `padding()` and `padding_for(kind)` each count just the bytes that the table of calls says they do.
- **No call runs forever.**

These rules about moves are checked on every call that makes any. It's proved that `make_room` would panic rather than return moves that break them:
- **Copying the moves in order corrupts nothing.** At every turn no blocks overlap and no conflicting kinds share a page, counting both ends of the copy.
- **No pinned block moves, and the moved sizes add up to at most the budget.** A block moves at most once, and only if it overlaps the new one or conflicts with it in a page.
- **A replacement has its block's kind, size and first alignment,** however often it's moved. It's alive, the old block isn't, and every other block stays as it was.

The claims are on the calls in pagefence.stet and conflicts.stet, and those about several calls are in proved.stet. They use the words that pagefence.stet and rules.stet define. You needn't read proofs/ or the other modules' claims, which are steps on the way. Your own program's `stet prove` or release checks some of them again, which takes about half a minute the first time. A script tries that on the examples above.

The proofs stop here:
- **They cover the calls that return or fail.** That no call panics is only tested. List bounds, overflow and the limit on live blocks are checked at run time, where the compiler doesn't rule them out.
- **Nothing proves that padding stays small.** It's a few percent in the benchmarks, but four kinds in turn can lose half the region. Drawn tables, sizes and beginnings test that two kinds in turn lose at most three pages of a hole. Others test that blocks that move to one hole take at most two pages for each kind beyond what they need.
- **The rest of the choice of a position is only tested:** which hole is taken, and which end of it if you don't ask for the low one. Random runs and a whole session are compared with the untuned allocator in tests/plain. That one chooses by the same rules, so it would share a poor choice.
- **Finding the moves is only tested:** that one move is found whenever one would do, that it's of the smallest block, which places with several blocks are cleared, and that the checks above never panic. It's also only tested that `make_room` gives the same block as `allocate` when there's a hole. Random runs replay every move on the model of ranges, and compare each answer with a search of every single move.
- **Speed and memory are only measured.** Scripts run a million blocks, and seed 4 with budgets, within time limits.
- **Which error a malformed request gets, and every error's message, are only tested.**
- **They're about one allocator.** If you free or resize another's block in it, it may do that to one that you still use. NOTES.md says when.

The tests also check the proved rules against two models that share no code or design with the allocator. One works on bytes, in small regions. The other works on ranges, with up to 64 kinds, regions of up to 2^56 bytes, any page size and thousands of blocks. It often asks for the largest block that fits, and for one byte more, and it checks that each request took a small hole.
